// Keeps a bare string from becoming a docstring, whichever rule has brought it to the top.
part of rewrite

fn Round.guard_string(self, statement: Id) -> Edit? {
  if not @tree.is_docstring(statement) or @baseline.docstrings.has(@origin(statement)) {
    return none
  }

  end = statement.span.end
  if not @tree.starts_line(statement) {
    return Edit { span: statement.span, pieces: [:spacer, :written("; "), :kept(statement.span)] }
  }

  start = @start_with_comments(statement)
  indent = Piece.written(@tree.indent_at(statement.span.start))
  Edit {
    span: span(start, end),
    pieces: [indent, :spacer, :written(@tree.newline()), kept(start, end)],
  }
}

// Where the comments start that are directly above the first statement of a block.
fn Round.start_with_comments(self, first: Id) -> Size {
  limit = if first.parent == root { 0 } else { @tree.header(first).end }
  var start = @tree.line_start(first.span.start)
  for comment in reverse @tree.comments_in(span(limit, start)) {
    if @tree.next_line_start(comment.start) != start { break }
    start = @tree.line_start(comment.start)
  }

  // Those that have always been at the top are about the file, as `#!` is.
  if start == 0 {
    for comment in @tree.comments_in(span(0, first.span.start)) {
      if @draft.origin(comment.start).offset != comment.start { break }
      start = @tree.next_line_start(comment.start)
    }
  }

  @past_afterwords(start, first)
}
