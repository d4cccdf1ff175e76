// Builds the text that replaces an expression, without losing a comment or breaking a line.
part of rewrite

fn span(start: Size, end: Size) -> Span { Span { start, end } }

fn kept(start: Size, end: Size) -> Piece { :kept(Span { start, end }) }

fn deletion(start: Size, end: Size) -> Edit { Edit { span: span(start, end), pieces: [] } }

fn keeps(pieces: [Piece], offset: Size) -> Bool {
  pieces.any(piece => piece is :kept(part) and part.has(offset))
}

fn parenthesized(take pieces: List<Piece>) -> List<Piece> {
  pieces.insert(0, :written("("))
  pieces.push(:written(")"))
  pieces
}

// Says whether the pieces have a line break whose brackets are about to go. Those that open before
// `from` are staying.
fn Round.has_bare_break(self, pieces: [Piece], from: Size) -> Bool {
  pieces.any(piece => {
    piece is :kept(part)
      and @tree.breaks_in(part)
        .any(found => found.bracket >= from and not keeps(pieces, found.bracket))
  })
}

// Puts each comment on a line of its own.
fn Round.comment_lines(self, comments: [Span], indent: Str) -> List<Piece> {
  var pieces = List<Piece>()
  for comment in comments {
    pieces.extend([Piece.written(indent), :kept(comment), :written(@tree.newline())])
  }

  pieces
}

// Replaces part of a statement. Any comments in what goes are moved to above the statement.
fn Round.replacing(self, part: Span, take pieces: List<Piece>) -> Edit {
  lost = @tree.comments_in(part).filter(comment => not keeps(pieces, comment.start))
  if lost.is_empty() { return Edit { span: part, pieces } }

  start = @tree.line_start(@tree.logical_line(part.start).start)
  above = @comment_lines(lost, @tree.indent_at(start))
  Edit { span: span(start, part.end), pieces: above + [kept(start, part.start)] + pieces }
}

// Replaces an expression with a literal, and runs some calls before its statement. The statement
// may go later, so its comments move up to the calls.
fn Round.hoisting(
  self,
  calls: List<Piece>,
  statement: Id,
  expression: Span,
  literal: Piece,
) -> Edit {
  end = @tree.logical_line(statement.span.start).end
  before = @without_comments(span(statement.span.start, expression.start))
  after = @without_comments(span(expression.end, end))
  @replacing(span(statement.span.start, end), calls + before + [literal] + after)
}

fn Round.without_comments(self, part: Span) -> List<Piece> {
  var pieces = List<Piece>(), start = part.start
  for comment in @tree.comments_in(part) {
    pieces.push(kept(start, start + @tree.slice(span(start, comment.start)).trim_end().size))
    start = comment.end
  }

  pieces + [kept(start, part.end)]
}
