// Finds lines, indentation and comments in a Tree's text, which always ends with a line break.
part of tree

const indentation = ascii_set(" \t")
const between_tokens = ascii_set(" \t\r\n\\\u{c}")

pub fn Tree.line_start(self, offset: Size) -> Size {
  if @source.bytes[..offset].find_last('\n') is some(at) { at + 1 } else { 0 }
}

pub fn Tree.next_line_start(self, offset: Size) -> Size {
  offset + @source.bytes[offset..].find_or_end('\n') + 1
}

// The indentation of the line that has this offset.
pub fn Tree.indent_at(self, offset: Size) -> Str {
  start = @line_start(offset)
  @source[start..@source.bytes.skip(start, indentation)]
}

// Says whether a logical line has a form feed or a backslash in its indentation, which `indent_at`
// would measure wrongly.
pub fn Tree.is_oddly_indented(self, line: Span) -> Bool {
  start = @line_start(line.start)
  start + @indent_at(start).size != line.start
    or start > 0 and @source[@line_start(start - 1)..start].trim() == "\\"
}

pub fn Tree.newline(self) -> Str {
  if @source[..@next_line_start(0)].ends_with("\r\n") { "\r\n" } else { "\n" }
}

// The logical line that has this token.
pub fn Tree.logical_line(self, offset: Size) -> Span {
  @logical_lines[@logical_lines.partition_point(line => line.end <= offset)]
}

pub fn Tree.starts_line(self, statement: Id) -> Bool {
  @logical_line(statement.span.start).start == statement.span.start
}

pub fn Tree.comments_in(self, span: Span) -> [Span] {
  first = @comments.partition_point(comment => comment.start < span.start)
  @comments[first..@comments.partition_point(comment => comment.start < span.end)]
}

pub fn Tree.breaks_in(self, span: Span) -> [Break] {
  first = @breaks.partition_point(found => found.offset < span.start)
  @breaks[first..@breaks.partition_point(found => found.offset < span.end)]
}

// Says whether no other statement, and no header such as `if x:`, shares the statement's lines.
pub fn Tree.owns_lines(self, statement: Id) -> Bool {
  @starts_line(statement)
    and not (@next_statement(statement) is some(next) and not @starts_line(next))
}

pub fn Tree.is_blank_line(self, start: Size) -> Bool {
  start < @source.size and @source[start..@next_line_start(start)].is_blank()
}

// The nearest comes first. One that a backslash joins to a statement doesn't count.
pub fn Tree.blank_lines_above(self, start: Size) -> List<Span> {
  var lines = List<Span>(), end = start
  while end > 0
      and @is_blank_line(@line_start(end - 1))
      and not python.is_in(@logical_lines, end - 1) {
    lines.push(Span { start: @line_start(end - 1), end })
    end = @line_start(end - 1)
  }

  lines
}

pub fn Tree.blank_lines_below(self, end: Size) -> List<Span> {
  var lines = List<Span>(), start = end
  while @is_blank_line(start) {
    lines.push(Span { start, end: @next_line_start(start) })
    start = @next_line_start(start)
  }

  lines
}

// Only for a line that isn't in a string, since one there may begin with a # too.
pub fn Tree.is_comment_line(self, start: Size) -> Bool {
  @source.get(start + @indent_at(start).size) == '#'
}

// Where the lines end that belong to a statement, in a clause with this indentation. They include
// the comments after it that are indented further.
pub fn Tree.block_end(self, last: Id, indent: Str) -> Size {
  var end = @logical_line(last.span.end - 1).end
  var line = end
  while line < @source.size {
    is_inside = @is_comment_line(line) and @indent_at(line).size > indent.size
    if not is_inside and not @is_blank_line(line) { break }
    line = @next_line_start(line)
    if is_inside { end = line }
  }

  end
}

pub fn Tree.statement_end(self, statement: Id) -> Size {
  line = @logical_line(statement.span.start)
  if statement.span.end <= line.end {
    line.end
  } else {
    @block_end(statement, @indent_at(line.start))
  }
}

// Where a logical line starts, along with the comments that are directly above it. Those at the top
// of a file are about the file.
pub fn Tree.lead_start(self, offset: Size) -> Size {
  own = @line_start(offset)
  at = @logical_lines.partition_point(line => line.end <= offset)
  limit = if at == 0 { 0 } else { @logical_lines[at - 1].end }
  var start = own
  while start > limit {
    above = @line_start(start - 1)
    if not @is_comment_line(above) or @indent_at(above) != @indent_at(own) { break }
    start = above
  }

  if start == 0 { own } else { start }
}

// Says whether a comment is about the code before it, as it's indented further than the code after.
pub fn Tree.is_afterword(self, comment: Span) -> Bool {
  at = @logical_lines.partition_point(line => line.end <= comment.start)
  @logical_lines.get(at) is some(next)
    and comment.start < next.start
    and @indent_at(comment.start).size > @indent_at(next.start).size
}

// Returns the comments above an import that has no statement but a docstring before it. They're
// about the file, as a copyright notice is.
pub fn Tree.notices(self) -> [Span] {
  first = root.children.first_where(id => not @is_docstring(id))
  end = if first is some(id) and @is_import(id) { id.span.start } else { 0 }
  @comments_in(Span { start: 0, end })
}

// The logical line that opens the block with this first statement, such as `else:`.
pub fn Tree.header(self, first: Id) -> Span {
  at = @logical_lines.partition_point(line => line.end <= first.span.start)
  @logical_lines[if @starts_line(first) { at - 1 } else { at }]
}

pub fn Tree.is_in_string(self, offset: Size) -> Bool {
  at = @long_strings.partition_point(string => string.end <= offset)
  @long_strings.get(at) is some(string) and string.start < offset
}

// Says whether a logical line starts in this span.
pub fn Tree.has_statement_at(self, span: Span) -> Bool {
  at = @logical_lines.partition_point(line => line.start < span.start)
  @logical_lines.get(at) is some(line) and line.start < span.end
}

// Lists in parentheses

// Skips spaces, line breaks and comments.
pub fn Tree.next_token(self, offset: Size) -> Size {
  var at = offset
  loop {
    at = @source.bytes.skip(at, between_tokens)
    if @source.get(at) != '#' { return at }
    at = @next_line_start(at)
  }
}

// Where the previous token ends.
pub fn Tree.previous_token(self, offset: Size) -> Size {
  var at = offset
  loop {
    while between_tokens.has(@source[at - 1]) { at -= 1 }
    earlier = @comments[..@comments.partition_point(comment => comment.start < at)]
    comment = earlier.last() else return at
    if comment.end < at { return at }
    at = comment.start
  }
}

// Where the next item of a list starts, given where one ends.
pub fn Tree.item_after(self, end: Size) -> Size? {
  comma = @next_token(end)
  if @source[comma] != ',' { return none }

  next = @next_token(comma + 1)
  if @source[next] == ')' { none } else { next }
}
