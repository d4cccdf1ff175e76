// Finds lines, indentation and comments in a Tree's text, which always ends with a line break.
part of tree

const indentation = ascii_set(" \t")

pub fn Tree.line_start(self, offset: Size) -> Size {
  if @source.bytes[..offset].find_last('\n') is some(at) { at + 1 } else { 0 }
}

pub fn Tree.next_line_start(self, offset: Size) -> Size {
  offset + @source.bytes[offset..].find_or_end('\n') + 1
}

// The indentation of the line that has this offset.
pub fn Tree.indent_at(self, offset: Size) -> Str {
  start = @line_start(offset)
  @source[start..@source.bytes.skip(start, indentation)]
}

pub fn Tree.newline(self) -> Str {
  if @source[..@next_line_start(0)].ends_with("\r\n") { "\r\n" } else { "\n" }
}

// The logical line that has this token.
pub fn Tree.logical_line(self, offset: Size) -> Span {
  @logical_lines[@logical_lines.partition_point(line => line.end <= offset)]
}

pub fn Tree.starts_line(self, statement: Id) -> Bool {
  @logical_line(statement.span.start).start == statement.span.start
}

pub fn Tree.comments_in(self, span: Span) -> [Span] {
  first = @comments.partition_point(comment => comment.start < span.start)
  @comments[first..@comments.partition_point(comment => comment.start < span.end)]
}

pub fn Tree.breaks_in(self, span: Span) -> [Break] {
  first = @breaks.partition_point(found => found.offset < span.start)
  @breaks[first..@breaks.partition_point(found => found.offset < span.end)]
}
