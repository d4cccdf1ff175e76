// Splits a text into statements by its indentation, without parsing it. That's only good for
// choosing which files to parse: it may run two statements together, or take a string for code.
import ./words

pub data Statement { indent: Size, text: [u8] }

pub fn each_statement(text: [u8], visit: fn(Statement)) {
  var start: Size = 0, end: Size = 0, indent: Size = 0, previous = text[..0]
  for line in text.split_in(line_ends) {
    code = line.trim()
    if not code.is_empty() and not code.starts_with("#") {
      depth = line.size - line.trim_start().size
      if previous.is_empty() or not goes_on(previous, code, is_deeper: depth > indent) {
        if not previous.is_empty() { visit(Statement { indent, text: text[start..end] }) }
        start = end + depth
        indent = depth
      }

      previous = code
    }

    end += line.size + 1
  }

  if not previous.is_empty() { visit(Statement { indent, text: text[start..] }) }
}

const line_ends = ascii_set("\r\n")

// Says whether a line belongs to the statement of the line before it.
fn goes_on(previous: [u8], line: [u8], is_deeper: Bool) -> Bool {
  match previous.cut('#').0.trim_end().last() {
    some(':') => false
    some('\\' | '(' | '[' | '{' | ',') => true
    else => is_deeper or line[0] is ')' | ']' | '}'
  }
}

pub fn Statement.starts_with(self, keyword: [u8]) -> Bool {
  @text.starts_with(keyword) and words.first(@text) == keyword
}

// Returns the words of an assignment's targets, and of their annotation.
pub fn Statement.targets(self) -> List<List<u8>> {
  var found = List<List<u8>>()
  for part in @text.split(';') {
    first = part.find('=') else continue
    before_call = part[..first + part[first..].find_or_end('(')]
    found += words.all_in(before_call.cut_last('=').0)
  }

  found
}
