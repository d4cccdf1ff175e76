// Splits a text into statements and tokens. That's far quicker than parsing it, and is mostly used
// to choose which files to parse.
import ./byte_order
import ./words

pub data Token {
  text: [u8],       // a word, a string with its quotes, or a sign
  is_nested: Bool,  // It's inside a call's arguments, an index or braces.
}

pub fn Token.is_word(self) -> Bool { words.is_word_byte(@text[0]) }

pub fn Token.is_string(self) -> Bool { @text[0] is '\'' | '"' }

// What's between a string's quotes.
pub fn Token.contents(self) -> [u8] {
  if @text[0] == '"' { @text.trim_chars("\"") } else { @text.trim_chars("'") }
}

pub type Enclosure = file | function | class(List<u8>)

// A header such as `if a:` is a statement of its own.
pub data Statement {
  tokens: [Token],
  enclosure: read Enclosure,
  is_guarded: Bool,  // It's in the first block of a `try`, or of a `with` that may catch.
}

// Returns an empty text if there's no such token.
pub fn Statement.at(self, position: Int) -> [u8] { @tokens.get(position)?.text else "" }

// Returns the parts of `a.b.c`, given where it starts.
pub fn Statement.dotted_name_from(self, first: Size) -> List<Text> {
  var parts = List<Text>(), at: Int = first
  loop {
    parts.push(@at(at).utf8_lossy())
    if @at(at + 1) != "." { return parts }
    at += 2
  }
}

pub fn Statement.is_import(self) -> Bool { @at(0) is "import" | "from" }

pub fn Statement.is_function(self) -> Bool { @at(0) == "def" or @at(1) == "def" }

type Block { column: Int, enclosure: Enclosure, is_guarded: Bool = false }

pub fn each_statement(text: [u8], visit: fn(Statement)) {
  var blocks: List<Block> = [Block { column: -1, enclosure: :file }]
  each_run(byte_order.without_mark(text), (column, tokens) => {
    blocks.retain(block => block.column < column)
    Block { enclosure, is_guarded, .. } = blocks[blocks.size - 1]
    statement = Statement { tokens, enclosure, is_guarded }
    visit(statement)
    if statement.at(0) == "class" {
      blocks.push(Block { column, enclosure: :class(statement.at(1)), is_guarded })
    } else if statement.is_function() {
      blocks.push(Block { column, enclosure: :function })
    } else if statement.at(0) == "try"
        or statement.at(0) == "with" and tokens.any(token => may_catch(token.text)) {
      blocks.push(Block { column, enclosure, is_guarded: true })
    }
  })
}

// Visits each statement's column and tokens.
fn each_run(text: [u8], visit: fn(Int, [Token])) {
  var tokens = List<Token>(), brackets = List<Bool>()  // whether what's inside each is nested
  var start: Size = 0, line_start: Size = 0, column = 0
  while start < text.size {
    token = text[start..token_end(text, start)]
    if token is "class" | "def" and not brackets.is_empty() {
      // An f-string has hidden a bracket, or the text isn't Python.
      brackets.clear()
      tokens.clear()
    }

    is_nested = brackets.last() == true
    if token is "\n" | "\r" | ";" or token == ":" and starts_block(tokens) {
      if brackets.is_empty() and not tokens.is_empty() {
        visit(column, tokens)
        tokens.clear()
      }
    } else if token[0] is not ' ' | '\t' | '\u{c}' | '#' | '\\' {
      if tokens.is_empty() { column = start - line_start }
      if token is "(" | "[" | "\{" {
        brackets.push(is_nested or token == "\{" or ends_in_value(tokens))
      }

      if token is ")" | "]" | "}" { _ = brackets.pop() }
      tokens.push(Token { text: token, is_nested })
    }

    start += token.size
    if token is "\n" | "\r" { line_start = start }
  }

  if not tokens.is_empty() { visit(column, tokens) }
}

// Says whether a `with` that has this text is taken to catch errors.
pub fn may_catch(context: [u8]) -> Bool {
  text = context.lower_ascii()
  text.contains("suppress") or text.contains("raises")
}

fn starts_block(tokens: [Token]) -> Bool {
  first = tokens.first()?.text else return false
  first is "class" | "def" | "async" | "if" | "elif" | "else" | "for" | "while" | "with" | "case"
    or first is "try" | "except" | "finally"
}

fn ends_in_value(tokens: [Token]) -> Bool {
  last = tokens.last() else return false
  last.text is ")" | "]" or last.is_word() and last.text is not "and" | "or" | "else" | "in"
}

const line_ends = ascii_set("\r\n")
const spaces = ascii_set(" \t")

fn token_end(text: [u8], start: Size) -> Size {
  rest = text[start..]
  start + match rest[0] {
    ' ' | '\t' => rest.skip(0, spaces)
    '#' => rest.find_in(line_ends) else rest.size
    '\'' | '"' => string_size(rest)
    '\\' => escape_size(rest)
    '=' | '!' | '<' | '>' | ':' if rest.get(1) == '=' => 2
    else => max(rest.find_where(byte => not words.is_word_byte(byte)) else rest.size, 1)
  }
}

// One that's never closed ends with its line, or with the text.
fn string_size(text: [u8]) -> Size {
  quotes = if text.starts_with([text[0], text[0], text[0]]) { text[..3] } else { text[..1] }
  var size = quotes.size
  while size < text.size {
    if text[size] == text[0] and text[size..].starts_with(quotes) { return size + quotes.size }
    if quotes.size == 1 and line_ends.has(text[size]) { break }
    size += if text[size] == '\\' { escape_size(text[size..]) } else { 1 }
  }

  size
}

fn escape_size(text: [u8]) -> Size {
  if text.starts_with("\\\r\n") { 3 } else { min(text.size, 2) }
}
