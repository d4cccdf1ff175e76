// Looks for names in plain text, without parsing it.

pub fn is_word_byte(byte: u8) -> Bool {
  byte.is_letter() or byte.is_digit() or byte == '_' or byte >= 0x80
}

pub fn each_in(text: [u8], visit: fn([u8])) {
  var start = 0
  for at in 0..=text.size {
    if at < text.size and is_word_byte(text[at]) { continue }
    if start < at { visit(text[start..at]) }
    start = at + 1
  }
}

pub fn all_in(text: [u8]) -> List<List<u8>> {
  var found = List<List<u8>>()
  each_in(text, word => found.push(word))
  found
}

pub fn first(text: [u8]) -> [u8]? {
  rest = text[try text.find_where(is_word_byte)..]
  rest[..rest.find_where(byte => not is_word_byte(byte)) else rest.size]
}

// Returns the `c` of `a.b.c` or of `c`, or none if the text is anything but words joined by dots.
pub fn end_of_dotted_name(text: Str) -> Str? {
  is_dotted = text.split('.').all(part => not part.is_empty() and part.bytes.all(is_word_byte))
  if is_dotted { text.cut_last('.').1 else text } else { none }
}

// Says whether the text has this name, other than as part of a longer one.
pub fn mentions(text: [u8], name: [u8]) -> Bool {
  var from = 0
  while from <= text.size and text[from..].find_bytes(name) is some(found) {
    start = from + found
    if not is_word_at(text, start - 1) and not is_word_at(text, start + name.size) { return true }
    from = start + 1
  }

  false
}

// Says whether the name may directly follow this keyword. It may be wrong about a yes.
pub fn comes_after(text: [u8], keyword: [u8], name: [u8]) -> Bool {
  var from = 0
  while from <= text.size and text[from..].find_bytes(name) is some(found) {
    if text[..from + found].trim_end_chars(spacing).ends_with(keyword) { return true }
    from += found + 1
  }

  false
}

const spacing = ascii_set(" \t\r\n\\")

fn is_word_at(text: [u8], at: Int) -> Bool { text.get(at) is some(byte) and is_word_byte(byte) }

expect mentions("renew, new-cart", "new-cart") and not mentions("new_cart renew", "new")
expect comes_after("import b as \\\n a", "as", "a") and not comes_after("a as b", "as", "a")
expect first("--new-cart") == "new".bytes and first("--") is none
expect end_of_dotted_name(each("a.b.c", "c")) == "c"
expect end_of_dotted_name(each("", ".c", "a..c", "a/c", "a:c", "c ")) is none
