// Finds the starts of private names that code computes as it runs, without parsing it.
import ./words

// A file that has none of these words is taken not to look a name up.
pub const tools: List<Text> = [
  "getattr", "setattr", "hasattr", "delattr", "__getattribute__", "__dict__", "vars", "attrgetter",
  "methodcaller", "getmembers",
]

// Visits the `_on_` of `'_on_' + event`, `f'_on_{event}'` or `name.startswith('_on_')`.
pub fn each_stem(text: [u8], visit: fn([u8])) {
  for start in 1..text.size {
    if text[start] != '_' or text[start - 1] is not '\'' | '"' { continue }

    stem = words.first(text[start..]) else panic("an underscore starts a word")
    rest = text[start + stem.size..]
    is_continued = match rest.first() {
      some('{' | '%') => true
      some('\'' | '"') => rest[1..].trim_start().starts_with("+")
      else => false
    }

    if is_continued or stem.ends_with("_") and not is_bare(stem) { visit(stem) }
  }
}

pub fn is_bare(stem: [u8]) -> Bool { stem.all(byte => byte == '_') }
