// Writes a unified diff that `git apply` and `patch -p1` both accept.
import diff
import system

const context_lines = 3

pub fn for_file(name: Str, before: [u8], after: [u8]) -> List<u8> {
  if before == after { return [] }

  concat([
    "--- {label("a/{name}")}\n+++ {label("b/{name}")}\n",
    diff.unified(before, after, context_lines),
  ])
}

// Spells a file's name as git does. Without the tab, `patch` would stop at a space.
fn label(name: Str) -> Text {
  bytes = system.raw_name_bytes(name)
  if bytes.all(is_plain) {
    return if name.has(' ') { "{name}\t" } else { name }
  }

  var quoted = ""
  for byte in bytes {
    quoted.add(if is_plain(byte) { "{Char(byte)}" } else { "\\{Int(byte).to_radix(8, 3)}" })
  }

  "\"{quoted}\""
}

fn is_plain(byte: u8) -> Bool { byte is ' '..='~' and byte is not '"' | '\\' }

expect label("a/my app.py") == "a/my app.py\t"
expect label("a/é\n\".py") == `"a/\303\251\012\042.py"`
