// Some editors start a UTF-8 file with a byte order mark, which is no part of its first line.

pub const mark = "\u{feff}"

pub fn without_mark(text: [u8]) -> [u8] { text.strip_prefix(mark) else text }
