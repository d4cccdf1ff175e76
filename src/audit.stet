// Checks that a rewritten file has kept its comments, without trusting the rules that rewrote it.
// So it takes nothing from a Tree but the text, and the comments and lines that tokenize found.
import ./draft { Draft }
import ./python { Span }
import ./tree { Tree }

// A statement survives if any code on its logical line does. The draft says where each byte of the
// rewritten text came from.
pub fn keeps_comments(original: Tree, rewritten: Tree, draft: Draft) -> Bool {
  claim never uses Tree.lead_start

  var is_code = List.filled_by(draft.text.size, offset => not draft.text[offset].is_space())
  var kept = Set<(Size, Text)>()
  for comment in rewritten.comments {
    kept.add((draft.origin(comment.start).offset, text_of(rewritten, comment)))
    for offset in comment.start..comment.end { is_code[offset] = false }
  }

  var survives = List.filled(original.source.size, false)
  for offset, counts in is_code {
    origin = draft.origin(offset)
    if counts and origin.authorship == :authored { survives[origin.offset] = true }
  }

  original.comments.all(comment => {
    kept.has((comment.start, text_of(original, comment)))
      or not (owner(original, comment) is some(line) and survives[line.start..line.end].has(true))
  })
}

fn text_of(file: Tree, comment: Span) -> Text { file.source[comment.start..comment.end] }

// Returns the logical line that a comment is on, or is above with no blank line between. One that's
// indented further than the line below it belongs to the block before.
fn owner(file: Tree, comment: Span) -> Span? {
  lines = file.logical_lines
  line = try lines.get(lines.partition_point(earlier => earlier.end <= comment.start))
  if line.start < comment.start { return line }

  rows = file.source[comment.start..line.start].split('\n').list()
  is_adjacent = rows[..rows.size - 1].all(row => not row.is_blank())
  if is_adjacent and column(file, comment.start) <= column(file, line.start) { line } else { none }
}

fn column(file: Tree, offset: Size) -> Int {
  offset - ((file.source.bytes[..offset].find_last('\n') else -1) + 1)
}
