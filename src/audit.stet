// Checks that a rewritten file has kept its comments, without trusting the rules that rewrote it.
import ./draft { Draft }
import ./python { Span, is_in }
import ./tree { Tree }

// A statement survives if any code on its logical line does. Its comments are those on that line,
// and those directly above it.
pub fn keeps_comments(original: Tree, rewritten: Draft) -> Bool {
  var survives = List.filled(original.source.size, false)
  for offset in 0..rewritten.text.size {
    origin = rewritten.origin(offset)
    if origin.source == :authored { survives[origin.offset] = true }
  }

  original.logical_lines.all(line => {
    comments = original.comments_in(Span { start: original.lead_start(line.start), end: line.end })
    comments.all(comment => survives[comment.start..comment.end].all(byte => byte))
      or not any offset in line.start..line.end {
        survives[offset] and not original.source[offset].is_space() and not is_in(comments, offset)
      }
  })
}
