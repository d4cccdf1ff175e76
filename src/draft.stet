// A file's text while it's being rewritten. Every byte remembers where it came from, which is how
// later rounds tell what the switches settled from what the authors wrote.
import ./python { Span }
import ./words { is_word_byte }

pub type Authorship =
  | authored  // It's as the authors left it.
  | chosen    // It's their literal, which a switch chose from several.
  | written   // It's new.
  | spacer    // It's the `pass` that keeps a string from being a docstring.

// For a written byte, the offset is that of the text that it replaced.
pub data Origin { offset: Size, authorship: Authorship }

pub type Draft { pub readonly text: Text, origins: List<Origin> }

pub type Piece = kept(Span) | chosen(Span) | written(Text) | spacer

// Replaces a span with pieces, which may come from anywhere in the text.
pub data Edit { span: Span, pieces: List<Piece> }

pub fn Draft.new(take text: Text) -> Draft {
  origins = List.filled_by(text.size, offset => Origin { offset, authorship: :authored })
  Draft { text, origins }
}

pub fn Draft.origin(self, offset: Size) -> Origin { @origins[offset] }

// The edits are in order and don't overlap.
pub fn Draft.edited(self, edits: [Edit]) -> Draft {
  var next = Draft { text: "", origins: [] }, done: Size = 0
  for change in edits {
    next.add_part(self, Span { start: done, end: change.span.start })

    var replaced = change.span.start
    for piece in change.pieces {
      match piece {
        :kept(span) => {
          next.add_part(self, span)
          if change.span.has(span.end) { replaced = span.end }
        }
        :chosen(span) => next.add_new(@text[span.start..span.end], @origin(span.start), :chosen)
        :written(text) => next.add_new(text, @origin(replaced), :written)
        :spacer => next.add_new("pass", @origin(replaced), :spacer)
      }
    }

    done = change.span.end
  }

  next.add_part(self, Span { start: done, end: @text.size })
  next
}

fn Draft.add_part(edit self, previous: Draft, span: Span) {
  if span.start == span.end { return }

  text = previous.text[span.start..span.end]
  @keep_apart(text, previous.origin(span.start))
  @text.add(text)
  @origins.extend(previous.origins[span.start..span.end])
}

fn Draft.add_new(edit self, text: Str, place: Origin, authorship: Authorship) {
  @keep_apart(text, place)
  @text.add(text)
  @origins.grow_by(text.size, Origin { offset: place.offset, authorship })
}

// Adds a space where two words would run together, as when `if(x):` loses its parentheses.
fn Draft.keep_apart(edit self, text: Str, place: Origin) {
  last = @text.bytes.last() else return
  first = text.bytes.first() else return
  if is_word_byte(last) and is_word_byte(first) {
    @text.push(' ')
    @origins.push(Origin { offset: place.offset, authorship: :written })
  }
}
