// The other arguments that a `check` line shows, such as the "ios" of `get("ios", SWITCH)`.
import ./tree { Id, Tree }
import ./words

pub type Argument { location: Location, code: Code }

// The keyword of a `**` is empty.
type Location = position(Size) | keyword(Text)

type Code = name(List<Text>) | string(Text) | other(List<Token>)

type Token = plain(List<u8>) | quoted(Text)

// Leaves out each `_`. The order of the keywords makes no difference.
pub fn arguments(tree: Tree, call: Id, besides: Id) -> List<Argument> {
  var found = List<Argument>()
  all = tree.all(call, :argument)
    .sorted_by(id => if id.kind == :keyword { id.text[..] } else { "" })
  for at, id in all {
    value = if id.kind is :keyword | :starred { tree.child(id, :operand) } else { id }
    if id == besides or value.kind == :identifier and value.text == "_" { continue }

    found.push(
      if id.kind == :keyword {
        Argument { location: :keyword(id.text), code: code_of(tree, value) }
      } else {
        Argument { location: :position(at), code: code_of(tree, id) }
      }
    )
  }

  found
}

fn code_of(tree: Tree, id: Id) -> Code {
  if id.value is some(:string(text)) { return :string(text) }
  if tree.dotted_name(id) is some(path) { :name(path) } else { :other(tokens(tree, id)) }
}

// `kill.eu` shows more than `eu`, which matches it too.
pub fn Argument.detail(self) -> Int {
  if @code is :name(path) { path.size } else { 1 }
}

pub fn Argument.is_in(self, tree: Tree, call: Id) -> Bool {
  match @location {
    :position(at) => positional(tree, call, at) is some(id) and @matches(tree, id)
    :keyword(name) => call.children.any(id => {
      id.kind == :keyword and id.text == name and @matches(tree, tree.child(id, :operand))
    })
  }
}

// Returns none if a `*` comes before it.
pub fn positional(tree: Tree, call: Id, at: Size) -> Id? {
  given = tree.all(call, :argument).filter(id => id.kind != :keyword)
  if given.first_items(at).any(id => id.kind == :starred) { return none }
  try given.get(at)
}

fn Argument.matches(self, tree: Tree, id: Id) -> Bool {
  match @code {
    :name(path) => tree.ends_with(id, path)
    :string(text) => id.value == :string(text)

    // There's no telling how a part of an f-string is written, and a check there is only reported.
    :other(written) => id.in_f_string or tokens(tree, id) == written
  }
}

// Returns an expression as it's written, apart from its quotes, spacing and comments.
fn tokens(tree: Tree, expression: Id) -> List<Token> {
  strings = Map.of(
    tree.descendants(expression).filter(id => is_quoted(tree, id)),
    id => (id.span.start, id),
  )

  var found = List<Token>(), at = expression.span.start
  while at < expression.span.end {
    if strings.get(at) is some(string) {
      found.push(quoted_token(tree, string))
      at = string.span.end
    } else {
      rest = tree.source.bytes[at..]
      size = max(rest.find_where(byte => not words.is_word_byte(byte)) else rest.size, 1)
      found.push(:plain(rest[..size]))
      at += size
    }

    at = tree.next_token(at)
  }

  found
}

fn is_quoted(tree: Tree, id: Id) -> Bool {
  id.kind is :literal | :f_string
    and not id.in_f_string
    and tree.source[id.span.end - 1] is '\'' | '"'
}

// Bytes and f-strings have no value to go by.
fn quoted_token(tree: Tree, string: Id) -> Token {
  if string.value is some(:string(text)) { return :quoted(text) }
  :plain(tree.slice(string.span).replace("\"", "'").replace("'''", "'").into_bytes())
}
