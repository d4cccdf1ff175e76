// Finds where code looks up names that it computes as it runs.
import ./tree { Id, Tree }
import ./words

// A file that has none of these words is taken not to look a name up.
pub const tools: List<Text> = [
  "getattr", "setattr", "hasattr", "delattr", "__getattribute__", "__dict__", "vars", "attrgetter",
  "methodcaller", "getmembers",
]

// Visits the `_on_` of `'_on_' + event`, `f'_on_{event}'` or `name.startswith('_on_')`, in a text
// that hasn't been parsed.
pub fn each_stem(text: [u8], visit: fn([u8])) {
  for start in 1..text.size {
    if text[start] != '_' or text[start - 1] is not '\'' | '"' { continue }

    stem = words.first(text[start..]) else panic("an underscore starts a word")
    rest = text[start + stem.size..]
    is_continued = match rest.first() {
      some('{' | '%') => true
      some('\'' | '"') => rest[1..].trim_start().starts_with("+")
      else => false
    }

    if is_continued or stem.ends_with("_") and not is_bare(stem) { visit(stem) }
  }
}

pub fn is_bare(stem: [u8]) -> Bool { stem.all(byte => byte == '_') }

// What's written out of a computed name.
pub data Pattern { start: Text = "", end: Text = "" }

pub fn Pattern.fits(self, name: Str) -> Bool { name.starts_with(@start) and name.ends_with(@end) }

// Returns each object that a computed name is looked up in.
pub fn all_in(tree: Tree) -> List<(Id, Pattern)> {
  var found = List<(Id, Pattern)>()
  for id: Id, node in tree.nodes {
    if node.kind is not :identifier | :attribute or not tools.has(node.text) { continue }

    (objects, name) = operands(tree, id)
    patterns: List<Pattern> = match name {
      some(given) => tree.choices(given).filter_map(choice => pattern_of(tree, choice))
      none => [Pattern {}]
    }

    for object in objects { found.extend(patterns.map(pattern => (object, pattern))) }
  }

  found
}

// Returns what a tool may look into, and the name, unless it may give any.
fn operands(tree: Tree, tool: Id) -> (List<Id>, Id?) {
  if tool.text == "__dict__" { return (tool.children, none) }

  call = tool.parent
  arguments = tree.all(call, :argument)
  if tool.role == :argument { return (arguments, none) }  // as in `reduce(getattr, names, shop)`
  if tool.role != :callee { return ([], none) }

  match (tool.text[..], arguments[..]) {
    ("attrgetter" | "methodcaller", [name, ..]) => (tree.all(call.parent, :argument), name)
    ("__getattribute__", [name]) => (tool.children, name)
    ("getmembers", [object, ..]) | (_, [object]) => ([object], none)
    (_, [object, name, ..]) => ([object], name)
    else => ([], none)
  }
}

// Returns none if the name isn't computed.
pub fn pattern_of(tree: Tree, name: Id) -> Pattern? {
  if name.kind == :literal { return none }

  is_joined = name.kind is :operation | :f_string and not tree.slice(name.span).has('%')
  end = if is_joined and name.children.last() is some(last) and last.kind == :literal {
    last.text
  } else {
    ""
  }

  Pattern { start: written_start(tree, name), end }
}

fn written_start(tree: Tree, id: Id) -> Text {
  first = id.children.first() else {
    return if id.kind == :literal { id.text.cut('%').0.cut('{').0 } else { "" }
  }

  is_built = id.kind is :operation | :f_string
    or id.text == "format"
    or id.kind == :call and first.text == "format"
  if is_built { written_start(tree, first) } else { "" }
}
