// Finds where a file gives a name a value. There are two searches:
// - An `AssignmentFinder` finds every way that spells the name out, even a keyword, a mock or a
//   property. It's asked before a check is retired, when missing one could give it a wrong value.
// - `plain_at` only finds a variable or an attribute that's assigned. It's asked about a check that
//   stays, to name the switches that it may be of.
//
// Parsing is slow, so each has a quick look at a file's text, to say whether it's worth parsing.
// That's `likely_names` for the first, and `likely_aliases` for the second.
import ../constants
import ../modules { Modules, ParsedFile }
import ../names { Names }
import ../outline
import ../stores
import ../tree { Id, Tree, root }
import ../words

// Every assignment

pub data Assignment {
  name: Text,
  receiver: Receiver? = none,  // if it's an attribute

  // It may have more than the name gets, as in `a, *b = c`. An import or a `+=` is its own value.
  value: Id?,
}

pub type Receiver = object(Id) | module(Text)

// Goes by the folder as it's patched so far, since a second run would.
pub type AssignmentFinder {
  likely_names: Map<Size, Set<List<u8>>> = Map(),
  by_file: Map<Size, Map<Text, List<Assignment>>> = Map(),
}

pub fn AssignmentFinder.new() -> AssignmentFinder { AssignmentFinder {} }

// For a file that has changed.
pub fn AssignmentFinder.forget(edit self, file: Size) {
  @likely_names.swap_remove(file)
  @by_file.swap_remove(file)
}

// Returns each file that assigns the name, and perhaps others.
pub fn AssignmentFinder.files_assigning(edit self, modules: Modules, name: Str) -> List<Size> {
  modules.project.files_naming(name).filter(file => {
    @likely_names
      .get_or_insert_by(file, () => likely_names(modules.file(file).contents))
      .has(name.bytes)
  })
}

pub fn AssignmentFinder.in_file(
  edit self,
  file: Size,
  parsed: ParsedFile,
  name: Str,
) -> List<Assignment> {
  by_name = @by_file.get_or_insert_by(file, () => {
    parsed.tree.descendants(root)
      .filter_map(id => assignment_at(parsed.tree, parsed.names, id))
      .group_by(found => found.name)
  })

  by_name.get(name) else []
}

const setters: List<Text> = ["setattr", "patch", "object"]

fn assignment_at(tree: Tree, names: Names, id: Id) -> Assignment? {
  match id.kind {
    :identifier | :attribute if id.role == :target => {
      receiver = tree.first(id, :operand).map(object => Receiver.object(object))
      Assignment { name: id.text, receiver, value: value_of(tree, id) }
    }
    :imported_name => Assignment { name: try id.alias(), value: id }
    :keyword if constants.is_constant_name(id.text) => Assignment {
      name: id.text,
      value: tree.child(id, :operand),
    }
    :call if setters.has(tree.child(id, :callee).text) => by_setter(tree, tree.all(id, :argument))
    :literal if is_enum_member(tree, id) => Assignment {
      name: id.text,
      value: copy id.parent.children.first_where(next => next > id),
    }
    :return_statement => {
      // It may be a property's.
      function = names.scope(id)
      if not constants.is_constant_name(function.text) { return none }
      Assignment { name: function.text, value: tree.first(id, :operand) }
    }
    else => none
  }
}

// Says whether this is the "A" of `Enum("Flags", {"A": "a"})` or `Enum("Flags", [("A", "a")])`.
fn is_enum_member(tree: Tree, id: Id) -> Bool {
  entry = id.parent
  call = match entry.kind {
    :dictionary if id.role != :operand => entry.parent
    :sequence if entry.children[0] == id => entry.parent.parent
    else => return false
  }

  call.kind == :call and tree.child(call, :callee).text.ends_with("Enum")
}

fn value_of(tree: Tree, target: Id) -> Id? {
  if target.parent.kind == :augmented_assignment { return target.parent }
  stores.value_given(tree, target) else tree.first(stores.binder(tree, target), :operand)
}

// Reads `setattr(shop, "KEY", value)` or `patch("shop.KEY", value)`.
fn by_setter(tree: Tree, arguments: [Id]) -> Assignment? {
  named = try arguments.first_items(2).find_where(id => id.kind == :literal)
  path = arguments[named].text
  name = try words.end_of_dotted_name(path)
  receiver: Receiver = if named == 0 {
    :module(path.cut_last('.').0)
  } else {
    :object(arguments[0])
  }

  Assignment { name, receiver, value: copy arguments.get(named + 1) }
}

// Returns each name that a text assigns, and perhaps others, without parsing it.
fn likely_names(text: [u8]) -> Set<List<u8>> {
  var found = Set<List<u8>>()
  outline.each_statement(text, statement => {
    tokens = statement.tokens
    equals = tokens.find_last_where(token => token.text == "=" and not token.is_nested) else 0
    has_setter = tokens.any(
      token => token.text.ends_with("Enum") or setters.any(setter => token.text == setter.bytes)
    )
    targets_end =
      tokens[..equals].find_where(token => token.text == ":" and not token.is_nested) else equals
    for position, token in tokens {
      is_assigned = position < targets_end
        or statement.at(position + 1) is "=" | ":="
        or statement.at(position - 1) is "as" | "def"
        or has_setter and token.is_string()
      if is_assigned {
        words.each_in(token.text, word => { found.add(word) })
      }
    }
  })

  found
}

// Plain assignments

pub data PlainAssignment {
  name: Text,
  constants: List<Id>,  // those that may be all of the name's value
  strings: List<Text>,  // the whole strings anywhere in the assignment's value
}

pub fn plain_at(tree: Tree, names: Names, id: Id) -> PlainAssignment? {
  if id.role != :target or id.kind is not :identifier | :attribute { return none }

  choices = stores.value_given(tree, id).map(given => tree.choices(given)) else []
  PlainAssignment {
    name: id.text,
    constants: choices.filter(value => constants.is_constant(tree, names, value)),
    strings: assigned_strings(tree, id),
  }
}

fn assigned_strings(tree: Tree, target: Id) -> List<Text> {
  assignment = stores.binder(tree, target)
  if assignment.kind is not :assignment | :augmented_assignment | :walrus { return [] }

  value = tree.first(assignment, :operand) else return []
  tree.descendants(value).filter_map(id => {
    is_fragment = id.parent.kind == :f_string and id.parent.children.size > 1
    if id.value is some(:string(text)) and not is_fragment { text } else { none }
  })
}

// Returns each name that a text sets to a constant, and perhaps others, without parsing it. A file
// that sets a name to a switch needs no such look, as it has the switch's name.
pub fn likely_aliases(text: [u8]) -> Set<List<u8>> {
  var found = Set<List<u8>>()
  outline.each_statement(text, statement => {
    tokens = statement.tokens
    constant = tokens.find_last_where(
      token => token.is_word() and constants.is_constant_name(token.text.utf8_lossy())
    ) else return
    equals = tokens[..constant].find_last_where(
      token => token.text == ":=" or token.text == "=" and not token.is_nested
    ) else return
    for token in tokens[..equals] { found.add(token.text) }
  })

  found
}
