// Finds the constants that are named after a listed switch, and may hold another's name, as
// `NEW_PAY = "NEW_PAY_V2"` does.
import ../constants
import ../modules { Modules }
import ../names { Names }
import ../switches { Switches }
import ../tree { Id, Tree, root }
import ../walk { Walk }
import ./assignments { AssignmentFinder }

// Returns those that this file has.
pub fn misnamed(
  edit modules: Modules,
  edit finder: AssignmentFinder,
  switches: Switches,
  tree: Tree,
) -> Set<Text> {
  namesakes(tree, switches).filter(name => is_misnamed(edit modules, edit finder, switches, name))
}

fn namesakes(tree: Tree, switches: Switches) -> Set<Text> {
  in_capitals = tree.descendants(root).filter(id => constants.is_in_capitals(tree, id))
  Set.of(in_capitals.map(id => id.text)).filter(name => switches.by_name.has(name))
}

// A string or a name that goes into a constant's value.
type Part { text: Text, is_name: Bool, share: Share }

type Share =
  | whole   // It may be all of the value.
  | inside  // It's an argument or an item, which may come out as it is.
  | piece   // The value is computed from it.

fn lesser(a: Share, b: Share) -> Share {
  if Int(a) < Int(b) { b } else { a }
}

// Goes by names alone, through those that each value reads.
fn is_misnamed(
  edit modules: Modules,
  edit finder: AssignmentFinder,
  switches: Switches,
  name: Str,
) -> Bool {
  wanted = copy switches.by_name[name].value
  var parts = Walk(Set.of([Part { text: name, is_name: true, share: :whole }]))
  while parts.next() is some(Part { text, is_name, share }) {
    is_listed = switches.by_name.has(text)
    if is_listed and switches.by_name[text].value != wanted { return true }
    if not is_name {
      if not is_listed or share == :piece { return true }
      continue
    }

    // A constant with no string, such as an enum's `auto()`, is the switch of its own name.
    more = parts_assigned_to(edit modules, edit finder, text) else return true
    if more.is_empty() and share == :whole and constants.is_constant_name(text) and not is_listed {
      return true
    }

    parts.extend(more.map(part => Part { ..part, share: lesser(part.share, share) }))
  }

  false
}

// Returns none if a file that can't be parsed may assign it.
fn parts_assigned_to(
  edit modules: Modules,
  edit finder: AssignmentFinder,
  name: Str,
) -> List<Part>? {
  var parts = List<Part>()
  for file in finder.files_assigning(modules, name) {
    parsed = try modules.parsed(file)
    for assignment in finder.in_file(file, parsed, name) {
      if assignment.value is some(value) {
        parts += parts_of(parsed.tree, parsed.names, value, :whole)
      }
    }
  }

  parts
}

fn parts_of(tree: Tree, names: Names, value: Id, share: Share) -> List<Part> {
  tree.choices(value).flat_map(id => match id.kind {
    :literal if id.value is some(:string(_)) or not id.text.is_empty() => [
      Part { text: id.text, is_name: false, share },
    ]
    :f_string => [Part { text: "", is_name: false, share: :piece }]
    :identifier if id.role == :callee or constants.may_vary(tree, names, id) => []
    :attribute if id.text is "value" | "name" => parts_of(tree, names, id.children[0], share)
    :attribute if id.role == :callee => {
      // `KEY.upper()` is computed from KEY, but `enum.auto()` isn't from enum.
      receiver = id.children[0]
      is_module =
        receiver.kind is :identifier | :attribute and not constants.is_in_capitals(tree, receiver)
      if is_module { [] } else { parts_of(tree, names, receiver, :piece) }
    }
    :identifier | :attribute | :imported_name => [
      Part { text: id.original_name(), is_name: true, share },
    ]
    :operation | :augmented_assignment =>
      id.children.flat_map(child => parts_of(tree, names, child, :piece))
    else => id.children.flat_map(child => parts_of(tree, names, child, lesser(share, :inside)))
  })
}
