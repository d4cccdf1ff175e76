// Says which of a file's constants may stand for another switch than they seem to. That goes by the
// folder as it's patched so far, since a second run would.
import ./assignments { Assignment }
import ./checks { Doubts }
import ./modules { Modules }
import ./names { Names }
import ./project { Project }
import ./switches { Switches }
import ./tree { Id, Tree, root }

pub type DoubtFinder {
  switches: Frozen<Switches>,
  modules: Modules,
  likely_names: Map<Size, Set<List<u8>>> = Map(),
  assigned: Map<Size, Map<Text, List<Assignment>>> = Map(),
}

pub fn DoubtFinder.new(
  take project: Frozen<Project>,
  take switches: Frozen<Switches>,
) -> DoubtFinder {
  DoubtFinder { switches, modules: Modules(project) }
}

pub fn DoubtFinder.update(edit self, file: Size, patched: Str) {
  if not @modules.update(file, patched) { return }
  @likely_names.swap_remove(file)
  @assigned.swap_remove(file)
}

// This looks beyond the checks, since a rewrite may bring a constant into one.
pub fn DoubtFinder.about(edit self, tree: Tree) -> Doubts {
  if @switches.forms.all(form => form.slot == :attribute) { return Doubts {} }

  Doubts { misnamed: namesakes(tree, @switches).filter(name => @is_misnamed(name)) }
}

// Returns the constants that have a listed switch's name.
fn namesakes(tree: Tree, switches: Switches) -> Set<Text> {
  constants = tree.descendants(root).filter(id => checks.is_in_capitals(tree, id))
  Set.of(constants.map(id => id.text)).filter(name => switches.by_name.has(name))
}

fn DoubtFinder.files_assigning(edit self, name: Str) -> List<Size> {
  @modules.project.files_naming(name).filter(file => {
    @likely_names
      .get_or_insert_by(file, () => assignments.likely_names(@modules.file(file).contents))
      .has(name.bytes)
  })
}

fn DoubtFinder.assignments_in(edit self, file: Size, tree: Tree, name: Str) -> List<Assignment> {
  by_name = @assigned.get_or_insert_by(file, () => {
    tree.descendants(root).filter_map(id => assignments.at(tree, id)).group_by(found => found.name)
  })

  by_name.get(name) else []
}

// A string or a name that goes into a constant's value.
type Part { text: Text, is_name: Bool, share: Share }

type Share =
  | whole   // It may be all of the value.
  | inside  // It's an argument or an item, which may come out as it is.
  | piece   // The value is computed from it.

fn lesser(a: Share, b: Share) -> Share {
  if Int(a) < Int(b) { b } else { a }
}

// Goes by names alone, through those that each value reads.
fn DoubtFinder.is_misnamed(edit self, name: Str) -> Bool {
  wanted = copy @switches.by_name[name].value
  var parts = Set.of([Part { text: name, is_name: true, share: :whole }]), at = 0
  while at < parts.size {
    Part { text, is_name, share } = copy parts.key_at(at)
    at += 1
    is_listed = @switches.by_name.has(text)
    if is_listed and @switches.by_name[text].value != wanted { return true }
    if not is_name {
      if not is_listed or share == :piece { return true }
      continue
    }

    // A constant with no string, such as an enum's `auto()`, is the switch of its own name.
    more = @parts_assigned_to(text) else return true
    if more.is_empty() and share == :whole and checks.is_constant_name(text) and not is_listed {
      return true
    }

    parts.extend(more.map(part => Part { ..part, share: lesser(part.share, share) }))
  }

  false
}

// Returns none if a file that can't be parsed may assign it.
fn DoubtFinder.parts_assigned_to(edit self, name: Str) -> List<Part>? {
  var parts = List<Part>()
  for file in @files_assigning(name) {
    source = try @modules.source(file)
    for assignment in @assignments_in(file, source.tree, name) {
      if assignment.value is some(value) {
        parts += parts_of(source.tree, source.names, value, :whole)
      }
    }
  }

  parts
}

fn parts_of(tree: Tree, names: Names, value: Id, share: Share) -> List<Part> {
  tree.choices(value).flat_map(id => match id.kind {
    :literal if id.value is some(:string(_)) or not id.text.is_empty() => [
      Part { text: id.text, is_name: false, share },
    ]
    :f_string => [Part { text: "", is_name: false, share: :piece }]
    :identifier if id.role == :callee or checks.may_vary(tree, names, id) => []
    :attribute if id.text is "value" | "name" => parts_of(tree, names, id.children[0], share)
    :attribute if id.role == :callee => {
      // `KEY.upper()` is computed from KEY, but `enum.auto()` isn't from enum.
      receiver = id.children[0]
      is_module =
        receiver.kind is :identifier | :attribute and not checks.is_in_capitals(tree, receiver)
      if is_module { [] } else { parts_of(tree, names, receiver, :piece) }
    }
    :identifier | :attribute | :imported_name => [
      Part { text: id.text.cut(' ').0, is_name: true, share },
    ]
    :operation | :augmented_assignment =>
      id.children.flat_map(child => parts_of(tree, names, child, :piece))
    else => id.children.flat_map(child => parts_of(tree, names, child, lesser(share, :inside)))
  })
}
