// Says which of a file's constants may stand for another switch than they seem to. That goes by the
// folder as it's patched so far, since a second run would.
import ./checks { Doubts }
import ./constants/assignments { Assignment }
import ./imports
import ./modules { Modules, Source }
import ./names { Names }
import ./paths { Import }
import ./stores
import ./switches { Switches }
import ./tree { Id, Tree, root }
import ./words

pub type DoubtFinder {
  switches: Frozen<Switches>,
  likely_names: Map<Size, Set<List<u8>>> = Map(),
  assigned: Map<Size, Map<Text, List<Assignment>>> = Map(),
}

pub fn DoubtFinder.new(take switches: Frozen<Switches>) -> DoubtFinder { DoubtFinder { switches } }

// For a file that has changed.
pub fn DoubtFinder.forget(edit self, file: Size) {
  @likely_names.swap_remove(file)
  @assigned.swap_remove(file)
}

// This looks beyond the checks, since a rewrite may bring a constant into one.
pub fn DoubtFinder.about(
  edit self,
  edit modules: Modules,
  file: Size,
  tree: Tree,
  names: Names,
) -> Doubts {
  if @switches.forms.all(form => form.slot == :attribute) { return Doubts {} }

  replaced = own_constants(file, tree, names, @switches).filter(constant => {
    @is_set_by_star(edit modules, constant) or @is_set_as_attribute(edit modules, constant)
  })

  Doubts {
    misnamed: namesakes(tree, @switches).filter(name => @is_misnamed(edit modules, name)),
    replaced: Set.of(replaced.map(constant => constant.name)),
  }
}

// Returns the constants that have a listed switch's name.
fn namesakes(tree: Tree, switches: Switches) -> Set<Text> {
  constants = tree.descendants(root).filter(id => checks.is_in_capitals(tree, id))
  Set.of(constants.map(id => id.text)).filter(name => switches.by_name.has(name))
}

fn DoubtFinder.files_assigning(edit self, modules: Modules, name: Str) -> List<Size> {
  modules.project.files_naming(name).filter(file => {
    @likely_names
      .get_or_insert_by(file, () => assignments.likely_names(modules.file(file).contents))
      .has(name.bytes)
  })
}

fn DoubtFinder.assignments_in(
  edit self,
  file: Size,
  source: Source,
  name: Str,
) -> List<Assignment> {
  by_name = @assigned.get_or_insert_by(file, () => {
    source.tree.descendants(root)
      .filter_map(id => assignments.at(source.tree, source.names, id))
      .group_by(found => found.name)
  })

  by_name.get(name) else []
}

// Constants that are named after a switch

// A string or a name that goes into a constant's value.
type Part { text: Text, is_name: Bool, share: Share }

type Share =
  | whole   // It may be all of the value.
  | inside  // It's an argument or an item, which may come out as it is.
  | piece   // The value is computed from it.

fn lesser(a: Share, b: Share) -> Share {
  if Int(a) < Int(b) { b } else { a }
}

// Goes by names alone, through those that each value reads.
fn DoubtFinder.is_misnamed(edit self, edit modules: Modules, name: Str) -> Bool {
  wanted = copy @switches.by_name[name].value
  var parts = Set.of([Part { text: name, is_name: true, share: :whole }]), at = 0
  while at < parts.size {
    Part { text, is_name, share } = copy parts.key_at(at)
    at += 1
    is_listed = @switches.by_name.has(text)
    if is_listed and @switches.by_name[text].value != wanted { return true }
    if not is_name {
      if not is_listed or share == :piece { return true }
      continue
    }

    // A constant with no string, such as an enum's `auto()`, is the switch of its own name.
    more = @parts_assigned_to(edit modules, text) else return true
    if more.is_empty() and share == :whole and checks.is_constant_name(text) and not is_listed {
      return true
    }

    parts.extend(more.map(part => Part { ..part, share: lesser(part.share, share) }))
  }

  false
}

// Returns none if a file that can't be parsed may assign it.
fn DoubtFinder.parts_assigned_to(edit self, edit modules: Modules, name: Str) -> List<Part>? {
  var parts = List<Part>()
  for file in @files_assigning(modules, name) {
    source = try modules.source(file)
    for assignment in @assignments_in(file, source, name) {
      if assignment.value is some(value) {
        parts += parts_of(source.tree, source.names, value, :whole)
      }
    }
  }

  parts
}

fn parts_of(tree: Tree, names: Names, value: Id, share: Share) -> List<Part> {
  tree.choices(value).flat_map(id => match id.kind {
    :literal if id.value is some(:string(_)) or not id.text.is_empty() => [
      Part { text: id.text, is_name: false, share },
    ]
    :f_string => [Part { text: "", is_name: false, share: :piece }]
    :identifier if id.role == :callee or checks.may_vary(tree, names, id) => []
    :attribute if id.text is "value" | "name" => parts_of(tree, names, id.children[0], share)
    :attribute if id.role == :callee => {
      // `KEY.upper()` is computed from KEY, but `enum.auto()` isn't from enum.
      receiver = id.children[0]
      is_module =
        receiver.kind is :identifier | :attribute and not checks.is_in_capitals(tree, receiver)
      if is_module { [] } else { parts_of(tree, names, receiver, :piece) }
    }
    :identifier | :attribute | :imported_name => [
      Part { text: id.text.cut(' ').0, is_name: true, share },
    ]
    :operation | :augmented_assignment =>
      id.children.flat_map(child => parts_of(tree, names, child, :piece))
    else => id.children.flat_map(child => parts_of(tree, names, child, lesser(share, :inside)))
  })
}

// Constants that are set again

// A top-level constant that its own file sets to a listed switch's name.
type Own {
  file: Size,
  name: Text,
  switch: Text,
  later_stars: List<Text>,  // the modules whose `*` may be the last to set it
}

// A rewrite may leave any one of a constant's assignments, and any one string in that.
fn own_constants(file: Size, tree: Tree, names: Names, switches: Switches) -> List<Own> {
  var found = List<Own>()
  for (scope, name), variable in names.variables {
    if scope != root or not checks.is_constant_name(name) or variable.reads.is_empty() { continue }

    for binding in variable.bindings {
      value = stores.assigned_value(tree, binding) else continue
      stars = imports.stars(names).filter(star => star > binding or binding.parent.parent != root)
      later_stars = stars.map(star => module_of(tree, star))
      for id in tree.descendants(value) {
        if id.value is some(:string(switch)) and switches.by_name.has(switch) {
          found.push(Own { file, name, switch, later_stars })
        }
      }
    }
  }

  found
}

fn Own.is_changed_by(self, tree: Tree, value: Id?) -> Bool {
  not (value is some(id) and id.value == :string(@switch))
}

// A `*` from outside the folder may give any name, even through the folder's own modules.
fn DoubtFinder.is_set_by_star(edit self, edit modules: Modules, constant: Own) -> Bool {
  var stars = Set.of(constant.later_stars.map(module => (constant.file, module))), at = 0
  while at < stars.size {
    (importer, module) = copy stars.key_at(at)
    at += 1
    targets = modules.paths.targets(Import { module }, importer)
    found = targets.in_folder.map(target => modules.paths.files_of(target.module))
    if targets.may_be_library or found.any(files => files.is_empty()) { return true }

    for file in found.flat_map(files => files) {
      text = modules.file(file).contents
      may_give = words.comes_after(text, "import", "*") or text.contains(constant.name)
      if file == constant.file or not may_give { continue }

      source = modules.source(file) else return true
      if not imports.exports(source.tree, source.names).may_have(constant.name) { continue }
      if constant.differs_in(source) { return true }
      stars.extend(imports.stars(source.names).map(star => (file, module_of(source.tree, star))))
    }
  }

  false
}

fn module_of(tree: Tree, star: Id) -> Text { star.parent.text }

fn Own.differs_in(self, other: Source) -> Bool {
  bindings = other.names.variables.get((root, @name))?.bindings else []
  bindings.any(binding => @is_changed_by(other.tree, stores.value_given(other.tree, binding)))
}

fn DoubtFinder.is_set_as_attribute(edit self, edit modules: Modules, constant: Own) -> Bool {
  @files_assigning(modules, constant.name).any(file => {
    source = modules.source(file) else return modules.named_by(file).has(constant.file)
    @assignments_in(file, source, constant.name).any(assignment => {
      owner = assignment.owner else return false
      owners = match owner {
        :object(id) => modules.behind(file, source, id)
        :module(path) => modules.meant_by(file, [path])
      }

      owners.has(constant.file) and constant.is_changed_by(source.tree, assignment.value)
    })
  })
}
