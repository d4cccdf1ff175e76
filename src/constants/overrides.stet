// Finds a file's own top-level constants that something else may set again: a later `*` import, or
// any file that assigns the constant as an attribute of its module.
import ../constants
import ../imports
import ../modules { Modules, ParsedFile }
import ../names { Names }
import ../paths { Import }
import ../stores
import ../switches { Switches }
import ../tree { Id, Tree, root }
import ../walk { Walk }
import ../words
import ./assignments { AssignmentFinder }

pub fn overridden(
  edit modules: Modules,
  edit finder: AssignmentFinder,
  switches: Switches,
  file: Size,
  tree: Tree,
  names: Names,
) -> Set<Text> {
  found = own_constants(file, tree, names, switches).filter(constant => {
    is_set_by_star(edit modules, constant)
      or is_set_as_attribute(edit modules, edit finder, constant)
  })

  Set.of(found.map(constant => constant.name))
}

// A top-level constant that its own file sets to a listed switch's name.
type Own {
  file: Size,
  name: Text,
  switch: Text,
  later_stars: List<Text>,  // the modules whose `*` may be the last to set it
}

// A rewrite may leave any one of a constant's assignments, and any one string in that.
fn own_constants(file: Size, tree: Tree, names: Names, switches: Switches) -> List<Own> {
  var found = List<Own>()
  for (scope, name), variable in names.variables {
    if scope != root or not constants.is_constant_name(name) or variable.reads.is_empty() {
      continue
    }

    for binding in variable.bindings {
      value = stores.assigned_value(tree, binding) else continue
      stars = imports.stars(names).filter(star => star > binding or binding.parent.parent != root)
      later_stars = stars.map(star => module_of(tree, star))
      for id in tree.descendants(value) {
        if id.value is some(:string(switch)) and switches.by_name.has(switch) {
          found.push(Own { file, name, switch, later_stars })
        }
      }
    }
  }

  found
}

fn Own.is_changed_by(self, tree: Tree, value: Id?) -> Bool {
  not (value is some(id) and id.value == :string(@switch))
}

// A `*` from outside the folder may give any name, even through the folder's own modules.
fn is_set_by_star(edit modules: Modules, constant: Own) -> Bool {
  var stars = Walk(Set.of(constant.later_stars.map(module => (constant.file, module))))
  while stars.next() is some((importer, module)) {
    targets = modules.paths.targets(Import { module }, importer)
    found = targets.in_folder.map(target => modules.paths.files_of(target.module))
    if targets.may_be_library or found.any(files => files.is_empty()) { return true }

    for file in found.flat_map(files => files) {
      text = modules.file(file).contents
      may_give = words.comes_after(text, "import", "*") or text.contains(constant.name)
      if file == constant.file or not may_give { continue }

      parsed = modules.parsed(file) else return true
      if not imports.exports(parsed.tree, parsed.names).may_have(constant.name) { continue }
      if constant.differs_in(parsed) { return true }
      stars.extend(imports.stars(parsed.names).map(star => (file, module_of(parsed.tree, star))))
    }
  }

  false
}

fn module_of(tree: Tree, star: Id) -> Text { star.parent.text }

fn Own.differs_in(self, other: ParsedFile) -> Bool {
  bindings = other.names.variables.get((root, @name))?.bindings else []
  bindings.any(binding => @is_changed_by(other.tree, stores.value_given(other.tree, binding)))
}

fn is_set_as_attribute(
  edit modules: Modules,
  edit finder: AssignmentFinder,
  constant: Own,
) -> Bool {
  finder.files_assigning(modules, constant.name).any(file => {
    parsed = modules.parsed(file) else return modules.named_by(file).has(constant.file)
    finder.in_file(file, parsed, constant.name).any(assignment => {
      receiver = assignment.receiver else return false
      receivers = match receiver {
        :object(id) => modules.behind(file, parsed, id)
        :module(path) => modules.meant_by(file, [path])
      }

      receivers.has(constant.file) and constant.is_changed_by(parsed.tree, assignment.value)
    })
  })
}
