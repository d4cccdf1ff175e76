// Says whether every use of a name is in plain sight in its own file. Only then is it safe to
// follow its value or to remove it.
import ./annotations { Annotated }
import ./imports
import ./lookups { Pattern }
import ./names { Names, Variable }
import ./paths
import ./project { Project }
import ./tree { Id, Tree }
import ./words

// One file of a project.
pub data Place {
  project: Frozen<Project>,
  file: Size,
  looked_up: Set<Pattern> = Set(),  // the names that any file may look up by data in its module
  settings: List<Text> = [],  // with --whole, the private variables that it reads through a library
}

// This errs toward keeping a name, as `_A` stands for `_A_AND_A` too.
fn Place.may_be_setting(self, name: Str) -> Bool {
  @settings.any(setting => name.starts_with(setting) and name.ends_with(setting))
}

pub type Privacy {
  place: Place,
  pub readonly annotated: Annotated,
  quoted: Set<List<u8>>,  // the words in class patterns and strings, as for getattr or `__all__`
  reflections: List<Id>,  // where the code looks at its own variables, as by locals()
  own_attributes: Set<Text> = Set(),  // what it may read from its own module
  has_computed_attribute: Bool = false,
  has_own_module: Bool = false,  // as an object, from sys.modules
}

pub fn Privacy.new(tree: Tree, names: Names, take place: Place) -> Privacy {
  var privacy = Privacy { place, annotated: Annotated(tree, names), quoted: Set(), reflections: [] }
  for id: Id, node in tree.nodes {
    if node.kind is :literal | :class_pattern and node.parent.kind != :expression_statement {
      words.each_in(node.text, word => { privacy.quoted.add(word) })
    }

    if node.kind == :subscript and tree.slice(node.span).ends_with("modules[__name__]") {
      privacy.has_own_module = true
    }

    if node.kind != :identifier or node.role != :callee { continue }

    if is_reflection(tree, id) { privacy.reflections.push(id) }

    arguments = tree.all(node.parent, :argument)
    if node.text is "getattr" | "setattr" | "hasattr" and arguments.get(1)?.kind != :literal {
      privacy.has_computed_attribute = true
    }
  }

  // After `import shop` in shop.py, `shop._old` is a use of `_old`. So is the keyword of
  // `patch.multiple("shop", _old=a)`.
  if names_itself(tree, privacy.place) {
    for node in tree.nodes {
      if node.kind is :attribute | :imported_name | :keyword {
        privacy.own_attributes.add(node.original_name())
      }
    }
  }

  privacy
}

fn names_itself(tree: Tree, place: Place) -> Bool {
  file = place.project.files[place.file]

  // The folder's own package has an empty path, but `import __init__` reaches it from inside.
  path = if file.name == "__init__.py" { "__init__" } else { paths.module_of(file) }
  own_name = paths.last_part(path)
  tree.nodes.any(node => {
    is_module = node.kind is :imported_name | :other_statement
      or node.parent.children is [tool, _, ..] and imports.is_importer(tool.text)
    is_module and [own_name, "__main__", "__name__"].any(name => words.mentions(node.text, name))
      or node.kind == :literal and words.end_of_dotted_name(node.text) == own_name
      or node.kind == :attribute
        and node.text == own_name
        and reads_from_package(tree, node.children[0], path)
  })
}

fn reads_from_package(tree: Tree, owner: Id, path: Str) -> Bool {
  path.split('/').any(part => part == owner.text)
}

pub fn is_reflection(tree: Tree, id: Id) -> Bool {
  if id.kind != :identifier or id.role != :callee { return false }

  id.text is "locals" | "globals" | "eval" | "exec"
    or id.text == "vars" and tree.first(id.parent, :argument) is none
}

// Says whether a reflection may see the variables of a file or a function.
pub fn reflects(tree: Tree, reflection: Id, scope: Id) -> Bool {
  if scope.kind == :source_file {
    reflection.text is not "locals" | "vars" or not is_in_function(tree, reflection)
  } else {
    reflection.text != "globals" and tree.contains(scope, reflection)
  }
}

pub fn is_private_name(name: Str) -> Bool { name.starts_with("_") and not name.ends_with("__") }

pub fn Privacy.is_in_sight(self, tree: Tree, variable: Variable) -> Bool {
  name = variable.name
  if may_be_mangled(name) or @annotated.has(tree, variable) { return false }

  match variable.scope.kind {
    :source_file => is_private_name(name)
      and not @quoted.has(name.bytes)
      and not @has_own_module
      and not @own_attributes.has(name)
      and not @reflections.any(id => reflects(tree, id, variable.scope))
      and not @place.project.is_imported(name, @place.file)
      and not @place.looked_up.any(pattern => pattern.fits(name))
      and not @place.may_be_setting(name)
      and not @place.project.may_compute(name, @place.file)
    :class_definition => is_private_name(name)
      and not @quoted.has(name.bytes)
      and not @has_computed_attribute
      and not @is_named_elsewhere(name)
      and not @place.project.may_compute(name, @place.file)
      and @place.project.files_naming(mangled(variable.scope.text, name)).is_empty()
    else => not @reflections.any(id => reflects(tree, id, variable.scope))
  }
}

pub fn Privacy.is_named_elsewhere(self, name: Str) -> Bool {
  @place.project.files_naming(name).any(file => file != @place.file)
}

pub fn Privacy.is_mixin(self, class_name: Str) -> Bool {
  @place.project.mixins.has(class_name.bytes)
}

// What code outside a class calls its `__name`.
fn mangled(class_name: Str, name: Str) -> Text {
  if name.starts_with("__") { "_{class_name.trim_start_chars("_")}{name}" } else { "" }
}

// Inside class A, `__name` means `_A__name`.
pub fn may_be_mangled(name: Str) -> Bool {
  name.starts_with("_") and not name.starts_with("__") and name.contains("__")
}

fn is_in_function(tree: Tree, id: Id) -> Bool {
  id.kind is :function | :async_function
    or id.kind != :source_file and is_in_function(tree, id.parent)
}
