// Goes back from an expression to the imports that it may come from, within one file.
import ./names { Names }
import ./stores
import ./tree { Id, Tree, root }

// Returns dotted paths, such as "store.shop" for `s.shop` after `import store as s`. A relative
// one starts with its dots.
pub fn behind(tree: Tree, names: Names, value: Id) -> Set<Text> {
  var backtrack = Backtrack {}
  backtrack.follow(tree, names, value, "")
  backtrack.paths
}

pub fn behind_top_level(tree: Tree, names: Names, name: Str) -> Set<Text> {
  var backtrack = Backtrack {}
  backtrack.follow_variable(tree, names, root, name, "")
  backtrack.paths
}

type Backtrack { paths: Set<Text> = Set(), seen: Set<(Id, Text)> = Set() }

// `rest` is the attributes that are then read from the value, such as ".shop".
fn Backtrack.follow(edit self, tree: Tree, names: Names, value: Id, rest: Str) {
  for id in tree.choices(value) {
    if id.kind == :attribute {
      @follow(tree, names, tree.child(id, :operand), ".{id.text}{rest}")
    } else if id.kind == :identifier and names.variable(id) is some(variable) {
      @follow_variable(tree, names, variable.scope, id.text, rest)
    } else if id.kind is :call | :subscript
        and id.children is [importer, path, ..]
        and is_importer(importer.text)
        and path.kind == :literal {
      @paths.add("{path.text}{rest}")
    }
  }
}

// Each gives a module for a string.
pub fn is_importer(name: [u8]) -> Bool { name is "import_module" | "__import__" | "modules" }

fn Backtrack.follow_variable(edit self, tree: Tree, names: Names, scope: Id, name: Str, rest: Str) {
  // `a = a.b` would make the rest longer for ever, so only its end tells two visits apart.
  if not @seen.add((scope, "{name}.{rest.split('.').last() else ""}")) { return }

  bindings = names.variables.get((scope, "{name}"))?.bindings else []
  if bindings.is_empty() {
    for star in stars(names) { @paths.add(joined(star.parent.text, "{name}{rest}")) }
  }

  for binding in bindings {
    if binding.kind == :imported_name {
      imported = if binding.alias() is none { name } else { binding.original_name() }
      @paths.add(joined(binding.parent.text, "{imported}{rest}"))
    } else {
      for value in values_of(tree, binding) { @follow(tree, names, value, rest) }
    }
  }
}

pub fn joined(package: Str, name: Str) -> Text {
  if package.is_empty() or package.ends_with(".") { "{package}{name}" } else { "{package}.{name}" }
}

// Returns what a binding may get from an assignment, a default, or a loop over a written list.
fn values_of(tree: Tree, binding: Id) -> List<Id> {
  if (stores.value_given(tree, binding) else tree.first(binding, :default_value)) is some(value) {
    return [value]
  }

  items = tree.first(binding.parent, :iterable) else return []
  if items.kind == :sequence { items.children } else { [] }
}

// The names that a `*` import of the file gives, by its `__all__`.
pub type Exports = public_names | listed(List<Text>) | computed

pub fn Exports.may_have(self, name: Str) -> Bool {
  match self {
    :public_names => not name.starts_with("_")
    :listed(names) => names.has("{name}")
    :computed => true
  }
}

pub fn exports(tree: Tree, names: Names) -> Exports {
  variable = names.variables.get((root, "__all__")) else return :public_names
  [binding] = variable.bindings else return :computed
  list = stores.assigned_value(tree, binding) else return :computed
  is_written = list.kind == :sequence and list.children.all(id => id.kind == :literal)
  if is_written and variable.reads.is_empty() {
    :listed(list.children.map(id => id.text))
  } else {
    :computed
  }
}

pub fn stars(names: Names) -> List<Id> { names.variables.get((root, "*"))?.bindings else [] }
