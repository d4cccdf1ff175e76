// Reads a summary's parts from a file's tree.
part of summary

import ../constants

type Summarizer {
  tree: read Tree,
  names: read Names,
  draft: read Draft,
  switches: read Switches,
  effects: Effects,
  checks: List<Check>,
  keys: Set<Id>,  // what names each check's switch
  looked_into: Map<Id, Pattern>,
  reflections: List<Id>,
  still_assignments: Set<Id> = Set(),  // those at the top level that have no side effects
}

fn Summarizer.new(tree: Tree, names: Names, draft: Draft, switches: Switches) -> Summarizer {
  found = tree.descendants(root).filter_map(id => checks.check_at(tree, switches, id))
  keys = found.filter_map(check => if check.key == check.lookup { none } else { check.key })

  var looked_into = Map<Id, Pattern>()
  for (object, pattern) in lookups.all_in(tree) {
    looked_into[object] = if looked_into.has(object) { Pattern {} } else { pattern }
  }

  effects = Effects(tree, Properties.empty())
  reflections = tree.descendants(root).filter(id => privacy.is_reflection(tree, id))
  var summarizer = Summarizer {
    tree,
    names,
    draft,
    switches,
    effects,
    checks: found,
    keys: Set.of(keys),
    looked_into,
    reflections,
  }

  summarizer.still_assignments = Set.of(tree.descendants(root).filter(id => {
    id.kind == :assignment
      and names.scope(id) == root
      and summarizer.is_still(id, summarizer.effects)
  }))

  summarizer
}

fn Summarizer.origin(self, id: Id) -> Size { @draft.origin(id.span.start).offset }

fn Summarizer.local(self, variable: Variable) -> Local {
  scope = if variable.scope == root { none } else { some(@origin(variable.scope)) }
  Local { scope, name: variable.name }
}

// A module that's put in any other variable counts as used as a value.
fn Summarizer.is_tracked(self, variable: Variable) -> Bool {
  if variable.scope == root { return variable.name != "*" }

  variable.scope.kind == :class_definition and @names.scope(variable.scope) == root
    or constants.is_constant_name(variable.name)
    or variable.bindings.any(id => {
      id.kind == :imported_name
        or stores.assigned_value(@tree, id) is some(value) and @may_be_imported(value)
    })
}

fn Summarizer.may_be_imported(self, value: Id) -> Bool {
  if value.kind == :attribute { return @may_be_imported(@tree.child(value, :operand)) }

  variable = @names.variable(value) else return @fetched(value) is not none
  variable.scope == root or variable.bindings.any(id => id.kind == :imported_name)
}

// References

// Returns the first node of each reference, and whether it's bound.
fn Summarizer.starts(self) -> List<(Id, Start, Bool)> {
  var found = List<(Id, Start, Bool)>()
  for id: Id, node in @tree.nodes {
    start = if node.kind == :imported_name { @imported(id) } else { @fetched(id) else continue }
    found.push((id, start, node.text != "*" or node.parent.parent == root))
  }

  for _, variable in @names.variables {
    if not @is_tracked(variable) { continue }
    for id in variable.reads {
      found.push((id, :variable(@local(variable)), @is_bound(variable, id)))
    }
  }

  found
}

fn Summarizer.import_at(self, id: Id) -> Import {
  name = id.original_name()
  if id.parent.text.is_empty() {
    Import { module: name }
  } else {
    Import { module: id.parent.text, name }
  }
}

fn Summarizer.imported(self, id: Id) -> Start {
  wanted = @import_at(id)
  if wanted.module == "__main__" { return :some_module(Pattern {}) }
  if wanted.name is none and id.alias() is none { :first_part(wanted) } else { :imported(wanted) }
}

// Returns the module of `import_module(name)`, `sys.modules[name]` or the like.
fn Summarizer.fetched(self, id: Id) -> Start? {
  [tool, name, ..] = id.children else return none
  if id.kind is not :call | :subscript or not @is_importer(tool) { return none }

  if name.kind == :identifier and name.text == "__name__" { return :own_module }
  :some_module(if name.text == "__main__" { Pattern {} } else { @pattern_of(name) })
}

// Any table may be called `modules`, so that only counts if it comes from sys.
fn Summarizer.is_importer(self, tool: Id) -> Bool {
  if tool.text == "get" and tool.children is [table] { return @is_importer(table) }
  if tool.text != "modules" { return imports.is_importer(tool.text) }

  bindings = @names.variable(tool)?.bindings else []
  (tool.children + bindings.map(id => id.parent)).any(id => id.text.ends_with("sys"))
}

fn Summarizer.pattern_of(self, name: Id) -> Pattern {
  lookups.pattern_of(@tree, name) else Pattern { start: name.text, end: name.text }
}

fn Summarizer.is_bound(self, variable: Variable, reader: Id) -> Bool {
  if @names.variable(reader)?.scope != variable.scope { return false }
  if @effects.own(@tree, reader) != :harmless { return false }

  may_run_later = @names.running_function(@tree, @names.scope(reader))
    != @names.running_function(@tree, variable.scope)
  variable.bindings.is_empty() or variable.bindings.any(binding => {
    statement = @statement_of(binding)
    var sibling = reader
    while sibling != root and sibling.parent != statement.parent { sibling = sibling.parent }
    sibling != root and sibling.role == statement.role and (may_run_later or statement < sibling)
  })
}

fn Summarizer.statement_of(self, id: Id) -> Id {
  if @tree.is_statement(id) { id } else { @statement_of(id.parent) }
}

// Returns the reference that starts at this node, with the node that's the whole of it.
fn Summarizer.reference(self, first: Id, take start: Start, is_bound: Bool) -> (Id, Reference) {
  var whole = first, attributes = List<Text>()
  if first.kind == :imported_name and first.text != "*" and @import_at(first).name is some(name) {
    attributes.push(name)
  }

  while whole.parent.kind == :attribute and not opens_up(whole.parent.text) {
    whole = whole.parent
    attributes.push(whole.text)
  }

  site = Site { offset: @origin(first), dots: attributes.size }
  (
    whole,
    Reference {
      site,
      start,
      attributes,
      usage: @usage(whole),
      used_at: @origin(if @looked_into.has(whole) { whole.parent } else { first }),
      is_read: whole.role != :target or whole.parent.kind == :augmented_assignment,
      is_bound,
      runs_at_load: @names.runs_at_load(@tree, first),
      is_caught: effects.expects_missing_name(@tree, first),
      holders: @holders(first),
    },
  )
}

fn Summarizer.reference_in_type(self, found: TypeName) -> Reference {
  offset = @draft.origin(found.offset).offset
  Reference {
    site: Site { offset, dots: found.attributes.size },
    start: :variable(@local(Variable { scope: found.scope, name: found.name })),
    attributes: found.attributes,
    usage: :in_type,
    used_at: offset,
    is_read: false,
    is_bound: true,
    runs_at_load: false,
    is_caught: false,
    holders: @holders(found.owner),
  }
}

// Says whether an attribute gives a way to all the others.
fn opens_up(attribute: Str) -> Bool {
  attribute is "__dict__" | "__getattribute__" | "__setattr__" | "__delattr__"
}

fn Summarizer.usage(self, id: Id) -> Usage {
  if id.kind == :imported_name {
    return if id.text == "*" { :star } else { @handed_to(id) }
  }

  if id.role is :target | :deleted { return :set }
  if id.role == :callee { return :call }
  if @keys.has(id) { return :key }
  if @looked_into.get(id) is some(pattern) { return :lookup(pattern) }

  parent = id.parent
  if parent.kind == :call
      and parent.children is [tool, object, name, ..]
      and tool.text is "getattr" | "hasattr" | "setattr" | "delattr" | "object" | "spy"
      and object == id
      and name.kind == :literal {
    return :lookup(@pattern_of(name))
  }

  if id.role is :annotation | :base | :condition
      or parent.kind is :comparison | :expression_statement {
    return :mention
  }

  if parent.kind == :assignment
      and @tree.all(parent, :target) is [target]
      and @names.variable(target)?.bindings.size == 1 {
    return @handed_to(target)
  }

  :value
}

// A class's attribute may be read through any of its instances.
fn Summarizer.handed_to(self, binding: Id) -> Usage {
  variable = @names.variable(binding) else panic("a binding has a variable")
  if variable.scope.kind == :class_definition or not @is_tracked(variable) { return :value }
  :alias(@local(variable))
}

fn Summarizer.holders(self, id: Id) -> List<Local> {
  if id == root { return [] }

  outer = @holders(id.parent)
  binding = @removed_with(id) else return outer
  variable = @names.variable(binding) else return outer
  if variable.scope == root or id.kind == :imported_name {
    outer + [@local(variable)]
  } else {
    outer
  }
}

// Returns the binding whose removal takes all of this node.
fn Summarizer.removed_with(self, id: Id) -> Id? {
  match id.kind {
    :function | :async_function | :imported_name if id.text != "*" => id
    :assignment if @still_assignments.has(id) => @tree.child(id, :target)
    else => none
  }
}

// Says whether an assignment, or the heading of a function, has no side effects.
fn Summarizer.is_still(self, statement: Id, known: Effects) -> Bool {
  statement.children.all(id => match id.role {
    :body => true
    :operand => known.of(@tree, id) == :harmless
    else => known.of(@tree, id) != :may_act
  })
}

// Returns the attributes that a statement reads, apart from in its body.
fn Summarizer.reads(self, statement: Id) -> Set<properties.Name> {
  var found = Set<properties.Name>()
  for id in statement.children {
    if id.role != :body { found.add_all(properties.attributes_read(@tree, id)) }
  }

  found
}

// Definitions

fn Summarizer.definition(self, variable: Variable, positions: Map<Id, Size>) -> Definition {
  bindings = variable.bindings
  Definition {
    offsets: bindings.map(id => @origin(id)),
    sort: @sort(bindings[0]),
    values: bindings.map(id => @held(id, positions)),
    is_unconditional: bindings.any(id => @statement_of(id).parent == variable.scope),
    is_shielded: @is_shielded(variable),
    is_set_later: @is_set_later(variable),
    is_removable: @is_removable(variable),
    reads: @reads(@statement_of(bindings[0])),
  }
}

fn Summarizer.is_set_later(self, variable: Variable) -> Bool {
  variable.bindings.any(id => @names.scope(id) != variable.scope)
}

fn Summarizer.is_removable(self, variable: Variable) -> Bool {
  binding = variable.bindings[0]
  match @sort(binding) {
    :function =>
      variable.scope == root and variable.declarations.is_empty() and @is_still(binding, @effects)
    :variable => variable.scope == root
      and @tree.all(binding.parent, :target) == [binding]
      and @tree.all(binding.parent, :annotation).all(id => @effects.of(@tree, id) != :may_act)
    :imported => variable.scope.kind != :class_definition and variable.declarations.is_empty()
    :other => false
  }
}

fn Summarizer.sort(self, binding: Id) -> Sort {
  match binding.kind {
    :function | :async_function => :function
    :imported_name => :imported
    :identifier if stores.assigned_value(@tree, binding) is not none => :variable
    else => :other
  }
}

fn Summarizer.held(self, binding: Id, positions: Map<Id, Size>) -> Held {
  if binding.kind == :imported_name { return :same_as(positions[binding]) }
  if binding.kind == :class_definition and @names.scope(binding) == root {
    return :class(@class(binding, positions))
  }

  value = stores.assigned_value(@tree, binding) else return :other
  if value.value is some(:string(text)) { return :string(text) }
  if positions.get(value) is some(at) { :same_as(at) } else { :other }
}

fn Summarizer.class(self, id: Id, positions: Map<Id, Size>) -> Class {
  hooks = ["__new__", "__init__", "__init_subclass__", "__setattr__", "value"]
  Class {
    scope: @origin(id),
    bases: @tree.all(id, :base).map(base => copy positions.get(base)),
    has_hooks: @tree.first(id, :argument) is not none
      or hooks.any(name => @names.variables.has((id, "{name}"))),
  }
}
