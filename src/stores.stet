// Works out which of a variable's bindings each read might see.
import ./flow
import ./names { Names, Variable }
import ./python { Role }
import ./tree { Id, Tree }

pub data Sources {
  bindings: List<Id>,
  is_bound: Bool,  // The variable is sure to have one of their values.
}

pub type Stores { sources: Map<Id, Sources>, pub readonly seen: Set<Id> }

pub fn Stores.new(tree: Tree, names: Names) -> Stores {
  var stores = Stores { sources: Map(), seen: Set() }
  for _, variable in names.variables {
    if variable.bindings.is_empty() { continue }

    is_orderly = runs_in_order(tree, names, variable)
    for reader in variable.reads {
      sources = if is_orderly and names.scope(reader) == variable.scope {
        walk_back(tree, variable, reader)
      } else {
        Sources { bindings: variable.bindings, is_bound: is_bound_once(tree, variable) }
      }

      stores.seen.extend(sources.bindings)

      stores.sources[reader] = sources
    }
  }

  stores
}

// Returns none if the file never binds the name.
pub fn Stores.sources(self, reader: Id) -> read Sources? { @sources.get(reader) }

pub fn Stores.is_read(self, binding: Id) -> Bool { @seen.has(binding) }

// Returns the `value` of `name = value`, given the name.
pub fn assigned_value(tree: Tree, binding: Id) -> Id? {
  if binding.parent.kind == :assignment { tree.first(binding.parent, :operand) } else { none }
}

// Returns what an assignment or a `:=` gives a target, even the `b` of `a, b = 1, 2`.
pub fn value_given(tree: Tree, target: Id) -> Id? {
  outer = target.parent
  if target.role != :target { return none }
  if outer.kind is :assignment | :walrus { return tree.first(outer, :operand) }
  if outer.kind != :sequence { return none }

  whole = try value_given(tree, outer)
  if whole.kind != :sequence or whole.children.size != outer.children.size { return none }
  whole.children[outer.children.partition_point(item => item < target)]
}

// Returns the statement or clause that binds a target, even one inside `a, (b, *c)`.
pub fn binder(tree: Tree, target: Id) -> Id {
  outer = target.parent
  if outer.kind is :sequence | :starred { binder(tree, outer) } else { outer }
}

// False if the variable can change in the middle of a statement.
fn runs_in_order(tree: Tree, names: Names, variable: Variable) -> Bool {
  variable.scope.kind is :function | :async_function
    and variable.bindings.all(id => names.scope(id) == variable.scope and id.parent.kind != :walrus)
}

fn is_bound_once(tree: Tree, variable: Variable) -> Bool {
  [only] = variable.bindings else return false
  only.kind == :parameter
    or only.parent.kind == :assignment and only.parent.parent == variable.scope
}

// Goes from a read toward the top of its function, until every way back has met an assignment.
fn walk_back(tree: Tree, variable: Variable, reader: Id) -> Sources {
  if variable.bindings is [only] and only.kind == :parameter {
    return Sources { bindings: [only], is_bound: true }
  }

  var found = List<Id>(), inner = reader
  loop {
    outer = inner.parent
    if tree.is_statement(inner) {
      if tree.previous_statement(inner) is some(previous)
          and collect(tree, variable, previous, edit found) {
        return Sources { bindings: found, is_bound: true }
      }
    }

    if outer == variable.scope {
      parameter = variable.bindings.first_where(id => id.kind == :parameter) else break
      return Sources { bindings: found + [parameter], is_bound: true }
    }

    if outer.kind is :for_loop | :while_loop {
      found.extend(bindings_in(tree, variable, outer))
    } else if outer.kind != :if_statement
        and not (outer.kind == :assignment and inner.role == :operand) {
      first = if tree.is_statement(inner) { tree.child(outer, inner.role) } else { inner }

      // An `except` binds its own name before its parts run, and a `def` or a `class` after.
      found.extend(bindings_in(tree, variable, outer)
        .filter(id => { id < first and (id != outer or outer.kind == :capture) }))
    }

    inner = outer
  }

  Sources { bindings: found, is_bound: false }
}

// Adds the bindings that can still hold after this statement, going back through its block. Returns
// whether they hide all that came before the block.
fn collect(tree: Tree, variable: Variable, last: Id, edit found: List<Id>) -> Bool {
  var statement = last
  loop {
    if flow.ends_flow(tree, statement) { return true }

    inside = bindings_in(tree, variable, statement)
    if statement.kind == :if_statement and not inside.is_empty() {
      is_hidden_by_body = collect_block(tree, variable, statement, :body, edit found)
      is_hidden_by_else = collect_block(tree, variable, statement, :else_body, edit found)
      if is_hidden_by_body and is_hidden_by_else { return true }
    } else {
      found.extend(inside)
      if inside.any(id => id.parent == statement and assigned_value(tree, id) is not none) {
        return true
      }
    }

    statement = tree.previous_statement(statement) else return false
  }
}

fn collect_block(
  tree: Tree,
  variable: Variable,
  parent: Id,
  role: Role,
  edit found: List<Id>,
) -> Bool {
  last = tree.all(parent, role).last() else return false
  collect(tree, variable, last, edit found)
}

fn bindings_in(tree: Tree, variable: Variable, ancestor: Id) -> [Id] {
  from variable

  first = variable.bindings.partition_point(id => id < ancestor)
  variable.bindings[first..variable.bindings.partition_point(id => id <= ancestor.last_descendant)]
}
