// Works out which variable each name means, by Python's rules of scope.
import ./tree { Id, Tree, root }

pub data Variable {
  scope: Id,
  name: Text,
  bindings: List<Id> = [],  // Each list is in the order of the text.
  reads: List<Id> = [],
  declarations: List<Id> = [],  // its names in global and nonlocal statements
}

pub type Names {
  pub readonly variables: Map<(Id, Text), Variable>,
  scopes: SideTable<Id, Id>,
  positions: Map<Id, Int>,  // of each name's variable
}

pub fn Names.new(tree: Tree) -> Names {
  var names = Names {
    variables: Map(),
    scopes: SideTable.filled(tree.nodes, root),
    positions: Map(),
  }

  var owners = Map<(Id, Text), Ownership>()
  for id: Id, node in tree.nodes {
    scope = names.find_scope(tree, id)
    names.scopes[id] = scope
    if node.kind == :declared_name {
      owners[(scope, node.text)] = if node.parent.kind == :global_declaration {
        :file
      } else {
        :outer
      }
    } else if bound_name(tree, id) is some(name) {
      _ = owners.get_or_insert((scope, name), :here)
    }
  }

  for id: Id, _ in tree.nodes { names.add(tree, owners, id) }
  for id: Id, node in tree.nodes {
    if node.kind == :type_parameter { names.hide_behind(tree, id) }
  }

  names
}

// A read that may mean a type parameter still counts as a use of the variable outside, but isn't
// known to be that variable.
fn Names.hide_behind(edit self, tree: Tree, parameter: Id) {
  for id in tree.descendants(parameter.parent) {
    if id.kind == :identifier and id.text == parameter.text and bound_name(tree, id) is none {
      _ = @positions.swap_remove(id)
    }
  }
}

// Whose variable a name is, in a scope that binds or declares it.
type Ownership = here | outer | file

fn Names.add(edit self, tree: Tree, owners: Map<(Id, Text), Ownership>, id: Id) {
  bound = bound_name(tree, id)
  if bound is none and id.kind is not :identifier | :declared_name { return }

  name = "{bound else id.text}"
  scope = @resolve(tree, owners, @scopes[id], name)
  at = @variables.position_or_insert((scope, name), Variable { scope, name })
  @positions[id] = at
  edit variable = @variables.value_at(at)
  if id.kind == :declared_name { return variable.declarations.push(id) }
  if bound is not none { variable.bindings.push(id) }
  if bound is not none and id.role != :deleted and id.parent.kind != :augmented_assignment {
    return
  }

  variable.reads.push(id)

  // A class's body reads the file's variable until it has bound its own.
  if scope.kind == :class_definition {
    @variables.get_or_insert((root, name), Variable { scope: root, name }).reads.push(id)
  }
}

fn Names.resolve(self, tree: Tree, owners: Map<(Id, Text), Ownership>, start: Id, name: Str) -> Id {
  var scope = start
  while scope != root {
    if scope == start or scope.kind != :class_definition {
      match owners.get((scope, "{name}")) {
        some(:here) => return scope
        some(:file) => return root
        some(:outer) | none => {}
      }
    }

    scope = @scopes[scope]
  }

  root
}

// The scopes of the node's ancestors are already known.
fn Names.find_scope(self, tree: Tree, id: Id) -> Id {
  parent = id.parent
  match parent.kind {
    :function | :async_function | :lambda | :class_definition => {
      if id.role == :body or id.kind == :parameter { parent } else { @scopes[parent] }
    }
    :parameter => @scopes[parent.parent]
    :comprehension => parent
    :for_clause if id.role == :iterable and is_first_clause(tree, parent) => @scopes[parent.parent]
    :walrus if id.role == :target => {
      var scope = @scopes[parent]
      while scope.kind == :comprehension { scope = @scopes[scope] }
      scope
    }
    else => @scopes[parent]
  }
}

fn is_first_clause(tree: Tree, clause: Id) -> Bool {
  clause.parent.children.first_where(child => child.kind == :for_clause) == clause
}

fn bound_name(tree: Tree, id: Id) -> Text? {
  match id.kind {
    :identifier if id.role is :target | :deleted => id.text
    :function | :async_function | :class_definition | :parameter => id.text
    :capture if not id.text.is_empty() => id.text
    :imported_name => id.alias() else id.text.cut('.').0
    else => none
  }
}

// The function, class, comprehension or file whose code runs this node.
pub fn Names.scope(self, id: Id) -> Id { @scopes[id] }

// The function that has this scope, or else the file.
pub fn Names.running_function(self, tree: Tree, scope: Id) -> Id {
  if scope == root or is_function(tree, scope) {
    scope
  } else {
    @running_function(tree, @scope(scope))
  }
}

pub fn Names.runs_at_load(self, tree: Tree, id: Id) -> Bool {
  @running_function(tree, @scope(id)) == root
}

// The variable that this node reads, binds or declares.
pub fn Names.variable(self, id: Id) -> read Variable? {
  @variables.value_at(try @positions.get(id))
}

pub fn is_function(tree: Tree, id: Id) -> Bool { id.kind is :function | :async_function | :lambda }
