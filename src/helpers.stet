// Finds a file's private helpers and their uses: functions and methods whose names begin with an
// underscore, and functions inside functions.
import ./effects { Effects }
import ./names { Names, Variable }
import ./privacy { Privacy, is_private_name }
import ./tree { Id, Tree, root }
import ./walk { Walk }

pub type Style = function | method | class_method | static_method | property

pub data Helper {
  definition: Id,
  style: Style,
  references: List<Id>,  // Any attribute with a method's name counts, whoever's it may be.
  calls: List<Id> = [],
  is_in_sight: Bool,       // No other code replaces it, or uses it by name.
  has_busy_heading: Bool,  // A default or an annotation makes a call as the function is defined.
  may_be_hook: Bool,       // A library, or a base class from another file, may call it.
}

pub type Helpers {
  pub readonly by_definition: Map<Id, Helper>,
  pub readonly by_call: Map<Id, Id>,  // the definition that each call is sure to run
}

pub fn Helpers.new(tree: Tree, names: Names, privacy: Privacy, effects: Effects) -> Helpers {
  members = Members(tree, names)
  var by_definition = Map<Id, Helper>(), by_call = Map<Id, Id>()
  for _, variable in names.variables {
    [definition] = variable.bindings else continue
    if definition.kind is not :function | :async_function { continue }

    is_nested = variable.scope.kind is :function | :async_function
    if not is_nested and not is_private_name(variable.name) { continue }

    style = style_of(tree, variable, definition) else continue
    var helper = Helper {
      definition,
      style,
      references: variable.reads,
      is_in_sight: privacy.is_in_sight(tree, variable) and variable.declarations.is_empty(),
      has_busy_heading: definition.children.any(
        id => id.role != :body and effects.of(tree, id) == :may_act
      ),
      may_be_hook: false,
    }

    if style != :function {
      attributes = members.attributes.get(variable.name) else []
      helper.references.extend(attributes)
      helper.may_be_hook = may_have_foreign_base(tree, names, variable.scope)
        or privacy.is_mixin(variable.scope.text)
        or variable.name.ends_with("_")  // as `_repr_html_` does
      helper.is_in_sight = helper.is_in_sight
        and members.definition_counts[variable.name] == 1
        and attributes.all(id => id.role is not :target | :deleted)
    }

    if helper.is_in_sight {
      helper.calls = helper.references.filter_map(id => helper.call_at(tree, names, id))
    }

    for call in helper.calls { by_call[call] = definition }
    by_definition[definition] = helper
  }

  Helpers { by_definition, by_call }
}

// Returns none for any other decorator, which may register the function or change what it does.
fn style_of(tree: Tree, variable: Variable, definition: Id) -> Style? {
  decorators = tree.all(definition, :decorator)
  if variable.scope.kind != :class_definition {
    return if decorators.is_empty() { :function } else { none }
  }

  if decorators.is_empty() { return :method }

  [only] = decorators else return none
  match tree.slice(only.span) {
    "classmethod" => :class_method
    "staticmethod" => :static_method
    "property" => :property
    else => none
  }
}

// What the file's classes define, and what its attributes name.
type Members { attributes: Map<Text, List<Id>> = Map(), definition_counts: Map<Text, Int> = Map() }

fn Members.new(tree: Tree, names: Names) -> Members {
  var members = Members {}
  for id: Id, node in tree.nodes {
    if node.kind == :attribute and is_private_name(node.text) {
      members.attributes.get_or_insert(node.text, []).push(id)
    }
  }

  for _, variable in names.variables {
    if variable.scope.kind == :class_definition {
      members.definition_counts.increment(variable.name)
    }
  }

  members
}

fn may_have_foreign_base(tree: Tree, names: Names, class: Id) -> Bool {
  var family = Walk(Set.of([class]))
  while family.next() is some(member) {
    if tree.first(member, :argument) is not none { return true }  // such as a metaclass

    for base in tree.all(member, :base) {
      if tree.slice(base.span) != "object" {
        family.add(class_named(tree, names, base) else return true)
      }
    }
  }

  false
}

fn class_named(tree: Tree, names: Names, reader: Id) -> Id? {
  [binding] = (try names.variable(reader)).bindings else return none
  if binding.kind == :class_definition { binding } else { none }
}

// Returns the expression that runs the helper and gives its result, if this reference is sure to be
// one. That's the call, with its await if it needs one, or the read of a property.
fn Helper.call_at(self, tree: Tree, names: Names, reference: Id) -> Id? {
  if @style != :function and not @is_own_member(tree, names, reference) { return none }
  if @style == :function and names.variable(reference)?.scope != names.scope(@definition) {
    return none
  }

  if @style != :property and reference.role != :callee { return none }
  if not @is_defined_for(tree, names, reference) { return none }

  call = if @style == :property { reference } else { reference.parent }
  if @definition.kind == :function { return call }
  if call.parent.kind == :await_expression { call.parent } else { none }
}

// A definition under an `if` or the like may not have run, except for the code in its own block.
fn Helper.is_defined_for(self, tree: Tree, names: Names, reference: Id) -> Bool {
  @definition.parent == names.scope(@definition)
    or tree.all(@definition.parent, @definition.role).any(id => tree.contains(id, reference))
}

// Says whether this is `self._name`, in a method of the helper's own class.
fn Helper.is_own_member(self, tree: Tree, names: Names, reference: Id) -> Bool {
  if reference.kind != :attribute { return false }

  receiver = names.variable(tree.child(reference, :operand)) else return false
  [parameter] = receiver.bindings else return false
  caller = parameter.parent
  if parameter.kind != :parameter or tree.first(caller, :positional) != parameter { return false }
  if caller.kind == :lambda or names.scope(caller) != names.scope(@definition) { return false }

  decorators = tree.all(caller, :decorator).map(id => tree.slice(id.span))
  is_on_class = decorators.has("classmethod")
    or caller.text is "__new__" | "__init_subclass__" | "__class_getitem__"

  not decorators.has("staticmethod")
    and (not is_on_class or @style is :class_method | :static_method)
}

// Returns the helpers that code outside the helpers uses, directly or through others. Those that
// `is_kept` picks count as outside code.
pub fn Helpers.used(self, tree: Tree, is_kept: fn(Helper) -> Bool) -> Set<Id> {
  var used = Set<Id>(), callees = Map<Id, List<Id>>()
  for definition, helper in @by_definition {
    for reference in helper.references {
      match @enclosing(tree, reference) {
        some(caller) if caller == definition => {}
        some(caller) if not is_kept(@by_definition[caller]) => {
          callees.get_or_insert(caller, []).push(definition)
        }
        else => { used.add(definition) }
      }
    }
  }

  walk.reached(used, caller => callees.get(caller) else [])
}

fn Helpers.enclosing(self, tree: Tree, id: Id) -> Id? {
  var outer = id.parent
  while outer != root and not @by_definition.has(outer) { outer = outer.parent }
  if outer == root { none } else { outer }
}

pub fn Helper.is_removable(self) -> Bool {
  @is_in_sight and not @has_busy_heading and not @may_be_hook
}
