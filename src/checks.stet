// Finds the places where the code checks a switch.
import ./constants { Evidence }
import ./names { Names }
import ./python
import ./shown
import ./switches { Form, Switches }
import ./tree { Id, Tree, root }

pub data Check {
  whole: Id,  // with its await, if it has one
  lookup: Id,
  key: Id,  // what names the switch
  is_negated: Bool,
}

// Returns the check that this node is, whether or not its switch is listed. Of the forms that it
// matches, the one with the longest name counts, then one that finds a listed switch, and then the
// one that shows the most of its other arguments.
pub fn check_at(tree: Tree, switches: Switches, id: Id) -> Check? {
  is_awaited = id.kind == :await_expression
  lookup = if is_awaited { tree.child(id, :operand) } else { id }
  var best: Check? = none, best_rank = (0, false, 0)
  for form in switches.forms {
    if form.is_awaited != is_awaited { continue }

    key = find_key(tree, form, lookup) else continue
    detail = form.arguments.sum(argument => argument.detail())
    rank = (form.path.size, switches.by_name.has(key.text), detail)
    if rank > best_rank {
      best = Check { whole: id, lookup, key, is_negated: form.is_negated }
      best_rank = rank
    }
  }

  best
}

fn find_key(tree: Tree, form: Form, id: Id) -> Id? {
  (kind, path_role) = match form.slot {
    :position(_) | :keyword(_) => (python.Kind.call, python.Role.callee)
    :index => (python.Kind.subscript, python.Role.operand)
    :attribute => (python.Kind.attribute, python.Role.operand)
  }

  if id.kind != kind or not tree.ends_with(tree.child(id, path_role), form.path) { return none }
  if not form.arguments.all(argument => argument.is_in(tree, id)) { return none }

  match form.slot {
    :position(at) => {
      argument = try shown.positional(tree, id, at)
      if argument.kind == :starred { none } else { argument }
    }
    :keyword(name) => {
      argument = try id.children.first_where(child => child.kind == :keyword and child.text == name)
      tree.child(argument, :operand)
    }
    :index => tree.child(id, :other)
    :attribute => id
  }
}

// Returns the name of the switch that's checked, or none if that isn't known.
pub fn switch_name(
  tree: Tree,
  names: Names,
  evidence: Evidence,
  switches: Switches,
  check: Check,
) -> Text? {
  key = check.key
  if key.value is some(:string(name)) { return name }
  if key == check.lookup { return key.text }
  constants.switch_of(tree, names, evidence, switches, key)
}

pub fn has_capitals(tree: Tree, check: Check) -> Bool {
  check.key != check.lookup and constants.is_in_capitals(tree, check.key)
}

// Returns the literal that a check always gives now, or none if its switch isn't listed.
pub fn final_spelling(
  tree: Tree,
  names: Names,
  evidence: Evidence,
  switches: Switches,
  check: Check,
) -> Text? {
  switch = try switches.by_name.get(try switch_name(tree, names, evidence, switches, check))
  if check.is_negated { spell(not switch.value.is_true()) } else { switch.spelling }
}

pub fn has_listed_check(tree: Tree, names: Names, evidence: Evidence, switches: Switches) -> Bool {
  tree.descendants(root).any(id => {
    check_at(tree, switches, id) is some(check)
      and final_spelling(tree, names, evidence, switches, check) is not none
  })
}

pub table spell(truth: Bool) -> Str {
  true  => "True"
  false => "False"
}

// False where the code wants more of a check than its value, as it does of a decorator.
pub fn is_plain_read(tree: Tree, id: Id) -> Bool {
  is_taken_apart =
    id.role == :operand and id.parent.kind is :attribute | :subscript | :await_expression

  not id.in_f_string
    and not is_taken_apart
    and id.role is not :target | :deleted | :decorator | :context | :callee
    and id.parent.kind != :value_pattern
}
