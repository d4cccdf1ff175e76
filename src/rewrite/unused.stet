// Removes what only the dropped code used.
part of rewrite

fn Round.is_used(self, binding: Id) -> Bool {
  if @helpers.by_definition.has(binding) {
    @used_helpers.has(binding)
  } else {
    @stores.is_read(binding)
  }
}

// Says whether something used this binding in the file as it was, and nothing does now.
fn Round.has_lost_its_use(self, binding: Id) -> Bool {
  not binding.in_f_string and not @is_used(binding) and @baseline.used.has(@identity(binding))
}

// Says whether --whole has found that this binding has lost its last use in the folder.
fn Round.is_spare_in_folder(self, binding: Id) -> Bool { @job.advice.spare.has(@origin(binding)) }

fn Round.remove_assignment(self, statement: Id) -> Edit? {
  [target] = @tree.all(statement, :target) else return none
  value = try @unwanted_value(target)
  calls = @side_effects(value) else return @removal(statement)

  // Any other value may be an object, such as a lock, that only the variable keeps alive.
  if @is_settled(@facts.condition(@tree, value)) { @replacing(statement.span, calls) } else { none }
}

// Returns the `value` of `name = value`, given the name, if only its side effects are still needed.
fn Round.unwanted_value(self, target: Id) -> Id? {
  statement = target.parent
  if target.kind != :identifier or target.role != :target or not @is_spare_variable(target) {
    return none
  }

  if @tree.all(statement, :target) != [target] { return none }

  if @tree.all(statement, :annotation).any(id => @facts.effect(@tree, id) == :may_act) {
    return none
  }

  stores.assigned_value(@tree, target)
}

fn Round.is_spare_variable(self, target: Id) -> Bool {
  @is_spare_in_folder(target)
    or @has_lost_its_use(target)
      and @names.variable(target) is some(variable)
      and variable.scope.kind != :class_definition
      and @privacy.is_in_sight(@tree, variable)
}

// Says whether the switches settle a value's truth, or choose a literal for it.
fn Round.is_settled(self, value: Condition) -> Bool {
  logic.truth(value) is not none or match value {
    :operand(operand) => Id(operand.id).kind == :literal
    :negation(_, _) => false
    :chain(joint, left, right) => logic.truth(left) == (not joint.is_or) and @is_settled(right)
    :choice(_, asked, yes, no) =>
      logic.truth(asked) is some(answer) and @is_settled(if answer { yes } else { no })
  }
}

fn Round.is_spare_helper(self, id: Id) -> Bool {
  if id.kind is :function | :async_function and @is_spare_in_folder(id) { return true }

  @helpers.by_definition.get(id) is some(helper) and helper.is_removable() and @has_lost_its_use(id)
}

fn Round.remove_helper(self, definition: Id) -> Edit? {
  if not @is_spare_helper(definition) { return none }

  @removal_from(definition, @tree.lead_start(definition.span.start))
}
