// Removes what only the dropped code used.
part of rewrite

fn Round.is_used(self, binding: Id) -> Bool {
  if @helpers.by_definition.has(binding) {
    @used_helpers.has(binding)
  } else {
    @stores.is_read(binding)
  }
}

// Says whether something used this binding in the file as it was, and nothing does now.
fn Round.has_lost_its_use(self, binding: Id) -> Bool {
  not binding.in_f_string and not @is_used(binding) and @baseline.used.has(@key(binding))
}

fn Round.remove_assignment(self, statement: Id) -> Edit? {
  value = try @tree.first(statement, :operand)
  [target] = @tree.all(statement, :target) else return none
  if target.kind != :identifier or not @has_lost_its_use(target) { return none }

  variable = try @names.variable(target)
  if variable.scope.kind == :class_definition or not @privacy.is_in_sight(@tree, variable) {
    return none
  }

  if @tree.all(statement, :annotation).any(id => @facts.effect(@tree, id) == :may_act) {
    return none
  }

  calls = @side_effects(value) else return @removal(statement)
  @replacing(statement.span, calls)
}

fn Round.is_spare_helper(self, id: Id) -> Bool {
  @helpers.by_definition.get(id) is some(helper) and helper.is_removable() and @has_lost_its_use(id)
}

fn Round.remove_helper(self, definition: Id) -> Edit? {
  if not @is_spare_helper(definition) { return none }

  @removal_from(definition, @tree.lead_start(definition.span.start))
}
