// Removes what only the dropped code used.
part of rewrite

// Says whether something read this binding in the file as it was, and nothing does now.
fn Round.has_lost_its_use(self, binding: Id) -> Bool {
  not @stores.is_read(binding) and @baseline.used.has(@key(binding))
}

fn Round.remove_assignment(self, statement: Id) -> Edit? {
  value = try @tree.first(statement, :operand)
  [target] = @tree.all(statement, :target) else return none
  if target.kind != :identifier or not @has_lost_its_use(target) { return none }

  variable = try @names.variable(target)
  if variable.scope.kind == :class_definition or not @privacy.is_in_sight(@tree, variable) {
    return none
  }

  calls = @side_effects(value) else return @removal(statement)
  @replacing(statement.span, calls)
}
