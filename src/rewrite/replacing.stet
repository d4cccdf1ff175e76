// Puts a switch's final value in place of its check.
part of rewrite

fn Round.replace_check(self, id: Id) -> Edit? {
  check = try checks.check_at(@tree, @switches.forms, id)
  spelling = try checks.final_spelling(@tree, @switches, check)
  if not checks.is_plain_read(@tree, id) or not @acting_parts(check).is_empty() { return none }

  is_signed_operand = spelling.starts_with("-") and id.parent.kind == :operation
  @replacing(id.span, [:written(if is_signed_operand { "({spelling})" } else { spelling })])
}

// Returns what a check evaluates that might have side effects, such as a call among its arguments.
fn Round.acting_parts(self, check: Check) -> List<Id> {
  check.lookup.children.filter(part => @facts.effect(@tree, part) == :may_act)
}

// Replaces an expression that's always True, or always False, with that word.
fn Round.fold(self, id: Id) -> Edit? {
  some(:boolean(truth)) = (try @facts.get(id)).value else return none
  if id.kind == :literal or @facts.effect(@tree, id) != :harmless { return none }
  if not checks.is_plain_read(@tree, id) { return none }

  @replacing(id.outer, [:written(checks.spell(truth))])
}
