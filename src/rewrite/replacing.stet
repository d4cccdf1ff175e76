// Puts a switch's final value in place of its check.
part of rewrite

fn Round.replace_check(self, id: Id) -> Edit? {
  check = try checks.check_at(@tree, @job.switches, id)
  spelling = try checks.final_spelling(@tree, @names, @evidence, @job.switches, check)
  if not checks.is_plain_read(@tree, id) { return none }

  is_signed_operand = spelling.starts_with("-") and id.parent.kind == :operation
  literal = Piece.written(if is_signed_operand { "({spelling})" } else { spelling })
  parts = @acting_parts(check)
  if parts.is_empty() { return @replacing(id.span, [literal]) }

  // They become statements of their own, which only keeps the order if nothing runs before them.
  statement = try @statement_that_starts_with(id)
  if @tree.is_elif(statement) or parts.any(part => @tree.is_unpacked(part)) { return none }

  calls = parts.flat_map(part => @operand_as_statement(part) + [@separator(statement)])
  @hoisting(calls, statement, id.span, literal)
}

// Returns what a check evaluates that might have side effects, such as a call among its arguments.
fn Round.acting_parts(self, check: Check) -> List<Id> {
  parts = check.lookup.children.filter_map(child => {
    part = if child.kind == :keyword and not @tree.is_unpacked(child) {
      @tree.child(child, :operand)
    } else {
      child
    }

    if part == check.key and @evidence.followed.has(part) { return none }
    if child.role != :argument or part == check.key { @before_names(part) } else { part }
  })

  parts.filter(part => @facts.effect(@tree, part) == :may_act)
}

// Returns the `client()` of `client().flags.is_enabled`. The names are the check's own, so they go
// with it even from a `try`.
fn Round.before_names(self, id: Id) -> Id? {
  match id.kind {
    :identifier => none
    :attribute if not @facts.effects.is_busy_read(@tree, id) => {
      @before_names(@tree.child(id, :operand))
    }
    else => id
  }
}

// What to put between a new statement and this one.
fn Round.separator(self, statement: Id) -> Piece {
  if not @tree.starts_line(statement) { return :written("; ") }
  :written("{@tree.newline()}{@tree.indent_at(statement.span.start)}")
}

// Says whether an `elif` starts with a check whose calls could run before it, if it were an `if`.
fn Round.starts_with_busy_check(self, statement: Id) -> Bool {
  @tree.descendants(@tree.child(statement, :condition)).any(id => {
    checks.check_at(@tree, @job.switches, id) is some(check)
      and checks.final_spelling(@tree, @names, @evidence, @job.switches, check) is not none
      and @statement_that_starts_with(id) == statement
      and not @acting_parts(check).is_empty()
  })
}

// Returns the statement that always evaluates this expression first, and just once.
fn Round.statement_that_starts_with(self, id: Id) -> Id? {
  parent = id.parent
  match parent.kind {
    :if_statement if id.role == :condition => parent
    :assignment | :return_statement | :expression_statement if id.role == :operand => parent
    :conditional if id.role == :condition => @statement_that_starts_with(parent)
    :negation | :conjunction | :disjunction | :comparison if id == parent.children[0] => {
      @statement_that_starts_with(parent)
    }
    else => none
  }
}

// Replaces an expression that's always True, or always False, with that word.
fn Round.fold(self, id: Id) -> Edit? {
  fact = try @facts.get(id)
  some(:boolean(truth)) = fact.value else return none

  // `show(is_wide)` says more than `show(True)`, unless the variable only stood for a switch.
  if (id.kind == :identifier or @wrappers.has(id)) and not fact.is_written { return none }
  if id.kind is :literal | :parameter or @facts.effect(@tree, id) != :harmless { return none }
  if not checks.is_plain_read(@tree, id) { return none }

  @replacing(id.outer, [:written(checks.spell(truth))])
}
