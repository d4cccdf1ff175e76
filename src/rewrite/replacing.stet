// Puts a switch's final value in place of its check.
part of rewrite

fn Round.replace_check(self, id: Id) -> Edit? {
  check = try checks.check_at(@tree, @job.switches.forms, id)
  spelling = try checks.final_spelling(@tree, @names, @job.switches, check)
  if not checks.is_plain_read(@tree, id) { return none }

  is_signed_operand = spelling.starts_with("-") and id.parent.kind == :operation
  literal = Piece.written(if is_signed_operand { "({spelling})" } else { spelling })
  parts = @acting_parts(check)
  if parts.is_empty() { return @replacing(id.span, [literal]) }

  // They become statements of their own, which only keeps the order if nothing runs before them.
  statement = try @statement_that_starts_with(id)
  if @tree.is_elif(statement) or parts.any(part => part.kind == :starred) { return none }

  calls = parts.flat_map(part => @argument_as_statement(part) + [@separator(statement)])
  @hoisting(calls, statement, id.span, literal)
}

// Returns what a check evaluates that might have side effects, such as a call among its arguments.
fn Round.acting_parts(self, check: Check) -> List<Id> {
  check.lookup.children.filter(part => @facts.effect(@tree, part) == :may_act)
}

fn Round.argument_as_statement(self, part: Id) -> List<Piece> {
  // A callee such as `client().is_enabled` may be in a `try`, but it's the check's own.
  is_wrapper = part.kind == :keyword or part.role == :callee
  @operand_as_statement(if is_wrapper { @tree.child(part, :operand) } else { part })
}

// What to put between a new statement and this one.
fn Round.separator(self, statement: Id) -> Piece {
  if not @tree.starts_line(statement) { return :written("; ") }
  :written("{@tree.newline()}{@tree.indent_at(statement.span.start)}")
}

// Says whether an `elif` starts with a check whose calls could run before it, if it were an `if`.
fn Round.starts_with_busy_check(self, statement: Id) -> Bool {
  @tree.descendants(@tree.child(statement, :condition)).any(id => {
    checks.check_at(@tree, @job.switches.forms, id) is some(check)
      and checks.final_spelling(@tree, @names, @job.switches, check) is not none
      and @statement_that_starts_with(id) == statement
      and not @acting_parts(check).is_empty()
  })
}

// Returns the statement that always evaluates this expression first, and just once.
fn Round.statement_that_starts_with(self, id: Id) -> Id? {
  parent = id.parent
  match parent.kind {
    :if_statement if id.role == :condition => parent
    :assignment | :return_statement | :expression_statement if id.role == :operand => parent
    :conditional if id.role == :condition => @statement_that_starts_with(parent)
    :negation | :conjunction | :disjunction | :comparison if id == parent.children[0] => {
      @statement_that_starts_with(parent)
    }
    else => none
  }
}

// Replaces an expression that's always True, or always False, with that word.
fn Round.fold(self, id: Id) -> Edit? {
  fact = try @facts.get(id)
  some(:boolean(truth)) = fact.value else return none

  // `show(is_wide)` says more than `show(True)`, unless the variable only stood for a switch.
  if id.kind == :identifier and not fact.is_written { return none }
  if id.kind is :literal | :parameter or @facts.effect(@tree, id) != :harmless { return none }
  if not checks.is_plain_read(@tree, id) { return none }

  @replacing(id.outer, [:written(checks.spell(truth))])
}
