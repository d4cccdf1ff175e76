// Removes statements, in two steps. A statement first becomes `pass`, so that no set of edits can
// leave a block empty. A later round deletes each such `pass` that its block can do without.
part of rewrite

fn Round.removal(self, statement: Id) -> Edit {
  @removal_from(statement, @tree.line_start(statement.span.start))
}

// Also removes the lines from `start` to the statement.
fn Round.removal_from(self, statement: Id, start: Size) -> Edit {
  if not @tree.owns_lines(statement) { return @replacing(statement.span, [:written("pass")]) }

  own_line = @tree.line_start(statement.span.start)
  Edit {
    span: span(@past_afterwords(start, statement), @tree.statement_end(statement)),
    pieces: [kept(own_line, statement.span.start), :written("pass{@tree.newline()}")],
  }
}

// Returns where the lines from `start` to a statement stop being about the code before it, or the
// file. Lifting changes a comment's indentation, so that goes by the file as it was read.
fn Round.past_afterwords(self, start: Size, statement: Id) -> Size {
  last = @tree.comments_in(span(start, statement.span.start)).last_where(comment => {
    offset = @draft.origin(comment.start).offset
    @baseline.afterwords.has(offset) or @baseline.notices.has(offset)
  }) else return start

  @tree.next_line_start(last.start)
}

fn Round.is_placeholder(self, id: Id) -> Bool {
  id.kind == :pass_statement and @draft.origin(id.span.start).authorship == :written
}

fn Round.is_spare(self, id: Id) -> Bool {
  @is_placeholder(id)
    and (id.parent == root
      or @tree.previous_statement(id) is not none
      or not @tree.all(id.parent, id.role).all(statement => @is_placeholder(statement)))
}

fn Round.delete_placeholder(self, id: Id) -> Edit? {
  if not @is_spare(id) { return none }
  if @tree.owns_lines(id) { return @deletion_of_lines(id) }

  if @tree.next_statement(id) is some(next) and not @tree.starts_line(next) {
    return deletion(id.span.start, next.span.start)
  }

  deletion((try @tree.previous_statement(id)).span.end, id.span.end)
}

// Deletes a run of placeholders, and as many blank lines as would otherwise pile up.
fn Round.deletion_of_lines(self, first: Id) -> Edit {
  var last = first
  while @tree.next_statement(last) is some(next)
      and @is_placeholder(next)
      and @tree.owns_lines(next)
      and @tree.comments_in(span(last.span.end, next.span.start)).is_empty() {
    last = next
  }

  // A comment above may be about the whole paragraph, so it only goes if the paragraph does.
  var end = @tree.statement_end(last)
  ends_block = @tree.next_statement(last) is none
  var start = if ends_block or @tree.is_blank_line(end) {
    @past_afterwords(@tree.lead_start(first.span.start), first)
  } else {
    @tree.line_start(first.span.start)
  }

  starts_block = if first.parent == root {
    start == 0
  } else {
    @tree.previous_statement(first) is none and start == @tree.header(first).end
  }

  above = @tree.blank_lines_above(start)
  below = @tree.blank_lines_below(end)
  if starts_block and not ends_block {
    end = below.last()?.end else end
  } else {
    surplus = if ends_block { above.size } else { min(above.size, below.size) }
    start = above[..surplus].last()?.start else start
  }

  deletion(start, end)
}

fn Round.is_newly_unreachable(self, id: Id) -> Bool {
  @unreachable.has(id) and not @is_placeholder(id) and not @baseline.was_unreachable(@origin(id))
}

fn Round.remove_unreachable(self, id: Id) -> Edit? {
  // Calls that were moved out of a statement have its comments, so they go only after it has.
  if not @is_newly_unreachable(id) or @is_hoisted(id) { return none }

  @removal_from(id, @tree.statement_end(try @tree.previous_statement(id)))
}

fn Round.is_hoisted(self, id: Id) -> Bool {
  var statement = id
  while statement.kind == :expression_statement and @tree.next_statement(statement) is some(next) {
    if @origin(next) < @origin(id) and not @is_placeholder(next) { return true }
    statement = next
  }

  false
}

fn Round.remove_assertion(self, id: Id) -> Edit? {
  if @settled_truth(@tree.child(id, :condition)) == true { @removal(id) } else { none }
}

// Cuts a statement such as `switch and send()` down to its side effects.
fn Round.trim_expression(self, statement: Id) -> Edit? {
  expression = @tree.child(statement, :operand)
  condition = @facts.condition(@tree, expression)
  if not logic.is_touched(condition) { return none }

  rest = logic.side_effects(logic.simplified(condition, :truth)) else return @removal(statement)
  pieces = @as_statement(rest, expression)
  if rest == condition and (rest is not :operand(_) or keeps(pieces, expression.span.end - 1)) {
    return none
  }

  @replacing(expression.outer, pieces)
}

// Returns a statement with the side effects of an expression, or none if it has none.
fn Round.side_effects(self, expression: Id) -> List<Piece>? {
  simpler = logic.simplified(@facts.condition(@tree, expression), :truth)
  @as_statement(try logic.side_effects(simpler), expression)
}

fn Round.as_statement(self, condition: Condition, expression: Id) -> List<Piece> {
  if condition is :operand(operand) { return @operand_as_statement(Id(operand.id)) }

  pieces = @write(condition, :conditional, expression)
  if @has_bare_break(pieces, 0) { parenthesized(pieces) } else { pieces }
}

// Of `load().size > 1`, only `load()` has to run.
fn Round.operand_as_statement(self, id: Id) -> List<Piece> {
  runs_every_child = id.kind is :attribute | :operation | :sequence | :keyword | :call
    or id.kind == :comparison and id.children.size == 2

  if runs_every_child and @facts.own_effect(@tree, id) == :harmless {
    busy = id.children.filter(child => @facts.effect(@tree, child) != :harmless)
    if busy is [child] and not @tree.is_unpacked(child) { return @operand_as_statement(child) }
  }

  pieces: List<Piece> = [:kept(id.span)]
  if id.kind == :walrus or @has_bare_break(pieces, 0) { parenthesized(pieces) } else { pieces }
}
