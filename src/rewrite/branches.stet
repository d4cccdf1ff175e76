// Lifts the branch that survives out of its `if`, and drops the clauses that don't.
part of rewrite

fn Round.resolve_if(self, id: Id) -> Edit? {
  answer = @settled_truth(@tree.child(id, :condition)) else {
    return @hoist_from_header(id) else @drop_empty_if(id) else @drop_empty_clause(id, :else_body)
  }

  alternative = @tree.first(id, :else_body)
  if not answer and alternative is some(next) and @tree.is_elif(next) {
    return @skip_to_elif(id, next)
  }

  match (@tree.is_elif(id), answer, alternative is not none) {
    (false, true, _) => @lift(id, :body)
    (false, false, true) => @lift(id, :else_body)
    (false, false, false) => @removal(id)
    (true, true, _) => @turn_into_else(id)
    (true, false, true) => deletion(@clause_start(id, :body), @clause_end(id, :body))
    (true, false, false) => @deletion_of_clause(id, :body)
  }
}

fn Round.resolve_while(self, id: Id) -> Edit? {
  if @settled_truth(@tree.child(id, :condition)) != false {
    return @hoist_from_header(id) else @drop_empty_clause(id, :else_body)
  }

  if @tree.first(id, :else_body) is none { @removal(id) } else { @lift(id, :else_body) }
}

// A `try` that only guarded a check has nothing left to catch.
fn Round.resolve_try(self, id: Id) -> Edit? {
  if @tree.first(id, :handler) is none { return none }
  if @tree.first(id, :else_body) is not none or @tree.first(id, :finally_body) is not none {
    return @drop_empty_clause(id, :else_body) else @drop_empty_clause(id, :finally_body)
  }

  if @tree.all(id, :body).all(statement => @is_settled_step(statement)) {
    @lift(id, :body)
  } else {
    none
  }
}

fn Round.is_settled_step(self, statement: Id) -> Bool {
  @is_placeholder(statement)
    or statement.kind is :assignment | :return_statement
      and @tree.first(statement, :operand) is some(value)
      and value.kind == :literal
      and @facts.get(value) is not none
      and statement.children.all(child => child == value or child.kind == :identifier)
}

// Turns `if log() and switch:` into `log()` and `if False:`.
fn Round.hoist_from_header(self, id: Id) -> Edit? {
  asked = @tree.child(id, :condition)
  answer = logic.truth(@facts.condition(@tree, asked))
  if @tree.is_elif(id) {
    return if answer is not none or @starts_with_busy_check(id) { @nest_elif(id) } else { none }
  }

  // A loop that goes on asks again each time.
  if answer is none or id.kind == :while_loop and answer == true { return none }

  calls = try @side_effects(asked)
  @hoisting(calls + [@separator(id)], id, asked.outer, :written(checks.spell(try answer)))
}

// Turns `elif` into `else:` and `if`, which makes room for a statement between them.
fn Round.nest_elif(self, id: Id) -> Edit? {
  indent = @tree.indent_at(id.span.start)
  first = @tree.child(id, :body)
  deeper = if @tree.starts_line(first) {
    "{@tree.indent_at(first.span.start)}"
  } else {
    "{indent}    "
  }

  second_line = @tree.next_line_start(id.span.start)
  end = @tree.statement_end(id)
  opening: List<Piece> = [
    :written("else:{@tree.newline()}{deeper}"),
    kept(id.span.start + "el".size, second_line),
  ]

  rest = try @reindented(span(second_line, end), indent, deeper)
  Edit { span: span(id.span.start, end), pieces: opening + rest }
}

fn Round.skip_to_elif(self, id: Id, next: Id) -> Edit {
  start = @clause_start(id, :body)
  lead = @past_blank_lines(@clause_end(id, :body))
  if @tree.is_elif(id) { return deletion(start, lead) }

  Edit { span: span(start, next.span.start + "el".size), pieces: [kept(lead, next.span.start)] }
}

fn Round.turn_into_else(self, id: Id) -> Edit {
  asked = @tree.child(id, :condition)
  header = @replacing(span(id.span.start, asked.outer.end), [:written("else")])
  Edit {
    span: span(header.span.start, @tree.statement_end(id)),
    pieces: header.pieces + [kept(asked.outer.end, @clause_end(id, :body))],
  }
}

// Replaces a statement with one of its blocks.
fn Round.lift(self, id: Id, role: Role) -> Edit? {
  @lift_clause(id, @tree.child(id, role), span(@clause_start(id, role), @clause_end(id, role)))
}

fn Round.lift_clause(self, id: Id, first: Id, clause: Span) -> Edit? {
  header = @tree.header(first)
  indent = @tree.indent_at(id.span.start)
  is_inline = not @tree.starts_line(first)
  heading = span(clause.start, if is_inline { first.span.start } else { header.end })
  var pieces = @comment_lines(@tree.comments_in(heading), indent)
  if is_inline {
    pieces.extend([Piece.written(indent), kept(first.span.start, clause.end)])
  } else {
    lines = span(@past_blank_lines(header.end), clause.end)
    pieces += try @reindented(lines, @tree.indent_at(first.span.start), indent)
  }

  Edit { span: span(@tree.line_start(id.span.start), @tree.statement_end(id)), pieces }
}

// Swaps one indentation for another. Returns none if a statement spells its own in some other way.
fn Round.reindented(self, lines: Span, from: Str, to: Str) -> List<Piece>? {
  var pieces = List<Piece>(), line = lines.start
  while line < lines.end {
    next = @tree.next_line_start(line)
    indent = @tree.indent_at(line)
    if @tree.is_in_string(line) or @tree.is_blank_line(line) {
      pieces.push(kept(line, next))
    } else if indent.starts_with(from) {
      pieces.extend([Piece.written(to), kept(line + from.size, next)])
    } else if @tree.has_statement_at(span(line, next)) {
      return none
    } else if @tree.is_comment_line(line) and indent.size > to.size {
      // Left where it is, it would seem to be about the code before it.
      pieces.extend([Piece.written(to), kept(line + indent.size, next)])
    } else {
      pieces.push(kept(line, next))
    }

    line = next
  }

  pieces
}

// Blocks that the switches have emptied

fn Round.is_emptied(self, id: Id, role: Role) -> Bool {
  @tree.all(id, role) is [only] and @is_placeholder(only)
}

fn Round.drop_empty_clause(self, id: Id, role: Role) -> Edit? {
  if @is_emptied(id, role) { @deletion_of_clause(id, role) } else { none }
}

fn Round.drop_empty_if(self, id: Id) -> Edit? {
  if not @is_emptied(id, :body) or @tree.first(id, :else_body) is not none { return none }

  asked = @tree.child(id, :condition)
  calls = @side_effects(asked) else {
    return if @tree.is_elif(id) { @deletion_of_clause(id, :body) } else { @removal(id) }
  }

  if @tree.is_elif(id) { return none }

  header = @tree.logical_line(id.span.start)
  call = @replacing(span(id.span.start, header.end), calls + [Piece.written(@tree.newline())])
  Edit { span: span(call.span.start, @tree.statement_end(id)), pieces: call.pieces }
}

// Where clauses start and end

fn Round.clause_end(self, id: Id, role: Role) -> Size {
  last = @tree.all(id, role).last() else panic("the clause exists")
  @tree.block_end(last, @tree.indent_at(id.span.start))
}

// Where the clause before this one ends, or none if this is the statement's first.
fn Round.previous_clause_end(self, id: Id, role: Role) -> Size? {
  if role == :body {
    return if @tree.is_elif(id) { @clause_end(id.parent, :body) } else { none }
  }

  first = @tree.child(id, role)
  previous = id.children[id.children.partition_point(child => child < first) - 1]
  @tree.block_end(previous, @tree.indent_at(id.span.start))
}

// The comments between two clauses belong to the second.
fn Round.clause_start(self, id: Id, role: Role) -> Size {
  previous_end = @previous_clause_end(id, role) else return @tree.line_start(id.span.start)
  @past_blank_lines(previous_end)
}

fn Round.deletion_of_clause(self, id: Id, role: Role) -> Edit {
  start = @previous_clause_end(id, role) else panic("a statement keeps its first clause")
  deletion(start, @clause_end(id, role))
}

fn Round.past_blank_lines(self, start: Size) -> Size {
  @tree.blank_lines_below(start).last()?.end else start
}
