// Lifts the case that a switch with several values now always takes.
part of rewrite

fn Round.resolve_match(self, id: Id) -> Edit? {
  subject = id.children[0]
  value = try (try @facts.get(subject)).value
  if @facts.effect(@tree, subject) != :harmless { return none }

  for clause in id.children[1..] {
    if not try @matches(clause.children[0], value) { continue }

    is_taken = if @tree.first(clause, :filter) is some(guard) {
      try @settled_truth(guard)
    } else {
      true
    }

    if not is_taken { continue }

    first = @tree.child(clause, :body)
    header = @tree.header(first)
    end = @tree.block_end(clause, @tree.indent_at(header.start))
    return @lift_clause(id, first, span(@case_start(clause, header), end))
  }

  @removal(id)
}

// As with any clause, the comments between two cases belong to the second.
fn Round.case_start(self, clause: Id, header: Span) -> Size {
  siblings = clause.parent.children
  previous_end = if clause == siblings[1] {
    @tree.logical_line(clause.parent.span.start).end
  } else {
    previous = siblings[siblings.partition_point(other => other < clause) - 1]
    @tree.block_end(previous, @tree.indent_at(header.start))
  }

  @past_blank_lines(previous_end)
}

// Returns none for a pattern that binds a name, or that depends on more than literals.
fn Round.matches(self, pattern: Id, value: Value) -> Bool? {
  match pattern.kind {
    :value_pattern => match pattern.value {
      some(singleton) => value == singleton
      none => values.equal(value, try pattern.children[0].value)
    }
    :or_pattern => {
      answers = pattern.children.filter_map(choice => @matches(choice, value))
      if answers.size == pattern.children.size { answers.has(true) } else { none }
    }
    :capture if @tree.slice(pattern.span) == "_" => true
    else => none
  }
}
