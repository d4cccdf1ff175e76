// Chooses which edits go into a round. Code that never runs can still change what the rest means:
// a `yield` makes a generator, and an assignment or a `global` decides whose variable a name is. So
// an edit is refused if it would remove the last of those from code that stays.
part of rewrite

// Both lists are in the order of the text.
type Plan { edits: List<Edit> = [], removed: List<Span> = [] }

fn Round.plan(self) -> List<Edit> {
  var plan = Plan {}
  for id: Id, node in @tree.nodes {
    if node.in_f_string or is_in(plan.removed, node.span.start) { continue }
    edits = (@proposal(id) else continue).sorted_by(change => change.span.start)
    if edits.any(change => plan.overlaps(change.span)) or overlap_each_other(edits) { continue }
    if not @can_remove(edits.flat_map(removed_by), plan.removed) { continue }

    for change in edits { plan.add(change) }
  }

  plan.edits
}

fn Plan.overlaps(self, part: Span) -> Bool {
  at = @edits.partition_point(other => other.span.end <= part.start)
  @edits.get(at) is some(next) and next.span.start < part.end
}

fn overlap_each_other(edits: [Edit]) -> Bool {
  any at in 1..edits.size { edits[at].span.start < edits[at - 1].span.end }
}

fn Plan.add(edit self, take change: Edit) {
  start = change.span.start
  at = @removed.partition_point(gap => gap.start < start)
  @removed.replace_range(at, at, removed_by(change))
  @edits.insert(@edits.partition_point(other => other.span.start < start), change)
}

// Returns the parts of an edit's span that none of its pieces keeps.
fn removed_by(change: Edit) -> List<Span> {
  var gaps = List<Span>(), start = change.span.start
  parts = change.pieces.filter_map(piece => if piece is :kept(part) { part } else { none })
  for part in parts.sorted_by(part => part.start) {
    if start < part.start { gaps.push(span(start, part.start)) }
    start = max(start, part.end)
  }

  if start < change.span.end { gaps.push(span(start, change.span.end)) }
  gaps
}

fn Round.can_remove(self, gaps: [Span], already: [Span]) -> Bool {
  gaps.all(gap => {
    @tree.starting_in(gap).all(id => {
      not @is_needed(
        id,
        other => not is_in(gaps, other.span.start) and not is_in(already, other.span.start),
      )
    })
  })
}

fn Round.is_needed(self, id: Id, stays: fn(Id) -> Bool) -> Bool {
  if @marked_by(id) is some(marked) {
    return stays(marked)
      and not @tree.descendants(marked).any(other => @marked_by(other) == marked and stays(other))
  }

  scope = @names.scope(id)
  if scope == root or not stays(scope) { return false }

  variable = @names.variable(id) else return false
  if id.kind == :declared_name {
    return (variable.bindings + variable.reads).any(
      use => @tree.contains(scope, use) and stays(use)
    )
  }

  // Only other spare helpers can still name it, and they all go.
  if @is_spare_helper(id) { return false }

  // Without its binding, a class reads a function's variable in place of the file's.
  variable.scope == scope
    and (is_function(@tree, scope)
      or scope.kind == :class_definition and @names.scope(scope) != root)
    and not variable.bindings.any(other => @names.scope(other) == scope and stays(other))
    and (variable.reads.any(stays) or variable.declarations.any(stays))
}

// Returns the function that a `yield` makes a generator, or the generator expression that an
// `await` or an `async for` makes asynchronous, even from inside another kind of comprehension.
fn Round.marked_by(self, id: Id) -> Id? {
  var scope = @names.scope(id)
  if id.kind == :yield_expression { return scope }
  if id.kind != :await_expression and not (id.kind == :for_clause and id.text == "async") {
    return none
  }

  while scope.kind == :comprehension {
    if @tree.slice(scope.span).starts_with("(") { return scope }
    scope = @names.scope(scope)
  }

  none
}
