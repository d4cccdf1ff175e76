// Writes a simplified condition back, from the pieces of the old one.
part of rewrite

// How tightly an expression binds, from the loosest.
type Binding = conditional | disjunction | conjunction | negation | tighter

fn Round.simplify(self, id: Id) -> Edit? {
  if not facts.is_logic(@tree, id) or facts.is_logic(@tree, id.parent) { return none }

  condition = @facts.condition(@tree, id)
  simpler =
    logic.simplified(condition, if id.role is :condition | :filter { :truth } else { :value })
  if simpler == condition { return none }

  @replacing(id.outer, @in_place_of(id, simpler))
}

// The old expression's parentheses stay only if the new one needs them.
fn Round.in_place_of(self, id: Id, condition: Condition) -> List<Piece> {
  pieces = @write(condition, :conditional, id)
  is_grouped = id.outer != id.span
  if not @has_bare_break(pieces, id.outer.start) {
    if not is_grouped or @stands_alone(id) or @is_primary(condition, id) { return pieces }
  }

  if is_grouped { @in_parentheses_of(id, pieces) } else { parenthesized(pieces) }
}

// Says whether any expression could go here without parentheses.
fn Round.stands_alone(self, id: Id) -> Bool {
  id.parent.kind is :if_statement | :while_loop | :assignment | :return_statement
    or id.parent.kind is :expression_statement | :assertion | :keyword
    or id.role == :argument
}

// Says whether the condition is one operand that needs no parentheses in this place.
fn Round.is_primary(self, condition: Condition, place: Id) -> Bool {
  :operand(operand) = condition else return false
  id = Id(operand.id)
  id.outer != id.span
    or id.kind is :identifier | :attribute | :subscript | :call
    or id.kind == :literal and place.parent.kind is :comparison
}

fn Round.in_parentheses_of(self, id: Id, take pieces: List<Piece>) -> List<Piece> {
  // A comment beside an operand that has gone mustn't end up beside its neighbor.
  var closing = id.span.end
  if not keeps(pieces, id.span.end - 1) {
    if @tree.comments_in(span(closing, id.outer.end)).last() is some(comment) {
      closing = comment.end
    }
  }

  [kept(id.outer.start, id.span.start)] + pieces + [kept(closing, id.outer.end)]
}

// `around` is the node whose text has been written just outside this.
fn Round.write(self, condition: Condition, needed: Binding, around: Id) -> List<Piece> {
  (id, binding, pieces) = match condition {
    :operand(operand) => return @write_operand(Id(operand.id), needed)
    :negation(at, inner) => (Id(at), Binding.negation, @write_negation(Id(at), inner))
    :chain(joint, left, right) =>
      (Id(joint.id), binding_of(joint), @write_chain(joint, left, right))
    :choice(at, asked, yes, no) =>
      (Id(at), Binding.conditional, @write_choice(Id(at), asked, yes, no))
  }

  if id != around and id.outer != id.span { return @in_parentheses_of(id, pieces) }
  if Int(binding) < Int(needed) { parenthesized(pieces) } else { pieces }
}

fn binding_of(joint: Joint) -> Binding {
  if joint.is_or { :disjunction } else { :conjunction }
}

fn Round.write_operand(self, id: Id, needed: Binding) -> List<Piece> {
  if id.kind == :lambda and id.outer == id.span and needed != :conditional {
    return parenthesized([:kept(id.span)])
  }

  [if @is_chosen_literal(id) { :chosen(id.span) } else { :kept(id.outer) }]
}

// Says whether this is a literal such as the 'a' in `'a' if switch else 'b'`.
fn Round.is_chosen_literal(self, id: Id) -> Bool {
  id.value is not none
    and id.parent.kind == :conditional
    and @settled_truth(@tree.child(id.parent, :condition)) is not none
    and @draft.origin(id.span.start).authorship == :authored
    and id.outer == id.span
    and @tree.breaks_in(id.span).is_empty()
}

fn Round.write_negation(self, id: Id, inner: Condition) -> List<Piece> {
  [kept(id.span.start, id.children[0].outer.start)] + @write(inner, :negation, id)
}

fn Round.write_chain(self, joint: Joint, left: Condition, right: Condition) -> List<Piece> {
  id = Id(joint.id)
  @write(left, binding_of(joint), id)
    + [@gap(id, joint.position)]
    + @write(right, binding_of(joint), id)
}

fn Round.write_choice(
  self,
  id: Id,
  asked: Condition,
  yes: Condition,
  no: Condition,
) -> List<Piece> {
  @write(yes, :disjunction, id)
    + [@gap(id, 0)]
    + @write(asked, :disjunction, id)
    + [@gap(id, 1)]
    + @write(no, :conditional, id)
}

// The text between one child and the next.
fn Round.gap(self, parent: Id, position: Int) -> Piece {
  kept(parent.children[position].outer.end, parent.children[position + 1].outer.start)
}

// Drops an `if True` from a comprehension or a case.
fn Round.drop_filter(self, id: Id) -> Edit? {
  if id.role != :filter or @settled_truth(id) != true { return none }

  previous = id.parent.children[(try id.parent.children.find(id)) - 1]

  // Python refuses a case that matches everything, unless it's the last or has a guard.
  is_case = id.parent.kind != :for_clause
  if is_case and id.parent != id.parent.parent.children.last() and @may_match_anything(previous) {
    return none
  }

  // A pattern's span leaves out its parentheses, so the `if` is what says where to cut.
  before = @tree.slice(span(previous.outer.end, id.outer.start))
  if is_case and not before.trim().starts_with("if") { return none }

  @replacing(span(previous.outer.end, id.outer.end), [])
}

fn Round.may_match_anything(self, pattern: Id) -> Bool {
  pattern.kind == :capture
    or pattern.kind == :or_pattern and pattern.children.any(choice => @may_match_anything(choice))
}

// Returns none unless the expression could be dropped, as well as being known.
fn Round.settled_truth(self, id: Id) -> Bool? {
  condition = @facts.condition(@tree, id)
  if logic.is_harmless(condition) { logic.truth(condition) } else { none }
}
