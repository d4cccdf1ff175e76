// Simplifies Python's `not`, `and`, `or` and `a if b else c`, given what the switches settle.
//
// The claims compare a condition with its simpler form in every world, where a world is the set of
// operands that turn out to be true.

// Any other kind of expression. The id says where it is in the text.
pub data Operand {
  id: Int,
  truth: Bool?,  // if the switches settle it
  has_effects: Bool,
  is_boolean: Bool,  // Its value is True or False itself, and not just true or false.
}

// An `and` or an `or`, and which of the operators in a run of them it is.
pub data Joint { id: Int, position: Int, is_or: Bool }

pub type Condition =
  | operand(Operand)
  | negation(id: Int, Condition)
  | chain(Joint, Condition, Condition)
  | choice(id: Int, Condition, Condition, Condition)

// What the code around a condition looks at.
pub type Need = value | truth

// Python's rules, for the claims.

spec fn is_true(condition: Condition, world: Set<Int>) -> Bool {
  match condition {
    :operand(operand) => operand.truth else world.has(operand.id)
    :negation(_, inner) => not is_true(inner, world)
    :chain(joint, left, right) => if joint.is_or {
      is_true(left, world) or is_true(right, world)
    } else {
      is_true(left, world) and is_true(right, world)
    }
    :choice(_, asked, yes, no) => if is_true(asked, world) {
      is_true(yes, world)
    } else {
      is_true(no, world)
    }
  }
}

// The operand whose object is the result, or none if the result is True or False.
spec fn object(condition: Condition, world: Set<Int>) -> Int? {
  match condition {
    :operand(operand) => if operand.is_boolean { none } else { operand.id }
    :negation(_, _) => none
    :chain(joint, left, right) => if is_true(left, world) == joint.is_or {
      object(left, world)
    } else {
      object(right, world)
    }
    :choice(_, asked, yes, no) => if is_true(asked, world) {
      object(yes, world)
    } else {
      object(no, world)
    }
  }
}

// The operands with side effects that run, in order.
spec fn calls(condition: Condition, world: Set<Int>) -> [Int] {
  match condition {
    :operand(operand) => if operand.has_effects { [operand.id] } else { [] }
    :negation(_, inner) => calls(inner, world)
    :chain(joint, left, right) => if is_true(left, world) == joint.is_or {
      calls(left, world)
    } else {
      calls(left, world) + calls(right, world)
    }
    :choice(_, asked, yes, no) => calls(asked, world)
      + if is_true(asked, world) { calls(yes, world) } else { calls(no, world) }
  }
}

spec fn has_settled_operand(condition: Condition) -> Bool {
  match condition {
    :operand(operand) => operand.truth is not none
    :negation(_, inner) => has_settled_operand(inner)
    :chain(_, left, right) => has_settled_operand(left) or has_settled_operand(right)
    :choice(_, asked, yes, no) =>
      has_settled_operand(asked) or has_settled_operand(yes) or has_settled_operand(no)
  }
}

// The switches settle every operand, and none has side effects.
spec fn is_decided(condition: Condition) -> Bool {
  match condition {
    :operand(operand) => operand.truth is not none and not operand.has_effects
    :negation(_, inner) => is_decided(inner)
    :chain(_, left, right) => is_decided(left) and is_decided(right)
    :choice(_, asked, yes, no) => is_decided(asked) and is_decided(yes) and is_decided(no)
  }
}

// Somewhere in it, a decided condition chooses what runs next.
spec fn has_pointless_test(condition: Condition) -> Bool {
  match condition {
    :operand(_) => false
    :negation(_, inner) => has_pointless_test(inner)
    :chain(_, left, right) =>
      is_decided(left) or has_pointless_test(left) or has_pointless_test(right)
    :choice(_, asked, yes, no) => is_decided(asked)
      or has_pointless_test(asked)
      or has_pointless_test(yes)
      or has_pointless_test(no)
  }
}

spec fn has_busy_operand(condition: Condition) -> Bool {
  match condition {
    :operand(operand) => operand.has_effects
    :negation(_, inner) => has_busy_operand(inner)
    :chain(_, left, right) => has_busy_operand(left) or has_busy_operand(right)
    :choice(_, asked, yes, no) =>
      has_busy_operand(asked) or has_busy_operand(yes) or has_busy_operand(no)
  }
}

// Its last operand has side effects, or one side of its last choice does.
spec fn ends_with_effect(condition: Condition) -> Bool {
  match condition {
    :operand(operand) => operand.has_effects
    :negation(_, _) => false
    :chain(_, _, right) => ends_with_effect(right)
    :choice(_, _, yes, no) => has_busy_operand(yes) or has_busy_operand(no)
  }
}

// Returns none unless it's the same in every world.
pub fn truth(condition: Condition) -> Bool? {
  claim if result is some(known) {
    every world: Set<Int> { is_true(condition, world) == known }
  }

  claim has_settled_operand(condition) or result is none
  claim if is_decided(condition) { result is not none }

  match condition {
    :operand(operand) => operand.truth
    :negation(_, inner) => not try truth(inner)
    :chain(joint, left, right) => {
      first = truth(left)
      second = truth(right)
      if first == joint.is_or or second == joint.is_or {
        joint.is_or
      } else if first == second {
        first
      } else {
        none
      }
    }
    :choice(_, asked, yes, no) => match truth(asked) {
      some(true) => truth(yes)
      some(false) => truth(no)
      none => {
        first = truth(yes)
        if first == truth(no) { first } else { none }
      }
    }
  }
}

pub fn is_touched(condition: Condition) -> Bool {
  claim result == has_settled_operand(condition)

  match condition {
    :operand(operand) => operand.truth is not none
    :negation(_, inner) => is_touched(inner)
    :chain(_, left, right) => is_touched(left) or is_touched(right)
    :choice(_, asked, yes, no) => is_touched(asked) or is_touched(yes) or is_touched(no)
  }
}

pub fn is_harmless(condition: Condition) -> Bool {
  claim if result {
    every world: Set<Int> { calls(condition, world).size == 0 }
  }

  claim if is_decided(condition) { result }
  claim result != has_busy_operand(condition)

  match condition {
    :operand(operand) => not operand.has_effects
    :negation(_, inner) => is_harmless(inner)
    :chain(_, left, right) => is_harmless(left) and is_harmless(right)
    :choice(_, asked, yes, no) => is_harmless(asked) and is_harmless(yes) and is_harmless(no)
  }
}

pub fn is_boolean(condition: Condition) -> Bool {
  claim if result {
    every world: Set<Int> { object(condition, world) is none }
  }

  match condition {
    :operand(operand) => operand.is_boolean
    :negation(_, _) => true
    :chain(_, left, right) => is_boolean(left) and is_boolean(right)
    :choice(_, _, yes, no) => is_boolean(yes) and is_boolean(no)
  }
}

pub fn simplified(condition: Condition, need: Need) -> Condition {
  // No call is dropped that would have run, and none runs that wouldn't have, or out of turn.
  claim every world: Set<Int> { calls(result, world) == calls(condition, world) }

  // The answer is the same.
  claim every world: Set<Int> { is_true(result, world) == is_true(condition, world) }
  claim if need == :value {
    every world: Set<Int> { object(result, world) == object(condition, world) }
  }

  // A condition that no switch touches is left alone.
  claim has_settled_operand(condition) or result == condition

  // No dead branch is left.
  claim not has_pointless_test(result)

  match condition {
    :operand(_) => condition
    :negation(id, inner) => :negation(id, simplified(inner, :truth))
    :chain(joint, left, right) =>
      joined(joint, simplified(left, need), simplified(right, need), need)
    :choice(id, asked, yes, no) => {
      question = simplified(asked, :truth)
      if is_harmless(question) and truth(question) is some(answer) {
        return if answer { simplified(yes, need) } else { simplified(no, need) }
      }

      :choice(id, question, simplified(yes, need), simplified(no, need))
    }
  }
}

fn joined(joint: Joint, take left: Condition, take right: Condition, need: Need) -> Condition {
  if truth(left) is some(first) {
    if first == joint.is_or { return left }
    if is_harmless(left) { return right }
  }

  // `x and True` gives True where x alone would give x, so this needs one that can't tell.
  is_interchangeable = need == :truth or is_boolean(left) and is_boolean(right)
  if is_interchangeable and is_harmless(right) and truth(right) is some(second) {
    if second != joint.is_or { return left }
    if is_harmless(left) { return right }
  }

  :chain(joint, left, right)
}

pub proof fn once_is_enough(condition: Condition, need: Need) {
  claim simplified(simplified(condition, need), need) == simplified(condition, need)

  match condition {
    :operand(_) => {}
    :negation(_, inner) => once_is_enough(inner, :truth)
    :chain(_, left, right) => {
      once_is_enough(left, need)
      once_is_enough(right, need)
    }
    :choice(_, asked, yes, no) => {
      once_is_enough(asked, :truth)
      once_is_enough(yes, need)
      once_is_enough(no, need)
    }
  }
}

// Returns what still has to run if nothing looks at the answer.
pub fn side_effects(condition: Condition) -> Condition? {
  claim every world: Set<Int> {
    if result is some(rest) {
      calls(rest, world) == calls(condition, world)
    } else {
      calls(condition, world).size == 0
    }
  }

  // Nothing stays just for its answer.
  claim (result is none) != has_busy_operand(condition)
  claim if result is some(rest) { ends_with_effect(rest) }

  if is_harmless(condition) { return none }

  match condition {
    :operand(_) => condition
    :negation(_, inner) => side_effects(inner)
    :chain(joint, left, right) => {
      rest = side_effects(right) else return side_effects(left)
      Condition.chain(joint, left, rest)
    }
    :choice(_, asked, yes, no) => if is_harmless(yes) and is_harmless(no) {
      side_effects(asked)
    } else {
      condition
    }
  }
}
