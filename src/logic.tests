fn settled(truth: Bool) -> Condition {
  :operand(Operand { id: 0, truth, has_effects: false, is_boolean: true })
}

fn variable() -> Condition {
  :operand(Operand { id: 1, truth: none, has_effects: false, is_boolean: false })
}

fn call() -> Condition {
  :operand(Operand { id: 2, truth: none, has_effects: true, is_boolean: false })
}

fn both(left: Condition, right: Condition) -> Condition {
  :chain(Joint { id: 3, position: 0, is_or: false }, left, right)
}

expect simplified(both(settled(true), call()), :value) == call()
expect simplified(both(settled(false), call()), :value) == settled(false)
expect simplified(both(call(), settled(true)), :truth) == call()
expect simplified(both(variable(), settled(false)), :truth) == settled(false)
expect simplified(:choice(4, settled(false), call(), variable()), :value) == variable()
expect truth(both(call(), settled(false))) == false
expect side_effects(both(call(), settled(false))) == call()
