// Works out which expressions the switches have settled.
import ./arguments
import ./baseline { Baseline, Knowledge }
import ./draft { Draft }
import ./effects { Effect, Effects }
import ./flow
import ./helpers { Helpers }
import ./logic { Condition, Joint, Operand }
import ./names { Names, Variable }
import ./privacy { Privacy }
import ./python { Value }
import ./stores { Stores }
import ./tree { Id, Tree }
import ./values

// `user and False` is known to be false, but its value isn't known.
pub data Fact {
  truth: Bool,
  value: Value?,
  is_written: Bool = false,  // It comes from a literal that the authors didn't write.
}

pub fn Fact.of(take value: Value) -> Fact { Fact { truth: value.is_true(), value } }

// What's known of a top-level variable, or of all that a top-level function returns.
pub data Settled { fact: Fact, access: Access, is_harmless: Bool }

pub type Access = variable | call | awaited_call

pub fn Settled.knowledge(self) -> Knowledge {
  Knowledge { has_value: @fact.value is not none, is_harmless: @is_harmless }
}

// What's known about a draft, besides its tree.
pub data Clues {
  draft: read Draft,
  names: read Names,
  stores: read Stores,
  privacy: read Privacy,
  helpers: read Helpers,
  baseline: read Baseline,
  wrappers: read Map<Id, Settled>,  // the names that --whole has followed
}

pub type Facts { pub readonly settled: Map<Id, Fact>, pub readonly effects: Effects }

pub fn Facts.new(tree: Tree, clues: Clues, take effects: Effects) -> Facts {
  var facts = Facts { settled: Map(), effects }
  for id: Id, node in tree.nodes {
    if is_call_of_bool(tree, clues, id) { facts.effects.mark_harmless(tree, id) }

    value = node.value else continue
    authorship = clues.draft.origin(node.span.start).authorship
    if not node.in_f_string and authorship != :authored {
      facts.settled[id] = Fact { ..Fact.of(value), is_written: authorship == :written }
    }
  }

  for name, wrapper in clues.wrappers { facts.follow_wrapper(tree, name, wrapper) }

  // One fact may lead to another anywhere in the file, so this goes on until it finds no more.
  loop {
    known = facts.settled.size
    for id: Id, _ in tree.nodes {
      if facts.settled.has(id) { continue }

      if clues.helpers.by_call.get(id) is some(definition) {
        facts.follow_call(tree, clues, id, definition)
      } else if facts.infer(tree, clues, id) is some(fact) {
        facts.settled[id] = fact
        if id.kind == :comparison { facts.effects.mark_harmless(tree, id) }
      }
    }

    if facts.settled.size == known { return facts }
  }
}

pub fn Facts.get(self, id: Id) -> read Fact? { @settled.get(id) }

pub fn Facts.effect(self, tree: Tree, id: Id) -> Effect { @effects.of(tree, id) }

pub fn Facts.own_effect(self, tree: Tree, id: Id) -> Effect { @effects.own(tree, id) }

fn Facts.infer(self, tree: Tree, clues: Clues, id: Id) -> Fact? {
  match id.kind {
    :parameter if not clues.baseline.was_idle(tree, clues.draft, id.parent) => {
      passed = try arguments.passed_to(tree, clues.helpers, id)
      agreed(passed.values, value => @given(tree, value))
    }
    :identifier => @follow_variable(tree, clues, id)
    :call if is_call_of_bool(tree, clues, id) => {
      Fact.of(:boolean(try logic.truth(@condition(tree, tree.child(id, :argument)))))
    }
    :negation => Fact.of(:boolean(try logic.truth(@condition(tree, id))))
    :comparison => Fact.of(:boolean(try @compare(tree, id)))
    else => none
  }
}

fn Facts.follow_variable(self, tree: Tree, clues: Clues, reader: Id) -> Fact? {
  sources = try clues.stores.sources(reader)
  if not sources.is_bound or reader.role is :target | :deleted { return none }

  fact = try agreed(sources.bindings, binding => {
    @given(
      tree,
      if binding.kind == :parameter { binding } else { try stores.assigned_value(tree, binding) },
    )
  })

  if not is_news(tree, clues, reader, fact, is_harmless: false) { return none }

  // Other code may assign to a variable that isn't local.
  variable = try clues.names.variable(reader)
  is_safe = names.is_function(tree, variable.scope)
    or variable.scope.kind == :source_file and clues.privacy.is_in_sight(tree, variable)

  if is_safe { fact } else { none }
}

fn is_news(tree: Tree, clues: Clues, id: Id, fact: Fact, is_harmless: Bool) -> Bool {
  now = Knowledge { has_value: fact.value is not none, is_harmless }
  clues.baseline.is_news(baseline.identity(tree, clues.draft, id), now)
}

pub fn Facts.knowledge(self, id: Id) -> Knowledge {
  Knowledge {
    has_value: @settled[id].value is not none,
    is_harmless: @effects.known_harmless.has(id),
  }
}

fn is_call_of_bool(tree: Tree, clues: Clues, id: Id) -> Bool {
  [callee, argument] = id.children else return false
  id.kind == :call
    and callee.kind == :identifier
    and callee.text == "bool"
    and clues.stores.sources(callee) is none
    and argument.kind is not :keyword | :starred
}

fn Facts.follow_call(edit self, tree: Tree, clues: Clues, call: Id, definition: Id) {
  fact = @result(tree, clues.names, definition) else return
  is_harmless = @only_returns(tree, definition)

  // A helper that always returned None may be new in that it no longer does anything.
  if not is_news(tree, clues, call, fact, is_harmless) { return }

  @settled[call] = fact
  if is_harmless { @effects.mark_harmless(tree, call) }
}

fn Facts.follow_wrapper(edit self, tree: Tree, name: Id, wrapper: Settled) {
  whole = match wrapper.access {
    :variable => name
    :call if name.role == :callee => name.parent
    :awaited_call if name.role == :callee and name.parent.parent.kind == :await_expression =>
      name.parent.parent
    else => return
  }

  @settled[whole] = wrapper.fact
  if wrapper.is_harmless { @effects.mark_harmless(tree, whole) }
  for part in tree.descendants(name) { @effects.mark_harmless(tree, part) }
}

// Returns none unless the variable belongs to the file, and is set just once.
pub fn Facts.of_top_level(self, tree: Tree, scopes: Names, variable: Variable) -> Settled? {
  [binding] = variable.bindings else return none
  if variable.scope.kind != :source_file { return none }

  if binding.kind is :function | :async_function {
    return Settled {
      fact: try @result(tree, scopes, binding),
      access: if binding.kind == :function { :call } else { :awaited_call },
      is_harmless: @only_returns(tree, binding),
    }
  }

  fact = try @given(tree, try stores.assigned_value(tree, binding))
  Settled { fact, access: :variable, is_harmless: true }
}

// What's known of all that a function may return.
fn Facts.result(self, tree: Tree, scopes: Names, definition: Id) -> Fact? {
  var exits = tree.descendants(definition).filter(id => {
    id.kind is :return_statement | :yield_expression and scopes.scope(id) == definition
  })

  if exits.any(id => id.kind == :yield_expression) { return none }
  if not flow.block_ends(tree, definition, :body) { exits.push(definition) }

  agreed(exits, exit => {
    if tree.first(exit, :operand) is some(value) { @given(tree, value) } else { Fact.of(:nothing) }
  })
}

fn Facts.only_returns(self, tree: Tree, definition: Id) -> Bool {
  tree.all(definition, :body).all(statement => match statement.kind {
    :pass_statement => true
    :expression_statement => statement.children[0].kind == :literal  // a docstring
    :return_statement => statement.children.all(value => @effect(tree, value) == :harmless)
    else => false
  })
}

// What's known of an expression whose value goes on to somewhere else.
fn Facts.given(self, tree: Tree, id: Id) -> Fact? {
  if @settled.get(id) is some(fact) { return fact }
  if id.value is some(value) { return Fact.of(value) }
  if not is_logic(tree, id) { return none }

  Fact { truth: try logic.truth(@condition(tree, id)), value: none }
}

// Returns what's true of all of them, or none if there aren't any.
fn agreed(ids: [Id], fact_of: fn(Id) -> Fact?) -> Fact? {
  var common = try fact_of(try ids.first())
  for id in ids[1..] {
    fact = try fact_of(id)
    if fact.truth != common.truth { return none }
    if fact.value != common.value { common.value = none }
    common.is_written = common.is_written and fact.is_written
  }

  common
}

// A literal that the authors wrote has a value too, though no switch settled it.
fn Facts.value(self, tree: Tree, id: Id) -> Value? {
  if @settled.get(id) is some(fact) { fact.value } else { id.value }
}

fn Facts.compare(self, tree: Tree, comparison: Id) -> Bool? {
  [left, right] = comparison.children else return none
  if not @settled.has(left) and not @settled.has(right) { return none }

  value = try @value(tree, left)
  if comparison.text is "In" | "NotIn" and right.kind == :sequence {
    items = right.children.filter_map(item => @value(tree, item))
    if items.size < right.children.size { return none }
    return items.any(item => values.equal(value, item)) == (comparison.text == "In")
  }

  values.compare(value, comparison.text, try @value(tree, right))
}

pub fn is_logic(tree: Tree, id: Id) -> Bool {
  id.kind is :negation | :conjunction | :disjunction | :conditional
}

pub fn Facts.condition(self, tree: Tree, id: Id) -> Condition {
  match id.kind {
    :negation => :negation(Int(id), @condition(tree, tree.child(id, :operand)))
    :conjunction | :disjunction => {
      last = id.children.size - 1
      var rest = @condition(tree, id.children[last])
      for position in reverse 0..last {
        joint = Joint { id: Int(id), position, is_or: id.kind == :disjunction }
        rest = :chain(joint, @condition(tree, id.children[position]), rest)
      }

      rest
    }
    :conditional => :choice(
      Int(id),
      @condition(tree, tree.child(id, :condition)),
      @condition(tree, tree.child(id, :body)),
      @condition(tree, tree.child(id, :else_body)),
    )
    else => :operand(Operand {
      id: Int(id),
      truth: @settled.get(id)?.truth,
      has_effects: @effect(tree, id) != :harmless,
      is_boolean: @is_boolean(tree, id),
    })
  }
}

// A class can make `==` or `<` give anything, as those for database queries do.
fn Facts.is_boolean(self, tree: Tree, id: Id) -> Bool {
  @value(tree, id) is some(:boolean(_))
    or id.kind == :comparison and id.text is "Is" | "IsNot" | "In" | "NotIn"
}
