// Says what an expression might do besides giving a value.
import ./properties { Properties }
import ./tree { Id, Tree }

pub type Effect =
  | harmless
  | may_fail  // It calls nothing, but the code may rely on an exception that it raises.
  | may_act

pub fn stronger(a: Effect, b: Effect) -> Effect {
  if Int(a) < Int(b) { b } else { a }
}

pub type Effects { busy_properties: Set<Text>, pub readonly known_harmless: Set<Id> = Set() }

pub fn Effects.new(tree: Tree, elsewhere: Properties) -> Effects {
  var properties = copy elsewhere
  properties.add_defined_in(tree)
  Effects { busy_properties: properties.busy_names() }
}

// Records that a call or a comparison only gives a value. Its operands may still have effects.
pub fn Effects.mark_harmless(edit self, tree: Tree, id: Id) {
  @known_harmless.add(id)
  match id.kind {
    :await_expression => @mark_harmless(tree, tree.child(id, :operand))
    :call => { @known_harmless.add(tree.child(id, :callee)) }
    else => {}
  }
}

// Leaves out the effects of the node's children.
pub fn Effects.own(self, tree: Tree, id: Id) -> Effect {
  if @known_harmless.has(id) { return :harmless }

  match id.kind {
    :literal | :identifier | :keyword | :parameter | :lambda | :sequence | :dictionary => :harmless
    :conjunction | :disjunction | :negation | :conditional | :f_string => :harmless
    :attribute if id.role != :callee and @busy_properties.has(id.text) => :may_act
    :attribute | :operation if is_whole_statement(tree, id) => :may_act
    :attribute | :operation | :comparison => if is_guarded(tree, id) {
      :may_fail
    } else {
      :harmless
    }
    :subscript => :may_fail
    else => :may_act
  }
}

pub fn Effects.of(self, tree: Tree, id: Id) -> Effect {
  var effect = @own(tree, id)
  for child in id.children {
    if effect == :may_act { break }
    if id.kind != :lambda or child.role != :body { effect = stronger(effect, @of(tree, child)) }
  }

  effect
}

// Nobody writes `switch and first >> second` as a statement unless the operator does something.
fn is_whole_statement(tree: Tree, id: Id) -> Bool {
  match id.parent.kind {
    :expression_statement => true
    :conjunction | :disjunction =>
      id.parent.children.last() == id and is_whole_statement(tree, id.parent)
    :conditional => id.role != :condition and is_whole_statement(tree, id.parent)
    else => false
  }
}

// Says whether the same function is ready to catch an exception from this node.
fn is_guarded(tree: Tree, id: Id) -> Bool {
  var inner = id
  while inner.kind is not :source_file | :function | :async_function {
    outer = inner.parent
    if inner.role == :body and catches(tree, outer) { return true }
    inner = outer
  }

  false
}

fn catches(tree: Tree, statement: Id) -> Bool {
  match statement.kind {
    :try_statement => tree.first(statement, :handler) is not none
    :with_statement => tree.all(statement, :context).any(context => {
      text = tree.slice(context.span).lower_ascii()
      text.contains("suppress") or text.contains("raises")
    })
    else => false
  }
}
