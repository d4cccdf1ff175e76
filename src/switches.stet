// The release crew's list: the finished switches with their final values, and how the code checks
// a switch.
//
//     check flags.is_enabled(SWITCH)
//     new_checkout = True
import ./byte_order
import ./python { Value }
import ./shown { Argument }
import ./tree { Id, Tree, root }
import ./words

pub data Switch { value: Value, spelling: Text }

// Where a check names its switch.
pub type Slot = position(Size) | keyword(Text) | index | attribute

pub data Form {
  path: List<Text>,  // the names that it ends with, such as flags and is_enabled
  slot: Slot,
  arguments: List<Argument> = [],  // the others that a call has to have
  is_awaited: Bool = false,
  is_negated: Bool = false,
}

pub data Switches { by_name: Map<Text, Switch>, forms: List<Form> }

// With a line such as `check settings.SWITCH`, a switch is a variable of a module or a class.
pub fn Switches.are_settings(self) -> Bool { @forms.any(form => form.slot == :attribute) }

pub table Problem | message: Str {
  bad_line        | "expected NAME = VALUE, or a line such as check is_enabled(SWITCH)"
  bad_name        | "a switch's name needs a letter or a digit, and can't have a space or a quote"
  bad_value       | "a final value is True, False, None, a string, or a number within 2**53"
  bad_form        | "a check is a call, an index or an attribute, with SWITCH where the switch is named"
  two_values      | "this switch already has another value"
  two_meanings    | "an earlier line gives this check the opposite meaning"
}

pub data InvalidList { line: Int, problem: Problem }

const placeholder = "SWITCH"
const not_in_name = ascii_set(" \t\"'")

pub fn Switches.parse(text: Str) -> Switches {
  var switches = Switches { by_name: Map(), forms: [] }
  for at, line in text.trim_prefix(byte_order.mark).lines() {
    switches.add_line(line.trim()) catch problem { fail InvalidList { line: at + 1, problem } }
  }

  if switches.forms.is_empty() {
    switches.forms.push(Form { path: ["is_enabled"], slot: :position(0) })
  }

  switches
}

fn Switches.add_line(edit self, line: Str) {
  if line.is_empty() or line.starts_with("#") { return }
  if line.strip_prefix("check ") is some(rest) and not rest.trim().starts_with("=") {
    form = parse_form(rest.trim()) else fail Problem.bad_form
    if @forms.has(Form { ..form, is_negated: not form.is_negated }) { fail Problem.two_meanings }
    @forms.push(form)
    return
  }

  (left, some(right)) = line.cut('=') else fail Problem.bad_line
  name = left.trim()
  if words.first(name) is none or name.find_in(not_in_name) is not none { fail Problem.bad_name }

  switch = parse_value(right.trim()) else fail Problem.bad_value
  if @by_name.get_or_insert(name, switch).value != switch.value { fail Problem.two_values }
}

fn parse_expression(text: Str) -> (Tree, Id)? {
  tree = Tree.parse("{text}\n") catch _ { return none }
  [statement] = tree.nodes[root].children else return none
  if tree.nodes[statement].kind != :expression_statement { return none }

  expression = tree.child(statement, :operand)
  (tree, expression)
}

fn parse_value(text: Str) -> Switch? {
  (tree, expression) = try parse_expression(text)
  node = tree.nodes[expression]
  Switch { value: try node.value, spelling: tree.slice(node.span) }
}

fn parse_form(text: Str) -> Form? {
  (tree, expression) = try parse_expression(text)
  read_form(tree, expression)
}

fn read_form(tree: Tree, id: Id) -> Form? {
  match id.kind {
    :negation => {
      form = try read_form(tree, tree.child(id, :operand))
      if form.is_negated { none } else { Form { ..form, is_negated: true } }
    }
    :await_expression => {
      form = try read_form(tree, tree.child(id, :operand))
      if form.is_negated or form.is_awaited { none } else { Form { ..form, is_awaited: true } }
    }
    :attribute if id.text == placeholder => {
      Form { path: try tree.dotted_name(tree.child(id, :operand)), slot: :attribute }
    }
    :subscript if is_placeholder(tree, tree.child(id, :other)) => {
      Form { path: try tree.dotted_name(tree.child(id, :operand)), slot: :index }
    }
    :call => {
      (slot, switch) = try read_slot(tree, id)
      path = try tree.dotted_name(tree.child(id, :callee))
      Form { path, slot, arguments: shown.arguments(tree, id, besides: switch) }
    }
    else => none
  }
}

// Also returns the argument that has the placeholder.
fn read_slot(tree: Tree, call: Id) -> (Slot, Id)? {
  for at, argument in tree.all(call, :argument) {
    if is_placeholder(tree, argument) { return (:position(at), argument) }
    if argument.kind == :keyword and is_placeholder(tree, tree.child(argument, :operand)) {
      return if argument.text.is_empty() { none } else { (:keyword(argument.text), argument) }
    }
  }

  none
}

fn is_placeholder(tree: Tree, id: Id) -> Bool { id.kind == :identifier and id.text == placeholder }
