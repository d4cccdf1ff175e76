// Matches a helper's parameter with what its calls pass.
import ./helpers { Helper, Helpers }
import ./tree { Id, Tree }

pub data Passed {
  arguments: List<Id>,  // one for each call that doesn't leave it to the default
  values: List<Id>,     // every expression that the parameter may get
}

// Returns none unless every use of the function is a call that's plain to read.
pub fn passed_to(tree: Tree, helpers: Helpers, parameter: Id) -> Passed? {
  helper = try helpers.by_definition.get(parameter.parent)
  is_only_called = helper.is_removable() and helper.calls.size == helper.references.size
  if not is_only_called or helper.style == :property or parameter.role == :variadic { return none }

  // A method's first parameter isn't among the arguments.
  receivers = if helper.style is :method | :class_method { 1 } else { 0 }
  position = tree.all(parameter.parent, :positional).find(parameter).map(at => at - receivers)
  if position == -1 or has_slash(tree, helper) { return none }

  var passed = Passed { arguments: [], values: [] }
  for whole in helper.calls {
    call = if whole.kind == :call { whole } else { tree.child(whole, :operand) }
    arguments = tree.all(call, :argument)
    if whole.in_f_string or arguments.any(id => tree.is_unpacked(id)) { return none }

    if find_argument(tree, arguments, position, parameter.text) is some(argument) {
      passed.arguments.push(argument)
      passed.values.push(if argument.kind == :keyword { argument.children[0] } else { argument })
    } else {
      passed.values.push(try tree.first(parameter, :default_value))
    }
  }

  passed
}

fn find_argument(tree: Tree, arguments: [Id], position: Int?, name: Str) -> Id? {
  if position is some(at) and arguments.get(at) is some(argument) and argument.kind != :keyword {
    return argument
  }

  try arguments.first_where(id => id.kind == :keyword and id.text == name)
}

// Before a slash, a parameter's name isn't one that a call can use.
fn has_slash(tree: Tree, helper: Helper) -> Bool {
  tree.all(helper.definition, :positional).any(parameter => {
    tree.item_after(parameter.span.end) is some(next) and tree.source[next] == '/'
  })
}
