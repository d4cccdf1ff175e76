// Says which switch a check's constant stands for. `switch_of` decides, from the constant's own
// file and from what these have found in the others:
// - constants/namesakes.stet: the constants that have a listed switch's name, and may hold another.
// - constants/overrides.stet: those that something else may set again.
// - whole/following.stet: with --whole, those that lead to a switch's name in any file.
//
// If it can't tell, the check stays, and constants/candidates.stet finds the switches to report.
import ./constants/assignments { AssignmentFinder }
import ./constants/namesakes
import ./constants/overrides
import ./modules { Modules }
import ./names { Names, Variable, is_function }
import ./stores
import ./switches { Switches }
import ./tree { Id, Tree, root }

// What the rest of the folder says about the constants in a file's checks.
pub data Evidence { followed: Map<Id, Followed> = Map(), doubts: Doubts = Doubts {} }

// What --whole found a constant to stand for.
pub type Followed =
  | switch(Text)
  | unknown  // Its own file sets it to a switch's name, but another may replace that.

// The constants that may stand for another switch than they seem to.
pub data Doubts {
  misnamed: Set<Text> = Set(),    // Each is a listed switch's name, and may hold another's.
  overridden: Set<Text> = Set(),  // the file's own top-level ones that another file may set again
}

// Returns the switch that this code in a check names, listed or not, or none if that isn't known.
pub fn switch_of(
  tree: Tree,
  names: Names,
  evidence: Evidence,
  switches: Switches,
  id: Id,
) -> Text? {
  is_namesake = switches.by_name.has(id.text) and not evidence.doubts.misnamed.has(id.text)
  if is_namesake and is_constant(tree, names, id) { return id.text }
  if evidence.doubts.overridden.has(id.text) and names.variable(id)?.scope == root { return none }

  match evidence.followed.get(id) {
    some(:switch(name)) => name
    some(:unknown) => none
    none => assigned_string(tree, try names.variable(id))
  }
}

// Returns the string in `NEW_CART = "new_cart"`, if that's all that this variable is ever given.
fn assigned_string(tree: Tree, variable: Variable) -> Text? {
  [binding] = variable.bindings else return none
  if not is_function(tree, variable.scope) and not is_constant_name(variable.name) { return none }

  some(:string(text)) = (try stores.assigned_value(tree, binding)).value else return none
  text
}

// This looks beyond the file's checks, since a rewrite may bring a constant into one.
pub fn doubts_about(
  edit modules: Modules,
  edit finder: AssignmentFinder,
  switches: Switches,
  file: Size,
  tree: Tree,
  names: Names,
) -> Doubts {
  if switches.forms.all(form => form.slot == :attribute) { return Doubts {} }

  Doubts {
    overridden: overrides.overridden(edit modules, edit finder, switches, file, tree, names),
    misnamed: namesakes.misnamed(edit modules, edit finder, switches, tree),
  }
}

// What counts as a constant

pub fn is_constant(tree: Tree, names: Names, id: Id) -> Bool {
  is_in_capitals(tree, id) and not may_vary(tree, names, id)
}

pub fn is_in_capitals(tree: Tree, id: Id) -> Bool {
  id.kind is :identifier | :attribute and is_constant_name(id.text)
}

pub fn is_constant_name(name: Str) -> Bool {
  name == name.upper_ascii() and name != name.lower_ascii()
}

pub fn may_vary(tree: Tree, names: Names, id: Id) -> Bool {
  names.variable(id) is some(variable) and variable.bindings.any(binding => varies(tree, binding))
}

// Says whether a binding gets its values as the code runs, as a parameter or a loop's variable
// does.
fn varies(tree: Tree, binding: Id) -> Bool {
  binding.kind is :parameter | :capture
    or stores.binder(tree, binding).kind is :for_loop | :for_clause | :with_statement
}
