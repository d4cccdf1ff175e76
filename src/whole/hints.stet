// Finds the signs that a file uses a name in some way other than by a reference.
part of summary

import ../constants

pub data Hints {
  quoted: Set<Text> = Set(),  // the words in its strings and class patterns
  dotted: Set<(Text, Text)> = Set(),  // the pairs in a string such as "a.b", and ("", "a") for "a"
  dotted_names: Map<Text, List<DottedName>> = Map(),  // by their last parts
  keywords: Set<Text> = Set(),
  attributes: Set<Text> = Set(),
  attributes_set: Set<Text> = Set(),     // those of them that it assigns or deletes
  stray: Set<Text> = Set(),              // the attributes that aren't part of a reference
  stray_sets: Set<Text> = Set(),         // those of them that it assigns or deletes
  mocked: List<(Text, Pattern)> = [],    // the module and the name of `patch("a.b_" + c)`
  taken_for_loaded: List<Pattern> = [],  // the modules that it reads from sys.modules
  is_reflective: Bool = false,           // It may look its own top-level names up.
  runs_strings: Bool = false,
}

// A whole string that may be a module's name.
pub data DottedName { text: Text, holders: List<Local> }

fn Summarizer.hints(self, references: Map<Id, Size>) -> Hints {
  var hints = Hints {
    is_reflective: @reflections.any(id => privacy.reflects(@tree, id, root)),
    runs_strings: @reflections.any(id => id.text is "eval" | "exec"),
  }

  var in_references = Set.of(references.keys())
  for id: Id, node in @tree.nodes {
    if node.kind is :literal | :class_pattern and @may_name_something(id) {
      hints.add_string(node.text)
    }

    if @may_name_module(id) and words.end_of_dotted_name(node.text) is some(last_part) {
      name = DottedName { text: node.text, holders: @holders(id) }
      hints.dotted_names.get_or_insert(last_part, []).push(name)
    }

    if @computed_mock(id) is some(mock) { hints.mocked.push(mock) }
    if @taken_for_loaded(id) is some(pattern) { hints.taken_for_loaded.push(pattern) }
    if node.kind == :keyword { hints.keywords.add(node.text) }
    if node.kind != :attribute { continue }

    hints.attributes.add(node.text)
    if node.role is :target | :deleted { hints.attributes_set.add(node.text) }
    if in_references.has(id) {
      in_references.extend(node.children)
    } else {
      hints.stray.add(node.text)
      if node.role is :target | :deleted { hints.stray_sets.add(node.text) }
    }
  }

  hints
}

fn Summarizer.taken_for_loaded(self, id: Id) -> Pattern? {
  some(:some_module(pattern)) = @fetched(id) else return none
  is_read = id.children[0].text is "modules" | "get" and id.role != :target
  if is_read and id.children[1].text is not "__module__" | "__main__" { pattern } else { none }
}

fn Summarizer.computed_mock(self, call: Id) -> (Text, Pattern)? {
  [tool, target, ..] = call.children else return none
  if call.kind != :call or tool.text is not "patch" | "setattr" | "delattr" { return none }

  whole = try lookups.pattern_of(@tree, target)
  (module, some(start)) = whole.start.cut_last('.') else return none
  (module.cut_last('.').1 else module, Pattern { start, end: whole.end.cut('.').0 })
}

// False for a docstring that no doctest runs, and for a switch's name in its check or constant.
fn Summarizer.may_name_something(self, string: Id) -> Bool {
  statement = string.parent
  if statement.kind == :expression_statement { return string.text.contains(">>>") }

  is_constant = statement.kind == :assignment
    and string.role == :operand
    and @tree.all(statement, :target).all(target => {
      target.kind == :identifier
        and (@switches.by_name.has(string.text) or target.text == string.text)
    })

  not is_constant and not @keys.has(string)
}

// False for a piece of an f-string, and for a switch's name in its check or constant.
fn Summarizer.may_name_module(self, id: Id) -> Bool {
  parent = id.parent
  if id.value is not some(:string(_)) or parent.kind == :f_string and parent.children.size > 1 {
    return false
  }

  // An enum's members needn't be in capitals.
  is_constant = @switches.by_name.has(id.text)
    and parent.kind == :assignment
    and @tree.all(parent, :target).all(target => {
      constants.is_constant_name(target.text) or @names.scope(target).kind == :class_definition
    })

  not is_constant and not @keys.has(id)
}

const path_marks = ascii_set(".:")

fn Hints.add_string(edit self, text: Str) {
  words.each_in(text, word => { @quoted.add(word.utf8_lossy()) })
  if text.has(' ') { return }

  parts = text.split_in(path_marks).list()
  if parts.size == 1 { @dotted.add(("", "{text}")) }
  for at in 1..parts.size { @dotted.add(("{parts[at - 1]}", "{parts[at]}")) }
}

fn Summarizer.is_shielded(self, variable: Variable) -> Bool {
  scope = variable.scope
  variable.name.starts_with("__")
    or @is_set_later(variable)
    or privacy.may_be_mangled(variable.name)
    or @reflections.any(id => privacy.reflects(@tree, id, scope))
    or variable.bindings.any(id => @tree.first(id, :decorator) is not none)
    or variable.bindings.size > 1 and variable.bindings.any(id => id.kind != :imported_name)
    or scope.kind == :class_definition
      and @looked_into.any((id, _) => id.text == "cls" and @tree.contains(scope, id))
}
