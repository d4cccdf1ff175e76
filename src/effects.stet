// Says what an expression might do besides giving a value.
import ./names { Names }
import ./outline
import ./properties { Properties }
import ./tree { Id, Tree, root }

pub type Effect =
  | harmless
  | looks_up  // It only reads from a table, by an index or `**`, and no error of that is caught.
  | may_act   // That includes raising an error that's caught.

pub fn stronger(a: Effect, b: Effect) -> Effect {
  if Int(a) < Int(b) { b } else { a }
}

pub type Effects {
  busy_properties: Set<Text>,
  early_reads: Set<Id> = Set(),
  pub readonly known_harmless: Set<Id> = Set(),
}

pub fn Effects.new(tree: Tree, elsewhere: Properties) -> Effects {
  var properties = copy elsewhere
  properties.add_defined_in(tree)
  Effects { busy_properties: properties.busy_attributes() }
}

// Records that these attributes may be missing as the file loads, and that the error is caught.
pub fn Effects.mark_early(edit self, tree: Tree, names: Names, attributes: Set<Text>) {
  if attributes.is_empty() { return }
  @early_reads.extend(reads_at_load(tree, names).filter(id => attributes.has(id.text)))
}

pub fn reads_at_load(tree: Tree, names: Names) -> List<Id> {
  tree.descendants(root).filter(id => id.kind == :attribute and names.runs_at_load(tree, id))
}

// Records that a call or a comparison only gives a value. Its operands may still have effects.
pub fn Effects.mark_harmless(edit self, tree: Tree, id: Id) {
  @known_harmless.add(id)
  match id.kind {
    :await_expression => @mark_harmless(tree, tree.child(id, :operand))
    :call => { @known_harmless.add(tree.child(id, :callee)) }
    else => {}
  }
}

// Leaves out the effects of the node's children.
pub fn Effects.own(self, tree: Tree, id: Id) -> Effect {
  if @known_harmless.has(id) { return :harmless }
  if @is_busy_read(tree, id) { return :may_act }

  match id.kind {
    :attribute | :operation | :comparison if is_whole_statement(tree, id) => :may_act
    :attribute | :operation | :comparison | :f_string => unless_caught(tree, id, :harmless)
    :subscript => unless_caught(tree, id, :looks_up)
    :keyword if tree.is_unpacked(id) => unless_caught(tree, id, :looks_up)
    :dictionary if id.text == "**" => unless_caught(tree, id, :looks_up)
    :dictionary | :sequence if may_be_unhashable(tree, id) => unless_caught(tree, id, :harmless)
    :identifier if is_tried_out(tree, id) => :may_act
    :literal | :identifier | :keyword | :parameter | :lambda | :sequence | :dictionary => :harmless
    :conjunction | :disjunction | :negation | :conditional => :harmless
    else => :may_act
  }
}

pub fn Effects.is_busy_read(self, tree: Tree, id: Id) -> Bool {
  id.kind == :attribute and id.role != :callee and @busy_properties.has(id.text)
    or @early_reads.has(id)
}

pub fn Effects.of(self, tree: Tree, id: Id) -> Effect {
  var effect = @own(tree, id)
  for child in id.children {
    if effect == :may_act { break }
    if id.kind != :lambda or child.role != :body { effect = stronger(effect, @of(tree, child)) }
  }

  effect
}

// Nobody writes `switch and first >> second` as a statement unless the operator does something.
fn is_whole_statement(tree: Tree, id: Id) -> Bool {
  match id.parent.kind {
    :expression_statement => true
    :conjunction | :disjunction =>
      id.parent.children.last() == id and is_whole_statement(tree, id.parent)
    :conditional => id.role != :condition and is_whole_statement(tree, id.parent)
    else => false
  }
}

// Says whether a set's item or a dictionary's key is more than a literal.
fn may_be_unhashable(tree: Tree, id: Id) -> Bool {
  tree.slice(id.span).starts_with("\{") and tree.all(id, :other).any(key => key.kind != :literal)
}

fn unless_caught(tree: Tree, id: Id, effect: Effect) -> Effect {
  if catchers(tree, id).is_empty() { effect } else { :may_act }
}

// Says whether the code expects that a name may not exist.
fn is_tried_out(tree: Tree, name: Id) -> Bool {
  catchers(tree, name).any(catcher => {
    heading = tree.slice(tree.logical_line(catcher.span.start))
    heading.contains("NameError") or heading.contains("UnboundLocalError")
  })
}

// A file that has none of these words catches nothing.
pub const catching_words: List<Text> = ["except", "suppress", "raises"]

// Returns the except clauses and contexts, in the same function, that may catch this node's error.
fn catchers(tree: Tree, id: Id) -> List<Id> {
  var found = List<Id>(), inner = id
  while inner.kind != :source_file {
    outer = inner.parent
    if inner.role == :body {
      match outer.kind {
        :function | :async_function => break
        :try_statement => found.extend(tree.all(outer, :handler))
        :with_statement => found.extend(
          tree.all(outer, :context).filter(context => outline.may_catch(tree.slice(context.span)))
        )
        else => {}
      }
    }

    inner = outer
  }

  found
}

// Says whether the error for a missing module or name may be caught, in the same function.
pub fn expects_missing_name(tree: Tree, id: Id) -> Bool {
  catchers(tree, id).any(catcher => {
    caught = tree.first(catcher, :other) else return true
    errors: List<Id> = if caught.kind == :sequence { caught.children } else { [caught] }
    errors.any(error => {
      not error.text.ends_with("Error")
        or error.text is "ImportError" | "ModuleNotFoundError" | "AttributeError" | "NameError"
    })
  })
}
