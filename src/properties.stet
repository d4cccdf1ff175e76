// Says what reading a property does, in whichever file of the folder it's defined. A property is
// known by its name alone. An attribute that holds a descriptor counts as one too.
import ./heirs { Heirs }
import ./project { Project }
import ./stores
import ./tree { Id, Tree, root }
import ./walk { Walk }
import ./words

// An attribute may get its descriptor from a class or a top-level variable, so those are followed
// from file to file just as one property's read of another is.
pub data Name { sort: Sort, text: Text }

pub type Sort = attribute | class | variable

fn attribute(text: Str) -> Name { Name { sort: :attribute, text } }

// All the properties with one name count as one.
pub data Property {
  acts: Bool = false,        // It calls, indexes, assigns or raises, or has a `__get__`.
  reads: Set<Name> = Set(),  // It acts if any of these does.
}

fn Property.include(edit self, other: Property) {
  @acts = @acts or other.acts
  @reads.add_all(other.reads)
}

pub type Properties { by_name: Map<Name, Property> = Map() }

pub fn Properties.empty() -> Properties { Properties {} }

pub fn Properties.add_defined_in(edit self, tree: Tree) {
  @add_descriptors(tree)

  var functions = Map<Text, List<Id>>()
  for id: Id, node in tree.nodes {
    if node.kind is not :function | :async_function { continue }
    functions.get_or_insert(node.text, []).push(id)

    // Any decorator may make a method run when it's only read.
    if tree.first(id, :decorator) is not none and is_in_class_body(tree, id) {
      @add(attribute(node.text), running(tree, id))
    }
  }

  for id: Id, node in tree.nodes {
    if node.kind != :assignment { continue }

    for target in tree.all(id, :target) {
      if target.kind != :attribute and not is_in_class_body(tree, id) { continue }

      for call in tree.descendants(id).filter(part => is_call_of_property(tree, part)) {
        @add(attribute(target.text), made_by(tree, functions, call))
      }

      // `old_name = name` is the same property.
      value = tree.first(id, :operand) else continue
      if value.kind == :identifier
          and is_in_class_body(tree, id)
          and @by_name.has(attribute(value.text)) {
        @add_reads(attribute(target.text), [attribute(value.text)])
      }
    }
  }
}

fn Properties.add_descriptors(edit self, tree: Tree) {
  @add(Name { sort: :class, text: "cached_property" }, Property { acts: true })
  for id: Id, node in tree.nodes {
    if node.text == "__get__"
        and (node.kind is :function | :async_function or node.role == :target) {
      class = owner(tree, id)
      if class.kind == :class_definition {
        @add(Name { sort: :class, text: class.text }, Property { acts: true })
      }
    }

    if node.role == :base {
      @add_reads(Name { sort: :class, text: node.parent.text }, sources(tree, id, :class))
    } else if node.alias() is some(alias) {
      for sort in [Sort.class, Sort.variable] {
        @add_reads(Name { sort, text: alias }, [Name { sort, text: node.original_name() }])
      }
    } else if node.kind == :identifier and stores.value_given(tree, id) is some(value) {
      match owner(tree, id).kind {
        :class_definition => @add_reads(attribute(node.text), sources(tree, value, :variable))
        :source_file => for sort in [Sort.class, Sort.variable] {
          @add_reads(Name { sort, text: node.text }, sources(tree, value, sort))
        }
        else => {}
      }
    }
  }
}

// Returns the names that an expression gets a class from, or else an object.
fn sources(tree: Tree, value: Id, sort: Sort) -> List<Name> {
  tree.choices(value).flat_map(id => match id.kind {
    :identifier | :attribute => [Name { sort, text: id.text }]
    :subscript if sort == :class => sources(tree, tree.child(id, :operand), :class)
    :call if sort == :variable => makers(tree, tree.child(id, :callee))
    else => []
  })
}

// A method of a class or of its instance may give an instance too, as `Fetch().required()` does.
fn makers(tree: Tree, callee: Id) -> List<Name> {
  classes = sources(tree, callee, :class)
  if callee.kind != :attribute { return classes }

  receiver = tree.child(callee, :operand)
  classes + sources(tree, receiver, :class) + sources(tree, receiver, :variable)
}

fn Properties.add(edit self, name: Name, property: Property) {
  @by_name.get_or_insert(name, Property {}).include(property)
}

fn Properties.add_reads(edit self, name: Name, others: [Name]) {
  if not others.is_empty() { @add(name, Property { reads: Set.of(others) }) }
}

// The class, function or file that has this node. It may be under an `if` or a `try` there.
fn owner(tree: Tree, id: Id) -> Id {
  outer = id.parent
  if outer.kind is :class_definition | :source_file | :function | :async_function { return outer }
  owner(tree, outer)
}

fn is_in_class_body(tree: Tree, id: Id) -> Bool { owner(tree, id).kind == :class_definition }

// That includes cached_property and the like.
fn is_call_of_property(tree: Tree, id: Id) -> Bool {
  id.kind == :call and tree.child(id, :callee).text.ends_with("property")
}

// What `property(getter)` does. A getter that isn't in this file may do anything.
fn made_by(tree: Tree, functions: Map<Text, List<Id>>, call: Id) -> Property {
  if may_add_code(tree, tree.child(call, :callee)) { return Property { acts: true } }

  argument = tree.all(call, :argument).first_where(id => id.kind != :keyword or id.text == "fget")
    else return Property { acts: true }

  getter = if argument.kind == :keyword { tree.child(argument, :operand) } else { argument }
  if getter.kind == :lambda { return running(tree, getter) }
  if getter.kind != :identifier { return Property { acts: true } }

  definitions = functions.get(getter.text) else return Property { acts: true }
  var property = Property {}
  for definition in definitions { property.include(running(tree, definition)) }
  property
}

fn running(tree: Tree, getter: Id) -> Property {
  acts = tree.descendants(getter).any(id => {
    id.kind is :call | :assertion | :global_declaration | :nonlocal_declaration
      or id.role == :decorator and may_add_code(tree, id)
      or id.kind == :jump and tree.slice(id.span).starts_with("raise")
      or id.kind is :attribute | :subscript and id.role is :target | :deleted
      or id.kind == :subscript and runs_with(tree, getter, id)
  })

  Property { acts, reads: attributes_read(tree, getter) }
}

// False for a part of the getter's heading or of an annotation, such as `list[int]`.
fn runs_with(tree: Tree, getter: Id, id: Id) -> Bool {
  if id.parent == getter { return id.role == :body }
  id.role != :annotation and runs_with(tree, getter, id.parent)
}

// Any decorator but these may run more than the getter. cached_property stores its result.
fn may_add_code(tree: Tree, decorator: Id) -> Bool {
  decorator.text is not "property" | "getter" | "setter" | "deleter"
    and decorator.text is not "staticmethod" | "classmethod" | "abstractmethod" | "override"
}

// Leaves out those that are called or assigned, which have side effects whatever they are.
pub fn attributes_read(tree: Tree, code: Id) -> Set<Name> {
  attributes = tree.descendants(code).filter(id => {
    id.kind == :attribute and id.role is not :callee | :target | :deleted
  })

  Set.of(attributes.map(id => attribute(id.text)))
}

pub fn Properties.busy_attributes(self) -> Set<Text> {
  Set.of(@busy_names().filter_map(name => if name.sort == :attribute { name.text } else { none }))
}

// Returns the names of those that act, or that read another that does.
fn Properties.busy_names(self) -> Set<Name> {
  var busy = Set<Name>(), readers = Map<Name, List<Name>>()
  for name, property in @by_name {
    if property.acts { busy.add(name) }
    for other in property.reads { readers.get_or_insert(other, []).push(name) }
  }

  walk.reached(busy, name => readers.get(name) else [])
}

// Finds the properties of the folder. Parsing is slow, so a file is only parsed once some code
// reads an attribute that it may define.
pub type PropertyFinder {
  project: Frozen<Project>,
  files_by_name: Map<List<u8>, List<Size>>,
  by_file: Map<Size, Properties?> = Map(),  // none for a file that isn't valid Python
}

pub fn PropertyFinder.new(take project: Frozen<Project>) -> PropertyFinder {
  var files_by_name = Map<List<u8>, List<Size>>()
  descriptors = Heirs(project, ["__get__", "cached_property"], :derived)
  for at, file in project.files {
    for name in likely_names(file.contents, descriptors.by_file.get(at) else Set()) {
      files_by_name.get_or_insert(name, []).push(at)
    }
  }

  PropertyFinder { project, files_by_name }
}

// Returns the name of each property in a text that hasn't been parsed, and perhaps other names.
fn likely_names(text: [u8], take known: Set<List<u8>>) -> Set<List<u8>> {
  var is_decorated = false, assignment = text[..0], found = known
  for padded in text.split_in(line_ends) {
    line = padded.trim_start()
    if line.starts_with("@") {
      is_decorated = is_decorated or words.first(line) is not some("staticmethod" | "classmethod")
    } else if is_decorated and line.words().first() is some("def" | "async" | "class") {
      words.each_in(line.cut('(').0, name => { found.add(name) })
      is_decorated = false
    }

    // In `name = property(getter)`, the name may be on an earlier line.
    (start, rest) = if line.contains("property (") {
      line.cut_bytes("property (")
    } else {
      line.cut_bytes("property(")
    }

    if start.has('=') { assignment = start }
    is_renaming = line.cut('#').0.cut_last('=').1 is some(value) and found.has(value.trim())
    if rest is not none or is_renaming {
      words.each_in(assignment, name => { found.add(name) })
    }
  }

  found
}

const line_ends = ascii_set("\r\n")

// Returns the properties of the other files that this one may read, even through one another.
pub fn PropertyFinder.read_by(edit self, tree: Tree, home: Size) -> Properties {
  var own = Properties {}
  own.add_defined_in(tree)

  var found = Properties {}, names = Walk(attributes_read(tree, root))
  while names.next() is some(name) {
    property = @find(name, home)
    found.by_name[name] = property
    if not property.acts { names.add_all(property.reads) }
    if own.by_name.get(name) is some(local) { names.add_all(local.reads) }
  }

  found
}

// Says whether reading any of these counts as a call.
pub fn PropertyFinder.is_any_busy(edit self, take reads: Set<Name>) -> Bool {
  var names = Walk(reads)
  while names.next() is some(name) {
    property = @find(name, none)
    if property.acts { return true }
    names.add_all(property.reads)
  }

  false
}

// Records what a file's properties do once it's patched. A patch never adds a property.
pub fn PropertyFinder.update(edit self, at: Size, take properties: Properties) {
  @by_file[at] = properties
}

fn PropertyFinder.find(edit self, name: Name, home: Size?) -> Property {
  var found = Property {}
  for at in @files_by_name.get(name.text) else [] {
    if at == home { continue }

    if not @by_file.has(at) {
      @by_file[at] = @project.files[at].parse().map(tree => Properties.of_file(tree))
    }

    // There's no telling what a property does in a file that can't be parsed.
    properties = @by_file[at] else return Property { acts: true }
    if properties.by_name.get(name) is some(property) { found.include(property) }
    if found.acts { break }
  }

  found
}

// A property that's busy through others of its own file counts as acting, which saves a search.
pub fn Properties.of_file(tree: Tree) -> Properties {
  var properties = Properties {}
  properties.add_defined_in(tree)
  for name in properties.busy_names() { properties.by_name[name].acts = true }
  properties
}
