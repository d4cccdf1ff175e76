// What --whole needs to know of a file: the names that it defines, and its uses of them. It's far
// smaller than the file's tree, and its offsets are those of the file as it was read.
part hints
part startup
part summarizing

import ../annotations { TypeName }
import ../checks { Check }
import ../draft { Draft }
import ../effects { Effects }
import ../imports { Exports }
import ../lookups { Pattern }
import ../names { Names, Variable }
import ../paths { Import }
import ../privacy
import ../properties { Properties }
import ../stores
import ../switches { Switches }
import ../tree { Id, Tree, root }
import ../words
import ./advice { Site }

// A variable of this file. The scope is where its class or function starts, or none at the top.
pub data Local { scope: Size? = none, name: Text }

pub data Definition {
  offsets: List<Size>,  // of its bindings
  sort: Sort,
  values: List<Held>,
  is_unconditional: Bool,  // Some binding isn't under an `if` or the like.
  is_shielded: Bool,       // by its own file, whatever the others do
  is_set_later: Bool,      // by a function that declares it global
  is_removable: Bool,
  reads: Set<properties.Name>,  // the attributes that are read as it's defined
}

pub type Sort = function | variable | imported | other

// What a binding gives its variable. A number is a position in `references`.
pub type Held = same_as(Size) | string(Text) | class(Class) | other

pub data Class {
  scope: Size,
  bases: List<Size?>,  // none for one that's more than a dotted name
  has_hooks: Bool,     // If it's an enum, its own code has a say in its members.
}

// A name with all the attributes after it, or what an import fetches.
pub data Reference {
  site: Site,
  start: Start,
  attributes: List<Text>,
  usage: Usage,
  used_at: Size,   // where a lookup in it starts, or else where it does
  is_read: Bool,   // False if it's only assigned, or never runs.
  is_bound: Bool,  // The variable that it starts with is sure to be the one meant, and to be set.
  runs_at_load: Bool,
  is_caught: Bool,       // The code expects that it may be missing.
  holders: List<Local>,  // the definitions that would each take it with them, from the outermost
}

pub type Start =
  | variable(Local)
  | imported(Import)
  | first_part(Import)    // the `a` that `import a.b` binds
  | own_module            // sys.modules[__name__]
  | some_module(Pattern)  // one that's fetched by its name, as data

pub type Usage =
  | call
  | key              // It names the switch of a check.
  | mention          // Its value goes no further.
  | in_type          // It's in a type comment or a quoted annotation, and never runs.
  | value            // Its value may go anywhere.
  | alias(Local)     // It's all that an import or an assignment gives this variable.
  | star             // It's the module of a `*` import.
  | set              // It's assigned or deleted.
  | lookup(Pattern)  // Names that fit are looked up in it.

// The name under which `by_name` has the `*` imports, and the modules that are fetched as data.
pub const nameless = "*"

pub type Summary {
  pub readonly exports: Exports,
  pub readonly hints: Hints = Hints {},
  pub readonly definitions: Map<Local, Definition> = Map(),
  pub readonly references: List<Reference> = [],
  pub readonly imports: List<ImportStatement> = [],
  pub readonly startup: Startup? = none,
  pub readonly tries_at_load: Bool = false,       // It catches the errors of a call as it loads.
  pub readonly keys: List<Size> = [],             // the references that name a check's switch
  pub readonly classes: Map<Size, Text> = Map(),  // the name of each top-level one, by its scope
  by_holder: Map<Local, List<Size>> = Map(),
  by_name: Map<Text, Set<Size>> = Map(),
}

pub fn Summary.new(tree: Tree, draft: Draft, switches: Switches) -> Summary {
  names = Names(tree)
  summarizer = Summarizer(tree, names, draft, switches)
  var summary = Summary { exports: imports.exports(tree, names) }
  positions = summary.add_references(summarizer)
  summary.hints = summarizer.hints(positions)
  summary.imports = summarizer.import_statements(positions)
  summary.startup = summarizer.startup(positions)
  for _, variable in names.variables {
    if summarizer.is_tracked(variable) and not variable.bindings.is_empty() {
      summary.definitions[summarizer.local(variable)] = summarizer.definition(variable, positions)
    }
  }

  for id: Id, node in tree.nodes {
    if node.kind == :class_definition and names.scope(id) == root {
      summary.classes[summarizer.origin(id)] = node.text
    }
  }

  summary
}

// Returns the position of the reference that each node is.
fn Summary.add_references(edit self, summarizer: Summarizer) -> Map<Id, Size> {
  var positions = Map<Id, Size>()
  for (id, start, is_bound) in summarizer.starts() {
    (whole, reference) = summarizer.reference(id, start, is_bound)
    if is_bound or not positions.has(whole) { positions[whole] = @references.size }
    @add_reference(reference)
  }

  for found in annotations.type_names(summarizer.tree, summarizer.names) {
    @add_reference(summarizer.reference_in_type(found))
  }

  positions
}

fn Summary.add_reference(edit self, take reference: Reference) {
  for name in reference.names() { @by_name.get_or_insert(name, Set()).add(@references.size) }
  for holder in reference.holders { @by_holder.get_or_insert(holder, []).push(@references.size) }
  if reference.usage is :call and reference.runs_at_load and reference.is_caught {
    @tries_at_load = true
  }

  if reference.usage is :key { @keys.push(@references.size) }
  @references.push(reference)
}

// Returns the names that it's written with, in order.
pub fn Reference.names(self) -> List<Text> {
  first: Text = match @start {
    :variable(local) => local.name
    :imported(wanted) if @usage is not :star => wanted.module.cut_last('.').1 else wanted.module
    :first_part(wanted) => wanted.module.cut('.').0
    else => nameless
  }

  [first] + @attributes
}

// Says whether it reads this attribute after a dot.
pub fn Reference.reads_attribute(self, at: Size) -> Bool {
  @start is not :imported(_) and (@is_read or at < @attributes.size - 1)
}

// Returns the positions of the references that are written with this name.
pub fn Summary.naming(self, name: Str) -> List<Size> { @by_name.get(name)?.keys() else [] }

pub fn Summary.has_use_of(self, local: Local) -> Bool {
  @naming(local.name).any(at => @references[at].start == :variable(local))
}

pub fn Summary.held_by(self, holder: Local) -> List<Size> { @by_holder.get(holder) else [] }

pub fn Summary.stars(self) -> List<Size> {
  @naming(nameless).filter(at => @references[at].usage is :star)
}

// Says whether the file has an import such as `import shop.name`.
pub fn Summary.imports_by_path(self, name: Str) -> Bool {
  @references.any(
    reference => reference.start is :first_part(wanted) and words.mentions(wanted.module, name)
  )
}
