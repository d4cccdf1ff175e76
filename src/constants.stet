// Works out which listed switches a constant may stand for, going by its name in the whole folder.
// Parsing is slow, so a file is only parsed once a check asks about a name that it may define.
import ./names { Names }
import ./project { Project }
import ./stores
import ./switches { Switches }
import ./tree { Id, Tree }
import ./words

pub type Constants {
  project: Frozen<Project>,
  switches: Frozen<Switches>,
  pub readonly holders: Set<Size>,          // the files that name a listed switch
  assigned: Map<Text, Set<Text>> = Map(),   // the listed switches in each name's values
  originals: Map<Text, Set<Text>> = Map(),  // what's imported under each name
  asked: Set<Text> = Set(),
  parsed: Set<Size> = Set(),
}

pub fn Constants.new(take project: Frozen<Project>, take switches: Frozen<Switches>) -> Constants {
  holders = Set.of(switches.by_name.keys().flat_map(name => project.files_naming(name)))
  Constants { project, switches, holders }
}

// Returns the listed switches that the constant at this node may stand for, sorted.
pub fn Constants.switches_for(edit self, tree: Tree, names: Names, constant: Id) -> List<Text> {
  bindings = names.variable(constant)?.bindings else []
  var known_as = Set<Text>()
  if bindings.is_empty() { known_as.add(constant.text) }
  for binding in bindings {
    if binding.kind == :imported_name { known_as.add(binding.text.cut_text(" as ").0) }
  }

  // The file that it comes from may have imported it under another name too.
  var at = 0
  while at < known_as.size {
    name = known_as.key_at(at)
    @look_up(name)
    if @originals.get(name) is some(originals) { known_as.add_all(originals) }
    at += 1
  }

  if bindings.any(binding => binding.kind != :imported_name) { known_as.add(constant.text) }

  var found = Set<Text>()
  for name in known_as {
    @look_up(name)
    if @switches.by_name.has(name) { found.add(name) }
    if @assigned.get(name) is some(switches) { found.add_all(switches) }
  }

  found.keys().sorted()
}

// Reads each file that may assign a listed switch to this name, or import something under it.
fn Constants.look_up(edit self, name: Str) {
  if not @asked.add(name) { return }

  for at in @project.files_naming(name) {
    may_define = @holders.has(at) or words.comes_after(@project.files[at].contents, "as", name)
    if may_define and @parsed.add(at) { @add_file(at) }
  }
}

fn Constants.add_file(edit self, at: Size) {
  // One that names a switch and isn't valid Python is reported as skipped.
  tree = @project.files[at].parse() else return
  is_importable = @project.may_be_imported(at)
  for id: Id, node in tree.nodes {
    if node.kind == :imported_name and is_importable {
      (original, some(alias)) = node.text.cut_text(" as ") else continue
      @originals.get_or_insert(alias, Set()).add(original)
    } else if node.role == :target and node.kind is :identifier | :attribute {
      for text in assigned_strings(tree, id) {
        if @switches.by_name.has(text) { @assigned.get_or_insert(node.text, Set()).add(text) }
      }
    }
  }
}

// Returns the whole strings in the value of the assignment that has this target.
fn assigned_strings(tree: Tree, target: Id) -> List<Text> {
  assignment = stores.binder(tree, target)
  if assignment.kind is not :assignment | :augmented_assignment | :walrus { return [] }

  value = tree.first(assignment, :operand) else return []
  tree.descendants(value).filter_map(id => {
    is_fragment = id.parent.kind == :f_string and id.parent.children.size > 1
    if id.value is some(:string(text)) and not is_fragment { text } else { none }
  })
}
