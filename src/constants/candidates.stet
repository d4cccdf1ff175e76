// Works out which listed switches a constant may stand for, for the decision `this may check`. That
// goes by its name, in the whole folder as it was read, and never changes the patch. Parsing is
// slow, so a file is only parsed once a check asks about a name that it may define.
import ../names { Names }
import ../project { Project }
import ../switches { Switches }
import ../tree { Id, Tree }
import ../walk { Walk }
import ../words
import ./assignments

pub type Candidates {
  project: Frozen<Project>,
  switches: Frozen<Switches>,
  pub readonly holders: Set<Size>,          // the files that name a listed switch
  assigned: Map<Text, Set<Text>> = Map(),   // the listed switches in each name's values
  aliases: Map<Text, Set<Lead>> = Map(),    // the constants that each name is set to
  originals: Map<Text, Set<Text>> = Map(),  // what's imported under each name
  asked: Set<Text> = Set(),
  likely_aliases: Map<Size, Set<List<u8>>> = Map(),
  parsed: Set<Size> = Set(),
}

pub fn Candidates.new(
  take project: Frozen<Project>,
  take switches: Frozen<Switches>,
) -> Candidates {
  holders = Set.of(switches.by_name.keys().flat_map(name => project.files_naming(name)))
  Candidates { project, switches, holders }
}

// Returns the listed switches that the constant at this node may stand for, sorted.
pub fn Candidates.switches_for(edit self, tree: Tree, names: Names, constant: Id) -> List<Text> {
  var known_as = Walk(Set.of(leads(tree, names, constant))), found = Set<Text>()
  if @switches.by_name.has(constant.text) { found.add(constant.text) }
  while known_as.next() is some(Lead { name, is_imported }) {
    @look_up(name)
    if @switches.by_name.has(name) { found.add(name) }
    if @assigned.get(name) is some(switches) { found.add_all(switches) }
    if @aliases.get(name) is some(others) { known_as.add_all(others) }

    // The file that it comes from may have imported it under another name too.
    if is_imported and @originals.get(name) is some(originals) {
      known_as.extend(originals.map(original => Lead { name: original, is_imported }))
    }
  }

  found.keys().sorted()
}

// A name to look a constant up by.
type Lead { name: Text, is_imported: Bool }

fn leads(tree: Tree, names: Names, constant: Id) -> List<Lead> {
  bindings = names.variable(constant)?.bindings else []
  if bindings.is_empty() { return [Lead { name: constant.text, is_imported: true }] }

  bindings.map(binding => {
    Lead { name: binding.original_name(), is_imported: binding.kind == :imported_name }
  })
}

// Reads each file that may assign a listed switch or a constant to this name, or import something
// under it.
fn Candidates.look_up(edit self, name: Str) {
  if not @asked.add(name) { return }

  for at in @project.files_naming(name) {
    contents = @project.files[at].contents
    may_define = @holders.has(at)
      or @likely_aliases
        .get_or_insert_by(at, () => assignments.likely_aliases(contents))
        .has(name.bytes)
      or words.comes_after(contents, "as", name)
    if may_define and @parsed.add(at) { @add_file(at) }
  }
}

fn Candidates.add_file(edit self, at: Size) {
  // One that names a switch and isn't valid Python is reported as skipped.
  tree = @project.files[at].parse() else return
  names = Names(tree)
  is_importable = @project.may_be_imported(at)
  for id: Id, node in tree.nodes {
    if is_importable and node.alias() is some(alias) {
      @originals.get_or_insert(alias, Set()).add(node.original_name())
    } else if assignments.plain_at(tree, names, id) is some(plain) {
      for constant in plain.constants {
        @aliases.get_or_insert(plain.name, Set()).extend(leads(tree, names, constant))
      }

      for text in plain.strings {
        if @switches.by_name.has(text) { @assigned.get_or_insert(plain.name, Set()).add(text) }
      }
    }
  }
}
