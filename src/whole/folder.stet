// Answers questions about the folder as one program. Parsing is slow, so a file is only parsed once
// a question needs it.
part history
part libraries
part links
part shields
part uses

import ../definitions { Definitions }
import ../draft { Draft }
import ../lookups { Pattern }
import ../paths { Import, Paths }
import ../privacy
import ../project { Project }
import ../properties
import ../retire
import ../sieve
import ../switches { Switches }
import ../tree { Tree }
import ../walk { Walk }
import ../words
import ./summary { Class, Definition, DottedName, Hints, Local, Reference, Startup, Summary }

// A variable of one of the files.
pub data Name { file: Size, local: Local }

pub fn top_level(file: Size, name: Str) -> Name { Name { file, local: Local { name } } }

// One of a file's references, by its position.
pub data Use { file: Size, at: Size }

// The definitions that would each take a reference or a string with them, from the outermost.
pub type Holders = List<Name>

pub type Folder {
  pub readonly project: Frozen<Project>,
  pub readonly switches: Frozen<Switches>,

  // These go with the view, which only hears of a step's changes once all its files are done. The
  // definitions hear of each at once, so they have their own.
  pub readonly paths: Paths,
  pub readonly uncovered: Set<Size>,  // the files that --only leaves as they are
  pub definitions: Definitions,
  originals: Map<Size, Frozen<Summary>?> = Map(),  // none for a file that can't be parsed
  fetchers: List<Size>,                            // the files that may fetch a module by data
  pub readonly in_the_way: Set<Size> = Set(),      // those that can't be parsed, and shield a name
  rehearsals: Map<Size, Frozen<Summary>> = Map(),  // what the uncovered files would become
  were_used: Map<Name, Bool> = Map(),
  view: View = View {},
  original_view: View = View {},
}

// The folder at one moment of the run, with the answers that have been worked out for it.
type View {
  patched: Map<Size, Frozen<Summary>> = Map(),
  texts: Map<Size, Text> = Map(),  // of the same files
  traces: Map<Use, Frozen<Trace>> = Map(),
  lineages: Map<Name, Lineage> = Map(),
  audiences: Map<Meaning, Frozen<Audience>> = Map(),
  uses: Map<Name, List<Use>> = Map(),
  shields: Map<Name, Bool> = Map(),
  namings: Map<Text, List<Naming>> = Map(),
}

pub fn Folder.new(
  take project: Frozen<Project>,
  take switches: Frozen<Switches>,
  take uncovered: Set<Size> = Set(),
) -> Folder {
  definitions = Definitions(project, switches)
  Folder {
    project,
    switches,
    paths: definitions.modules.paths,
    uncovered,
    definitions,
    fetchers: fetchers(project),
  }
}

// Returns none if the file can't be parsed.
pub fn Folder.summary(edit self, file: Size) -> Frozen<Summary>? {
  if @view.patched.get(file) is some(summary) { return summary }
  if not @originals.has(file) {
    @originals[file] = retire.parse(@project.files[file].contents)
      .map(tree => { Frozen.of(Summary(tree, Draft(tree.source), @switches)) })
  }

  @originals[file]
}

pub fn Folder.update(edit self, file: Size, tree: Tree, draft: Draft) {
  @view.patched[file] = Frozen.of(Summary(tree, draft, @switches))
  @view.texts[file] = draft.text
  _ = @paths.update(file, draft.text)
  @view = View {
    patched: replace(edit @view.patched, Map()),
    texts: replace(edit @view.texts, Map()),
  }
}

pub fn Folder.rehearse(edit self, uncovered_file: Size, tree: Tree, draft: Draft) {
  @rehearsals[uncovered_file] = Frozen.of(Summary(tree, draft, @switches))
}

// Returns none if the file does more than define things. An uncovered one may also make checks, if
// they could all have been retired.
pub fn Folder.startup(edit self, file: Size) -> Startup? {
  startup = try (try @summary(file)).startup
  if startup.has_checks and (try (try @rehearsals.get(file)).startup).has_checks { return none }
  startup
}

// Leaves out the files that have lost the word.
fn Folder.files_still_naming(self, word: Str) -> List<Size> {
  @project.files_naming(word).filter(file => {
    not (@view.texts.get(file) is some(text) and not words.mentions(text, word))
  })
}

// For a file that a Name or a Use has come from.
pub fn Folder.parsed(edit self, file: Size) -> Frozen<Summary> {
  @summary(file) else panic("a file that can't be parsed has no names")
}

pub fn Folder.definition(edit self, name: Name) -> Definition? {
  copy @parsed(name.file).definitions.get(name.local)
}

pub fn Folder.reference(edit self, use: Use) -> Reference { @parsed(use.file).references[use.at] }
