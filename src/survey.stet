// Finds the decisions on the files that --only doesn't cover, which stay as they were read.
import ./constants { Evidence }
import ./constants/assignments { AssignmentFinder }
import ./constants/candidates { Candidates }
import ./draft { Draft }
import ./modules { Modules }
import ./names { Names }
import ./notes { Note }
import ./project { Project }
import ./results { Outcome }
import ./retire { Decision }
import ./switches { Switches }
import ./whole/advice { Advice }

// Knows the folder as the patch leaves it. The run's own Definitions won't do, since they may have
// the new text of a file that was skipped in the end.
pub type Surveyor {
  switches: Frozen<Switches>,
  modules: Modules,
  assignments: AssignmentFinder,
  candidates: Candidates,
}

pub fn Surveyor.new(
  project: Frozen<Project>,
  switches: Frozen<Switches>,
  outcomes: Map<Size, Outcome>,
) -> Surveyor {
  var modules = Modules(project)
  for at, outcome in outcomes {
    if outcome is :retired(retired) { _ = modules.update(at, retired.text) }
  }

  Surveyor {
    switches,
    modules,
    assignments: AssignmentFinder(),
    candidates: Candidates(project, switches),
  }
}

// Fails if the file can't be parsed.
pub fn Surveyor.decisions(
  edit self,
  at: Size,
  given: Advice,
  left_behind: [Note],
) -> List<Decision> {
  tree = retire.tree_of(retire.source_of(@modules.project.files[at].contents))
  names = Names(tree)
  evidence = Evidence {
    followed: advice.by_node(tree, Draft(tree.source), given.constants),
    doubts: constants.doubts_about(edit @modules, edit @assignments, @switches, at, tree, names),
  }

  found = notes.uncovered(tree, names, evidence, @switches, edit @candidates)
  retire.by_line(found + left_behind, tree.source)
}
