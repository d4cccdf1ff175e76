// Finds the decisions on the files that --only doesn't cover, which stay as they were read.
import ./constants { Evidence }
import ./constants/assignments { AssignmentFinder }
import ./constants/candidates { Candidates }
import ./draft { Draft }
import ./modules { Modules }
import ./names { Names }
import ./notes { Note }
import ./project { Project }
import ./results { Outcome, Rewrites }
import ./retire { Decision, Skipped }
import ./switches { Switches }
import ./whole/advice { Advice }

// A file is only skipped if it can't be parsed.
pub type Survey = decisions(List<Decision>) | skipped(Skipped)

pub fn of_files(
  project: Frozen<Project>,
  switches: Frozen<Switches>,
  files: [Size],
  rewrites: Rewrites,
) -> Map<Size, Survey> {
  if files.is_empty() { return Map() }

  var surveyor = Surveyor(project, switches, rewrites.outcomes)
  Map.of(files, at => {
    given = rewrites.advice.get(at) else Advice {}
    left_behind = rewrites.left_behind.get(at) else []
    found = surveyor.decisions(at, given, left_behind) catch why {
      return (at, Survey.skipped(why))
    }

    (at, Survey.decisions(found))
  })
}

// Knows the folder as the patch leaves it. The run's own Definitions won't do, since they may have
// the new text of a file that was skipped in the end.
type Surveyor {
  switches: Frozen<Switches>,
  modules: Modules,
  assignments: AssignmentFinder,
  candidates: Candidates,
}

fn Surveyor.new(
  project: Frozen<Project>,
  switches: Frozen<Switches>,
  outcomes: Map<Size, Outcome>,
) -> Surveyor {
  var modules = Modules(project)
  for at, outcome in outcomes {
    if outcome is :retired(retired) { _ = modules.update(at, retired.text) }
  }

  Surveyor {
    switches,
    modules,
    assignments: AssignmentFinder(),
    candidates: Candidates(project, switches),
  }
}

fn Surveyor.decisions(edit self, at: Size, given: Advice, left_behind: [Note]) -> List<Decision> {
  tree = retire.tree_of(retire.source_of(@modules.project.files[at].contents))
  names = Names(tree)
  evidence = Evidence {
    followed: advice.by_node(tree, Draft(tree.source), given.constants),
    doubts: constants.doubts_about(edit @modules, edit @assignments, @switches, at, tree, names),
  }

  found = notes.uncovered(tree, names, evidence, @switches, edit @candidates)
  retire.by_line(found + left_behind, tree.source)
}
