// Answers the questions that the rules for one file have about the rest of the folder.
import ./constants
import ./constants/assignments { AssignmentFinder }
import ./constants/candidates { Candidates }
import ./cycles { Cycles }
import ./lookups { Pattern }
import ./modules { Modules }
import ./names { Names }
import ./project { Project }
import ./properties { PropertyFinder }
import ./retire { Retired }
import ./rewrite { Job }
import ./switches { Switches }
import ./tree { Tree }

// What the folder's files define, as far as anything has asked.
pub data Definitions {
  modules: Modules,
  candidates: Candidates,
  properties: PropertyFinder,
  assignments: AssignmentFinder,
  cycles: Cycles,
  looked_up: Map<Size, Set<Pattern>>,
}

pub fn Definitions.new(project: Frozen<Project>, switches: Frozen<Switches>) -> Definitions {
  candidates = Candidates(project, switches)
  var modules = Modules(project)
  looked_up = modules.looked_into(candidates.holders.keys())
  Definitions {
    modules,
    candidates,
    properties: PropertyFinder(project),
    assignments: AssignmentFinder(),
    cycles: Cycles(),
    looked_up,
  }
}

// Records what a file has once it's patched.
pub fn Definitions.update(edit self, at: Size, retired: Retired) {
  @properties.update(at, retired.properties)
  change = @modules.update(at, retired.text)
  if change == :unchanged { return }

  @assignments.forget(at)
  @cycles.forget(at, change)
}

// Returns the attributes that count as calls when this file reads them as it loads.
pub fn Definitions.early_reads(edit self, file: Size) -> Set<Text> {
  @cycles.early_reads(edit @modules, file)
}

// Tells a job what the folder now says about its file.
pub fn Definitions.inform(edit self, edit job: Job, tree: Tree, names: Names) {
  file = job.place.file
  job.elsewhere = @properties.read_by(tree, file)
  job.early_reads = @early_reads(file)
  job.doubts =
    constants.doubts_about(edit @modules, edit @assignments, job.switches, file, tree, names)
}
