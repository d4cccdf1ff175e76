// What became of each file in a run.
import ./definitions { Definitions }
import ./notes { Note }
import ./project { Project }
import ./retire { Decision, Retired, Skipped }
import ./rewrite { Job }
import ./whole/advice { Advice }

pub type Outcome = retired(Retired) | skipped(Skipped)

// What retiring the switches came to. The outcomes and the lookups are in the order of the files.
pub data Rewrites {
  outcomes: Map<Size, Outcome>,

  // Only --whole gives these.
  lookups: Map<Size, List<Decision>> = Map(),  // on those that shield every module
  advice: Map<Size, Advice> = Map(),
  left_behind: Map<Size, List<Note>> = Map(),  // in the uncovered files
}

pub fn attempt(work: fn() -> Retired fails Skipped) -> Outcome {
  :retired(work() catch why { return :skipped(why) })
}

pub fn of_job(job: Job, edit definitions: Definitions) -> Outcome {
  contents = job.place.project.files[job.place.file].contents
  attempt(() => retire.file(retire.source_of(contents), job, edit definitions))
}

pub fn with_checks_left(outcomes: Map<Size, Outcome>) -> List<Size> {
  outcomes.filter_map((at, outcome) => {
    if outcome is :retired(retired) and retired.has_check_left { at } else { none }
  })
}

// Makes a second run, from scratch, on the folder as the patch would leave it, and returns the
// files that have to be skipped for what that does. Every rewrite starts from a listed check, so it
// only looks at the files that still have one.
pub fn unstable_files(
  project: Project,
  outcomes: Map<Size, Outcome>,
  run_again: fn(Frozen<Project>, [Size]) -> Map<Size, Outcome>,
) -> Map<Size, Skipped> {
  unfinished = with_checks_left(outcomes)
  if unfinished.is_empty() { return Map() }

  patched = Frozen.of(patched_project(project, outcomes))
  again = run_again(patched, unfinished)
  unstable = unfinished.filter(at => {
    not (again.get(at) is some(:retired(retired))
      and retired.text.bytes == patched.files[at].contents)
  })

  Map.of(unstable, at => (at, retire.our_fault("left work for a second run on the folder")))
}

pub fn patched_project(project: Project, outcomes: Map<Size, Outcome>) -> Project {
  var files = copy project.files
  for at, outcome in outcomes {
    if outcome is :retired(retired) { files[at].contents = copy retired.text.bytes }
  }

  Project(files, project.folder_name)
}
