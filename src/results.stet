// What became of each file in a run.
import ./definitions { Definitions }
import ./project { Project }
import ./retire { Retired, Skipped }
import ./rewrite { Job }

pub type Outcome = retired(Retired) | skipped(Skipped)

pub fn attempt(work: fn() -> Retired fails Skipped) -> Outcome {
  :retired(work() catch why { return :skipped(why) })
}

pub fn of_job(job: Job, edit definitions: Definitions) -> Outcome {
  contents = job.place.project.files[job.place.file].contents
  attempt(() => retire.file(retire.source_of(contents), job, edit definitions))
}

pub fn with_checks_left(outcomes: Map<Size, Outcome>) -> List<Size> {
  outcomes.filter_map((at, outcome) => {
    if outcome is :retired(retired) and retired.has_check_left { at } else { none }
  })
}

pub fn patched_project(project: Project, outcomes: Map<Size, Outcome>) -> Project {
  var files = copy project.files
  for at, outcome in outcomes {
    if outcome is :retired(retired) { files[at].contents = copy retired.text.bytes }
  }

  Project(files, project.folder_name)
}
