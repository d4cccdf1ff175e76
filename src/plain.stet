// Retires the switches without --whole, so each file is rewritten by itself.
import ./definitions { Definitions }
import ./privacy { Place }
import ./project { Project }
import ./results { Outcome }
import ./retire
import ./rewrite { Job }
import ./switches { Switches }

pub fn retire_files(
  project: Frozen<Project>,
  switches: Frozen<Switches>,
  files: [Size],
) -> Map<Size, Outcome> {
  var definitions = Definitions(project, switches)
  var outcomes = retire_each(project, switches, files, edit definitions)

  // A check may have had to stay for a property's call or a constant's other value, which the patch
  // removes. A second run would then retire it, so this run has to.
  while resume_files(edit outcomes, edit definitions) {}

  skip_unstable_files(edit outcomes, project, switches)
  outcomes
}

fn retire_each(
  project: Frozen<Project>,
  switches: Frozen<Switches>,
  files: [Size],
  edit definitions: Definitions,
) -> Map<Size, Outcome> {
  var outcomes = Map<Size, Outcome>()
  for at in files {
    outcomes[at] =
      results.of_job(Job { switches, place: Place { project, file: at } }, edit definitions)
  }

  outcomes
}

// Returns whether any file has changed further.
fn resume_files(edit outcomes: Map<Size, Outcome>, edit definitions: Definitions) -> Bool {
  for at, outcome in outcomes {
    if outcome is :retired(retired) { definitions.update(at, retired) }
  }

  var has_changed = false
  for _, edit outcome in outcomes {
    :retired(before) = outcome else continue
    progress = before.unfinished else continue
    after = results.attempt(() => retire.resume(progress, edit definitions))
    if after is :retired(retired) and retired.text != before.text { has_changed = true }
    outcome = after
  }

  has_changed
}

fn skip_unstable_files(
  edit outcomes: Map<Size, Outcome>,
  project: Frozen<Project>,
  switches: Frozen<Switches>,
) {
  unstable = results.unstable_files(project, outcomes, (patched, unfinished) => {
    var definitions = Definitions(patched, switches)
    retire_each(patched, switches, unfinished, edit definitions)
  })

  for at, why in unstable { outcomes[at] = :skipped(why) }
}
