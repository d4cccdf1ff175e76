// Retires the switches in a whole project.
import ./coverage { Coverage }
import ./definitions { Definitions }
import ./patch
import ./privacy { Place }
import ./project { File, Project }
import ./results { Outcome, attempt, patched_project }
import ./retire { Decision, Skipped }
import ./rewrite { Job }
import ./survey { Surveyor }
import ./switches { Switches }
import ./whole/advice { Advice }
import ./whole/run { Findings }

pub data Report {
  patch: List<u8> = [],
  messages: List<Text> = [],
  is_complete: Bool = true,  // False if a file that may use a switch had to be skipped.
}

pub fn Report.new(
  project: Frozen<Project>,
  take list: Switches,
  is_whole: Bool = false,
  covered: Coverage = Coverage {},
) -> Report {
  claim before patch.for_file(name, _, _) { covered.has(name) }

  switches = Frozen.of(list)
  var report = Report {}, suspects = Set<Size>(), missing = List<Text>()
  for name, _ in switches.by_name {
    holders = project.files_naming(name)
    if holders.is_empty() { missing.push(name) }
    suspects.extend(holders)
  }

  // A check may work out its switch's name as it runs.
  for form in switches.forms {
    if form.slot != :attribute and form.path.last() is some(name) {
      suspects.extend(project.files_naming(name))
    }
  }

  files = suspects.keys().sorted()
  uncovered = covered.left_out(project)
  found = if is_whole {
    run.retire_files(project, switches, files, uncovered)
  } else {
    Findings {
      outcomes: retire_files(project, switches, files.filter(at => not uncovered.has(at))),
    }
  }

  var surveyor = Surveyor(project, switches, found.outcomes)
  for at in Set.of(files + found.outcomes.keys() + found.left_behind.keys()).keys().sorted() {
    file = project.files[at]
    if covered.has(file.name) {
      report.add_outcome(file, found.outcomes[at])
    } else {
      given = found.advice.get(at) else Advice {}
      left = found.left_behind.get(at) else []
      report.add_survey(file.name, () => surveyor.decisions(at, given, left))
    }
  }

  for at, decisions in found.lookups { report.add_decisions(project.files[at].name, decisions) }
  for name in missing { report.messages.push("no file names the switch {name}") }

  report
}

fn retire_files(
  project: Frozen<Project>,
  switches: Frozen<Switches>,
  files: [Size],
) -> Map<Size, Outcome> {
  var definitions = Definitions(project, switches)
  var outcomes = retire_each(project, switches, files, edit definitions)

  // A check may have had to stay for a property's call or a constant's other value, which the patch
  // removes. A second run would then retire it, so this run has to.
  while resume_files(edit outcomes, edit definitions) {}

  skip_unstable_files(edit outcomes, project, switches)
  outcomes
}

fn retire_each(
  project: Frozen<Project>,
  switches: Frozen<Switches>,
  files: [Size],
  edit definitions: Definitions,
) -> Map<Size, Outcome> {
  var outcomes = Map<Size, Outcome>()
  for at in files {
    outcomes[at] =
      results.of_job(Job { switches, place: Place { project, file: at } }, edit definitions)
  }

  outcomes
}

// Returns whether any file has changed further.
fn resume_files(edit outcomes: Map<Size, Outcome>, edit definitions: Definitions) -> Bool {
  for at, outcome in outcomes {
    if outcome is :retired(retired) { definitions.update(at, retired) }
  }

  var has_changed = false
  for _, edit outcome in outcomes {
    :retired(before) = outcome else continue
    progress = before.unfinished else continue
    after = attempt(() => retire.resume(progress, edit definitions))
    if after is :retired(retired) and retired.text != before.text { has_changed = true }
    outcome = after
  }

  has_changed
}

// Makes a second run, from scratch, on the folder as the patch would leave it. Every rewrite starts
// from a listed check, so this only looks at the files that still have one.
fn skip_unstable_files(
  edit outcomes: Map<Size, Outcome>,
  project: Frozen<Project>,
  switches: Frozen<Switches>,
) {
  unfinished = results.with_checks_left(outcomes)
  if unfinished.is_empty() { return }

  patched = Frozen.of(patched_project(project, outcomes))
  var definitions = Definitions(patched, switches)
  for at, again in retire_each(patched, switches, unfinished, edit definitions) {
    if not (again is :retired(retired) and retired.text.bytes == patched.files[at].contents) {
      outcomes[at] = :skipped(retire.our_fault("left work for a second run on the folder"))
    }
  }
}

fn Report.add_outcome(edit self, file: File, outcome: Outcome) {
  match outcome {
    :retired(retired) => {
      @patch.append(patch.for_file(file.name, file.contents, retired.text))
      @add_decisions(file.name, retired.decisions)
    }
    :skipped(why) => @skip(file.name, why)
  }
}

fn Report.add_survey(edit self, name: Str, survey: fn() -> List<Decision> fails Skipped) {
  decisions = survey() catch why { return @skip(name, why) }
  @add_decisions(name, decisions)
}

fn Report.add_decisions(edit self, name: Str, decisions: [Decision]) {
  for decision in decisions { @messages.push("{name}:{decision.line}: {decision.message}") }
}

fn Report.skip(edit self, name: Str, why: Skipped) {
  place = if why.line == 0 { "" } else { ":{why.line}" }
  @messages.push("{name}{place}: skipped, as {why.reason}")
  @is_complete = false
}
