// Retires the switches in a whole project.
import ./coverage { Coverage }
import ./patch
import ./plain
import ./project { File, Project }
import ./results { Outcome }
import ./retire { Decision, Skipped }
import ./survey { Surveyor }
import ./switches { Switches }
import ./whole/advice { Advice }
import ./whole/run { Findings }

pub data Report {
  patch: List<u8> = [],
  messages: List<Text> = [],
  is_complete: Bool = true,  // False if a file that may use a switch had to be skipped.
}

pub fn Report.new(
  project: Frozen<Project>,
  take list: Switches,
  is_whole: Bool = false,
  covered: Coverage = Coverage {},
) -> Report {
  claim before patch.for_file(name, _, _) { covered.has(name) }

  switches = Frozen.of(list)
  var report = Report {}, suspects = Set<Size>(), missing = List<Text>()
  for name, _ in switches.by_name {
    holders = project.files_naming(name)
    if holders.is_empty() { missing.push(name) }
    suspects.extend(holders)
  }

  // A check may work out its switch's name as it runs.
  for form in switches.forms {
    if form.slot != :attribute and form.path.last() is some(name) {
      suspects.extend(project.files_naming(name))
    }
  }

  files = suspects.keys().sorted()
  uncovered = covered.left_out(project)
  found = if is_whole {
    run.retire_files(project, switches, files, uncovered)
  } else {
    Findings {
      outcomes: plain.retire_files(project, switches, files.filter(at => not uncovered.has(at))),
    }
  }

  var surveyor = Surveyor(project, switches, found.outcomes)
  for at in Set.of(files + found.outcomes.keys() + found.left_behind.keys()).keys().sorted() {
    file = project.files[at]
    if covered.has(file.name) {
      report.add_outcome(file, found.outcomes[at])
    } else {
      given = found.advice.get(at) else Advice {}
      left = found.left_behind.get(at) else []
      report.add_survey(file.name, () => surveyor.decisions(at, given, left))
    }
  }

  for at, decisions in found.lookups { report.add_decisions(project.files[at].name, decisions) }
  for name in missing { report.messages.push("no file names the switch {name}") }

  report
}

fn Report.add_outcome(edit self, file: File, outcome: Outcome) {
  match outcome {
    :retired(retired) => {
      @patch.append(patch.for_file(file.name, file.contents, retired.text))
      @add_decisions(file.name, retired.decisions)
    }
    :skipped(why) => @skip(file.name, why)
  }
}

fn Report.add_survey(edit self, name: Str, survey: fn() -> List<Decision> fails Skipped) {
  decisions = survey() catch why { return @skip(name, why) }
  @add_decisions(name, decisions)
}

fn Report.add_decisions(edit self, name: Str, decisions: [Decision]) {
  for decision in decisions { @messages.push("{name}:{decision.line}: {decision.message}") }
}

fn Report.skip(edit self, name: Str, why: Skipped) {
  place = if why.line == 0 { "" } else { ":{why.line}" }
  @messages.push("{name}{place}: skipped, as {why.reason}")
  @is_complete = false
}
