// Writes down what a run finds, as a patch and as messages.
import ./coverage { Coverage }
import ./patch
import ./project { File, Project }
import ./results { Outcome }
import ./retire { Decision, Skipped }
import ./run
import ./survey { Survey }
import ./switches { Switches }

pub data Report {
  patch: List<u8> = [],
  messages: List<Text> = [],
  is_complete: Bool = true,  // False if a file that may use a switch had to be skipped.
}

pub fn Report.new(
  project: Frozen<Project>,
  take list: Switches,
  is_whole: Bool = false,
  covered: Coverage = Coverage {},
) -> Report {
  claim before patch.for_file(name, _, _) { covered.has(name) }

  found = run.over_folder(project, Frozen.of(list), is_whole, covered.left_out(project))
  var report = Report {}
  for at in found.files {
    file = project.files[at]
    if covered.has(file.name) {
      report.add_outcome(file, found.outcomes[at])
    } else {
      report.add_survey(file.name, found.surveys[at])
    }
  }

  for at, decisions in found.lookups { report.add_decisions(project.files[at].name, decisions) }
  for name in found.unnamed { report.messages.push("no file names the switch {name}") }

  report
}

fn Report.add_outcome(edit self, file: File, outcome: Outcome) {
  match outcome {
    :retired(retired) => {
      @patch.append(patch.for_file(file.name, file.contents, retired.text))
      @add_decisions(file.name, retired.decisions)
    }
    :skipped(why) => @skip(file.name, why)
  }
}

fn Report.add_survey(edit self, name: Str, survey: Survey) {
  match survey {
    :decisions(decisions) => @add_decisions(name, decisions)
    :skipped(why) => @skip(name, why)
  }
}

fn Report.add_decisions(edit self, name: Str, decisions: [Decision]) {
  for decision in decisions { @messages.push("{name}:{decision.line}: {decision.message}") }
}

fn Report.skip(edit self, name: Str, why: Skipped) {
  place = if why.line == 0 { "" } else { ":{why.line}" }
  @messages.push("{name}{place}: skipped, as {why.reason}")
  @is_complete = false
}
