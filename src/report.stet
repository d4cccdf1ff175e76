// Retires the switches in a whole project.
import ./patch
import ./privacy { Place }
import ./project { File, Project }
import ./retire { Definitions, Skipped }
import ./rewrite { Job }
import ./switches { Switches }

pub data Report {
  patch: List<u8> = [],
  messages: List<Text> = [],
  is_complete: Bool = true,  // False if a file that may use a switch had to be skipped.
}

pub fn Report.new(project: Frozen<Project>, take switches: Switches) -> Report {
  var report = Report {}, suspects = Set<Size>(), missing = List<Text>()
  for name, _ in switches.by_name {
    holders = project.files_naming(name)
    if holders.is_empty() { missing.push(name) }
    suspects.extend(holders)
  }

  // A check may work out its switch's name as it runs.
  for form in switches.forms {
    if form.slot != :attribute and form.path.last() is some(name) {
      suspects.extend(project.files_naming(name))
    }
  }

  shared_switches = Frozen.of(switches)
  var definitions = Definitions(project, shared_switches)
  for at in suspects.keys().sorted() {
    file = project.files[at]
    job = Job { switches: shared_switches, place: Place { project, file: at } }
    report.add_file(file, job, edit definitions) catch e { report.skip(file.name, e) }
  }

  for name in missing { report.messages.push("no file names the switch {name}") }

  report
}

fn Report.add_file(edit self, file: File, job: Job, edit definitions: Definitions) {
  source = file.contents.utf8() else fail Skipped { line: 0, reason: "it isn't UTF-8" }
  retired = retire.file(source, job, edit definitions)
  @patch.append(patch.for_file(file.name, source, retired.text))
  for decision in retired.decisions {
    @messages.push("{file.name}:{decision.line}: {decision.message}")
  }
}

fn Report.skip(edit self, name: Str, why: Skipped) {
  place = if why.line == 0 { "" } else { ":{why.line}" }
  @messages.push("{name}{place}: skipped, as {why.reason}")
  @is_complete = false
}
