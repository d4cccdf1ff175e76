// Helpers for tests that give a folder as one text, where a line such as `--- shop.py` starts each
// file.
import ../coverage { Coverage }
import ../project { File, Project }
import ../report { Report }
import ../results
import ../switches { Switches }
import ./run

pub fn switches() -> Frozen<Switches> {
  Frozen.of(Switches.parse("on = True\noff = False\nlayout = 'grid'"))
}

// ON and OFF stand for checks.
pub fn project_of(listing: Str) -> Frozen<Project> {
  text = listing.replace("ON", "is_enabled('on')").replace("OFF", "is_enabled('off')")
  Frozen.of(Project(files_of(text), "app"))
}

pub fn files_of(listing: Str) -> List<File> {
  var files = List<File>()
  for line in listing.lines() {
    match line.strip_prefix("--- ") {
      some(name) => files.push(File { name, contents: [] })
      none => files[files.size - 1].contents.extend("{line}\n")
    }
  }

  files
}

// Returns the files that change, and checks that a second run changes nothing.
pub fn changed(listing: Str, covered: Coverage = Coverage {}) -> Text {
  before = project_of(listing)
  suspects = before.files_naming("is_enabled")
  outcomes = run.retire_files(before, switches(), suspects, covered.left_out(before)).outcomes
  after = Frozen.of(results.patched_project(before, outcomes))
  expect Report(after, switches().value, is_whole: true, covered: covered).patch.is_empty()

  var text = ""
  for at, file in after.files {
    if file.contents != before.files[at].contents {
      text.add("--- {file.name}\n{file.contents.utf8_lossy()}")
    }
  }

  text.trim_suffix("\n")
}

pub fn decisions(listing: Str, covered: Coverage = Coverage {}) -> List<Text> {
  messages =
    Report(project_of(listing), switches().value, is_whole: true, covered: covered).messages
  messages.filter(message => not message.starts_with("no file names"))
}
