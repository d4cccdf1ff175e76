// Helpers for tests that give a folder as one text, where a line such as `--- shop.py` starts each
// file.
import ../project { File, Project }
import ../switches { Switches }

pub fn switches() -> Frozen<Switches> {
  Frozen.of(Switches.parse("on = True\noff = False\nlayout = 'grid'"))
}

// ON and OFF stand for checks.
pub fn project_of(listing: Str) -> Frozen<Project> {
  text = listing.replace("ON", "is_enabled('on')").replace("OFF", "is_enabled('off')")
  var files = List<File>()
  for line in text.lines() {
    match line.strip_prefix("--- ") {
      some(name) => files.push(File { name, contents: [] })
      none => files[files.size - 1].contents.extend("{line}\n")
    }
  }

  Frozen.of(Project(files))
}
