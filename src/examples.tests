// Helpers for tests that give the code before and after.
import ./definitions { Definitions }
import ./privacy { Place }
import ./project { File, Project }
import ./retire { Retired }
import ./rewrite { Job }
import ./switches { Switches }

pub const list = """
  check is_enabled(SWITCH)
  check not is_disabled(SWITCH)
  check await fetch_flag(SWITCH)
  check flag_is_active(_, SWITCH)
  check lookup(name=SWITCH)
  check FEATURES[SWITCH]
  check settings.SWITCH
  on = True
  off = False
  ON = True
  layout = "grid"
  retries = -3
  """

// Runs on shop.py, in a project that has one other file.
pub fn run_beside(source: Str, other: Str) -> Retired {
  project = Project([
    File { name: "shop.py", contents: copy source.bytes },
    File { name: "other.py", contents: copy other.bytes },
  ])

  place = Place { project: Frozen.of(project), file: 0 }
  job = Job { switches: Frozen.of(Switches.parse(list)), place }
  var definitions = Definitions(place.project, job.switches)
  retire.file(source, job, edit definitions)
}

fn run(source: Str) -> Retired { run_beside("{source}\n", "") }

// ON and OFF stand for checks.
pub fn with_checks(source: Str) -> Text {
  source.replace("ON", "is_enabled('on')").replace("OFF", "is_enabled('off')")
}

pub fn rewritten(source: Str) -> Text { retired(with_checks(source)) }

// Returns the code with its switches retired, and checks that a second run changes nothing.
pub fn retired(source: Str) -> Text {
  text = "{run(source).text.trim_suffix("\n")}"
  expect run(text).text == "{text}\n"
  text
}

pub fn is_left_alone(source: Str) -> Bool { retired(source) == source }

pub fn decisions(source: Str) -> List<Text> {
  run(source).decisions.map(decision => "{decision.line}: {decision.message}")
}
