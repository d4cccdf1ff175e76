// Helpers for tests that give the code before and after.
import ./retire { Retired }
import ./switches { Switches }

pub const list = """
  check is_enabled(SWITCH)
  check not is_disabled(SWITCH)
  check await fetch_flag(SWITCH)
  check flag_is_active(_, SWITCH)
  check lookup(name=SWITCH)
  check FEATURES[SWITCH]
  check settings.SWITCH
  on = True
  off = False
  ON = True
  layout = "grid"
  retries = -3
  """

pub fn run(source: Str) -> Retired { retire.file("{source}\n", Frozen.of(Switches.parse(list))) }

// Returns the code with its switches retired, and checks that a second run changes nothing.
pub fn retired(source: Str) -> Text {
  text = "{run(source).text.trim_suffix("\n")}"
  expect run(text).text == "{text}\n"
  text
}

pub fn is_left_alone(source: Str) -> Bool { retired(source) == source }

pub fn decisions(source: Str) -> List<Text> {
  run(source).decisions.map(decision => "{decision.line}: {decision.message}")
}
