import ./examples { run_beside }
import ./whole/samples

fn with_on(source: Str) -> Text { run_beside(source, "").text }

expect with_on("\u{feff}a = is_enabled('on')") == "\u{feff}a = True"
expect with_on("") == ""
expect with_on("a = is_enabled('on')\nb b") fails Skipped { line: 2, .. }

test "a file is skipped if a form feed or a backslash hides a statement's indentation" {
  indent = each("\u{c}    ", "    \\\n")
  expect with_on("def f():\n    a\n{indent}if is_enabled('on'):\n        b\n") fails Skipped { .. }

  unlisted = "def f():\n{indent}is_enabled('live')\n"
  expect with_on(unlisted) == unlisted
}

test "a file is skipped if a comment would move to where it names the file's encoding" {
  comment = each("# new encoding: compact", "# coding=latin-1")
  expect with_on("if is_enabled('on'):  {comment}\n  a = 'é'\n") fails Skipped { .. }
  expect with_on("# coding=latin-1\na = is_enabled('on')\n") == "# coding=latin-1\na = True\n"
}

fn surveyed(contents: [u8]) -> List<Text> {
  switches = Frozen.of(Switches.parse(examples.list))
  project = samples.project_of("--- shop.py\n--- names.py\nKEY = 'off'")
  var known = Candidates(project, switches)
  var modules = Modules(project)
  var finder = AssignmentFinder()
  survey(0, contents, switches.value, Advice {}, [], edit known, edit modules, edit finder)
    .map(decision => "{decision.line}: {decision.message}")
}

test "a survey reports each kind of check, whether or not it could be replaced" {
  code = each(
    "if is_enabled('on'): tap()",
    "while is_disabled('on', load()): tap()",
    "async def f(): await fetch_flag('on')",
    "show(f'\{settings.on}')",
    "FEATURES['on'] = 1",
  )

  expect surveyed("\u{feff}\n{code}") == ["2: on is still checked here, outside --only"]
}

test "it reports the other uses as usual, even in a dead branch, and describes no change" {
  source = """
    import flags
    if flags.is_enabled('off'):
      track('on')  # until layout is done
      show(is_enabled(KEY), is_enabled(name), is_enabled('live'))
      is_enabled('on')
    show(is_enabled('layout'))
    """

  expect surveyed(source) == [
    "2: off is still checked here, outside --only",
    "3: on is named here, but not in a check",
    "3: this comment names layout",
    "4: this may check off",
    "4: can't tell which switch this checks",
    "5: on is still checked here, outside --only",
    "6: layout is still checked here, outside --only",
  ]
}

test "it only skips a file that can't be parsed" {
  expect surveyed("a\nb b") fails Skipped { line: 2, .. }
  expect surveyed([0xe9]) fails Skipped { line: 0, reason: "it isn't UTF-8" }
  expect surveyed("def f():\n\u{c}  is_enabled('on')")
    == ["2: on is still checked here, outside --only"]
}
