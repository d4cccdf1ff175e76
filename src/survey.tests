import ./examples
import ./project { File }

fn surveyed(contents: [u8]) -> List<Text> {
  switches = Frozen.of(Switches.parse(examples.list))
  project = Project([
    File { name: "shop.py", contents },
    File { name: "names.py", contents: copy "KEY = 'off'\n".bytes },
  ])
  var surveyor = Surveyor(Frozen.of(project), switches, Map())
  surveyor.decisions(0, Advice {}, []).map(decision => "{decision.line}: {decision.message}")
}

test "a survey reports each kind of check, whether or not it could be replaced" {
  code = each(
    "if is_enabled('on'): tap()",
    "while is_disabled('on', load()): tap()",
    "async def f(): await fetch_flag('on')",
    "show(f'\{settings.on}')",
    "FEATURES['on'] = 1",
  )

  expect surveyed("\u{feff}\n{code}") == ["2: on is still checked here, outside --only"]
}

test "a survey reports the other uses as usual, even in a dead branch, and describes no change" {
  source = """
    import flags
    if flags.is_enabled('off'):
      track('on')  # until layout is done
      show(is_enabled(KEY), is_enabled(name), is_enabled('live'))
      is_enabled('on')
    show(is_enabled('layout'))
    """

  expect surveyed(source) == [
    "2: off is still checked here, outside --only",
    "3: on is named here, but not in a check",
    "3: this comment names layout",
    "4: this may check off",
    "4: can't tell which switch this checks",
    "5: on is still checked here, outside --only",
    "6: layout is still checked here, outside --only",
  ]
}

test "a survey only skips a file that can't be parsed" {
  expect surveyed("a\nb b") fails Skipped { line: 2, .. }
  expect surveyed([0xe9]) fails Skipped { line: 0, reason: "it isn't UTF-8" }
  expect surveyed("def f():\n\u{c}  is_enabled('on')")
    == ["2: on is still checked here, outside --only"]
}
