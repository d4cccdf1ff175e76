import ./examples { decisions, is_left_alone, retired }

test "each form of check gets its final value" {
  check = each(
    "is_enabled('on')",
    "self.app.flags.is_enabled('on', request.user, default=ctx['on_by_default'])",
    "is_enabled(Flags.ON)",
    "is_disabled('off')",
    "await fetch_flag('on')",
    "flag_is_active(request, 'on')",
    "lookup(default=0, name='on')",
    "FEATURES['on']",
    "conf.settings.ON",
  )

  expect retired("async def f(): g({check})") == "async def f(): g(True)"
}

expect retired("a = is_enabled('layout'), is_enabled('retries') ** 2") == "a = \"grid\", (-3) ** 2"

test "other switches and other functions are left alone" {
  expect is_left_alone(
    each(
      "g(is_enabled('on-call'))",
      "g(is_enabled('other', 'on'))",
      "g(is_enabled(on))",
      "g(was_enabled('on'))",
      "g(flag_is_active(*pair, 'on'))",
      "g(fetch_flag('on'))",
    )
  )
}

test "a check that's more than a value is left, and reported" {
  source = each(
    "@is_enabled('on')\ndef f(): pass",
    "with is_enabled('on'): pass",
    "g(is_enabled('on').reason)",
    "g(f'\{is_enabled(\"on\")}')",
    "settings.ON = False",
    "del FEATURES['on']",
    "g(a(), is_enabled('on', load_user()))",
    "async def f(): await is_enabled('on')",
  )

  expect is_left_alone(source)
  expect decisions(source).map(line => line.lower_ascii())
    == ["1: this check of on can't be replaced safely"]
}

test "other uses are reported, by their lines before the patch" {
  expect decisions("""
    send(is_enabled(
        'on'))
    patch('flags.off')  # until layout ships
    is_enabled(name)
    is_enabled('on-call')
    override(on=False)
    def layout(on): return layout(on)
    """)
    == [
      "1: this is now always True, and the code around it may be simpler",
      "3: off is named here, but not in a check",
      "3: this comment names layout",
      "4: can't tell which switch this checks",
      "6: on is named here, but not in a check",
    ]
}

test "a setting that's imported or called is reported" {
  expect decisions("from settings import layout") == ["1: layout is named here, but not in a check"]
  expect decisions("settings.layout()") == ["1: this check of layout can't be replaced safely"]
}

test "however code reads or sets a switch, that line is changed or reported" {
  use = each(
    "g(settings.NAME)",
    "settings.NAME(user)",
    "settings.NAME.value",
    "settings.NAME += 1",
    "g(config.NAME)",
    "from settings import NAME",
    "from settings import NAME as other",
    "g(NAME)",
    "g(f'\{NAME}')",
    "NAME = 1",
    "NAME: bool = 1",
    "other, NAME = 1, 2",
    "g(NAME := 1)",
    "override(NAME=1)",
    "FEATURES['NAME']()",
    "getattr(settings, 'NAME')",
    "cache.get(b'flags:NAME')",
  )

  opening = each("a\n", "if a:\n ", "class A:\n ", "def f():\n global NAME\n ")
  source = "{opening}{use}".replace("NAME", each("layout", "ON"))
  if source.contains("global") and source.contains(": bool") { return }  // Python refuses that.

  line = "{source.lines().size}: "
  expect not is_left_alone(source) or decisions(source).any(found => found.starts_with(line))
}
