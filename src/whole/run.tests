// These tests run --whole with --only.
import ../coverage { Coverage }
import ./samples

fn pay() -> Coverage { Coverage { paths: ["pay"] } }

fn changed(listing: Str) -> Text { samples.changed(listing, pay()) }

fn decisions(listing: Str) -> List<Text> { samples.decisions(listing, pay()) }

test "a name stays for an uncovered file's use, though a full run would take that away" {
  use = each(
    "from pay.rates import RATE\nif OFF: log(RATE)",
    "import pay.rates\ndef old(): log(pay.rates.RATE)\nif OFF: old()",
    "from django.conf import settings\nif OFF: log(settings.RATE)",
    "if OFF: load('pay.rates')",
    "import pay.rates\nif OFF: vars(pay.rates)",
  )

  views = "--- pay/views.py\nfrom .rates import RATE\nif OFF: log(RATE)"
  listing = "--- pay/rates.py\nRATE = 1\n{views}\n--- search.py\n{use}"
  expect changed(listing) == "--- pay/views.py"
  expect samples.changed(listing).starts_with("--- pay/rates.py\n--- pay/views.py")
}

test "an uncovered name that loses its last use keeps what it uses, and isn't said to be removed" {
  listing = """
    --- legacy.py
    from pay.rates import RATE
    def charge(): log(RATE)
    --- pay/rates.py
    RATE = 1
    --- pay/views.py
    import legacy
    if OFF: legacy.charge()
    """

  expect changed(listing) == "--- pay/views.py"
  expect decisions(listing) == ["legacy.py:2: charge is left behind here, outside --only"]
}

test "a covered constant or wrapper stays for the other files, whose decisions keep their place" {
  listing = """
    --- cart.py
    from pay.gates import KEY
    if is_enabled(KEY): tap()
    --- pay/gates.py
    KEY = 'on'
    def use_new(): return is_enabled(KEY)
    --- search.py
    from pay.gates import use_new
    show(use_new(), OFF)
    """

  expect changed(listing) == "--- pay/gates.py\nKEY = 'on'\ndef use_new(): return True"
  expect decisions(listing) == [
    "cart.py:2: on is still checked here, outside --only",
    "pay/gates.py:1: on is named here, but not in a check",
    "pay/gates.py:2: this is now always True, and the code around it may be simpler",
    "search.py:2: use_new is left behind here, outside --only",
    "search.py:2: off is still checked here, outside --only",
  ]
}

test "a shield or a choice that the patch doesn't take away keeps a constant from being followed" {
  names = each("KEY = 'on'\nif OFF: log('KEY')", "KEY = 'on' if ON else 'live'")
  listing = "--- names.py\n{names}\n--- pay/views.py\nimport names\nif is_enabled(names.KEY): tap()"
  expect changed(listing) == "" and decisions(listing).has("pay/views.py:2: this may check on")
}

// Returns what's left of a covered file that tests something from gates.py.
fn with_gates(gates: Str, condition: Str) -> Text {
  others = "--- names.py\nKEY = 'on'\n--- client.py\nKEY = 'on'\nconnect()"
  views = "import gates\nif gates.{condition}: tap()"
  listing = "--- gates.py\n{gates}\n{others}\n--- pay/views.py\n{views}"
  changed(listing).cut_text("--- pay/views.py\n").1 else views
}

test "an uncovered wrapper is followed, through any files" {
  gates = each(
    "def use_new():\n  if OFF: return load()\n  return True",
    "def _old(): return OFF\ndef use_new(): return not _old()",
    "import names\ndef use_new(): return is_enabled(names.KEY)",
    "from base import old\ndef use_new(): return not old()\n--- base.py\ndef old(): return OFF",
    "from pay.base import new\ndef use_new(): return new()\n--- pay/base.py\ndef new(): return ON",
  )

  expect with_gates(gates, "use_new()") == "tap()"
}

test "its side effects stay" {
  expect with_gates("def use_new():\n  log()\n  return OFF", "use_new()")
    == "import gates\ngates.use_new()"
}

test "it isn't followed if an uncovered dead branch shields it" {
  expect with_gates("def use_new(): return ON\nif OFF: patch('gates.use_new')", "use_new()")
    == "import gates\nif gates.use_new(): tap()"
}

test "a file that can't be parsed shields it too, and is reported" {
  listing = "--- cron.py\nprint use_new()\n--- gates.py\ndef use_new(): return ON\n--- pay/views.py"
  expect decisions(listing)[0].starts_with("cron.py:1: skipped")
}

test "an uncovered file that can be parsed is never said to be skipped" {
  listing = "--- gates.py\ndef use_new():\n\u{c}  return ON\n--- pay/views.py\nif ON: tap()"
  expect changed(listing) == "--- pay/views.py\ntap()"
  expect decisions(listing) == ["gates.py:2: on is still checked here, outside --only"]
}

test "a listed check doesn't stop an uncovered module from being quiet" {
  gates = each(
    "NEW = ON",
    "NEW = not OFF\nclass Page: wide = is_enabled('layout', user) == 'grid'",
    "import names\nNEW = is_enabled(names.KEY)",
  )

  expect with_gates(gates, "NEW") == "tap()"
}

test "any other call does, and so does code that only a full run would take away" {
  code = each(
    "LIVE = is_enabled('live')",
    "OLD = is_enabled('off', load())",
    "OLD = OFF and load()",
    "def old(): return OFF\nOLD = old()",
    "if OFF: register()",
    "import client\nALSO = is_enabled(client.KEY)",
  )

  expect with_gates("NEW = ON\n{code}", "NEW") == "import gates\ntap()"
}

test "an import that would have gone with an uncovered wrapper's check is no side effect" {
  body = each(
    "from flags import is_enabled\n  return ON",
    "import names\n  key = names.KEY\n  return is_enabled(key)",
    "from base import old\n  return not old()\n--- base.py\ndef old():\n  import flags\n  return flags.OFF",
  )

  expect with_gates("def use_new():\n  {body}", "use_new()") == "tap()"
}

test "any other import is" {
  body = each(
    "import client\n  return is_enabled(client.KEY)",
    "import plugins\n  return ON",
    "global flags\n  import flags\n  return flags.ON",
  )

  expect with_gates("def use_new():\n  {body}", "use_new()")
    == "import gates\ngates.use_new()\ntap()"
}

// Returns each place and name that's said to be left behind.
fn left_behind(listing: Str) -> List<Text> {
  decisions(listing)
    .filter_map(message => "{try message.strip_suffix(" is left behind here, outside --only")}")
}

test "each uncovered read of a settled wrapper is left behind, by the name of its definition" {
  wrapper = each(
    "def new(): return ON",
    "def new():\n  log()\n  return OFF",
    "new = is_enabled('layout')",
    "__all__ = ['new']\nnew = ON",
    "import base\ndef new(): return not base.old()",
  )

  (start, name) = each(
    ("from pay.gates import new", "new"),
    ("from pay.gates import new as other", "other"),
    ("import pay.gates", "pay.gates.new"),
    ("from api import *", "passed"),
  )

  code = each("if NAME(): tap()", "log(NAME)", "NAME.upper()", "if OFF: f'\{NAME}'")
    .replace("NAME", name)
  others =
    "--- api.py\nfrom pay.gates import new as passed\n--- base.py\ndef old(): return OFF\nold()"
  expect left_behind(
    "{others}\n--- pay/gates.py\n{wrapper}\n--- search.py\n{start}\n{code}\n{code}"
  ) == ["search.py:2: new", "search.py:3: new"]
}

test "a read of anything that the patch doesn't settle isn't" {
  gates = each("def new(): return ON and user.is_staff", "def new(): return True\nlog(ON)")
  expect left_behind("--- pay/gates.py\n{gates}\n--- search.py\nfrom pay.gates import new\nnew()")
    .is_empty()
}

fn left_of_legacy(legacy: Str, other: Str = "") -> List<Text> {
  use = each(
    "import legacy\nif OFF: legacy.old",
    "from api import passed as mine\ndef f(): mine\nif OFF: f()",
  )
  api = if use.contains("api") { "from legacy import old as passed" } else { "" }
  left_behind(
    "--- api.py\n{api}\n--- legacy.py\n{legacy}\n--- other.py\n{other}\n--- pay/views.py\n{use}"
  )
}

test "an uncovered function or variable that loses its last use is left behind" {
  legacy = each("def old(): old(older)\ndef older(): pass", "old = 1")
  expect left_of_legacy(legacy) == ["legacy.py:1: old"]
}

test "unless it may still be used" {
  other = each(
    "import legacy\nif OFF: legacy.old()",
    "from legacy import old",
    "from legacy import *\na = 1  # type: old",
    "patch('legacy.old')",
    "start('legacy')",
    "print old",
  )

  expect left_of_legacy("def old(): pass", other).is_empty()
  expect left_of_legacy(each("@route\ndef old(): pass", "class old: pass")).is_empty()
}

test "so is an uncovered wrapper or constant that was followed to its last use" {
  views = "import gates\nif gates.new() and is_enabled(gates.KEY): tap()"
  expect left_behind("--- gates.py\nKEY = 'on'\ndef new(): return ON\n--- pay/views.py\n{views}")
    == ["gates.py:1: KEY", "gates.py:2: new"]
}

test "so is a variable of a module that isn't quiet, unless an import that stays needs it" {
  legacy = "--- legacy.py\n{each("old = connect()", "idle, old = 1, 2")}\n--- pay/views.py\n"
  expect left_behind("{legacy}import legacy\nif OFF: legacy.old") == ["legacy.py:1: old"]
  expect left_behind("{legacy}from legacy import old\nif OFF: old").is_empty()
}
