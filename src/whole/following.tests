import ./samples { changed, decisions }

// other.py keeps everything in use.
const names = """
  --- names.py
  import enum
  KEY = lower = 'on'
  LIVE = 'live'
  CHOICE = KEY or LIVE
  class Plain: NEW = 'on'
  class Flag(enum.Enum): new = 'on'
  @enum.unique
  class Unique(enum.Enum): NEW = 'on'
  class Row:
    @property
    def value(self): return load()
  --- other.py
  from names import KEY
  """

fn views(key: Str) -> Text {
  "--- views.py\nfrom names import *\nif is_enabled({key}): tap()"
}

test "a check through another file's constant is retired" {
  key = each("KEY", "Plain.NEW", "Flag.new", "Flag.new.value")
  expect changed("{names}\n{views(key)}") == "--- views.py\nfrom names import *\ntap()"
}

test "unless it's anything more than a single assignment of a listed switch's name" {
  key = each("LIVE", "CHOICE", "lower", "Plain().NEW", "Unique.NEW")
  expect changed("{names}\n{views(key)}") == ""
}

test "a shielded constant is reported, as it is without the option" {
  (key, shield) = each(
    ("KEY", "import names\nnames.KEY = 'live'"),
    ("KEY", "patch('views.KEY')"),
    ("Plain.NEW", "def f(cls): cls.NEW = 'live'"),
    ("Plain.NEW", "from names import Plain as P\nsetattr(P, name, 'live')"),
  )

  listing = "{names}\n{shield}\n{views(key)}"
  expect changed(listing) == "" and decisions(listing).has("views.py:2: this may check on")
}

test "a file's own constant is only left alone if another file may set it" {
  own = "--- trial.py\n__all__ = ['KEY']\nKEY = 'on'\nif is_enabled(KEY): tap()"
  expect changed(own).ends_with("\ntap()")

  setting = each("import trial\ntrial.KEY = 'live'", "patch('trial.KEY', 'live')")
  expect decisions("{own}\n--- beta.py\n{setting}").has("trial.py:3: this may check on")
}

test "what a second run would follow is followed by the first" {
  doubt = each("import names\nif OFF: names.KEY = 'live'", "if OFF: log('KEY')")
  expect changed("{names}\n{doubt}\n{views("KEY")}").ends_with("\ntap()")
  expect changed("{names.replace("KEY or LIVE", "KEY if ON else LIVE")}\n{views("CHOICE")}")
    .ends_with("\ntap()")
}

test "a string stops shielding an import once its file has lost the importer's name" {
  app = "--- app.py\nimport views\nif OFF: views.old()\nstart('names')"
  views = "--- views.py\nimport names\ndef pay(): return is_enabled(names.KEY)"
  expect changed("--- names.py\nKEY = 'on'\n{app}\n{views}").ends_with("def pay(): return True")
}

test "a doubt is settled in one run, whichever part of it the patch takes away, and however" {
  parts = each<List<Text>>(
    ["log(views)", "start('names')"],
    ["start('views.names')"],
    ["import_module(a).run()", "backend.KEY"],
    ["sys.path.append('lib')"],
    ["register(import_module('nam' + a))"],
    ["patch('names.K' + a)"],
  )

  removal = each("if OFF: PART", "def old(): PART\nif OFF: old()", "if OFF:\n  # PART\n  pass")
  var app = copy parts
  gone = each(0..parts.size)
  app[gone] = removal.replace("PART", parts[gone])

  others = "{names}\n--- lib/names.py\n--- app.py\n{app.join("\n")}"
  expect changed("{others}\n--- views.py\nimport names\nif is_enabled(names.KEY): tap()")
    .ends_with("\ntap()")
}

test "a followed check that has to stay is reported" {
  expect decisions(
    "{names}\n--- views.py\nimport names\nwhile is_enabled(names.KEY, load()): tap()"
  ).has("views.py:2: this check of on can't be replaced safely")
}

// other.py keeps everything in use.
const gates = """
  --- gates.py
  IS_NEW = ON
  LAYOUT = is_enabled('layout')
  def use_new(user): return ON
  def _use_old(): return not use_new(None)
  async def fetch_new(): return IS_NEW
  def logged():
    log()
    return OFF
  def layout(): return LAYOUT
  def staff(user): return ON and user.is_staff
  DEBUG = False
  def always(): return True
  @cache
  def cached(): return ON
  --- other.py
  from gates import IS_NEW, LAYOUT, use_new, _use_old, fetch_new, logged, layout
  """

fn with_gates(code: Str) -> Text {
  start = "--- views.py\nimport gates\ngates.other()\n"
  changed("{gates}\n{start}{code}").cut_text(start).1 else code
}

test "a function or a variable that the switches settle is followed into a file that names none" {
  condition = each(
    "gates.IS_NEW",
    "gates.LAYOUT == 'grid'",
    "gates.use_new(user)",
    "not gates._use_old()",
    "await gates.fetch_new()",
    "gates.layout() in ('grid', 'list')",
  )

  expect with_gates("if {condition}: tap()") == "tap()"
  expect with_gates("try:\n  if {condition}: tap()\nexcept: pass") == "try:\n  tap()\nexcept: pass"
}

test "a wrapper's side effects and those of its arguments stay" {
  expect with_gates("if gates.use_new(load()): tap()") == "load()\ntap()"
  expect with_gates("if gates.logged(): tap()") == "gates.logged()"
}

test "only True and False are written in a wrapper's place" {
  expect with_gates("show(gates.IS_NEW, gates.use_new(a), gates.LAYOUT, gates.layout())")
    == "show(True, True, gates.LAYOUT, gates.layout())"
}

test "what the switches haven't settled isn't followed" {
  condition = each("DEBUG", "always()", "staff(user)", "cached()", "use_new", "fetch_new()")
  expect with_gates("if gates.{condition}: tap()") == "if gates.{condition}: tap()"
}

test "a chain of wrappers is followed through files and aliases" {
  listing = """
    --- a.py
    from b import *
    if second(): tap()
    --- b.py
    from c import first as check
    def _second(): return not check()
    second = _second
    --- c.py
    import d
    def first(): return is_enabled(d.KEY)
    --- d.py
    KEY = 'off'
    """

  expect changed(listing).starts_with("--- a.py\nfrom b import *\ntap()\n")
}

test "a file that can't be parsed shields a wrapper that it names, and is reported" {
  listing = "{gates}\n--- cron.py\nprint logged()\n--- old.py\nprint gates"
  skipped = decisions(listing).filter(message => message.contains("skipped"))
  expect skipped is [only] and only.starts_with("cron.py:1: ")
}

test "an alias may be a function's own variable" {
  expect with_gates("def f():\n  g = gates\n  if g.use_new(a): tap()") == "def f():\n  tap()"
  expect changed(
    "{names}\n--- views.py\nimport names\ndef f():\n  key = names.KEY\n  if is_enabled(key): tap()"
  ) == "--- views.py\nimport names\ndef f():\n  tap()"
}

// Returns where each lookup that shields every module is reported, and checks that they do.
fn blamed_lookups(code: Str) -> List<Text> {
  listing = """
    --- gates.py
    NEW = ON
    --- views.py
    import gates
    if gates.NEW: tap()
    --- load.py
    {code}
    """

  found = decisions(listing).filter_map(message => {
    "{try message.strip_suffix(": this may look up any name, so --whole shields every module")}"
  })

  expect changed(listing).contains("--- views.py") == found.is_empty()
  found
}

test "a lookup that shields every module is reported at the line where it starts" {
  code = each(
    "\ngetattr(import_module(a), b)",
    "\u{feff}\ngetattr(\n  import_module(a),\n  b,\n)",
    "import sys\nvars(sys.modules[a])",
    "import __main__\n__main__.__dict__",
    "def f(): found = import_module(a); \\\n  getattr(found, b)",
    "if OFF: log()\nregister(import_module('app.' + a))",
    "def f():\n\u{c}  getattr(import_module(a), b)",
  )

  expect blamed_lookups(code) == ["load.py:2"]
}

test "each such lookup is reported, in whichever file it is" {
  code =
    "found = import_module(a)\nvars(found)\nvars(found)\n--- far.py\nimport load\nvars(load.found)"
  expect blamed_lookups(code) == ["load.py:2", "load.py:3", "far.py:2"]
}

test "one that shields less, or that the patch takes away, isn't" {
  expect blamed_lookups(
    each(
      "getattr(import_module('lo' + a), b)",
      "getattr(import_module(a), 'handle_' + b)",
      "getattr(import_module(a), 'run')",
      "register(import_module(a))",
      "import load\ngetattr(load, b)",
      "if OFF: getattr(import_module(a), b)",
    )
  ).is_empty()
}
