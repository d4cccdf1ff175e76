import ./samples { changed, decisions }

// other.py keeps everything in use.
const names = """
  --- names.py
  import enum
  KEY = lower = 'on'
  LIVE = 'live'
  CHOICE = KEY or LIVE
  class Plain: NEW = 'on'
  class Flag(enum.Enum): new = 'on'
  @enum.unique
  class Unique(enum.Enum): NEW = 'on'
  class Row:
    @property
    def value(self): return load()
  --- other.py
  from names import KEY
  """

fn views(key: Str) -> Text {
  "--- views.py\nfrom names import *\nif is_enabled({key}): tap()"
}

test "a check through another file's constant is retired" {
  key = each("KEY", "Plain.NEW", "Flag.new", "Flag.new.value")
  expect changed("{names}\n{views(key)}") == "--- views.py\nfrom names import *\ntap()"
}

test "unless it's anything more than a single assignment of a listed switch's name" {
  key = each("LIVE", "CHOICE", "lower", "Plain().NEW", "Unique.NEW")
  expect changed("{names}\n{views(key)}") == ""
}

test "a shielded constant is reported, as it is without the option" {
  (key, shield) = each(
    ("KEY", "import names\nnames.KEY = 'live'"),
    ("KEY", "patch('views.KEY')"),
    ("Plain.NEW", "def f(cls): cls.NEW = 'live'"),
    ("Plain.NEW", "from names import Plain as P\nsetattr(P, name, 'live')"),
  )

  listing = "{names}\n{shield}\n{views(key)}"
  expect changed(listing) == "" and decisions(listing).has("views.py:2: this may check on")
}

test "a file's own constant is only left alone if another file may set it" {
  own = "--- trial.py\n__all__ = ['KEY']\nKEY = 'on'\nif is_enabled(KEY): tap()"
  expect changed(own).ends_with("\ntap()")

  setting = each("import trial\ntrial.KEY = 'live'", "patch('trial.KEY', 'live')")
  expect decisions("{own}\n--- beta.py\n{setting}").has("trial.py:3: this may check on")
}

test "what a second run would follow is followed by the first" {
  doubt = each("import names\nif OFF: names.KEY = 'live'", "if OFF: log('KEY')")
  expect changed("{names}\n{doubt}\n{views("KEY")}").ends_with("\ntap()")
  expect changed("{names.replace("KEY or LIVE", "KEY if ON else LIVE")}\n{views("CHOICE")}")
    .ends_with("\ntap()")
}

test "a followed check that has to stay is reported" {
  expect decisions(
    "{names}\n--- views.py\nimport names\nwhile is_enabled(names.KEY, load()): tap()"
  ).has("views.py:2: this check of on can't be replaced safely")
}
