import ./samples { changed, decisions }

// Returns legacy.py, once a dead branch of another file has lost its use of `old`.
fn legacy_after(legacy: Str, other: Str = "") -> Text {
  changed(with_legacy(legacy, other)).cut_text("--- legacy.py").1?.trim() else legacy
}

fn with_legacy(legacy: Str, other: Str = "") -> Text {
  "--- views.py\nimport legacy\nif OFF: legacy.old()\nlegacy.live()\n{other}\n--- legacy.py\n{legacy}"
}

test "a function or a variable goes with its last use, and so does whatever only it used" {
  legacy = each(
    "def old(): old(older, _LIMIT)\n# Goes.\nasync def older(): old()\n_LIMIT = 5",
    "BASE: int = 1\nold = lambda: BASE",
    "if windows:\n  def old(): pass",
  )

  expect legacy_after(legacy) == ""
}

test "each public name that goes is reported at its definition" {
  expect decisions(with_legacy("_LIMIT = 5\nRATE = _LIMIT\ndef old(): RATE"))
    == ["legacy.py:2: RATE", "legacy.py:3: old"].map(
      start => "{start} was removed, as nothing in the folder uses it now"
    )
}

test "functions that only call one another go together, from any number of files" {
  listing = with_legacy("import far\ndef old(): far.older()\nfar.live()")
  result = changed("{listing}\n--- far.py\nimport legacy\ndef older(): legacy.old()\nlegacy.live()")
  expect not result.contains("def") and result.contains("--- far.py")
}

test "a name stays while anything that stays uses it" {
  user = each(
    "def entry(): legacy.old()",
    "def _idle(): legacy.old()",
    "class A:\n  def _idle(self): legacy.old()",
    "from legacy import old",
    "unused = legacy.old",
    "show(f'\{legacy.old}')",
    "patch('legacy.old')",
  )

  expect legacy_after("def old(): older()\ndef older(): pass", user).count("def") == 2
}

test "what wouldn't go if it were private stays" {
  legacy = each(
    "@route\ndef old(): pass",
    "def old(a=load()): pass",
    "def old(): pass\nold = wrap(old)",
    "old = other = 1",
    "class old: pass",
    "def handle(): old\nold = [handle]",
  )

  expect legacy_after(legacy) == legacy
}

test "a variable whose value has side effects stays whole, and keeps what it uses" {
  legacy = "PATH = ROW\nold = {each("Lock(PATH)", "PATH.size")}"
  row = "--- row.py\nclass Row:\n  @property\n  def size(self): load()"
  expect legacy_after(legacy, row) == legacy
  expect decisions(with_legacy(legacy, row))
    == ["legacy.py:2: this is kept only in case it has side effects"]
  expect legacy_after("old = log() or ON") == "log()"
}

test "a file that has to be skipped keeps all that it uses" {
  listing =
    "{with_legacy("import far\ndef old():\n\u{c}  far.older()")}\n--- far.py\ndef older(): pass"
  expect not changed(listing).contains("far.py")
  expect decisions(listing) is [only] and only.starts_with("legacy.py:3: skipped")
}

// Returns what's left of an import, once `a` and `b` have lost their last use.
fn import_after(statement: Str) -> Text {
  changed("--- views.py\n{statement}\nif OFF: a(b)\nc()")
    .trim_prefix("--- views.py\n")
    .trim_suffix("c()")
    .trim()
}

test "an imported name goes from its statement, and one that was already unused stays" {
  expect import_after("import a, c, b") == "import c"
  expect import_after("import idle, x.y as a, b.z") == "import idle"
  expect import_after("import a.x, a.y; from v import b") == ""
  expect import_after("from v import c, \\\n  a") == "from v import c"
  expect import_after("from v import (a, b, c)") == "from v import (c)"
  expect import_after("from v import (\n  a,\n  c,  # Stays.\n  b,\n)")
    == "from v import (\n  c,  # Stays.\n)"
  expect import_after("from v import (\n  c,\n  a,\n  b,\n)") == "from v import (\n  c,\n)"
  expect import_after("import v.a as a; from v import a") == ""
  expect import_after("import a; from v import a") == "import a; from v import a"
  expect import_after("from v import *") == "from v import *"
}

test "a name goes from each module that passed it on, unless another file still uses it there" {
  listing = "--- views.py\nfrom api import old\nif OFF: old()\n--- api.py\nfrom legacy import first as old\n--- legacy.py\ndef first(): pass"
  expect changed(listing) == "--- views.py\n--- api.py\n--- legacy.py"

  user = each(
    "import api\napi.old()",
    "from api import old",
    "from api import *\nold()",
    "patch('api.old')",
  )
  expect changed("{listing}\n--- other.py\n{user}") == "--- views.py"
}

test "a statement that may do more stays whole, and keeps what it imports" {
  (statement, start) = each(
    ("from legacy import old, older", "connect()"),
    ("try: from legacy import old, older\nexcept ImportError: log()", ""),
  )

  listing =
    "--- views.py\n{statement}\nif OFF: old(older)\n--- legacy.py\n{start}\nold = 1\nolder = 2"
  expect changed(listing) == "--- views.py\n{statement}"
  expect decisions(listing) == ["views.py:1: this is kept only in case it has side effects"]
}

test "whether a statement would lose all its names goes by the whole patch" {
  others = """
    --- legacy.py
    from client import first, second
    if OFF: first()
    def old(): second()
    --- client.py
    connect()
    """

  expect changed("--- views.py\nimport legacy\nif OFF: legacy.old()\n{others}")
    .ends_with("from client import first, second")
  expect changed("--- views.py\nfrom legacy import old\nif OFF: old()\n{others}")
    .ends_with("from client import second\ndef old(): second()")
}

test "a wrapper that imports its constant leaves nothing behind" {
  listing = """
    --- views.py
    def pay():
      from gates import use_new
      if free: skip()
      elif use_new(): tap()
    --- gates.py
    def use_new():
      from names import KEY
      return is_enabled(KEY)
    --- names.py
    KEY = 'on'
    """

  expect changed(listing)
    == "--- views.py\ndef pay():\n  if free: skip()\n  else: tap()\n--- gates.py\n--- names.py"
}

// Says whether a setting stays, once a dead branch has lost its use of it.
fn keeps_setting(other: Str, setting: Str = "LIMIT = BASE", name: Str = "LIMIT") -> Bool {
  listing = """
    --- old.py
    from shop import {name}
    if OFF: {name}
    --- shop.py
    BASE = 1
    {setting}
    --- relay.py
    from vendor import settings
    --- other.py
    {other}
    """

  result = changed(listing)
  expect result.starts_with("--- old.py") and not result.contains("from shop import {name}")
  not result.contains("--- shop.py")
}

test "a variable in capitals stays, with all that it uses, if it's read through a library" {
  (start, settings) = each(
    ("from vendor import settings", "settings"),
    ("import vendor.conf", "vendor.conf.settings"),
    ("from vendor import *", "settings"),
    ("import relay\nsame = relay.settings", "same"),
    ("same = import_module('vendor').settings", "same"),
  )

  code = each("log(X.LIMIT)", "def _idle(): X.LIMIT.seconds = 1", "X.LIMIT += 1", "f'\{X.LIMIT}'")
  expect keeps_setting("{start}\n{code.replace("X", settings)}")
}

test "any other attribute keeps nothing" {
  expect not keeps_setting(
    each(
      "order.LIMIT",
      "def f(self): self.LIMIT",
      "import vendor\nvendor.LIMIT = 1",
      "import vendor\nclass A: LIMIT = 1\nA.LIMIT",
      "from vendor import LIMIT\nlog(LIMIT)",
      "import_module('relay').LIMIT",
    )
  )
  expect not keeps_setting("import vendor\nvendor.limit", "limit = BASE", "limit")
}

test "an import only counts as such a variable if it gives a new name" {
  expect keeps_setting("import vendor\nvendor.LIMIT", "from base import FIRST as LIMIT")
  expect not keeps_setting("import vendor\nvendor.LIMIT", "from base import LIMIT")
}

test "a private variable stays too, even if its own file reads it through a library" {
  expect keeps_setting("import vendor\nvendor._LIMIT", "_LIMIT = BASE", "_LIMIT")

  own = "--- shop.py\nimport vendor\n_NEW = ON\nif _NEW: log(vendor._NEW)"
  expect changed(own) == "--- shop.py\nimport vendor\n_NEW = True\nlog(vendor._NEW)"
  expect changed(own.replace("if _NEW", "if not _NEW")) == "--- shop.py"
}

test "a private setting also keeps a name in its file that starts and ends with its own" {
  (name, stays) = each(("_A_AND_A", true), ("_A_AND_B", false))
  shop = "--- shop.py\nimport vendor\n_A = 1\n{name} = 1\n{name} = 2\nif OFF: {name}\nvendor._A"
  expect changed(shop).contains(name) == stays
}

test "a read through a library keeps nothing if the patch takes it away" {
  code = each(
    "if OFF: vendor.LIMIT",
    "def old(): vendor.LIMIT\nif OFF: old()",
    "LIMIT = vendor.LIMIT\nif OFF: LIMIT",
  )

  expect not keeps_setting("import vendor\n{code}")
}

test "nor does it make a variable go that was already unused" {
  expect changed("--- shop.py\nLIMIT = 1\n--- old.py\nimport vendor\nif OFF: vendor.LIMIT")
    == "--- old.py"
}

test "a module that a string names keeps each kind of public name, with all that it uses" {
  setting = each("old = BASE", "def old(): BASE", "from vendor import old", "import vendor as old")
  naming = each("start('shop')", "shop = 'shop'", "def _idle(): return f'app.shop'", "print 'shop'")

  expect keeps_setting(naming, setting, "old")
  expect not keeps_setting(naming, "_old = BASE", "_old")
}

test "it keeps what it gets by `*`, through any number of modules, if the `*` gives it" {
  middle = each("from shop import *", "from shop import *\nprint 1", "from shop import LIMIT")
  others = "start('top')\n--- top.py\nfrom middle import *\n--- middle.py\n{middle}"
  expect keeps_setting(others)
  expect not keeps_setting("start('other')\nfrom shop import *", "LIMIT = 1\n__all__ = ['BASE']")
  expect not keeps_setting("start('other')\nimport shop")
}

test "any other string keeps nothing" {
  expect not keeps_setting(
    each(
      "start('shop is open', 'shop.py', '.shop', 'shop.other', 'shop:app', 'vendor.shop', b'shop')",
      "start(f'\{kind}shop')",
      "is_enabled('shop')",
      "if OFF: start('shop')",
      "def old(): start('shop')\nif OFF: old()",
      "NAME = 'shop'\nif OFF: NAME",
    )
  )
}

test "a listed switch's name doesn't name a module from its constant" {
  (code, is_kept) = each(
    ("KEY = 'on'", false),
    ("class Flag(Enum): new = 'on'", false),
    ("module = 'on'", true),
    ("APPS = ['on']", true),
  )

  listing = "--- old.py\nimport on\nif OFF: on.LIMIT\n--- on.py\nLIMIT = 1\n--- other.py\n{code}"
  expect changed(listing).contains("--- on.py") != is_kept
}

test "a switch's final value names a module once it's written in" {
  listing = "--- old.py\nimport grid\nif OFF: grid.LIMIT\n--- grid.py\nLIMIT = 1"
  expect changed("{listing}\n--- other.py\nstart(is_enabled('layout'))")
    == "--- old.py\n--- other.py\nstart('grid')"
}

test "a string that goes has no say in whether an import stays whole" {
  start = "--- views.py\nfrom busy import a, _b"
  listing = "{start}\ndef old(): start('views')\nif OFF: old(a, _b)\n--- busy.py\nconnect()"
  expect changed(listing) == start
}

test "a copyright notice stays when the import below it goes" {
  start = "--- pay.py\n#!/usr/bin/env python3\n\n# Copyright 2026 Shop.\n"
  expect changed("{start}import json\n\nif OFF: json.dumps(a)\ntap()") == "{start}\ntap()"
}

test "the comments above an import stay just if no statement but a docstring is before them" {
  (start, stays) = each(
    ("", true),
    ("\n", true),
    ("#!/bin/python\n\n", true),
    ("'A docstring.'\n", true),
    ("# coding: utf-8\n'''A\ndocstring.'''\n\n", true),
    ("'A docstring.'\nimport idle\n\n", false),
    ("'A docstring.'; start()\n", false),
    ("'A docstring.'\nimport b\n\n", false),
  )

  statement =
    each("import a", "from v import (\n  a,\n)", "import a; import c", "import a\nimport c")
  notice = "# Copyright.\n# All rights reserved.\n"
  result = changed("--- pay.py\n{start}{notice}{statement}\n\nif OFF: a(b, c)\n{each("", "tap()")}")
  expect result.contains(notice.trim()) == stays
}

test "nor do they go later, with whatever comes up to them" {
  rest = each("_old = a", "def _old(): a", "# Goes.\ndef _old(): a", "import b as _old")
  start = "--- pay.py\n'A docstring.'\n# Copyright.\n"
  expect changed("{start}import a\n{rest}\n\nif OFF: _old(a)\ntap()") == "{start}\ntap()"
}
