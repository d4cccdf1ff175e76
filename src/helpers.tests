import ./examples { decisions, is_left_alone, rewritten, run_beside, with_checks }

test "helpers that only dropped code used go, with their comments" {
  expect rewritten("""
    import a


    # The old way
    def _old(n):
        return _older(n)


    def _older(n):
        return _old(n - 1) + _shared()


    def _shared():
        return 1


    def f():
        def local(): pass
        return _shared() if ON else _old(local)
    """)
    == """
      import a


      def _shared():
          return 1


      def f():
          return _shared()
      """
}

test "so do helpers that call one another through a nested function" {
  helpers = each(
    "def _old():\n  def step(): _old()\n  step()\ndef f():\n",
    "def f():\n  def _old(): step()\n  def step(): _old()\n",
  )

  expect rewritten("{helpers}  if OFF: _old()\n  g") == "def f():\n  g"
}

test "a variable and a helper that name each other stay" {
  cycle = "def _old(): _TABLE[0]()\n_TABLE = [_old]\n"
  expect rewritten("{cycle}if OFF: _old()\ng") == "{cycle}g"
}

test "a helper that was already unused stays, with all that it uses" {
  idle = "def _a(): _b()\ndef _b(): _a()\ndef _idle(): _old()\ndef _old(): pass\n"
  expect rewritten("{idle}if OFF: _old()\ng") == "{idle}g"
  expect rewritten("def _idle():\n  if OFF: _old()\n  g\ndef _old(): pass")
    == "def _idle():\n  g\ndef _old(): pass"
}

test "a helper that might be needed stays, and is reported" {
  helper = each(
    "@route\ndef _old(): pass",
    "def _old(a=load()): pass",
    "def _old(): pass\n__all__ = ['_old']",
    "def _old(): pass\nglobals()[a]()",
    "def _old(): pass\ndef f(a): getattr(sys.modules[__name__], '_' + a)()",
  )

  source = "{helper}\nif OFF: _old()"
  expect rewritten(source) == helper
  expect decisions(with_checks(source))
    == ["1: _old is no longer used here, but may be needed for another reason"]
}

test "a helper that stays keeps the helpers that it uses" {
  kept = each(
    "def _load(): pass\ndef _old(a=_load()): pass\n",
    "def _load(): pass\n@route\ndef _old(): _load()\n",
  )

  expect rewritten("{kept}if OFF: _old()\ng") == "{kept}g"
  expect rewritten(
    "def _a(): pass\nclass A:\n  if ON:\n    def _b(s): _a()\n  else:\n    def _b(s): _a()"
  ) == "def _a(): pass\nclass A:\n  def _b(s): _a()"
}

test "a helper stays if a class may call it by a mangled name" {
  kept = "def _A__old(): pass\nclass A:\n  def f(self): __old()\n"
  expect rewritten("{kept}if OFF: _A__old()\ng") == "{kept}g"
}

test "a helper that another file imports stays" {
  source = with_checks("def _old(): pass\nif OFF: _old()\n")
  expect run_beside(source, "from shop import _old").text == "def _old(): pass\n"
  expect run_beside(source, "def _old(): pass").text == ""
}

test "a helper stays if another file computes its name" {
  source = with_checks("def _on_pay(): pass\nif OFF: _on_pay()\n")
  expect run_beside(source, "import shop\ngetattr(shop, '_on_' + event)()").text
    == "def _on_pay(): pass\n"
}

test "a private name is left as it is just if some lookup may compute it" {
  (before, after) = each(
    ("def _on_pay(): pass\nif OFF: _on_pay()\n", "def _on_pay(): pass\n"),
    ("_on_pay = ON\ng(_on_pay)\n", "_on_pay = True\ng(_on_pay)\n"),
    (
      "class A:\n def _on_pay(s, a): g(a)\n def f(s): s._on_pay(ON)\n",
      "class A:\n def _on_pay(s, a): g(a)\n def f(s): s._on_pay(True)\n",
    ),
  )

  (name, may_match) = each(
    ("'_on_' + event", true),
    ("f\"_on\{event}\"", true),
    ("'_%s_pay' % event", true),
    ("'_\{}'.format(event)", true),
    ("'_'  + event", true),
    ("next(n for n in names if n.startswith('_on_'))", true),
    ("'_off_' + event", false),
    ("'_'.join(words)", false),
  )

  lookup =
    each("builtins.getattr(a, NAME)", "methodcaller(NAME)(a)", "vars(a)[NAME]", "a.__dict__[NAME]")
  code = "import shop\n{lookup.replace("NAME", name)}\n"
  (own, other) = each((code[..], ""), ("", code[..]))
  expect (run_beside(with_checks(before) + own, other).text == "{after}{own}") == may_match
}

test "a helper stays just if a name from data may be looked up in its module" {
  (other, stays) = each(
    ("import shop\ngetattr(shop, name)", true),
    ("from app import shop as s\ngetattr(s, name + '_pay')", true),
    ("def f(s=None):\n import shop as s\n return vars(s)", true),
    ("import shop\ndef f(s=shop): return s.__dict__", true),
    ("import shop\nprint getattr(shop, name)", true),
    ("import shop\ngetattr(shop, 'pay' if a else 'refund')", false),
    ("import shop\ngetattr(shop, 'on_' + name)", false),
    ("import shop\ngetattr(shop, f'\{name}_view')", false),
    ("import shop\ngetattr(shop.Cart, name)", false),
    ("import shop\ngetattr(a, name, shop)", false),
    ("import shop\ngetattr(self.shop, name)", false),
    ("import shop\ndef f(shop): getattr(shop, name)", false),
    ("import shop, mail as s\ns = s.next\nvars(s)", false),
    ("import shop  # getattr(shop, name)", false),
  )

  source = with_checks("def _on_pay(): pass\nif OFF: _on_pay()\n")
  expect run_beside(source, other).text == if stays { "def _on_pay(): pass\n" } else { "" }
}

test "that module's methods and nested functions still go" {
  other = "import shop\ngetattr(shop, name)"
  expect not run_beside(with_method("class A:"), other).text.contains("def _old")
  expect run_beside(with_checks("def f():\n def _old(): pass\n if OFF: _old()\n g\n"), other).text
    == "def f():\n g\n"
}

fn with_method(header: Str) -> Text {
  with_checks("{header}\n  def _old(self): pass\n  def f(self): return OFF and self._old()\n")
}

test "a private method goes too" {
  header = each("class A:", "class A(object):", "class B: pass\nclass A(B):")
  expect run_beside(with_method(header), "").text == "{header}\n  def f(self): return False\n"
}

test "a method stays if other code might call it" {
  header = each(
    "class A(View):",
    "class A(metaclass=M):",
    "getattr(a, b)\nclass A:",
    "a._old\nclass A:",
    "match a:\n  case A(size=1, _old=2): pass\nclass A:",
  )

  expect run_beside(with_method(header), "").text.contains("def _old")
  expect run_beside(with_method("class A:") + "class B(A, View): pass", "").text
    .contains("def _old")
  expect run_beside(with_method("class A:"), "a._old()").text.contains("def _old")
  expect run_beside(with_method("class A:").replace("_old", "__old"), "a._A__old").text
    .contains("def __old")
}

test "a method stays if another file mixes its class with a library's" {
  expect run_beside(with_method("class A:"), "class B(shop.A, View): pass").text
    .contains("def _old")
}

test "so does one that's named like a library's hook" {
  source = with_method("class A:").replace("_old", "_repr_html_")
  expect run_beside(source, "").text.contains("def _repr_html_")
}

test "whether a method may override a library's doesn't depend on the file that its subclass is in" {
  (start, base) = each(
    ("", "A"),
    ("class B(A): pass\n", "B"),
    ("class B(A): pass\nif b:\n  class  C (B): pass\n", "C"),
    ("from shop import Z, A as B\n", "B"),
  )

  (bases, is_mixed) = each(
    ("BASE, View", true),
    ("\n  make(),  # type: ignore\n  BASE\n", true),
    ("BASE, metaclass=M", true),
    ("BASE", false),
    ("Other, View", false),
  )

  subclass = "{start}class D({bases.replace("BASE", base)}): g(A, 1)\n"
  (own, other) = each((subclass[..], ""), ("", subclass[..]))
  expect run_beside(with_method("class A:") + own, other).text.contains("def _old") == is_mixed
}

// Following a helper's result

test "a helper that only checked a switch is replaced by its answer" {
  helper = each(
    "def _new(user):\n  'Says which.'\n  return ON",
    "def _new(user):\n  if ON: return True\n  return user.is_staff",
    "def _new(user): return not _old()\ndef _old(): return bool(OFF)",
  )

  expect rewritten("{helper}\nif _new(a): g(_new(b))") == "g(True)"
}

test "so is a method, a property or a coroutine" {
  (helper, call) = each(
    ("def _new(self)", "self._new()"),
    ("async def _new(self)", "await self._new()"),
    ("@property\n  def _new(self)", "self._new"),
    ("@staticmethod\n  def _new()", "self._new()"),
  )

  expect rewritten(
    "class A:\n  {helper}: return ON\n  async def f(self): return 1 if {call} else 2"
  ) == "class A:\n  async def f(self): return 1"
}

expect rewritten("if b:\n  def _new(): return ON\n  if _new(): a") == "if b:\n  a"

expect rewritten("def _track(a):\n  if OFF: send(a)\n_track(1)\n_track(load())\nb") == "load()\nb"

expect rewritten("def _size(): return 5 if ON else 1\ng(_size())")
  == "def _size(): return 5\ng(_size())"

expect is_left_alone("def _yes(): return True\ndef _idle(): pass\nif _yes(): _idle()\nbool(a)")

test "a helper's side effects still happen" {
  expect rewritten("def _new():\n  log()\n  return ON\nif _new(): a\nelse: b")
    == "def _new():\n  log()\n  return True\n_new()\na"

  expect rewritten("def _new(a): return ON\nif _new(load()): b") == "load()\nb"
}

test "a call that might give something else isn't followed" {
  source = each(
    "def new(): return ON\nif new(): a",
    "@cache\ndef _new(): return ON\nif _new(): a",
    "async def _new(): return OFF\nif _new(): a",
    "def _new():\n  yield\n  return OFF\nif _new(): a",
    "def _new():\n  if b: return ON\nif _new(): a",
    "def _new(): return ON\n_new = b\nif _new(): a",
    "if b:\n  def _new(): return ON\nif _new(): a",
    "if b:\n  def _new(): return ON\nelif _new(): a",
    "class A(View):\n if b:\n  def _new(s): return ON\n def f(s):\n  if s._new(): a",
    "class A:\n def _new(s): return ON\n def f(s, b):\n  if b._new(): a",
    "class A:\n def _new(s): return ON\n def f(s):\n  if s._new(): s._new = b",
    "class A:\n def _new(s): return ON\n def f(s):\n  if s._new(): a\nclass B(A):\n _new = b",
  )

  expect rewritten(source) == source.replace("ON", "True").replace("OFF", "False")
}
