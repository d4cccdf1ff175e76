import ./examples { decisions, is_left_alone, retired, rewritten, with_checks }

// Conditions

expect rewritten("if ON and a(): b") == "if a(): b"
expect rewritten("if a() or OFF or b: c") == "if a() or b: c"
expect rewritten("x = OFF and a()") == "x = False"
expect rewritten("x = a() if not OFF else b()") == "x = a()"
expect rewritten("x = a is None or OFF") == "x = a is None"
expect rewritten("x = [a for a in b if ON if a or OFF]") == "x = [a for a in b if a]"
expect rewritten("match a:\n case 1 if ON: b") == "match a:\n case 1: b"

expect rewritten("match a:\n case b if ON: c\n case _: d")
  == "match a:\n case b if True: c\n case _: d"

expect rewritten("x = ('a' if ON else 'b') == 'a'") == "x = True"
expect is_left_alone("x = True and a, 1 if False else 2, [a for a in b if True]")

test "an operand stays if its value or its side effects could be seen" {
  expect rewritten("x = a and ON") == "x = a and True"
  expect rewritten("x = a > 1 and ON") == "x = a > 1 and True"
  expect rewritten("x = 1 if a() and OFF else 2") == "x = 1 if a() and False else 2"
  expect decisions(with_checks("x = a and ON")).size == 1
}

test "parentheses stay where they're needed" {
  expect rewritten("if(ON and a):b") == "if a:b"
  expect rewritten("if (a or b or OFF) and (ON and c): d") == "if (a or b) and c: d"
  expect rewritten("x = (a + b if ON else c) * (d if ON else e)") == "x = (a + b) * d"
  expect rewritten("x = not (a or b if ON else c)") == "x = not (a or b)"
  expect rewritten("x = (a if OFF else lambda: 1) or b") == "x = (lambda: 1) or b"
  expect rewritten("x = (1 if ON else 2).real") == "x = (1).real"
  expect rewritten("x = (ON and a\n  .b) or c") == "x = (a\n  .b or c)"
}

test "a condition on several lines keeps its layout and its comments" {
  expect rewritten("""
    if (
        a  # first
        and b  # second
        and ON  # third
    ):
        c
    """)
    == """
      # second
      # third
      if (
          a  # first
          and b
      ):
          c
      """

  expect rewritten("if (\n  ON\n  and a(\n    b)\n):\n  c") == "if a(\n    b):\n  c"
}

// Removing statements

expect rewritten("a\nassert ON, b()\nOFF and c()\nd") == "a\nd"
expect rewritten("ON and a >> b") == "a >> b"
expect rewritten("a; assert ON\nassert ON; b; ON  # why") == "a\nb  # why"
expect rewritten("def f():\n  ON\n  OFF") == "def f():\n  pass"
expect rewritten("a and b().c > 1 and OFF and d()") == "a and b().c > 1"
expect rewritten("b().c > 1 and OFF and d()") == "b()"
expect is_left_alone("pass\nassert True\nFalse and a()\nb and c")

test "blank lines don't pile up where statements were" {
  expect rewritten("a\n\n\nON\n\nOFF\n\nb") == "a\n\n\nb"
  expect rewritten("def f():\n  ON\n\n  a\n\n  OFF\n\n\nb") == "def f():\n  a\n\n\nb"
}

test "a comment above a removed statement stays unless its whole paragraph goes" {
  expect rewritten("a\n# both\nON  # one\nb\n\n# alone\nON\n\nc") == "a\n# both\nb\n\nc"
  expect rewritten("#!/bin/python\nON\n\na") == "#!/bin/python\n\na"
}

test "calls inside a check still run, in their order" {
  expect rewritten("x = not client().is_enabled('on', user, a().b, c=d(\n  1))")
    == "client()\na()\nd(\n  1)\nx = False"

  expect rewritten("def f(): return is_enabled('on', b := c)") == "def f(): (b := c); return True"
  expect is_left_alone(
    each(
      "x = a and is_enabled('on', b())",
      "while is_enabled('on', b()): c",
      "x = is_enabled('on', *b)",
    )
  )
}

test "what a check is given still runs, if its error is caught" {
  handler = "\nexcept KeyError:\n  log_in()"
  expect rewritten("try:\n  x = is_enabled('on', session['user']){handler}")
    == "try:\n  session['user']\n  x = True{handler}"

  expect rewritten("try:\n  x = clients[region].flags.is_enabled('on'){handler}")
    == "try:\n  clients[region]\n  x = True{handler}"

  expect retired("try:\n  x = self.flags.lookup(user, name=Flags.ON){handler}") == "x = True"
}

test "so does a name that the code only tries out" {
  expect rewritten("try: _text = unicode\nexcept NameError: a\nif OFF: g(_text)")
    == "try: _text = unicode\nexcept NameError: a"
}

test "an annotation's call, unpacking, and a comparison that's a whole statement aren't dropped" {
  expect rewritten("_a: register() = 1\nif OFF: g(_a)") == "_a: register() = 1"
  expect rewritten("_a = \{**b}\nif OFF: g(_a)") == "_a = \{**b}"
  expect rewritten("ON and job > output") == "job > output"
}

// Branches

test "the branch that survives is lifted, with its comments" {
  source = """
    def f():
        # above
        if switch:  # new way
            # about a
            a  # beside a
            # after a

        # before else
        else:  # old way

            b(1,
              2)
        # about c
        c
    """

  expect rewritten(source.replace("switch", "ON")) == """
    def f():
        # above
        # new way
        # about a
        a  # beside a
        # after a
        # about c
        c
    """

  expect rewritten(source.replace("switch", "OFF")) == """
    def f():
        # above
        # before else
        # old way
        b(1,
          2)
        # about c
        c
    """
}

expect rewritten("if ON:\n\ta = '''\n\tb\n'''\n\tif c:\n\t\td") == "a = '''\n\tb\n'''\nif c:\n\td"
expect rewritten("if ON: a; b  # why\nelse: c") == "a; b  # why"
expect rewritten("if OFF:\r\n  a\r\nelse:  # b\r\n  b\r\nc\r") == "# b\r\nb\r\nc\r"
expect rewritten("a\nwhile OFF: b\nelse: c") == "a\nc"
expect rewritten("while ON: b") == "while True: b"
expect rewritten("try:\n  a = ON\nexcept E:\n  a = False") == "a = True"
expect is_left_alone("if True: a\nelse: b\nwhile 0: c\nif d: pass\ntry: e = 1\nexcept E: pass")

test "an f-string is only text, even in a Python that splits it into tokens" {
  string = each("f'\{a})'", "f'\{a}]'", "f'''\{a\n  =}'''")
  expect rewritten("if ON:\n  x = {string}") == "x = {string}"
}

test "a chain of elifs loses just the clauses that can't run" {
  expect rewritten("if OFF: a\n# two\nelif b: c\nelse: d") == "# two\nif b: c\nelse: d"
  expect rewritten("if a: b\nelif ON: c  # yes\nelif d: e\nelse: f") == "if a: b\nelse: c  # yes"
  expect rewritten("if a: b\n# no\nelif OFF: c\nelif d: e") == "if a: b\nelif d: e"
  expect rewritten("if a: b\nelif OFF: c\n# rest\nelse: e") == "if a: b\n# rest\nelse: e"
  expect rewritten("if a: b\nelif OFF: c\nelif OFF: d\ne") == "if a: b\ne"
}

test "a call in a settled condition still runs, just when it did" {
  expect rewritten("if a() == 1 and OFF: b\nelse: c") == "a()\nc"
  expect rewritten("if a and b() or ON: c") == "a and b()\nc"
  expect rewritten("if a() and OFF:  # why\n  b") == "# why\na()"
  expect rewritten("if OFF and a(): b\nc") == "c"
  expect rewritten("while a() and OFF: b") == "a()"
  expect rewritten("while a() or ON: b") == "while a() or True: b"
  expect rewritten("if a:\n  b\nelif c() and OFF:\n  d\nelif e:\n  f")
    == "if a:\n  b\nelse:\n  c()\n  if e:\n    f"

  expect rewritten("if a: b\nelif is_enabled('on', c()): d") == "if a: b\nelse:\n    c()\n    d"
}

test "a clause that's left empty goes too" {
  expect rewritten("if a:\n  if OFF: b\nc") == "c"
  expect rewritten("if a():  # why\n  if OFF: b\nc") == "# why\na()\nc"
  expect rewritten("if a: b\nelif c:\n  if OFF: d\nelse:\n  if OFF: e") == "if a: b"
  expect rewritten("try: a\nexcept E: b\nfinally:\n  if OFF: c") == "try: a\nexcept E: b"
  expect rewritten("for a in b:\n  if OFF: c\nelse:\n  if OFF: d") == "for a in b:\n  pass"
}

test "the case that a switch always takes is lifted" {
  opening = "match is_enabled('layout'):\n  case None | 1: a\n"
  expect rewritten("{opening}  # new\n  case ('list' | 'grid'):\n    b\n    # end\n  case _: c\nd")
    == "# new\nb\n# end\nd"

  expect rewritten("{opening}  case 'grid' if OFF: b\n  case _: c") == "c"
  expect rewritten("{opening}    # old\n# new\n  case 'grid': b") == "# new\nb"
  expect rewritten("match ON:\n\n  # why\n\n  case True: b") == "# why\nb"
  expect rewritten("{opening}d") == "d"
  expect rewritten("match ON:\n  case 1: a\n  case True: b") == "a"

  undecided = each("case name: b", "case Layout.GRID: b", "case 'grid' if c: b", "case str(): b")
  expect rewritten("{opening}  {undecided}") == "match \"grid\":\n  case None | 1: a\n  {undecided}"
}

// Strings that would become docstrings

test "the pass goes above the string's comments, and needs no decision" {
  source =
    "def f():  # one\n          # two\n  if OFF: a\n\n  # far\n\n# margin\n  # near\n  'text'"
  expect rewritten(source)
    == "def f():  # one\n          # two\n\n  # far\n\n  pass\n# margin\n  # near\n  'text'"
  expect decisions(with_checks(source)).is_empty()
}

test "it goes below the comments at the top of a file" {
  expect rewritten("#!/bin/python\nif OFF: a\n# about\n'text'")
    == "#!/bin/python\npass\n# about\n'text'"
  expect rewritten("if ON:  # why\r\n  'text'\r") == "pass\r\n# why\r\n'text'\r"
}

expect rewritten("class A:  # one\n          # two\n  if ON: 'text'")
  == "class A:  # one\n          # two\n  pass\n  'text'"

expect rewritten("if ON: '\\ud800'") == "pass\n'\\ud800'"
expect rewritten("class A: assert ON; 'text'") == "class A: pass; 'text'"
expect rewritten("if ON: 'text'\nif is_enabled('on', a()): b") == "pass\n'text'\na()\nb"

// Code that can no longer be reached

test "what follows a lifted return goes, with its comments" {
  expect rewritten("""
    def f():
        if ON:
            return new()

        # The old way

        # First
        a = old()
        return a
    """)
    == "def f():\n    return new()"
}

test "a comment that runs on below a statement stays when the next statement goes" {
  expect rewritten("def f():\n  if ON:\n    return a  # one\n              # two\n  return b")
    == "def f():\n  return a  # one\n            # two"

  expect rewritten("if ON:\n  a\n  # after a\nif OFF: b") == "a\n# after a"
  expect rewritten("if ON:\n  a\n  # after a\ndef _b(): c\nif OFF: _b()") == "a\n# after a"
}

test "a comment that's half indented stays with the statement below it" {
  expect rewritten("if ON:\n    if OFF:\n        a\n  # about b\n    b") == "# about b\nb"
}

expect rewritten("for a in b:\n  if ON: continue\n  c") == "for a in b:\n  continue"
expect rewritten("if a: raise E\nelif ON: raise F\nb") == "if a: raise E\nelse: raise F"
expect rewritten("try:\n  if ON: raise E\nexcept E: a\nb") == "try:\n  raise E\nexcept E: a\nb"
expect rewritten("with a:\n  if ON: raise E\nb") == "with a:\n  raise E\nb"

test "code that was already unreachable stays" {
  expect rewritten("def f():\n  if ON:\n    return 1\n    a\n  return 2\n  if ON: b")
    == "def f():\n  return 1\n  a\n  b"
}

// Dead code that still means something

test "a dead branch stays, and is reported, if the rest would mean something else without it" {
  source = each(
    "def f():\n  if OFF: yield 1",
    "def f():\n  return 1 if not OFF else (yield)",
    "async def f(): return (await a if OFF else 1 for a in b)",
    "async def f(): return ([await c for c in a] if OFF else 1 for a in b)",
    "async def f(): return (a for a in b if not OFF or [c async for c in a])",
    "def f():\n  if OFF:\n    global a\n  a = 1",
    "def f():\n  if OFF: a = 1\n  return a",
    "def f():\n  if OFF: a = 1\n  def g():\n    nonlocal a",
    "def f(a):\n  class A:\n    if OFF: a = 1\n    b = a",
  )

  expect rewritten(source) == source.replace("not OFF", "True").replace("OFF", "False")
  expect decisions(with_checks(source)).size == 1
}

test "so does a check that's all that makes a generator expression asynchronous" {
  source = "async def f(): return (a for a in b if await fetch_flag('on'))"
  expect is_left_alone(source)
  expect decisions(source) == ["1: this check of on can't be replaced safely"]
}

test "a statement that has to stay keeps its comments" {
  expect rewritten(
    "def f():\n  if not is_enabled('off', a()): return\n  # why\n  if is_enabled('on', b()) and c: yield"
  ) == "def f():\n  a()\n  return\n  # why\n  b()\n  if c: yield"
}

test "it goes if the rest doesn't need it" {
  expect rewritten("def f():\n  if OFF: yield 1\n  yield 2") == "def f():\n  yield 2"
  expect rewritten("def f():\n  if OFF: yield 1\n  if OFF: yield 2")
    == "def f():\n  if False: yield 2"
  expect rewritten("async def f(): return (await a if OFF else 1 async for a in b)")
    == "async def f(): return (1 async for a in b)"
  expect rewritten("def f():\n  if OFF: a = g()\n  b\n  if OFF: h(a)") == "def f():\n  b"
  expect rewritten("def f():\n  if OFF:\n    global a\n    a = 1\n  b") == "def f():\n  b"
}

// Variables that have lost their use

expect rewritten("def f():\n  a = ON\n  b = c.d\n  e = b + 1\n  if not a: g(e)\n  h")
  == "def f():\n  h"

expect rewritten("def f():\n  a = 1\n  if ON: a = 2\n  g(a)") == "def f():\n  a = 2\n  g(a)"
expect rewritten("_A = 1\nB = 2\ndef f():\n  if OFF: g(_A, B)\n  h") == "B = 2\ndef f():\n  h"

test "an assignment stays whole if its value has side effects, and is reported" {
  source = "def f():\n  a = load().total  # slow\n  b = c[0]\n  if OFF: g(a, b)"
  expect rewritten(source) == "def f():\n  a = load().total  # slow\n  b = c[0]"
  expect decisions(with_checks(source)) == [
    "2: this is kept only in case it has side effects",
    "3: this is kept only in case it has side effects",
  ]
}

test "only the calls stay of a value that the switches settle" {
  value = each(
    "ready() and OFF",
    "not (ready() or ON)",
    "ready() and OFF or None",
    "'a' if ready() and OFF else 'b'",
    "ready() and is_enabled('layout') == 'list'",
  )

  source = "def f():\n  a = {value}\n  if OFF: g(a)"
  expect rewritten(source) == "def f():\n  ready()"
  expect decisions(with_checks(source)) == ["2: this is kept only in case it has side effects"]
}

expect rewritten("_a = 1 if ready() and OFF else Lock()\nif OFF: g(_a)")
  == "_a = 1 if ready() and False else Lock()"

expect rewritten("_a = Lock() if OFF else b\nif OFF: g(_a)\nc") == "c"

test "a variable that was already unused stays" {
  expect rewritten("def f():\n  a = 1\n  b = a\n  c = ON\n  if OFF: g(a)")
    == "def f():\n  a = 1\n  b = a\n  c = True"

  expect rewritten("def f():\n  a = 1\n  if ON: a = 2\n  else: a = 3\n  g(a)")
    == "def f():\n  a = 1\n  a = 2\n  g(a)"
}

expect rewritten("def f():\n  a = ON\n  if a: g(locals())") == "def f():\n  a = True\n  g(locals())"

test "what can't be removed is reported" {
  expect decisions(with_checks("""
    import old, idle
    def legacy(): pass
    def f(a):
        if OFF:
            old.run(legacy, a)
    """))
    == [
      "1: old is no longer used here, but may be needed for another reason",
      "2: legacy is no longer used here, but may be needed for another reason",
      "3: a is no longer used here, but may be needed for another reason",
      "4: this block is now empty",
    ]

  expect decisions(with_checks("def f():\n  if ON: return\n  yield"))
    == ["3: this can't run now, but removing it would change the rest"]
}

expect decisions("f'\{[a for a in b]}'").is_empty()
