import ./examples { is_left_alone, retired, rewritten, run_beside, with_checks }

fn folded(expression: Str) -> Text { retired("a = {expression}").trim_prefix("a = ") }

test "a comparison with a switch is folded" {
  expect folded(
    each(
      "is_enabled('layout') == 'grid'",
      "is_enabled('layout') in ('list', 'grid')",
      "'z' not in is_enabled('layout')",
      "is_enabled('retries') <= -3",
      "is_enabled('off') is False",
      "not (is_enabled('on') != 1)",
    )
  ) == "True"
}

test "it's folded where errors are caught too, as it can't fail" {
  expect retired("try:\n if is_enabled('layout') == 'grid': a()\nexcept E: b")
    == "try:\n a()\nexcept E: b"
}

test "a comparison that might go either way, or fail, is kept" {
  rest = each("in ('list', other)", "< 3", "== other", "== 'grid' == other")
  expect folded("is_enabled('layout') {rest}") == "\"grid\" {rest}"
}

expect is_left_alone("a = 1 == 1, not True")

test "a comment inside what's folded moves above its statement" {
  expect retired("if a:\n  b = c(is_enabled(\n    'on',  # since May\n  ))")
    == "if a:\n  # since May\n  b = c(True)"
}

// Variables

// Returns the last line of a function with this body.
fn last_line(body: Str) -> Text { rewritten("def f(a):\n{body}").lines().last() else "" }

test "a value is followed through local variables" {
  expect last_line(
    each(
      " x = ON\n y = x\n return 1 if y else 2",
      " x = False\n if ON: x = True\n return 1 if x else 2",
      " x = 'new' if ON else 'old'\n return 1 if x == 'new' else 2",
      " x = g() and OFF\n return 2 if x else 1",
      " if a: x = ON\n else: x = 5\n return 1 if x else 2",
    )
  ) == " return 1"
}

expect last_line(" x = ON\n return g(x), lambda: x") == " return g(True), lambda: True"
expect last_line(" x = ON\n return f'\{x}'") == " return f'\{x}'"
expect last_line(" if ON: is_wide = True\n show(is_wide)") == " show(is_wide)"

test "a variable that might have another value isn't followed" {
  expect last_line(
    each(
      " x = ON\n if a: x = False\n return 1 if x else 2",
      " if a: x = ON\n return 1 if x else 2",
      " x = ON\n x &= a\n return 1 if x else 2",
      " global x\n x = ON\n return 1 if x else 2",
      " x = ON\n def g(): nonlocal x; x = 0\n g()\n return 1 if x else 2",
    )
  ) == " return 1 if x else 2"
}

test "an except clause's name has the error, whatever it had before" {
  guarded = " try: g()\n except E as x:\n  if x: alert(x)"
  expect rewritten("def f():\n x = OFF\n{guarded}") == "def f():\n x = False\n{guarded}"
}

test "a variable that was always constant isn't followed" {
  expect last_line(" debug = False\n return 1 if debug or OFF else 2")
    == " return 1 if debug else 2"
}

test "a file's variable is followed only if it's private and no other file may use it" {
  source = with_checks("_x = ON\ng(_x)\n")
  expect run_beside(source, each("", "_x = 1")).text == "g(True)\n"
  expect run_beside(source, each("from shop import _x", "m._x = 0", "patch('m._x')")).text
    .ends_with("g(_x)\n")
  expect rewritten("x = ON\ng(x)") == "x = True\ng(x)"
  expect rewritten("_x = ON\nglobals().update(a)\ng(_x)").ends_with("g(_x)")
}

expect retired("KEY = 'on'\ng(is_enabled(KEY))") == "KEY = 'on'\ng(True)"
expect is_left_alone("KEY = 'on'\nKEY = 'other'\ng(is_enabled(KEY))")

test "a local variable may name the switch, in any kind of function" {
  header = each("def f():", "async def f():")
  expect retired("{header}\n key = 'on'\n g(is_enabled(key))") == "{header}\n g(True)"
}
