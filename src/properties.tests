import ./examples { run_beside }

// Says whether the patch keeps a read of `token`, when another file has this text.
fn is_read_kept(other: Str, own: Str = "") -> Bool {
  text = run_beside("{own}if a.token and is_enabled('off'): f()\n", other).text
  expect text == own or text == "{own}a.token\n"
  text != own
}

const busy = "class A:\n @property\n def token(self): return load()\n"

test "a busy property is found however its file is written" {
  expect is_read_kept(
    each(
      "\u{feff}{busy}",
      busy.replace("\n", "\r\n"),
      busy.replace(" @property", " @classmethod\n @property"),
      busy.replace(" def", " # def old(self):\n def\t"),
      "class B:\n @property\n def token(self): return 1\n{busy}",
      "class A:\n @property\n def token(self): return self.f\n @staticmethod\n def f(): load()",
    )
  )
}

test "a property in a file that can't be parsed is taken to make a call" {
  expect is_read_kept(busy.replace("load()", "1 1"))
  expect is_read_kept(busy.replace("\n", "\r"))
}

test "other attributes are still dropped" {
  expect not is_read_kept(
    each(
      busy.replace("load()", "self.label"),
      busy.replace("load()", "self.token"),
      busy.replace("token", "tokens"),
      busy.replace("@property", each("", "@staticmethod", "@classmethod")),
      "'''\n{busy}'''",
      "@cached\ndef token(): return load()",
      "token token",
    )
  )
}

test "a chain of properties may go back and forth between files" {
  own = "class B:\n @property\n def token(self): return a.b\n @property\n def c(self): return END\n"
  other = "class A:\n @property\n def b(self): return a.c\n"
  expect is_read_kept(other, own.replace("END", "load()"))
  expect not is_read_kept(other, own.replace("END", "a.token"))
}
