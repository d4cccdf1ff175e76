import ./examples { run_beside }

// Says whether the patch keeps a read of `token`, when another file has this text.
fn is_read_kept(other: Str, own: Str = "") -> Bool {
  text = run_beside("{own}if a.token and is_enabled('off'): f()\n", other).text
  expect text == own or text == "{own}a.token\n"
  text != own
}

const busy = "class A:\n @property\n def token(self): return load()\n"

test "a busy property is found however its file is written" {
  expect is_read_kept(
    each(
      "\u{feff}{busy}",
      busy.replace("\n", "\r\n"),
      busy.replace(" @property", " @classmethod\n @property"),
      busy.replace(" def", " # def old(self):\n def\t"),
      "class B:\n @property\n def token(self): return 1\n{busy}",
      "class A:\n @property\n def token(self): return self.f\n @staticmethod\n def f(): load()",
    )
  )
}

test "a property counts however it's defined, in the same file or another" {
  definition = each(
    "class A:\n try:\n  @property\n  def token(self): return BODY\n except E: pass\n",
    "class A:\n @property\n async def token(self): return BODY\n",
    "class A:\n token = key = property(lambda self: BODY)\n",
    "def get(self): return BODY\nclass A:\n token = property(get, print)\n",
  )

  (body, is_busy) = each(("load()", true), ("self.label", false))
  source = definition.replace("BODY", body)
  expect is_read_kept(source) == is_busy and is_read_kept("", source) == is_busy
}

test "a property is busy if it assigns an outer variable, or its getter is out of sight" {
  source = each(
    "def f(n):\n class A:\n  @property\n  def token(self):\n   nonlocal n\n   n += 1\n",
    "class A:\n token = property({each("imported", "Base.get", "attrgetter('b')")})\n",
  )

  expect is_read_kept(source) and is_read_kept("", source)
}

test "a property is busy if it raises, even with no call" {
  source = busy.replace("return load()", each("raise Denied", "assert self.user"))
  expect is_read_kept(source) and is_read_kept("", source)
}

test "a property is busy if its getter is wrapped, or it's a busy one under another name" {
  source = each(
    "class A:\n @property\n @audited\n def token(self): return 1\n",
    "{busy.replace("token", "key")} token = key\n",
    "class A: pass\nA.token = property(load)\n",
  )

  expect is_read_kept(source) and is_read_kept("", source)
}

test "a cached property is busy whatever it does" {
  source = each(
    "class A:\n token = key = cached_property(lambda self: BODY)\n",
    "class A:\n @functools.cached_property\n def token(self): return BODY\n",
  ).replace("BODY", each("load()", "self.label"))

  expect is_read_kept(source) and is_read_kept("", source)
}

const lazy = "class Lazy:\n def __get__(self, row, kind): pass\nclass Plain: pass\n"

test "a descriptor counts just where a class's body sets a name to one" {
  (source, is_busy) = each(
    ("class A:\n token = Lazy()\n", true),
    ("class A:\n key, token = Plain(), Lazy()\n", true),
    ("class A:\n key, token = Lazy(), Plain()\n", false),
    ("class A:\n token = Lazy\n", false),
    ("class A:\n token: Lazy\n", false),
    ("class A:\n token = Plain(Lazy())\n", false),
    ("class A:\n token = [Lazy()]\n", false),
    ("class A:\n token = library.Field()\n", false),
    ("class B(List[Lazy]): pass\nclass A:\n token = B()\n", false),
    ("class A:\n def f(self): token = self.token = Lazy()\n", false),
    ("token = Lazy()\n", false),
  )

  expect is_read_kept("{lazy}{source}") == is_busy
  expect is_read_kept(lazy, source) == is_busy
  expect is_read_kept(source, lazy) == is_busy
}

expect is_read_kept("{lazy.replace("def", "async def")}class A:\n token = Lazy().required()\n")

test "a descriptor's class counts in a file that can't be parsed" {
  expect is_read_kept("{lazy}1 1", "class A:\n token = Lazy()\n")
  expect not is_read_kept("{lazy}1 1", "class A:\n token = Plain()\n")
}

test "a property in a file that can't be parsed is taken to make a call" {
  expect is_read_kept(busy.replace("load()", "1 1"))
  expect is_read_kept(busy.replace("\n", "\r"))
}

test "other attributes are still dropped" {
  expect not is_read_kept(
    each(
      busy.replace("load()", "self.label"),
      busy.replace("load()", "self.token"),
      busy.replace("return load()", "\n  for _ in self.rows: break"),
      busy.replace("token", "tokens"),
      busy.replace("@property", each("", "@staticmethod", "@classmethod")),
      "'''\n{busy}'''",
      "@cached\ndef token(): return load()",
      "@dataclass\n{busy.replace("@property", "@staticmethod")}",
      "token token",
    )
  )
}

test "a chain of properties may go back and forth between files" {
  own = "class B:\n @property\n def token(self): return a.b\n @property\n def c(self): return END\n"
  other = "class A:\n @property\n def b(self): return a.c\n"
  expect is_read_kept(other, own.replace("END", "load()"))
  expect not is_read_kept(other, own.replace("END", "a.token"))
}

test "an index makes a property busy just if reading the property runs it" {
  (getter, is_busy) = each(
    ("(self): return self.rows[0]", true),
    ("(self): return self.rows[1:]", true),
    ("(self):\n  row: Row = self.rows[0]", true),
    ("(self: A[int]) -> Dict[str, List[int]]: return self.rows", false),
    ("(self, first=rows[0]): return first", false),
    ("(self):\n  rows: Dict[str, List[int]] = self.rows", false),
  )

  source = "class A:\n @property\n def token{getter}\n"
  expect is_read_kept(source) == is_busy and is_read_kept("", source) == is_busy
}

expect is_read_kept("class A:\n token = property(lambda self: self.rows[0])\n")
