import ./samples

// Says whether the first name that shop/views.py imports can go.
fn can_go(statement: Str, others: Str) -> Bool {
  var code = Folder(
    samples.project_of("--- shop/views.py\n{statement}\n{others}"),
    samples.switches(),
    "app",
  )
  names = code.parsed(0).imports[0].references.map(at => Use { file: 0, at })
  can_drop(edit code, names[..1], names[1..])
}

const neighbors = """
  --- client.py
  connect()
  --- plugins/__init__.py
  __all__ = ['mail']
  --- plugins/mail.py
  register()
  --- row.py
  class Row:
    @property
    def size(self): load()
  """

test "a module that only defines things is quiet" {
  legacy = each(
    "'A docstring.'\nimport json\nfrom vendor.flags import *\nimport plugins, legacy",
    "async def pay(cart: List[int] = (), *rest): charge()",
    "A = B = \{'a': [os.sep, 1 + 2]}\nC: List[int]\nD = lambda: load()",
    "class A:\n  B = 1\n  def __init__(self): load()\n  class C: pass",
    "from enum import Enum as E\nclass A(E): ...\nclass B(str, A): C = 'c'",
  )

  expect can_go("import legacy", "--- legacy.py\n{legacy}\n{neighbors}")
}

test "any other isn't" {
  legacy = each(
    "import client",
    "class A: import client",
    "from plugins import *",
    "A = load()",
    "A = row.size",
    "A = table['a']",
    "os.sep = '/'",
    "@route\ndef pay(): pass",
    "def pay(when=now()): pass",
    "class A(Model): pass",
    "class A(metaclass=Registered): pass",
    "class A: B = Field()",
    "from orm import Enum\nclass A(Enum): pass",
    "import enum\nclass A(enum.Enum):\n  B = 1\n  def __init__(self, _): log()",
    "if a: B = 1",
    "print 'old'",
  )

  expect not can_go("import legacy", "--- legacy.py\n{legacy}\n{neighbors}")
}

test "the packages on the way count, unless they're the importer's own" {
  others =
    ["shop", "other"].map(name => "--- {name}/__init__.py\nsetup()\n--- {name}/names.py").join("\n")
  expect can_go(each("import shop.names", "from .names import KEY", "from . import names"), others)
  expect not can_go(
    each("import other.names", "from other import names", "from .compiled import a"),
    others,
  )
}

test "if other names stay, only a submodule counts" {
  expect can_go("from client import old, new", neighbors)
  expect not can_go("from plugins import mail, new", neighbors)
}
