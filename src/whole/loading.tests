import ./samples

// Says whether the first name that shop/views.py imports can go.
fn can_go(statement: Str, others: Str) -> Bool {
  var code =
    Folder(samples.project_of("--- shop/views.py\n{statement}\n{others}"), samples.switches())
  names = code.parsed(0).imports[0].map(at => Use { file: 0, at })
  var outlook = Outlook(Set.of(code.holders(names[0])))
  outlook.can_drop(edit code, names[..1], names[1..])
}

const neighbors = """
  --- client.py
  connect()
  --- plugins/__init__.py
  __all__ = ['mail']
  --- plugins/mail.py
  register()
  --- row.py
  class Row:
    @property
    def size(self): load()
  """

test "a module that only defines things is quiet" {
  legacy = each(
    "'A docstring.'\nimport json\nfrom vendor.flags import *\nimport plugins, legacy",
    "async def pay(cart: List[int] = (), *rest): charge()",
    "A = B = \{'a': [os.sep, 1 + 2]}\nC: List[int]\nD = lambda: load()",
    "class A:\n  B = 1\n  def __init__(self): load()\n  class C: pass",
    "from enum import Enum as E\nclass A(E): ...\nclass B(str, A): C = 'c'",
  )

  expect can_go("import legacy", "--- legacy.py\n{legacy}\n{neighbors}")
}

test "any other isn't" {
  legacy = each(
    "import client",
    "class A: import client",
    "from plugins import *",
    "A = load()",
    "A = row.size",
    "A = table['a']",
    "os.sep = '/'",
    "@route\ndef pay(): pass",
    "def pay(when=now()): pass",
    "class A(Model): pass",
    "class A(metaclass=Registered): pass",
    "class A: B = Field()",
    "from orm import Enum\nclass A(Enum): pass",
    "import enum\nclass A(enum.Enum):\n  B = 1\n  def __init__(self, _): log()",
    "if a: B = 1",
    "print 'old'",
  )

  expect not can_go("import legacy", "--- legacy.py\n{legacy}\n{neighbors}")
}

test "the packages on the way count, unless they're the importer's own" {
  others =
    ["shop", "other"].map(name => "--- {name}/__init__.py\nsetup()\n--- {name}/names.py").join("\n")
  expect can_go(each("import shop.names", "from .names import KEY", "from . import names"), others)
  expect not can_go(
    each("import other.names", "from other import names", "from .compiled import a"),
    others,
  )
}

test "if other names stay, only a submodule counts" {
  expect can_go("from client import old, new", neighbors)
  expect not can_go("from plugins import mail, new", neighbors)
}

test "a cycle of quiet modules is only noticed if it matters which loads first" {
  (second, goes) = each(
    ("import first\ndef f(): first.A", true),
    ("from first import A", false),
    ("from first import *", false),
    ("import first\nB = first.A", false),
  )

  expect can_go("import first", "--- first.py\nA = 1\nimport second\n--- second.py\n{second}")
    == goes
}

test "so is a module that takes a copy of a variable that changes" {
  others = "--- legacy.py\nfrom limits import MOST\n--- limits.py\nMOST = 1"
  change =
    each("def lift():\n  global MOST\n  MOST = 2", "--- main.py\nimport limits\nlimits.MOST = 2")
  expect can_go("import legacy", others) and not can_go("import legacy", "{others}\n{change}")
}

test "a submodule stays loaded for a file that reads it without importing it" {
  (start, goes) = each(
    ("import store", false),
    ("import store\ndef other(): import store.mail", false),
    ("import store.mail", true),
    ("import store, legacy", true),
  )

  others = "--- store/mail.py\n--- legacy.py\nimport store.mail\n--- page.py\n{start}\ndef f(): store.mail.send()"
  expect can_go(each("import store.mail", "import legacy"), others) == goes
}

test "a wrapper isn't followed where it may be read before it's set" {
  views = "--- views.py\nimport gates\ntry: show(gates.IS_NEW)\nexcept AttributeError: show(None)"
  expect not samples.changed("--- gates.py\nimport views\nIS_NEW = ON\n{views}").contains("show")
  expect samples.changed("--- gates.py\nIS_NEW = ON\nimport views\n{views}").contains("show(True)")
}

test "nor where a module reads it from itself too soon" {
  gates = "import gates\ntry: show(gates.IS_NEW)\nexcept AttributeError: pass\nIS_NEW = ON"
  expect samples.changed("--- gates.py\n{gates}").contains("show(gates.IS_NEW)")
}

test "an import stays if it may come too early, and another file catches its error" {
  views = "--- views.py\nfrom names import live, old\nif OFF: old\nlive"
  (start, rest) =
    each(("try: import views\nexcept ImportError: pass", ", old"), ("import views", ""))
  expect samples.changed("{views}\n--- names.py\nlive = 1\n{start}\nold = 2\nshow(old)")
    == "--- views.py\nfrom names import live{rest}\nlive"
}

test "a module stays loaded for a file that looks for it by data" {
  (code, goes) = each(
    ("sys.modules['store.mail']", false),
    ("getattr(store, name)", false),
    ("sys.modules['store.other']", true),
    ("import_module('store.mail')", true),
  )

  expect can_go("import store.mail", "--- store/mail.py\n--- page.py\nimport store, sys\n{code}")
    == goes
}

test "a variable that stays for such a read is reported as one with a call is" {
  name = each("OLD", "_old")
  names = "--- names.py\ntry: import views\nexcept AttributeError: pass\nLIMIT = 1"
  expect samples.decisions(
    "{names}\n--- views.py\nimport names\n{name} = names.LIMIT\nif OFF: {name}"
  ) == ["views.py:2: this is kept only in case it has side effects"]
}
