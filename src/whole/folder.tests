import ./samples

fn folder_of(listing: Str) -> Folder { Folder(samples.project_of(listing), samples.switches()) }

// Returns where the key of the first file's check is sure to be defined.
fn origin_of_key(listing: Str) -> Text? {
  var folder = folder_of(listing)
  at = try folder.parsed(0).references.find_where(reference => reference.usage is :key)
  some(:defined(name) | :enum_member(name)) =
    folder.trace(Use { file: 0, at }).meaning() else return none
  "{folder.project.files[name.file].name}: {name.local.name}"
}

const shop = """
  --- shop/__init__.py
  from .names import KEY as PASSED
  from . import names
  from .pay import pay
  --- shop/pay.py
  from .names import KEY as pay
  --- shop/names.py
  import enum
  KEY = _KEY = 'on'
  class Base(str, enum.Enum): pass
  class Flag(Base): NEW = KEY
  class Plain: NEW = KEY
  --- api.py
  from shop.names import *
  from loop import *
  import shop.names as held
  --- loop.py
  from api import *
  --- live.py
  __all__ = ['OTHER']
  KEY = OTHER = 'live'
  --- second.py
  KEY = 'off'
  """

test "a name is followed through each kind of import and alias" {
  code = each(
    "import shop.pay, shop.names\nis_enabled(shop.names.KEY)",
    "import shop.names as n\nis_enabled(n.KEY)",
    "from app.shop import names\nis_enabled(names.KEY)",
    "from . import PASSED as NEW\nis_enabled(NEW)",
    "from shop import pay\nis_enabled(pay)",
    "from vendor import *\nfrom loop import *\nfrom live import *\nis_enabled(KEY)",
    "import api\nsame = api.held\nNEW = same.KEY\nis_enabled(NEW)",
    "from live import KEY\ndef f():\n  from api import KEY\n  is_enabled(KEY)",
    "from api import Flag\nNEW = Flag.NEW\nis_enabled(NEW.value)",
    "from api import Plain\nis_enabled(Plain.NEW)",
  )

  expect origin_of_key("--- shop/views.py\n{code}\n{shop}") == "shop/names.py: KEY"
}

test "a name that may mean anything else is uncertain" {
  code = each(
    "try: from api import KEY\nexcept ImportError: from live import KEY\nis_enabled(KEY)",
    "if a: from api import KEY\nis_enabled(KEY)",
    "if a: from api import *\nis_enabled(KEY)",
    "from api import KEY\nfrom vendor import *\nis_enabled(KEY)",
    "from api import *\nfrom second import *\nis_enabled(KEY)",
    "from api import *\nis_enabled(_KEY)",
    "from names import KEY\nis_enabled(KEY)",
    "from api import Plain\nis_enabled(Plain.NEW.value)",
    "A = B\nB = A\nis_enabled(A)",
  )

  expect origin_of_key("--- shop/views.py\n{code}\n{shop}") is none
}

const gates = """
  --- shop/gates.py
  import json
  def use_new(): return ON
  --- api.py
  from shop.gates import *
  from shop import gates as held
  """

fn is_shielded_by(code: Str, name: Str = "use_new") -> Bool {
  var folder = folder_of("{gates}\n--- other.py\n{code}")
  folder.is_shielded(top_level(0, name))
}

test "a name is shielded if any file may set it or look it up, however it gets the module" {
  (start, module) = each(
    ("import shop.gates", "shop.gates"),
    ("from api import held", "held"),
    ("import api\nsame = api", "same"),
    ("import sys", "sys.modules['shop.gates']"),
    ("found = import_module('shop.' + name)", "found"),
  )

  code = each(
    "MODULE.use_new = fake",
    "del MODULE.use_new",
    "getattr(MODULE, 'use_' + which)",
    "vars(MODULE)",
    "register(MODULE)",
    "class A: backend = MODULE",
    "MODULE.other(eval(text))",
  )

  expect is_shielded_by("{start}\n{code.replace("MODULE", module)}")
  expect not is_shielded_by("{start}\n{module}.other = getattr({module}, 'old_' + which)")
}

test "a name is shielded by a string, or by a file that can't be parsed" {
  expect is_shielded_by(
    each(
      "patch('shop.gates.use_new')",
      "patch('shop.gates.use_' + which)",
      "log(f'\{a}: use_new failed')",
      "'>>> use_new()'",
      "print use_new",
      "from api import *\nglobals()[name]",
    )
  )

  expect not is_shielded_by(
    each(
      "'Calls use_new.'",
      "is_enabled('use_new')",
      "patch('api.old_' + which)",
      "print gates",
      "eval(gates)",
    )
  )
}

test "an unknown object's attribute only shields a name if its module may be that object" {
  code = "def f(backend): backend.use_new()"
  expect not is_shielded_by(code)

  way = each(
    "f(import_module(a))",
    "import shop\nf(getattr(shop, a))",
    "import api\nf(getattr(api, 'held'))",
    "print gates",
  )
  expect is_shielded_by("{code}\n--- third.py\n{way}")
}

test "an imported name is only shielded by what may be about its own module" {
  (code, is_shielded) = each(
    ("patch('shop.gates.json.dumps')", true),
    ("patch.object(gates, 'json')", true),
    ("print gates.json", true),
    ("render('json')", false),
    ("import api\nopen('config.json')", false),
    ("print json", false),
  )

  expect is_shielded_by(code, "json") == is_shielded
}

test "a function was used if an entry point, or any code outside the functions, led to it" {
  (code, was_used) = each(
    ("legacy.charge()", true),
    ("def _pay(): legacy.charge()\ndef main(): main(_pay)", true),
    ("def _pay(): legacy.charge()\nunused = [_pay]", true),
    ("def _pay(): legacy.charge()\nrun('_pay')", true),
    ("@route\ndef _pay(): legacy.charge()", true),
    ("def _pay(): legacy.charge()", false),
    ("def pay(): retry()\ndef retry(): pay(legacy.charge)", false),
    ("from twin import charge\nfrom legacy import *\ncharge()", false),
    ("order.charge()", false),
  )

  charge = "def charge(): charge()"
  var folder =
    folder_of("--- legacy.py\n{charge}\n--- twin.py\n{charge}\n--- views.py\nimport legacy\n{code}")
  expect folder.was_used(top_level(0, "charge")) == was_used
}

test "a name has lost a use once a reference to it has gone" {
  var folder = folder_of("--- views.py\nimport a\na.first\na.second\n--- a.py\nfirst = second = 1")
  tree = Tree.parse("import a\na.first\n")
  folder.update(0, tree, Draft(tree.source))
  expect folder.dropped_by(0) == Set.of([top_level(0, "a"), top_level(1, "second")])
  expect folder.uses(top_level(1, "second")).is_empty() and folder.was_used(top_level(1, "second"))
}
