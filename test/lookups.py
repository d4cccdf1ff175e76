#!/usr/bin/env python3
"""Has one file get hold of a module, and look up its private names by data, in each way. Python has to see the
same before and after the patch, and the modules that nothing looks into have to be cleaned up."""
import itertools
import subprocess
import sys

from patching import all_files, expect_stable, listing, numbered, patched, write, write_list

# Each module has private names of its own, so that none seems to use another's.
SHOP = """\
_limitNAME = 5
_newNAME = ON
def _oldNAME(a=1): return 'old', OFF and a
def _answerNAME(): return ON
def pay():
    if OFF: print(_oldNAME(2), _limitNAME)
    return _newNAME and _answerNAME()
"""

CLEANED = "def pay():\n    return True\n"

# Each is what routes.py starts with, and what it then calls the module.
IMPORTS = [
    ("import appID.store.shop", "appID.store.shop"),
    ("import appID.store.shop as s", "s"),
    ("from appID.store import (\n    mail,\n    shop as s,\n)", "s"),
    ("from .store import shop", "shop"),
    ("from . import store; from .store import shop", "store.shop"),
    ("try:\n    import missing as s\nexcept ImportError:\n    from .store import shop as s", "s"),
    ("from .store import shop\nfirst = shop\n_, second = 1, first", "second"),
    ("from .store import shop", "(None or shop if name else None)"),
    ("from .store import shop\nfor each in [shop]: pass", "each"),
    ("from .api import renamed", "renamed"),
    ("from .api import *", "renamed"),
    ("from . import api", "api.assigned"),
    ("from .api import loaded", "loaded"),
    ("import importlib", "importlib.import_module(\"appID.store.shop\")"),
    ("import sys, appID.store.shop", "sys.modules[\"appID.store.shop\"]"),
]

LOOKUPS = [
    "getattr(MODULE, name)",
    "builtins.getattr(\n        MODULE,  # remark\n        f'{name}', None)",
    "getattr(MODULE, '%s' % name)",
    "getattr(MODULE, '{}'.format(name))",
    "getattr(MODULE, ''.join(name))",
    "getattr(MODULE, *[name])",
    "f'{getattr(MODULE, name) is None}'",
    "hasattr(MODULE, name)",
    "setattr(MODULE, name, lambda: False)",
    "vars(MODULE)[name]",
    "MODULE.__dict__.get(name)",
    "MODULE.__getattribute__(name)",
    "object.__getattribute__(MODULE, name)",
    "operator.attrgetter(name)(MODULE)",
    "operator.methodcaller(name if 'old' in name else 'pay')(MODULE)",
    "dict(inspect.getmembers(MODULE))[name]",
    "functools.reduce(getattr, name.split('.'), MODULE)",
]

DRIVER = """
import builtins, importlib, sys
builtins.is_enabled = lambda name: name == 'on'
for app in sys.argv[1:]:
    seen = []
    for name in '_limit', '_new', '_old', '_answer':
        try:
            found = importlib.import_module(app + '.routes').find(name + app.removeprefix('app'))
            seen += [found() if callable(found) else found, repr(sys.modules[app + '.store.shop'].pay())[:5]]
        except Exception as error:
            seen.append(type(error))
    print(seen)
"""


def program(start, module, lookup):
    code = lookup.replace("MODULE", module)
    return {
        "appID/routes.py": f"import builtins, functools, inspect, operator\n{start}\ndef find(name):\n    return {code}\n",
        "appID/api.py": "from .store import shop as renamed\nassigned = renamed\n"
                        "import importlib\nloaded = importlib.import_module('appID.store.shop')\n",
        "appID/store/shop.py": SHOP.replace("NAME", "ID"),
        "appID/store/mail.py": SHOP.replace("NAME", "MailID"),
        "appID/other/shop.py": SHOP.replace("NAME", "OtherID"),
    }


def runs(folder, programs):
    apps = [next(iter(files)).partition("/")[0] for files in programs]
    return subprocess.check_output([sys.executable, "-B", "-c", DRIVER, *apps], cwd=folder, text=True).splitlines()


programs = numbered(program(start, module, lookup) for (start, module), lookup in itertools.product(IMPORTS, LOOKUPS))
write_list()
write("old", all_files(programs))
texts, _ = patched("new", all_files(programs))

wrong = []
for files, expected, found in zip(programs, runs("old", programs), runs("new", programs), strict=True):
    assert "Error" not in expected, f"{listing(files)}\nfails before it's patched: {expected}"
    after = {path: texts[path] for path in files}
    if found != expected or any(text != CLEANED for text in list(after.values())[-2:]):
        wrong.append(f"{listing(after)}\n{expected}\n{found}")
if wrong:
    sys.exit(f"{wrong[0]}\n{len(wrong)} of {len(programs)} programs differ")
expect_stable("new")
