#!/usr/bin/env python3
"""Gives a check's constant a second switch in each way, and has Python run it before and after the patch. The check
has to stay and be reported if that switch may have another value. Otherwise, or if that code is dead, it has to go."""
import itertools
import textwrap

from starting import expect_same_starts

# NEWID is listed as True. Each is keys.py, which gives that name a VALUE, and how the check then spells it.
NAMESAKES = [
    ("NEWID = VALUE", "NEWID"),
    ("\ufeffNEWID: str = VALUE", "NEWID"),
    ("_, NEWID = 'other', VALUE", "NEWID"),
    ("NEWID, *_ = [VALUE]", "NEWID"),
    ("log(NEWID := VALUE)", "NEWID"),
    ("NEWID = 'on'\nif log: NEWID = VALUE", "NEWID"),
    ("NEWID = 'on' if log == 'staging' else VALUE", "NEWID"),
    ("NEWID = str(VALUE)", "NEWID"),
    ("def load():\n    global NEWID\n    NEWID = VALUE\nload()", "NEWID"),
    ("FIRSTID = VALUE\nNEWID = FIRSTID", "NEWID"),
    ("firstID = [VALUE]\nNEWID = firstID[0]", "NEWID"),
    ("from baseID import BASEID as NEWID", "NEWID"),
    ("import baseID\nNEWID = baseID.Flag.MEMBERID.value", "NEWID"),
    ("class Flags:\n    NEWID = VALUE", "Flags.NEWID"),
    ("class Flags:\n    NEWID = 'on'\nFlags.NEWID = VALUE", "Flags.NEWID"),
    ("class Flags: pass\nsetattr(Flags, 'NEWID', VALUE)", "Flags.NEWID"),
    ("import enum\nFlags = enum.Enum('Flags', {'NEWID': VALUE, 'B': 'b'}, type=str)", "Flags.NEWID"),
    ("import enum\nFlags = enum.StrEnum('Flags', [('NEWID', VALUE), ('B', 'b')])", "Flags.NEWID"),
    ("class Flags:\n    @property\n    def NEWID(self): return VALUE", "Flags().NEWID"),
    ("import types\nFlags = types.SimpleNamespace(NEWID=VALUE)", "Flags.NEWID"),
]

# None of these gives a listed switch, though it has no other whole string.
COMPUTED = [
    "NEWID = 'on' * 2", "NEWID = 'on'.upper()", "NEWID = f'on{2}'", "NEWID = f'{2}'", "NEWID = 'on'\nNEWID += str(2)",
    "FIRSTID = 'on'\nNEWID = FIRSTID + str(2)", "from os import O_RDWR as NEWID",
]

# shop.py sets KEYID to 'on'. Each is what it does next, and local.py, which may set it again.
STARS = [
    ("from localID import *", "KEYID = VALUE"),
    ("try:\n    from localID import *\nexcept ImportError: pass", "if log: KEYID = VALUE"),
    ("from localID import *", "KEYID = VALUE\n__all__ = ['KEYID']"),
    ("from localID import *", "KEYID = VALUE\n__all__ = [name for name in dir() if name.isupper()]"),
    ("from middleID import *", "from shopID import *\nKEYID = VALUE"),
]

# Each is a file that sets it from outside.
SETTERS = [
    "import shopID\nshopID.KEYID = VALUE",
    "import shopID as s\ndef entry(): _, s.KEYID = 1, VALUE",
    "from middleID import held\nheld.KEYID: str = VALUE",
    "import importlib\nimportlib.import_module('shopID').KEYID = VALUE",
    "import shopID\nsetattr(shopID, 'KEYID', VALUE)",
    "import shopID\nfrom unittest import mock\nmock.patch.object(shopID, 'KEYID', VALUE).start()",
    "from unittest import mock\nmock.patch('shopID.KEYID', VALUE).start()",
]

# None of these sets it. Each is the start of shop.py, and local.py.
HARMLESS = [
    ("from localID import *\nfrom os import *\nKEYID = 'on'", "KEYID = 'v2'"),
    ("KEYID = 'on'\nfrom localID import *", "class A: KEYID = 'v2'\nA.KEYID = 'v3'"),
    ("KEYID = 'on'\nfrom localID import *", "KEYID = 'v2'\n__all__ = []"),
    ("KEYID = 'on'\nfrom localID import *", "from shopID import *"),
    ("KEYID = 'on'\nfrom localID import *", "KEYID = 'on'"),
    ("KEYID = 'on'\nimport localID\nlocalID.KEYID = 'v3'", "import shopID\nKEYID = 'v2'"),
]

# These may.
UNSURE = [
    ("KEYID = 'on'\nfrom os import *", ""),
    ("KEYID = 'on'\nfrom localID import *", "from os import *"),
    ("KEYID = 'on'\ntry: from vendor.localID import *\nexcept ImportError: pass", ""),
    ("KEYID = 'on'\ntry: from .absent import *\nexcept ImportError: pass", ""),
    ("from localID import *\nif not log: KEYID = 'on'", "KEYID = 'v2'"),
]

BASE = "import enum\nBASEID = VALUE\nclass Flag(enum.Enum):\n    MEMBERID = VALUE\n"


def is_reported(after, decisions):
    return "'old'" in after and "this may check" in decisions


def is_retired(after, decisions):
    return "is_enabled" not in after


def is_either(after, decisions):
    return is_reported(after, decisions) or is_retired(after, decisions)


def check(key):
    return f"def entry(): return 'new' if is_enabled({key}) else 'old'\n"


def with_value(files, value):
    return {path: text.replace("VALUE", value) for path, text in files.items()}


def beside_and_apart(keys, spelling):
    yield {"keysID.py": f"{keys}\n{check(spelling)}", "baseID.py": BASE}
    yield {"viewsID.py": f"import keysID\n{check(f'keysID.{spelling}')}", "keysID.py": f"{keys}\n", "baseID.py": BASE}


def dead(code):
    return "if OFF:\n" + textwrap.indent(code.lstrip("\ufeff"), "    ") + "\n"


def namesakes():
    for (keys, spelling), (value, is_right) in itertools.product(NAMESAKES, [("'v2'", is_reported), ("'off'", is_either), ("'on'", is_retired)]):
        yield from ((with_value(files, value), is_right) for files in beside_and_apart(keys, spelling))
    for keys in COMPUTED:
        yield from ((with_value(files, "1"), is_reported) for files in beside_and_apart(keys, "NEWID"))
    for keys, _ in NAMESAKES:
        views = f"class Own:\n    NEWID = 'on'\n{check('Own().NEWID')}"
        yield with_value({"viewsID.py": views, "keysID.py": dead(keys), "baseID.py": BASE}, "'v2'"), is_retired
        yield with_value({"viewsID.py": views + dead(keys), "baseID.py": BASE}, "'v2'"), is_retired


def set_again():
    def program(start, local="", setter=""):
        middle = "from localID import *\nimport shopID as held\n"
        return {"betaID.py": f"{setter}\n", "shopID.py": f"{start}\n{check('KEYID')}", "localID.py": f"{local}\n", "middleID.py": middle}

    owns = ["KEYID = 'on'\n", "KEYID = 'on' if ON else 'off'\n", "if OFF: KEYID = 'off'\nelse: KEYID = 'on'\n"]
    for own, (star, local) in itertools.product(owns, STARS):
        yield program(own + star, local), is_reported
        yield program(own + dead(star), local), is_retired
        yield program(own + star, dead(local)), is_retired
    for start, setter in itertools.product(owns + [f"from localID import *\n{own}" for own in owns], SETTERS):
        yield program(start, "KEYID = 'v1'", setter), is_reported
        yield program(start, "KEYID = 'v1'", dead(setter)), is_retired
    yield from ((program(start, local), is_retired) for start, local in HARMLESS)
    yield from ((program(start, local), is_reported) for start, local in UNSURE)


for options in [], ["--whole"]:
    expect_same_starts(list(namesakes()), options, "NEWID = True\n")
    expect_same_starts([(with_value(files, "'v2'"), is_right) for files, is_right in set_again()], options)
