#!/usr/bin/env python3
"""Gives a check's constant a second switch in each way, and has Python run it before and after the patch. The check
has to stay and be reported if that switch may have another value. Otherwise, or if that code is dead, it has to go."""
import itertools
import textwrap

from starting import expect_same_starts

# NEWID is listed as True. Each is keys.py, which gives that name a VALUE, and how the check then spells it.
NAMESAKES = [
    ("NEWID = VALUE", "NEWID"),
    ("\ufeffNEWID: str = VALUE", "NEWID"),
    ("_, NEWID = 'other', VALUE", "NEWID"),
    ("NEWID, *_ = [VALUE]", "NEWID"),
    ("log(NEWID := VALUE)", "NEWID"),
    ("NEWID = 'on'\nif log: NEWID = VALUE", "NEWID"),
    ("NEWID = 'on' if log == 'staging' else VALUE", "NEWID"),
    ("NEWID = str(VALUE)", "NEWID"),
    ("def load():\n    global NEWID\n    NEWID = VALUE\nload()", "NEWID"),
    ("FIRSTID = VALUE\nNEWID = FIRSTID", "NEWID"),
    ("firstID = [VALUE]\nNEWID = firstID[0]", "NEWID"),
    ("from baseID import BASEID as NEWID", "NEWID"),
    ("import baseID\nNEWID = baseID.Flag.MEMBERID.value", "NEWID"),
    ("class Flags:\n    NEWID = VALUE", "Flags.NEWID"),
    ("class Flags:\n    NEWID = 'on'\nFlags.NEWID = VALUE", "Flags.NEWID"),
    ("class Flags: pass\nsetattr(Flags, 'NEWID', VALUE)", "Flags.NEWID"),
    ("import types\nFlags = types.SimpleNamespace(NEWID=VALUE)", "Flags.NEWID"),
]

# None of these gives a listed switch, though it has no other whole string.
COMPUTED = [
    "NEWID = 'on' * 2", "NEWID = 'on'.upper()", "NEWID = f'on{2}'", "NEWID = f'{2}'", "NEWID = 'on'\nNEWID += str(2)",
    "FIRSTID = 'on'\nNEWID = FIRSTID + str(2)", "from os import O_RDWR as NEWID",
]

BASE = "import enum\nBASEID = VALUE\nclass Flag(enum.Enum):\n    MEMBERID = VALUE\n"


def is_reported(after, decisions):
    return "'old'" in after and "this may check" in decisions


def is_retired(after, decisions):
    return "is_enabled" not in after


def is_either(after, decisions):
    return is_reported(after, decisions) or is_retired(after, decisions)


def check(key):
    return f"def entry(): return 'new' if is_enabled({key}) else 'old'\n"


def with_value(files, value):
    return {path: text.replace("VALUE", value) for path, text in files.items()}


def beside_and_apart(keys, spelling):
    yield {"keysID.py": f"{keys}\n{check(spelling)}", "baseID.py": BASE}
    yield {"viewsID.py": f"import keysID\n{check(f'keysID.{spelling}')}", "keysID.py": f"{keys}\n", "baseID.py": BASE}


def dead(code):
    return "if OFF:\n" + textwrap.indent(code.lstrip("\ufeff"), "    ") + "\n"


def namesakes():
    for (keys, spelling), (value, is_right) in itertools.product(NAMESAKES, [("'v2'", is_reported), ("'off'", is_either), ("'on'", is_retired)]):
        yield from ((with_value(files, value), is_right) for files in beside_and_apart(keys, spelling))
    for keys in COMPUTED:
        yield from ((with_value(files, "1"), is_reported) for files in beside_and_apart(keys, "NEWID"))
    for keys, _ in NAMESAKES:
        views = f"class Own:\n    NEWID = 'on'\n{check('Own().NEWID')}"
        yield with_value({"viewsID.py": views, "keysID.py": dead(keys), "baseID.py": BASE}, "'v2'"), is_retired
        yield with_value({"viewsID.py": views + dead(keys), "baseID.py": BASE}, "'v2'"), is_retired


for options in [], ["--whole"]:
    expect_same_starts(list(namesakes()), options, "NEWID = True\n")
