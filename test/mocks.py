#!/usr/bin/env python3
"""Has a file name a module in a string, and mock or use its names, in each way. Python has to see the same before
and after --whole. If that code is dead, or names another module, the module has to be cleaned up."""
import itertools

from starting import expect_same_starts

SHOP = """\
KEYID = 'on'
NEWID = ON
def use_newID(): return ON
def _use_newID(): return ON
def _oldID(): return 'old'
_limitID = 5
def entry():
    if is_enabled(KEYID) and NEWID and use_newID() and _use_newID(): return 'new'
    if OFF: return _oldID(), _limitID
"""

VIEWS = "from shopID import use_newID, _oldID\ndef entry(): return 'new' if use_newID() else OFF and _oldID()\n"

MOCKS = [
    "with mock.patch.multiple('MODULE', NAME=VALUE): log(load('MODULE').entry())",
    "with mock.patch.multiple(target='MODULE', **dict(NAME=VALUE)): log(load('MODULE').entry())",
    "load('MODULE').NAME = VALUE; log(load('MODULE').entry())",
]

FAKES = [
    ("shopID", "KEYID", "'live'"), ("shopID", "NEWID", "False"), ("shopID", "use_newID", "bool"),
    ("shopID", "_use_newID", "bool"), ("shopID", "_oldID", "bool"), ("viewsID", "use_newID", "bool"),
]

READS = ["log(bool(load('MODULE').NAME))", "held = load('MODULE'); log(bool(held.NAME))", "log(f\"{bool(load('MODULE').NAME)}\")"]
PRIVATE = [("shopID", "_oldID", ""), ("shopID", "_limitID", ""), ("shopID", "_use_newID", ""), ("viewsID", "_oldID", "")]


def is_anything(after, decisions):
    return True


def is_followed(after, decisions):
    return "is_enabled" not in after and " if " not in after


def is_cleaned(after, decisions):
    return is_followed(after, decisions) and not any(start in after for start in ("def _", "def use", "= 5", "'on'"))


def program(code, is_in_shop):
    code = f"from unittest import mock\nfrom pkgutil import resolve_name as load\n{code}\n"
    return {"testID.py": "" if is_in_shop else code, "shopID.py": SHOP + (code if is_in_shop else ""), "viewsID.py": VIEWS}


def cases():
    for way, (module, name, value) in [*itertools.product(MOCKS, FAKES), *itertools.product(READS, PRIVATE)]:
        use = way.replace("NAME", name).replace("VALUE", value)
        code, other = use.replace("MODULE", module), use.replace("MODULE", f"vendor.{module}_2")
        is_right = is_followed if way in READS else is_anything
        yield program(code, False), is_right
        yield program(f"def entry_test():\n    {code}", False), is_right
        yield program(f"def entry_test():\n    {code}", True), is_right
        yield program(f"def other():\n    {other}", False), is_cleaned
        for is_in_shop in False, True:
            yield program(f"if OFF:\n    {code}", is_in_shop), is_cleaned
            yield program(f"def goneID():\n    {code}\nif OFF: goneID()", is_in_shop), is_cleaned


expect_same_starts(list(cases()), ["--whole"])
