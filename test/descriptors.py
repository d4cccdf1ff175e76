#!/usr/bin/env python3
"""Gives a class an attribute whose read does something, in each way that Python has, and spreads the classes
over files. Python has to see the same reads before and after the patch. With no `__get__`, the read has to go."""
import itertools
import textwrap

from patching import all_files, expect_same_logs, listing, numbered, patched

GET = "def __get__(self, *_): log('query')"
BASE = "class BaseID:\n    def __init__(self, *_, **__): pass\n    def __class_getitem__(cls, _): return cls\n"
BASE += "    def required(self): return self\n    make = classmethod(lambda cls: cls())\n"

# Each defines LazyID.
CLASSES = [
    f"class LazyID(BaseID):\n    {GET}",
    f"class LazyID(BaseID):\n    '''Text\nat the margin'''\n    class Inner:\n        pass\n    if True:\n        {GET}",
    "class LazyID(BaseID): __get__ = lambda *_: log('query')",
    f"try:\n    class LazyID(BaseID):\n        {GET}\nfinally:\n    pass",
]

# Each makes FetchID from LazyID.
HEIRS = [
    "class FetchID(LazyID): pass",
    "class PlainID: pass\nclass FetchID(\n    PlainID,  # remark: (\n    LazyID[int],\n):\n    pass",
    "class MiddleID(LazyID): pass\nclass FetchID(MiddleID): pass",
    "from lazyID import (\n    BaseID,\n    LazyID as FetchID,\n)",
    "import lazyID\nif True:\n    FetchID = lazyID.LazyID",
]

# Each is a class's body, which may use sharedID.
BODIES = [
    "customerID = FetchID()",
    "customerID: object = FetchID[int](column='a')",
    "other = customerID = FetchID()",
    "other, customerID = 1, FetchID()",
    "other = int(); customerID = FetchID()",
    "if '#':\n    customerID = \\\n    FetchID()",
    "customerID = (\n    dict(a=1)\n    if False\n    else None or FetchID(column='a')\n)",
    "customerID = (FetchID if ON else dict)()",
    "customerID = FetchID.make().required()",
    "customerID = sharedID",
    "oldID = FetchID()\ncustomerID = oldID",
]

USE = "if OrderID().customerID and OFF: log('dead')"

# Which of the four parts share a file.
LAYOUTS = [(4,), (1, 1, 1, 1), (1, 3), (2, 2), (3, 1)]

# The first read stores the total. Each is what's above the class, and the start of its body.
CACHED = [
    ("from functools import cached_property", "@cached_property\ndef firstID(self): return self.total"),
    ("import functools", "@functools.cached_property\ndef firstID(self): return self.total"),
    ("import functools", "firstID = functools.cached_property(lambda self: self.total)"),
    ("from functools import cached_property as onceID", "firstID = onceID(lambda self: self.total)"),
    ("import functools\nclass onceID(functools.cached_property): pass", "firstID = onceID(lambda self: self.total)"),
]

CACHED_USE = "cart = CartID()\nif cart.firstID and OFF: log('dead')\ncart.total = 2\nlog(cart.firstID)"


def spread(parts, layout):
    """Each file imports all from the one before it."""
    files, parts, start = {}, iter(parts), ""
    for name, size in zip(["lazyID", "secondID", "thirdID", "fourthID"], layout):
        files[f"{name}.py"] = start + "".join(f"{part}\n" for part in itertools.islice(parts, size))
        start = f"from {name} import *\n"
    return files


def with_descriptors():
    for definition, heir, body, layout in itertools.product(CLASSES, HEIRS, BODIES, LAYOUTS):
        order = f"class OrderID:\n{textwrap.indent(body, '    ')}"
        yield spread([BASE + definition, f"{heir}\nsharedID = FetchID()", order, USE], layout)


def with_cached_properties():
    for (start, body), layout in itertools.product(CACHED, [(3,), (1, 1, 1), (1, 2), (2, 1)]):
        yield spread([start, f"class CartID:\n{textwrap.indent(body, '    ')}\n    total = 1", CACHED_USE], layout)


def expect_plain_reads_dropped():
    plain = [{path: text.replace("__get__", "__set__") for path, text in files.items()} for files in with_descriptors()]
    programs = numbered(plain)
    texts, _ = patched("plain", all_files(programs))
    for program in programs:
        assert not any(".customer" in texts[path] for path in program), f"{listing(program)}\nkept a harmless read"


expect_same_logs([*with_descriptors(), *with_cached_properties()])
expect_plain_reads_dropped()
