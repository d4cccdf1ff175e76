#!/usr/bin/env python3
"""Has a module read from another that's still loading, in each place that a rule drops code from, while some file
catches the error. Python has to see the same before and after the patch. With no cycle or no catch, the read has to go."""
import itertools
import re

from starting import expect_same_starts

# Each is the start of names.py, which then sets LIMITID, and middle.py.
CATCHES = [
    ("try: import shopID.views\nexcept AttributeError: log('early')", ""),
    ("try:\n    from . import (middle as m,)\nexcept (KeyError, Exception): log('early')", "import os, shopID.views as v"),
    ("from .middle import *", "import contextlib\nwith contextlib.suppress(AttributeError): from . import views"),
    ("import importlib\ntry: importlib.import_module('shopID.views')\nexcept: log('early')", ""),
    ("def load(): from . import views\ntry: load()\nexcept AttributeError: log('early')", ""),
    ("from .middle import load\nload()", "def load():\n    try: from . import views\n    except AttributeError: log('early')"),
]

NO_CATCHES = [
    ("from . import views", ""),
    ("try: from . import views\nexcept KeyError: pass", ""),
    ("try: import os\nexcept AttributeError: pass\nelse: from . import views", ""),
    ("", "try: from . import views\nexcept AttributeError: pass"),
    ("def later(): from . import views", "try: from . import views\nexcept AttributeError: pass"),
]

# Each is the start of views.py, and its read.
READS = [
    ("from . import names", "names.LIMITID"),
    ("import shopID.names as n\nsame = n", "(same.LIMITID.real + 1)"),
    ("import shopID.names", "shopID.names.LIMITID"),
    ("import shopID.names", "shopID.names"),
]

PLACES = [
    "_oldID = READ\ndef entry(): return OFF and _oldID",
    "oldID = READ\nif OFF: oldID",
    "if READ and OFF: log('dead')",
    "class Page:\n    if READ or ON: wide = True",
    "if is_enabled('on', READ): log('live')",
    "while is_enabled('off', READ): log('dead')",
    "def _oldID(most=READ): pass\nif OFF: _oldID()",
    "def _showID(most): log(OFF and most)\n_showID(READ)",
]


def is_kept(after, decisions):
    return re.search("kept only in case|can't be replaced|no longer used", decisions)


def is_dropped(after, decisions):
    return "LIMIT" not in after.partition("views.py")[2]


def is_retired(after, decisions):
    return "is_enabled" not in after


def program(names, middle, views):
    return {"shopID/names.py": f"{names}\n", "shopID/middle.py": f"{middle}\n", "shopID/views.py": f"{views}\nlog('loaded')\n"}


def cases(is_whole):
    limit = "LIMITID = 1"
    for (start, read), place in itertools.product(READS, PLACES):
        views = f"{start}\n{place.replace('READ', read)}"
        for names, middle in CATCHES:
            yield program(f"{names}\n{limit}", middle, views), is_kept
        yield program(f"if OFF:\n    try: from . import views\n    except: pass\n{limit}", "", views), is_retired

        # `shop.names` fails until names.py has loaded, and only --whole removes a public variable.
        if "shopID" not in read and (is_whole or not place.startswith("old")):
            for names, middle in NO_CATCHES:
                yield program(f"{limit}\n{names}", middle, views), is_dropped
    for names, middle in CATCHES:
        yield program(f"{names}\n{limit}", middle, "from . import names\ndef entry():\n    if names.LIMITID and OFF: pass"), is_dropped
        views = f"import shopID\n{PLACES[0].replace('READ', 'shopID.LIMITID')}"
        yield {"shopID/__init__.py": f"{names}\n{limit}\n"} | program("", middle, views), is_kept


expect_same_starts(list(cases(False)))
expect_same_starts(list(cases(True)), ["--whole"])
