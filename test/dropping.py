#!/usr/bin/env python3
"""Puts each kind of expression that calls something, or whose error is caught, in each place that a rule
drops code from. Python has to see the same of it before and after the patch."""
import itertools
import textwrap

from patching import expect_same_logs

START = """
from contextlib import suppress
table, rows, user = {}, [], None
class Loud:
    def keys(self): return log('keys') or []
    def __iter__(self): return iter(self.keys())
    def __gt__(self, _): return log('operator')
    __rshift__ = __gt__
loud = Loud()
"""

ACTING = ["log(1)", "[*loud]", "f'{log(1)}'", "(lambda a=log(1): a)", "[a for a in loud]", "(log(1) is None)"]
FAILING = [
    "table['key']", "user.name", "(user + 1)", "(-user)", "(user < 1)", "{rows}", "{rows: 1}", "{**user}", "[*user]",
    "f'{user:d}'", "(1, [user.name])",
]

PLACES = [
    "if PART and OFF: log('dead')",
    "if user: pass\nelif PART or ON: log('live')",
    "while PART and OFF: log('dead')",
    "if PART:\n    if OFF: log('dead')",
    "log(1 if PART or ON else 2)",
    "assert PART or ON",
    "if is_enabled('on', PART): log('live')",
    "if is_enabled('on', user=PART): log('live')",
    "if is_enabled('on', **{'user': PART}): log('live')",
    "if [flags, PART][0].is_enabled('on'): log('live')",
    "log([log('first'), is_enabled('on', PART)])",
    "_valueID = PART\nif OFF: log(_valueID)",
    "_valueID: PART = 1\nif OFF: log(_valueID)",
    "def _helperID(a=PART): pass\nif OFF: _helperID()",
    "def _helperID() -> PART: pass\nif OFF: _helperID()",
    "def _helperID(a): log(OFF and a)\n_helperID(PART)",
    "def _helperID(a: PART): log(OFF and a)\n_helperID(1)",
    "def _helperID(a): return ON\nif _helperID(a=PART): log('live')",
]

WHOLE = [
    "ON and loud > 1",
    "loud >> 1 if ON else 0",
    "if {**loud} and OFF: pass",
    "def _helperID(**_): return ON\nif _helperID(**loud): pass",
    "with suppress(TypeError):\n    log(is_enabled('on', **user))",
]

CATCHERS = ["try:\n{}\nexcept {}:\n    log('caught')", "with suppress({1}):\n{0}"]


def placed(parts):
    return [place.replace("PART", part) for place, part in itertools.product(PLACES, parts)]


def caught(parts, error):
    return [catcher.format(textwrap.indent(f"{code}\nlog('end')", "    "), error) for code in placed(parts) for catcher in CATCHERS]


cases = placed(ACTING) + WHOLE + caught(FAILING, "Exception") + caught(["unicode"], "NameError")
expect_same_logs([{"shopID.py": f"{START}{case}\n"} for case in cases])
