#!/usr/bin/env python3
"""Puts an object in a variable in each way, and has each rule take away the last read of it. Python has to
destroy the object at the same moment before and after the patch."""
import itertools
import textwrap

from patching import expect_same_logs

START = """
class Lock:
    def __del__(self): log('released')
def make(*_): return Lock()
def _makeID(): return Lock()
user = None
"""

VALUES = [
    "Lock()", "[Lock()]", "{'a': (1, Lock())}", "[Lock() for _ in 'a']", "[*[Lock()]]", "[Lock()][0]", "Lock().__del__",
    "_makeID()", "make(OFF)", "user or Lock()", "ON and Lock()", "OFF or Lock()", "Lock() if ON else None",
    "OFF if user else Lock()", "(lambda lock=Lock(): 1)",
]

BINDINGS = ["_lockID = VALUE", "_lockID: object = VALUE", "if not user: _lockID = VALUE", "_lockID = VALUE; log('taken')"]

LAST_READS = [
    "if OFF: log(_lockID)",
    "log(1 if ON else _lockID)",
    "is_enabled('on', _lockID)",
    "_copyID = _lockID\nOFF and log(_copyID)",
    "def _oldID(): log(_lockID)\nif OFF: _oldID()",
    "def _workID(lock): log(OFF and lock)\n_workID(_lockID)",
]

SCOPES = [lambda body: body, lambda body: f"def f():\n{textwrap.indent(body, '    ')}\nf()"]

expect_same_logs(
    {"shopID.py": START + scope(f"{binding.replace('VALUE', value)}\n{read}\nlog('work')") + "\nlog('end')\n"}
    for value, binding, read, scope in itertools.product(VALUES, BINDINGS, LAST_READS, SCOPES)
)
