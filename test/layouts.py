#!/usr/bin/env python3
"""Respells each line of some programs, in each way that Python allows. Python has to see the same of them
before and after the patch."""
import itertools

from patching import expect_same_logs, is_valid

PROGRAMS = [
    "if ON:\n    log('é')\nelse:\n    log(2)\nlog(3)",
    "OFF and log(1)\nif log('é'):\n    log(2)\nif ON:\n    log(3)",
    "def idle():\n    log(1)\n    if ON:\n        log(2)\n        log(3)\nlog(4)",
    "for _ in 'ab':\n    log(1)\n    if is_enabled('off', log(2)):\n        log(3)\n    log(4)",
    "if not log(1):\n    log(2)\nelif log(3) and OFF:\n    log(4)\nelse:\n    log(5)",
    "def f():\n    new = ON\n    if new:\n        return log(1)\n    log(2)\nf()",
]

# The first {} is a line's indentation, and the second is its code. Only the second list may get a file skipped.
HANDLED = [
    "\f\n{0}{1}", "\f# remark\n{0}{1}", "{0}{1}\f", "{0}{1};", "{0}{1}\r", "{0}{1}  # \\", "{0}{1} \\\n\n",
    "{0}{1}  # coding: utf8",
]
REFUSED = [
    "\f{0}{1}", "  \f{0}{1}", "{0}\\\n{1}", "{0}\\\r\n {1}", "\\\n{0}{1}",
    "{0}{1}  # decoding: fast", "{0}{1}  # coding=latin-1", "{0}# coding: ascii\n{0}{1}", "{0}# coding: latin-1\n{0}{1}",
]


def respelled(spellings):
    for program, spelling in itertools.product(PROGRAMS, spellings):
        lines = program.split("\n")
        for at, line in enumerate(lines):
            code = line.lstrip()
            text = "\n".join([*lines[:at], spelling.format(line.removesuffix(code), code), *lines[at + 1:], ""])
            if is_valid(text):
                yield {"shopID.py": text}


expect_same_logs(respelled(HANDLED))
expect_same_logs(respelled(REFUSED), folder="refused", exit_code=1)
