#!/usr/bin/env python3
"""Nests functions and classes in every way, with live or dead bindings of one name in each. The name has
to mean the same variable before and after the patch."""
import itertools
import sys
import textwrap

from patching import expect_same_logs, is_valid

SCOPES = ["def f():\n{}\nf()", "class A:\n{}"]
if sys.version_info >= (3, 12):
    SCOPES += ["def f[_nameID]():\n{}\nf()", "class A[_nameID]:\n{}"]

BINDINGS = [
    "pass", "_nameID = ON", "_nameID = DEPTH", "if OFF: _nameID = DEPTH", "if OFF: import _nameID",
    "if OFF: global _nameID", "if OFF: nonlocal _nameID", "global _nameID; _nameID = OFF",
]

READ = "try: log(str(_nameID))\nexcept Exception: log('unbound')"


def nested(depth):
    """Yields each body that has this many scopes inside it."""
    inner = [scope.format(textwrap.indent(body, "    ")) for scope in SCOPES for body in nested(depth - 1)] if depth else [READ]
    for binding, rest in itertools.product(BINDINGS, inner):
        yield f"{binding.replace('DEPTH', str(depth + 2))}\n{rest}"


def is_allowed(text):
    """The language forbids a nonlocal type parameter, though the compiler misses some in a class."""
    return is_valid(text) and not ("\nclass A[" in text and "nonlocal" in text)


expect_same_logs({"shopID.py": f"{text}\n"} for text in nested(2) if is_allowed(text))
