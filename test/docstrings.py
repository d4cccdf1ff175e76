#!/usr/bin/env python3
"""Has each rule bring each kind of string to the top of a file, a class or a function. Python has to find the same
docstrings before and after the patch, and a `pass` has to be there just where it keeps one from being new."""
import ast
import itertools
import sys
import textwrap

from patching import all_files, expect_stable, numbered, patched, write_list

STRINGS = ["'text'", "''", "R'''te\nxt'''", "('te'\n 'xt')", "u'\\ud800'", "b'text'", "Rb'text'", "f'text'", "'text'.title", "..."]

BODIES = [
    "if ON:\n    STRING",
    "if ON: STRING; work()",
    "if OFF: work()\nelse:\n    # remark\n    STRING",
    "if ON:\n    if ON:\n        STRING",
    "while OFF: work()\nelse: STRING",
    "match ON:\n    case True: STRING",
    "if OFF: work()\n\n# remark\nSTRING\nSTRING",
    "assert ON; OFF and work(); STRING",
    "_newID = ON\nSTRING\nif _newID: work()",
    "def _oldID(): pass\nSTRING\nif OFF: _oldID()",
    "if user:\n    if OFF: work()\nSTRING",
    "if work() or ON: STRING",
    "'docstring'\nif ON: STRING",
    "STRING\nif OFF: work()",
    "ON and STRING",
    "is_enabled('layout')\nSTRING",
    "'a' if ON else 'b'\nwork()",
]

OWNERS = ["{}", "def f():\n{}", "async def f():\n{}", "class A:\n{}", "if user:\n{}", "if ON:\n    def f():\n{}"]


def programs():
    for owner, body, string in itertools.product(OWNERS, BODIES, STRINGS):
        yield owner.format(textwrap.indent(body, "    " * owner.count("\n"))).replace("STRING", string)
        if owner != "{}" and ";" in body and ":" not in body:
            yield owner.replace("\n{}", " {}").format(body).replace("STRING", string)


def docstrings(tree):
    owners = (node for node in ast.walk(tree) if isinstance(node, (ast.Module, ast.ClassDef, ast.FunctionDef, ast.AsyncFunctionDef)))
    found = {getattr(node, "name", ""): ast.get_docstring(node) for node in owners}
    return {name: text for name, text in found.items() if text is not None}


def has_needless_pass(text):
    for at, _ in enumerate(ast.walk(ast.parse(text))):
        tree = ast.parse(text)
        body = getattr(list(ast.walk(tree))[at], "body", None)
        if isinstance(body, list) and len(body) > 1 and isinstance(body[0], ast.Pass):
            del body[0]
            if docstrings(tree) == docstrings(ast.parse(text)):
                return True


write_list("layout = 'grid'\n")
before = all_files(numbered({"shopID.py": f"{text}\n"} for text in programs()))
after, _ = patched("app", before)
wrong = [path for path, text in after.items() if docstrings(ast.parse(text)) != docstrings(ast.parse(before[path])) or has_needless_pass(text)]
if wrong:
    sys.exit(f"{before[wrong[0]]}\n--- became ---\n{after[wrong[0]]}\n{len(wrong)} of {len(before)} programs differ")
expect_stable("app")
