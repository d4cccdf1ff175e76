#!/usr/bin/env python3
"""Runs the built program on a million lines, a few hundred switches, and some files of extreme shapes."""
from pathlib import Path

from patching import patched

SWITCHES = 300
ORDINARY = "".join(f"def view_{n}(request):\n    items = load(request, {n})\n    return render(items)\n\n\n" for n in range(40))


def check(n):
    return f"flags.is_enabled('switch_{n % SWITCHES}')"


def model(name, value):
    return f"class Model:\n    @property\n    def {name}(self):\n        return {value}\n"


def lines(template, count):
    return "".join(template(n) for n in range(count))


# Each file's text before and after. Every switch is off.
files = {f"plain_{n}.py": (ORDINARY + model(f"size_{n}", "load()"),) * 2 for n in range(5000)}
for n in range(30):
    files[f"view_{n}.py"] = (
        f"{ORDINARY}def _old_{n}():\n    pass\n\n\ndef page():\n    old = {check(n)}\n    if old:\n        return _old_{n}()\n    return new()\n",
        f"{ORDINARY}def page():\n    return new()\n",
    )
files["long_function.py"] = (
    "def f():\n" + lines(lambda n: f"    old = {check(n)}\n    if old:\n        a({n})\n    b({n})\n", 1500),
    "def f():\n" + lines(lambda n: f"    b({n})\n", 1500),
)
files["long_chain.py"] = ("if a:\n    b\n" + lines(lambda n: f"elif {check(n)}:\n    c\n", 300), "if a:\n    b\n")
files["long_condition.py"] = (
    "if " + lines(lambda n: f"{check(n)} or a({n}) or ", 500) + "b:\n    c\n",
    "if " + lines(lambda n: f"a({n}) or ", 500) + "b:\n    c\n",
)
files["deep.py"] = (lines(lambda n: f"{' ' * n}if not {check(n)}:\n", 90) + " " * 90 + "a\n", "a\n")
files["helper_chain.py"] = (
    lines(lambda n: f"def _h{n}():\n    return _h{n + 1}()\n", 200) + f"def _h200():\n    return {check(0)}\nshow(_h0())\n",
    "show(False)\n",
)
for n in range(1000):
    files[f"link_{n}.py"] = (model(f"link_{n}", f"self.link_{n + 1}" if n < 999 else "self.size_7"),) * 2
files["property_chain.py"] = (f"if a.link_0 and {check(0)}:\n    b\n", "a.link_0\n")
for n in range(1000):
    files[f"field_{n}.py"] = (f"class Field{n}(Field{n + 1}):\n    pass\n" if n < 999 else "class Field999:\n    __get__ = query\n",) * 2
    files[f"table_{n}.py"] = (f"import view_0\n{ORDINARY}class Table:\n    column_{n} = Field0()\n    get = getattr(row, name)\n",) * 2
files["descriptor_chain.py"] = (f"if a.column_0 and {check(0)}:\n    b\n", "a.column_0\n")
files["routes.py"] = ("import view_1\n" + lines(lambda n: f"getattr(view_1, name_{n})\n", 3000),) * 2
files["view_1.py"] = (files["view_1.py"][0], f"{ORDINARY}def _old_1():\n    pass\n\n\ndef page():\n    return new()\n")
files["keys.py"] = (lines(lambda n: f"KEY_{n} = 'switch_{n}'\n", 10 * SWITCHES),) * 2
files["key_checks.py"] = (lines(lambda n: f"is_enabled(keys.KEY_{n})\n", 10 * SWITCHES),) * 2
for n in range(1000):
    files[f"alias_{n}.py"] = (f"ALIAS_{n} = {f'ALIAS_{n + 1}' if n < 999 else 'KEY_0'}\n",) * 2
files["alias_checks.py"] = (lines(lambda n: f"is_enabled(ALIAS_{n})\n", 1000),) * 2
files["namesakes.py"] = (lines(lambda n: f"SWITCH_{n} = ALIAS_0\n", SWITCHES),) * 2
files["namesake_checks.py"] = (lines(lambda n: f"if is_enabled(namesakes.SWITCH_{n}):\n    a\n", SWITCHES), "")
for n in range(1000):
    files[f"ring_{n}.py"] = (f"from ring_{n + 1} import *\n" if n < 999 else "try: import ring_reader\nexcept AttributeError: pass\n",) * 2
ring = "OWN = 'switch_0'\nfrom ring_0 import *\nimport ring_0\n_old = ring_0.LIMIT\n"
files["ring_reader.py"] = (f"{ring}if is_enabled(OWN):\n    _old\n", ring)

Path("list").write_text(lines(lambda n: f"switch_{n} = False\nSWITCH_{n} = False\n", SWITCHES))
texts, decisions = patched("app", {name: before for name, (before, _) in files.items()})
assert sum("this may check" in line for found in decisions.values() for line in found) == SWITCHES + 1000
for name, (_, after) in files.items():
    assert texts[name] == after, name
