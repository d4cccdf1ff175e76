#!/usr/bin/env python3
"""Runs --whole on a million lines, with a module that many files use, settings that a library reads, and long chains of each kind."""
from pathlib import Path

from patching import patched

DEPTH = 200
ORDINARY = "".join(f"def view_{n}(request):\n    items = load(request, {n})\n    return render(items)\n\n\n" for n in range(40))


def lines(template, count):
    return "".join(template(n) for n in range(count))


# Each file's text before and after. Every switch is off.
files = {f"plain_{n}.py": (f"import json\n{ORDINARY}",) * 2 for n in range(5000)}
files["names.py"] = (lines(lambda n: f"KEY_{n} = 'switch_{n}'\n", 300), "")
files["gates.py"] = ("import names\n" + lines(lambda n: f"def gate_{n}(user):\n    return is_enabled(names.KEY_{n}, user)\n", 300), "")
for n in range(600):
    files[f"page_{n}.py"] = (
        f"import json\nfrom gates import gate_{n % 300} as is_old\ndef page():\n    if is_old(user):\n        return json.dumps(1)\n    return 2\n",
        "def page():\n    return 2\n",
    )
for n in range(DEPTH):
    files[f"alias_{n}.py"] = (f"from alias_{n + 1} import PASSED\n", "")
    files[f"wrap_{n}.py"] = (f"import wrap_{n + 1}\ndef wrapped():\n    return wrap_{n + 1}.wrapped()\n", "")
    files[f"old_{n}.py"] = (f"import old_{n + 1}\ndef charge():\n    old_{n + 1}.charge()\n", "")
files[f"alias_{DEPTH}.py"] = ("PASSED = 'switch_0'\n", "")
files[f"wrap_{DEPTH}.py"] = (
    "from alias_0 import PASSED\ndef wrapped():\n    return link_0()\n"
    + lines(lambda n: f"def link_{n}():\n    return link_{n + 1}()\n", DEPTH)
    + f"def link_{DEPTH}():\n    return is_enabled(PASSED)\n",
    "",
)
files[f"old_{DEPTH}.py"] = ("RATE_0 = 1\n" + lines(lambda n: f"RATE_{n + 1} = RATE_{n} + 1\n", DEPTH) + f"def charge():\n    send(RATE_{DEPTH})\n", "")
files["limits.py"] = (lines(lambda n: f"LIMIT_{n} = {n}\n", 300), lines(lambda n: f"LIMIT_{n} = {n}\n", 150))
files[f"site_{DEPTH}.py"] = (lines(lambda n: f"option_{n} = {n}\n", 300),) * 2
for n in range(DEPTH):
    files[f"site_{n}.py"] = (f"from site_{n + 1} import *\n",) * 2
for n in range(300):
    live = f"import vendor\nvendor.load('site_0', vendor.settings.LIMIT_{n % 150})\n"
    files[f"job_{n}.py"] = (f"import limits, site_{DEPTH}\n{live}if is_enabled('switch_0'):\n    log(limits.LIMIT_{n}, site_{DEPTH}.option_{n})\n", live)
files["main.py"] = ("import old_0, wrap_0\nif wrap_0.wrapped():\n    old_0.charge()\nstart()\n", "start()\n")

Path("list").write_text(lines(lambda n: f"switch_{n} = False\n", 300))
texts, _ = patched("app", {name: before for name, (before, _) in files.items()}, options=["--whole"])
for name, (_, after) in files.items():
    assert texts[name] == after, name

# With --only, each chain stays, and is still followed to its end.
covered = {"main.py", *(f"page_{n}.py" for n in range(0, 600, 2))}
texts, _ = patched("app", {name: before for name, (before, _) in files.items()}, options=["--whole", *(f"--only={name}" for name in covered)])
for name, (before, after) in files.items():
    assert texts[name] == (after if name in covered else before), name
