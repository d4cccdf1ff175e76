#!/usr/bin/env python3
"""Generates classes whose properties read one another, and code that reads those beside a switch. Each
program is written twice: in one file, and with its classes moved to others. Python itself runs both,
before and after the patch. Usage: properties.py [PROGRAMS [SEED]]"""
import collections
import functools
import random
import re
import sys

from patching import all_files, expect_stable, patched, write_list

CLASSES = 4

# NAME is the property, and BODY is what it does.
DEFINITIONS = [
    "@property\ndef NAME(self):\n    BODY",
    "@functools.cached_property\ndef NAME(self):\n    BODY",
    "@lazy\n# remark\n\ndef  NAME(\n    self,\n):\n    BODY",
    "if True:\n    @property\n    def NAME(self): BODY",
    "def get_NAME(self):\n    BODY\nNAME = property(get_NAME)",
    "def get_NAME(self):\n    BODY\nNAME = (\n    property (doc='text', fget=get_NAME)\n)",
    "@property\n@audited\ndef NAME(self):\n    BODY",
    "@audited_property\ndef NAME(self):\n    BODY",
    "def get_NAME(self):\n    BODY\nNAME = audited_property(get_NAME)",
    "@audited\ndef get_NAME(self):\n    BODY\nNAME = property(get_NAME)",
    "@property\ndef new_NAME(self):\n    BODY\nold_NAME = new_NAME\nNAME: int = old_NAME  # remark",
    "def get_NAME(self):\n    BODY\nBase.NAME = property(get_NAME)",
]

# READ is a read of any of the program's properties.
BODIES = [
    "return 1",
    "return state.count",
    "return READ",
    "return READ",
    "return READ and OFF",
    "return log('NAME')",
    "state.count += 1; return 1",
    "state.seen['NAME'] = 1",
    "return state.seen['NAME']",
    "entry = state.seen['NAME']; return 1",
    "return state.count or f'{state.seen[0]}'",
    "return {}['NAME']",
    "raise KeyError",
    "assert state.count",
    "return ON",
    "return log('NAME') if OFF else 1",
]

USES = [
    "if READ and OFF:\n    log('dead')",
    "if READ or ON:\n    log('live')",
    "if not [READ, f'{READ}'] or READ == 1 and OFF:\n    pass",
    "if is_enabled('off', READ):\n    log('dead')",
    "value = READ\nif OFF:\n    log(value)",
    "assert READ or ON",
    "def helper(value):\n    return OFF and value\nlog(helper(READ))",
    "def helper():\n    return READ and OFF\nif helper():\n    log('dead')",
    "def helper(value=READ):\n    pass\nif OFF:\n    helper()",
    "while is_enabled('off', READ):\n    log('dead')",
    "log([log('first'), is_enabled('on', user=READ)])",
]


def indented(text):
    return "".join(f"    {line}\n" for line in text.split("\n"))


def program(seed):
    """Returns the classes, and last the function that uses them. No other program has these names."""
    choose = random.Random(seed).choice

    def fill(text):
        text = re.sub("READ", lambda _: "c{0}.p{1}_{0}".format(choose(range(CLASSES)), seed), text)
        return text.replace("OFF", "is_enabled('off')").replace("ON", "is_enabled('on')")

    def member(at):
        return fill(choose(DEFINITIONS).replace("BODY", choose(BODIES)).replace("NAME", f"p{seed}_{at}"))

    classes = [f"class C{at}(Base):\n{indented(member(at))}" for at in range(CLASSES)]
    return classes + ["".join(f"def use{at}():\n{indented(fill(choose(USES)))}" for at in range(3))]


def run(sources):
    """Returns all that can be seen of each use."""
    traces = []
    for use in range(3):
        trace = []
        state = type("State", (), {"count": 0, "seen": collections.defaultdict(int)})
        audited = lambda getter: lambda self: trace.append("audit") or getter(self)
        world = {
            "is_enabled": lambda name, *_, **__: name == "on",
            "log": lambda value: trace.append(value) or 1,
            "state": state, "functools": functools, "lazy": property, "Base": type("Base", (), {}),
            "audited": audited, "audited_property": lambda getter: property(audited(getter)),
        }
        for source in sources:
            exec(source, world)
        world.update({f"c{at}": world[f"C{at}"]() for at in range(CLASSES)})
        try:
            world[f"use{use}"]()
        except RecursionError:
            return None
        except (KeyError, AssertionError) as error:
            trace.append(type(error).__name__)
        traces.append((trace, state.count, state.seen))
    return traces


def patched_programs(folder, programs):
    """Gives each program's texts a file each, and returns them as the patch leaves them."""
    files = {seed: {f"m{seed}_{at}.py": text for at, text in enumerate(texts)} for seed, texts in programs.items()}
    texts, _ = patched(folder, all_files(files.values()))
    return {seed: [texts[path] for path in files[seed]] for seed in programs}


def spread(seed, parts):
    """Moves the classes to up to three other files. Some may stay with their uses."""
    choose, texts = random.Random(-seed).choice, ["", "", "", ""]
    for part in parts[:-1]:
        texts[choose(range(4))] += part
    return texts[:-1] + [texts[-1] + parts[-1]]


def reads(texts):
    return re.findall(r"\.p\d+_\d", "".join(texts).partition("def use0")[2])


def problem(before, together, apart):
    if not run(before) == run(together) == run(apart):
        return f"the runs differ:\n{run(before)}\n{run(together)}\n{run(apart)}"
    if any(reads(apart).count(read) < reads(together).count(read) for read in reads(together)):
        return "moving a class caused a read to be dropped"


def main(count=300, first_seed=0):
    write_list()
    programs = {seed: program(seed) for seed in range(first_seed, first_seed + count)}

    # Python can't run one whose properties read one another forever.
    programs = {seed: parts for seed, parts in programs.items() if run(parts)}
    together = patched_programs("together", {seed: ["".join(parts)] for seed, parts in programs.items()})
    apart = patched_programs("apart", {seed: spread(seed, parts) for seed, parts in programs.items()})
    for seed, parts in programs.items():
        if found := problem(parts, together[seed], apart[seed]):
            shown = ["".join(parts), together[seed][0], "# next file\n".join(apart[seed])]
            sys.exit("{}--- in one file ---\n{}--- in several ---\n{}".format(*shown) + f"program {seed}: {found}")
    for folder in "together", "apart":
        expect_stable(folder)


main(*map(int, sys.argv[1:]))
