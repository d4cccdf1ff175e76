#!/usr/bin/env python3
"""Generates Python programs full of switches, patches them with the built program, and has Python itself
run each one before and after. Usage: behavior.py [PROGRAMS [SEED]]"""
import builtins
import itertools
import random
import re
import sys
import types
import warnings
from pathlib import Path

from author import Author
from patching import all_files, expect_stable, listing, patched

FORMS = "check is_enabled(SWITCH)\ncheck await fetch_flag(SWITCH)\n"
SWITCHES = {"on": True, "off": False, "layout": "grid", "retries": 0}
CHECK = re.compile(r"(await )?(is_enabled|fetch_flag)\('(?P<switch>\w+)'(?P<numbered>(, log\(\d+\))?(, \d+)?)\)?")


class Swallow:
    def __enter__(self):
        pass

    def __exit__(self, kind, *_):
        return kind is KeyError

    async def __aenter__(self):
        pass

    async def __aexit__(self, kind, *_):
        return kind is KeyError


def run(program, seed):
    """Returns all that can be seen of one run."""
    trace, answers, count = [], random.Random(seed), itertools.count()

    def plain(value):
        return type(value).__name__ if hasattr(value, "send") else repr(value)

    def log(number):
        trace.append(number)
        return answers.choice([True, False, 0, 3, "grid", None])

    def more():
        trace.append("more")
        return next(count) < 5

    @types.coroutine
    def pause(number):
        yield
        return log(number)

    async def turns():
        for turn in "ab":
            yield await pause(turn)

    async def fetch_flag(name, *_):
        return SWITCHES[name]

    def finish(coroutine):
        try:
            while True:
                coroutine.send(None)
                trace.append("paused")
        except StopIteration as end:
            return end.value

    async def gather(stream):
        return [plain(item) async for item in stream]

    def outcome(result):
        match result:
            case types.GeneratorType():
                return "generator", [plain(item) for item in result]
            case types.AsyncGeneratorType():
                return "stream", finish(gather(result))
            case types.CoroutineType():
                return "coroutine", plain(finish(result))
        return plain(result)

    modules = {}
    world = vars(builtins) | {
        "__import__": lambda name, *_: modules.get(name) or __import__(name),
        "is_enabled": lambda name, *_: SWITCHES[name],
        "show": lambda value: trace.append(plain(value)),
        "log": log, "more": more, "Swallow": Swallow, "x": "global", "y": None, "z": 0,
        "pause": pause, "turns": turns, "fetch_flag": fetch_flag, "finish": finish,
    }
    for path, code in program.items():
        name = path.removesuffix(".py").removesuffix("/__init__")
        modules[name] = types.ModuleType(name)
        modules[name].__builtins__ = world
        exec(code, vars(modules[name]))
    for entry in [entry for module in modules.values() for entry in entries(module)]:
        try:
            trace.append(outcome(entry(answers.choice([0, 1, "grid"]), answers.choice([False, True]))))
        except (KeyError, AssertionError) as error:
            trace.append(type(error).__name__)
    return trace


def entries(module):
    """Yields the public functions and methods."""
    yield module.main
    for name, found in vars(module).items():
        if name.startswith("Class") and found.__module__ == module.__name__:
            yield from (getattr(found(), method) for method in dir(found) if method.startswith("run"))


def changed_behavior(before, after):
    old, new = ({path: compile(text, path, "exec") for path, text in program.items()} for program in (before, after))
    for seed in range(12):
        expected = run(old, seed)
        try:
            found = run(new, seed)
        except Exception as error:
            found = error
        if found != expected:
            return f"run {seed} differs:\n{expected}\n{found!r}"


def lost_comment(before, after):
    for comment, number in re.findall(r"(# (?:above|beside|below) (\d+)\.)", before):
        if f"log({number})" in after and comment not in after:
            return f"log({number}) has lost a comment"


def lost_idle_code(after):
    if "def _idle" not in after or "idle = 1" not in after:
        return "code that was already unused has gone"


def unreported_check(before, after, decisions):
    """A check may only stay for a call among its arguments, or as the await of a generator expression.
    Each of those has a number, which says which it was."""
    left = set()
    for check in CHECK.finditer(after):
        if not check["numbered"]:
            return f"a plain check of {check['switch']} is left"
        left.add((before.count("\n", 0, before.index(check[0])) + 1, check["switch"]))
    reported = re.findall(r":(\d+): this check of (\w+) can't be replaced safely", decisions)
    if left != {(int(line), name) for line, name in reported}:
        return f"the checks left are {sorted(left)}, but those reported are {reported}"


def problem(before, after, decisions):
    for path, text in before.items():
        own = "\n".join(decisions[path])
        if found := lost_comment(text, after[path]) or lost_idle_code(after[path]) or unreported_check(text, after[path], own):
            return f"{path}: {found}"
    return changed_behavior(before, after)


def expect_same_behavior(programs):
    texts, decisions = patched("app", all_files(programs.values()))
    for seed, before in programs.items():
        after = {path: texts[path] for path in before}
        if found := problem(before, after, decisions):
            sys.exit(f"{listing(before)}\n--- became ---\n{listing(after)}\nprogram {seed}: {found}")
    expect_stable("app")


def expect_old_code_left_alone(programs):
    """With its checks already written as literals, a file is full of code that's dead or unused. Retiring one
    more check, above it all, mustn't change another byte or ask for any decision."""
    def with_literals(text):
        return CHECK.sub(lambda check: repr(SWITCHES[check["switch"]]), text)

    def with_new_check(text):
        return "if is_enabled('off'): show(0)" + ("\r\n" if "\r\n" in text else "\n") + text

    old = {path: with_literals(text) for path, text in all_files(programs).items()}
    texts, decisions = patched("old", {path: with_new_check(text) for path, text in old.items()})
    for path, text in old.items():
        if texts[path] != text or decisions[path]:
            sys.exit(f"{text}\n--- became ---\n{texts[path]}\n{path} wasn't left alone: {decisions[path]}")


def main(count=300, first_seed=0):
    warnings.simplefilter("ignore")
    Path("list").write_text(FORMS + "".join(f"{name} = {value!r}\n" for name, value in SWITCHES.items()))
    programs = {seed: Author(seed).program() for seed in range(first_seed, first_seed + count)}
    expect_same_behavior(programs)
    expect_old_code_left_alone(list(programs.values())[::3])


main(*map(int, sys.argv[1:]))
