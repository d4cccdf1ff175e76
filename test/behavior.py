#!/usr/bin/env python3
"""Generates Python files full of switches, patches them with the built program, and has Python itself
run each one before and after. Usage: behavior.py [FILES [SEED]]"""
import itertools
import os
import random
import re
import subprocess
import sys
import types
import warnings
from pathlib import Path

from author import Author

FORMS = "check is_enabled(SWITCH)\ncheck await fetch_flag(SWITCH)\n"
SWITCHES = {"on": True, "off": False, "layout": "grid", "retries": 0}


class Swallow:
    def __enter__(self):
        pass

    def __exit__(self, kind, *_):
        return kind is KeyError

    async def __aenter__(self):
        pass

    async def __aexit__(self, kind, *_):
        return kind is KeyError


def run(source, seed):
    """Returns all that can be seen of one run."""
    trace, answers, count = [], random.Random(seed), itertools.count()

    def plain(value):
        return type(value).__name__ if hasattr(value, "send") else repr(value)

    def log(number):
        trace.append(number)
        return answers.choice([True, False, 0, 3, "grid", None])

    def more():
        trace.append("more")
        return next(count) < 5

    @types.coroutine
    def pause(number):
        yield
        return log(number)

    async def turns():
        for turn in "ab":
            yield await pause(turn)

    async def fetch_flag(name, *_):
        return SWITCHES[name]

    def finish(coroutine):
        try:
            while True:
                coroutine.send(None)
                trace.append("paused")
        except StopIteration as end:
            return end.value

    async def gather(stream):
        return [plain(item) async for item in stream]

    def outcome(result):
        match result:
            case types.GeneratorType():
                return "generator", [plain(item) for item in result]
            case types.AsyncGeneratorType():
                return "stream", finish(gather(result))
            case types.CoroutineType():
                return "coroutine", plain(finish(result))
        return plain(result)

    world = {
        "is_enabled": lambda name, *_: SWITCHES[name],
        "show": lambda value: trace.append(plain(value)),
        "log": log, "more": more, "Swallow": Swallow, "x": "global", "y": None, "z": 0,
        "pause": pause, "turns": turns, "fetch_flag": fetch_flag, "finish": finish,
    }
    exec(source, world)
    for entry in entries(world):
        try:
            trace.append(outcome(entry(answers.choice([0, 1, "grid"]), answers.choice([False, True]))))
        except (KeyError, AssertionError) as error:
            trace.append(type(error).__name__)
    return trace


def entries(world):
    """Yields the public functions and methods."""
    yield world["main"]
    for name, found in list(world.items()):
        if name.startswith("Class"):
            yield from (getattr(found(), method) for method in dir(found) if method.startswith("run"))


def problem(before, after, decisions):
    old, new = compile(before, "before", "exec"), compile(after, "after", "exec")
    for seed in range(12):
        if run(old, seed) != run(new, seed):
            return f"run {seed} differs:\n{run(old, seed)}\n{run(new, seed)}"
    for number in re.findall(r"# beside (\d+)\.", before):
        if f"log({number})" in after and not (f"# above {number}." in after and f"# beside {number}." in after):
            return f"log({number}) has lost a comment"
    if "def _idle" not in after or "idle = 1" not in after:
        return "code that was already unused has gone"
    return unreported_check(before, after, decisions)


def unreported_check(before, after, decisions):
    """Only a check with a call among its arguments may stay, and the call's number says which it was."""
    left = set()
    for check in re.finditer(r"(?:is_enabled|fetch_flag)\('(\w+)'(, log\(\d+\))?", after):
        if not check[2]:
            return f"a plain check of {check[1]} is left"
        left.add((before.count("\n", 0, before.index(check[0])) + 1, check[1]))
    reported = re.findall(r":(\d+): this check of (\w+) can't be replaced safely", decisions)
    if left != {(int(line), name) for line, name in reported}:
        return f"the checks left are {sorted(left)}, but those reported are {reported}"


def retire():
    result = subprocess.run([os.environ["PROGRAM"], "list", "app"], capture_output=True)
    skipped = [line for line in result.stderr.decode().splitlines() if "skipped" in line]
    assert result.returncode == 0, skipped or result.stderr
    return result.stdout, result.stderr.decode()


def is_python(source):
    try:
        return compile(source, "generated", "exec")
    except SyntaxError:
        return None


def main(count=300, first_seed=0):
    warnings.simplefilter("ignore")
    Path("list").write_text(FORMS + "".join(f"{name} = {value!r}\n" for name, value in SWITCHES.items()))

    Path("app").mkdir()
    sources = (Author(seed).file() for seed in itertools.count(first_seed))
    files = {f"file{at}.py": text for at, text in zip(range(count), filter(is_python, sources))}
    for name, text in files.items():
        Path("app", name).write_bytes(text.encode())

    patch, decisions = retire()
    subprocess.run(["patch", "-s", "-p1", "--binary", "-d", "app"], input=patch, check=True)
    for name, before in files.items():
        after = Path("app", name).read_bytes().decode()
        own = "\n".join(re.findall(rf"^{name}:.*", decisions, re.MULTILINE))
        if found := problem(before, after, own):
            sys.exit(f"{before}\n--- became ---\n{after}\n{name}: {found}")
    assert retire()[0] == b"", "a second run changed something"


main(*map(int, sys.argv[1:]))
