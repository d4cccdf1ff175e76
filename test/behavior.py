#!/usr/bin/env python3
"""Generates Python files full of switches, patches them with the built program, and has Python itself
run each one before and after. Usage: behavior.py [FILES [SEED]]"""
import itertools
import os
import random
import re
import subprocess
import sys
import warnings
from pathlib import Path

SWITCHES = {"on": True, "off": False, "layout": "grid", "retries": 0}
VARIABLES = ["x", "y", "z"]


class Author:
    """Writes one file. Each log(n) is a call with side effects, and each n is used once."""

    def __init__(self, seed):
        self.random = random.Random(seed)
        self.numbers = itertools.count(1)
        self.step = self.random.choice(["    ", "  ", "\t"])
        self.helpers = []

    def pick(self, *makers):
        return self.random.choice(makers)()

    def chance(self, odds):
        return self.random.random() < odds

    def log(self):
        return f"log({next(self.numbers)})"

    def comment(self):
        return "  # remark" if self.chance(0.2) else ""

    def check(self):
        name = self.random.choice(["on", "off", "on", "off", "layout", "retries"])
        return f"is_enabled('{name}', {self.log()})" if self.chance(0.1) else f"is_enabled('{name}')"

    def helper_call(self):
        if not self.helpers:
            return self.log()
        first, second = self.expression(0), self.pick(self.check, lambda: self.expression(0))
        joint = self.random.choice([", ", ", b=", ",  # remark\n b="])
        return f"{self.random.choice(self.helpers)}({first}{joint}{second})"

    def expression(self, depth=2):
        if depth == 0 or self.chance(0.3):
            constant = lambda: self.random.choice(["True", "False", "None", "0", "2", "'grid'", "_state"])
            variable = lambda: self.random.choice(VARIABLES + ["a", "b"])
            return self.pick(self.check, self.check, self.log, variable, variable, constant)

        inner = lambda: self.expression(depth - 1)
        grouped = lambda: f"({inner()})"
        joined = lambda word, gap: f"{gap}{word} ".join(inner() for _ in range(self.random.randint(2, 3)))
        word = self.random.choice(["and", "or"])
        return self.pick(
            lambda: joined(word, " "),
            lambda: "(\n " + joined(word, self.comment() + "\n ") + self.comment() + "\n)",
            lambda: joined(word, " \\\n "),
            lambda: f"not{grouped()}",
            lambda: f"({inner()} if {grouped()} else {inner()})",
            lambda: f"{grouped()} {self.random.choice(['==', '!='])} {grouped()}",
            lambda: f"{grouped()} is None",
            lambda: f"bool({inner()})",
            lambda: f"[{self.log()} for _ in 'ab' if {grouped()}]",
            lambda: f"(lambda: {inner()})()",
            self.helper_call,
        )

    def simple(self, in_loop):
        assignment = lambda: f"{self.random.choice(VARIABLES)} = {self.expression(self.random.randint(0, 2))}"
        rare = lambda: self.pick(
            lambda: f"assert {self.expression()}, {self.log()}",
            lambda: "raise KeyError",
            lambda: self.random.choice(["break", "continue"]) if in_loop else "pass",
            lambda: f"yield {self.expression(1)}" if self.chance(0.3) else "pass",
            lambda: f"show((z := {self.expression(1)}))",
            lambda: f"show('''\n{self.step * 3}text\n''')",
        )
        return self.pick(
            assignment, assignment, assignment, rare, self.expression, self.helper_call,
            lambda: f"show({self.expression(1)})",
            lambda: f"return {self.expression(1)}",
        )

    def clause(self, header, indent, depth, in_loop):
        if self.chance(0.1):
            return f"{indent}{header}: {self.simple(in_loop)}{self.comment()}\n"
        return f"{indent}{header}:{self.comment()}\n" + self.block(indent + self.step, depth - 1, in_loop)

    def statement(self, indent, depth, in_loop):
        def marked():
            number = next(self.numbers)
            return f"{indent}# above {number}.\n{indent}log({number})  # beside {number}.\n"

        def simple():
            statements = [self.simple(in_loop) for _ in range(2 if self.chance(0.1) else 1)]
            return f"{indent}{'; '.join(statements)}{self.comment()}\n"

        def clause(header, odds=1, looping=in_loop):
            return self.clause(header, indent, depth, looping) if self.chance(odds) else ""

        def branches():
            others = "".join(clause(f"elif {self.expression(1)}", 0.25) for _ in range(2))
            return clause(f"if {self.expression(self.random.randint(0, 2))}") + others + clause("else", 0.5)

        def loop():
            header = self.pick(lambda: "for _ in 'ab'", lambda: f"while ({self.expression(1)}) and more()")
            return clause(header, looping=True) + clause("else", 0.3)

        def cases():
            patterns = self.random.sample(["'grid'", "True", "0 | None", "(2 | 'list')", "y if a"], 2) + ["_"] * self.chance(0.5)
            clauses = "".join(self.clause(f"case {pattern}", indent + self.step, depth, in_loop) for pattern in patterns)
            return f"{indent}match {self.expression(0)}:{self.comment()}\n{clauses}"

        def guarded():
            return self.pick(
                lambda: clause("try") + clause("except KeyError") + clause("else", 0.3) + clause("finally", 0.3),
                lambda: clause("with Swallow()"),
            )

        above = self.random.choice(["", "", "", "\n", f"{indent}# remark\n", "# remark\n\n"])
        if depth == 0:
            return above + self.pick(marked, simple, simple)
        return above + self.pick(marked, simple, simple, branches, branches, branches, loop, cases, guarded)

    def block(self, indent, depth, in_loop=False):
        return "".join(self.statement(indent, depth, in_loop) for _ in range(self.random.randint(1, 3)))

    def function(self, name, depth):
        helpers, self.helpers = self.helpers, []
        starts = "".join(f"{self.step}{variable} = {self.pick(self.check, lambda: 'a', lambda: '1')}\n" for variable in VARIABLES)
        self.helpers = helpers
        body = self.pick(lambda: self.block(self.step, depth), lambda: f"{self.step}return {self.expression(1)}\n")
        if name == "main":
            starts += f"{self.step}idle = 1\n"
            body = self.block(self.step, depth) + self.block(self.step, depth)
        return f"def {name}(a, b):\n{starts}{body}\n\n"

    def file(self):
        text = f"_state = {self.check()}\n\n\ndef _idle():\n{self.step}return 1\n\n\n"
        for name in ["_first", "_second"]:
            text += self.function(name, 1)
            self.helpers.append(name)
        text += self.function("main", 2)
        return text.replace("\n", "\r\n") if self.chance(0.1) else text


class Swallow:
    def __enter__(self):
        pass

    def __exit__(self, kind, *_):
        return kind is KeyError


def run(source, seed):
    """Returns all that can be seen of one run."""
    trace, answers, turns = [], random.Random(seed), itertools.count()

    def plain(value):
        return "generator" if hasattr(value, "send") else repr(value)

    def log(number):
        trace.append(number)
        return answers.choice([True, False, 0, 3, "grid", None])

    def more():
        trace.append("more")
        return next(turns) < 5

    world = {
        "is_enabled": lambda name, *_: SWITCHES[name],
        "show": lambda value: trace.append(plain(value)),
        "log": log, "more": more, "Swallow": Swallow,
    }
    try:
        exec(source, world)
        result = world["main"](answers.choice([0, 1, "grid"]), answers.choice([False, True]))
        trace.append([plain(item) for item in result] if hasattr(result, "send") else plain(result))
    except (KeyError, AssertionError) as error:
        trace.append(type(error).__name__)
    return trace


def problem(before, after, decisions):
    old, new = compile(before, "before", "exec"), compile(after, "after", "exec")
    for seed in range(12):
        if run(old, seed) != run(new, seed):
            return f"run {seed} differs:\n{run(old, seed)}\n{run(new, seed)}"
    for number in re.findall(r"# beside (\d+)\.", before):
        if f"log({number})" in after and not (f"# above {number}." in after and f"# beside {number}." in after):
            return f"log({number}) has lost a comment"
    if "def _idle" not in after or "idle = 1" not in after:
        return "code that was already unused has gone"
    return unreported_check(before, after, decisions)


def unreported_check(before, after, decisions):
    """Only a check with a call among its arguments may stay, and the call's number says which it was."""
    left = set()
    for check in re.finditer(r"is_enabled\('(\w+)'(, log\(\d+\))?", after):
        if not check[2]:
            return f"a plain check of {check[1]} is left"
        left.add((before.count("\n", 0, before.index(check[0])) + 1, check[1]))
    reported = re.findall(r":(\d+): this check of (\w+) can't be replaced safely", decisions)
    if left != {(int(line), name) for line, name in reported}:
        return f"the checks left are {sorted(left)}, but those reported are {reported}"


def retire():
    result = subprocess.run([os.environ["PROGRAM"], "list", "app"], capture_output=True)
    skipped = [line for line in result.stderr.decode().splitlines() if "skipped" in line]
    assert result.returncode == 0, skipped or result.stderr
    return result.stdout, result.stderr.decode()


def is_python(source):
    try:
        return compile(source, "generated", "exec")
    except SyntaxError:
        return None


def main(count=300, first_seed=0):
    warnings.simplefilter("ignore")
    Path("list").write_text("".join(f"{name} = {value!r}\n" for name, value in SWITCHES.items()))

    # Each file has private names of its own, so that none seems to use another's.
    Path("app").mkdir()
    sources = (re.sub(r"\b_(?=[a-z])", f"_s{seed}", Author(seed).file()) for seed in itertools.count(first_seed))
    files = {f"file{at}.py": text for at, text in zip(range(count), filter(is_python, sources))}
    for name, text in files.items():
        Path("app", name).write_bytes(text.encode())

    patch, decisions = retire()
    subprocess.run(["patch", "-s", "-p1", "--binary", "-d", "app"], input=patch, check=True)
    for name, before in files.items():
        after = Path("app", name).read_bytes().decode()
        own = "\n".join(re.findall(rf"^{name}:.*", decisions, re.MULTILINE))
        if found := problem(before, re.sub(r"\b_s\d+idle", "_idle", after), own):
            sys.exit(f"{before}\n--- became ---\n{after}\n{name}: {found}")
    assert retire()[0] == b"", "a second run changed something"


main(*map(int, sys.argv[1:]))
