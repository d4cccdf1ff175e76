"""Writes the Python programs that behavior.py patches and runs."""
import contextlib
import itertools
import random
from typing import NamedTuple

VARIABLES = ("x", "y", "z")


class Helper(NamedTuple):
    callee: str
    has_default: bool = False


class Scope(NamedTuple):
    """What the code that's being written may use. A helper is added once it's complete, so none recurses."""
    helpers: tuple = ()
    assignable: tuple = ()
    depth: int = 0  # how many functions it's inside


class Author:
    """Writes one file. Each log(n) is a call with side effects, and each n is used once."""

    def __init__(self, seed):
        self.seed = seed
        self.random = random.Random(seed)
        self.numbers = itertools.count(1)
        self.step = self.random.choice(["    ", "  ", "\t"])
        self.scope = Scope()

    @contextlib.contextmanager
    def inside(self, **changes):
        outer, self.scope = self.scope, self.scope._replace(**changes)
        yield
        self.scope = outer

    def offer(self, helper):
        self.scope = self.scope._replace(helpers=self.scope.helpers + (helper,))

    def pick(self, *makers):
        return self.random.choice(makers)()

    def chance(self, odds):
        return self.random.random() < odds

    def private(self, word):
        """Each program has private names of its own, so that none seems to use another's."""
        return f"_{word}_{self.seed}"

    def log(self):
        return f"log({next(self.numbers)})"

    def comment(self):
        return "  # remark" if self.chance(0.2) else ""

    def check(self):
        name = self.random.choice(["on", "off", "on", "off", "layout", "retries"])
        return f"is_enabled('{name}', {self.log()})" if self.chance(0.1) else f"is_enabled('{name}')"

    def helper_call(self):
        if not self.scope.helpers:
            return self.log()
        helper = self.random.choice(self.scope.helpers + self.scope.helpers[-1:] * 2)
        arguments = self.expression(0)
        if not helper.has_default or self.chance(0.5):
            arguments += self.random.choice([", ", ", b=", ",  # remark\n b="]) + self.pick(self.check, lambda: self.expression(0))
        return f"{helper.callee}({arguments})"

    def expression(self, depth=2):
        if depth == 0 or self.chance(0.3):
            constant = lambda: self.random.choice(["True", "False", "None", "0", "2", "'grid'", self.private("state")])
            variable = lambda: self.random.choice(VARIABLES + ("a", "b"))
            return self.pick(self.check, self.check, self.log, variable, variable, constant)

        inner = lambda: self.expression(depth - 1)
        grouped = lambda: f"({inner()})"
        joined = lambda word, gap: f"{gap}{word} ".join(inner() for _ in range(self.random.randint(2, 3)))
        word = self.random.choice(["and", "or"])
        return self.pick(
            lambda: joined(word, " "),
            lambda: "(\n " + joined(word, self.comment() + "\n ") + self.comment() + "\n)",
            lambda: joined(word, " \\\n "),
            lambda: f"not{grouped()}",
            lambda: f"({inner()} if {grouped()} else {inner()})",
            lambda: f"{grouped()} {self.random.choice(['==', '!='])} {grouped()}",
            lambda: f"{grouped()} is None",
            lambda: f"bool({inner()})",
            lambda: f"[{self.log()} for _ in 'ab' if {grouped()}]",
            lambda: f"(lambda: {inner()})()",
            self.helper_call,
        )

    def simple(self, in_loop):
        assignment = lambda: f"{self.random.choice(self.scope.assignable)} = {self.expression(self.random.randint(0, 2))}"
        rare = lambda: self.pick(
            lambda: f"assert {self.expression()}, {self.log()}",
            lambda: "raise KeyError",
            lambda: self.random.choice(["break", "continue"]) if in_loop else "pass",
            lambda: f"yield {self.expression(1)}" if self.chance(0.3) else "pass",
            lambda: f"show(({self.scope.assignable[-1]} := {self.expression(1)}))",
            lambda: f"show('''\n{self.step * 3}text\n''')",
        )
        return self.pick(
            assignment, assignment, assignment, rare, self.expression, self.helper_call,
            lambda: f"show({self.expression(1)})",
            lambda: f"return {self.expression(1)}",
        )

    def clause(self, header, indent, depth, in_loop):
        if self.chance(0.1):
            return f"{indent}{header}: {self.simple(in_loop)}{self.comment()}\n"
        return f"{indent}{header}:{self.comment()}\n" + self.block(indent + self.step, depth - 1, in_loop)

    def statement(self, indent, depth, in_loop):
        def marked():
            number = next(self.numbers)
            return f"{indent}# above {number}.\n{indent}log({number})  # beside {number}.\n"

        def simple():
            statements = [self.simple(in_loop) for _ in range(2 if self.chance(0.1) else 1)]
            return f"{indent}{'; '.join(statements)}{self.comment()}\n"

        def clause(header, odds=1, looping=in_loop):
            return self.clause(header, indent, depth, looping) if self.chance(odds) else ""

        def branches():
            others = "".join(clause(f"elif {self.expression(1)}", 0.25) for _ in range(2))
            return clause(f"if {self.expression(self.random.randint(0, 2))}") + others + clause("else", 0.5)

        def loop():
            header = self.pick(lambda: "for _ in 'ab'", lambda: f"while ({self.expression(1)}) and more()")
            return clause(header, looping=True) + clause("else", 0.3)

        def cases():
            capture = f"{self.random.choice(self.scope.assignable)} if a"
            patterns = self.random.sample(["'grid'", "True", "0 | None", "(2 | 'list')", capture], 2) + ["_"] * self.chance(0.5)
            clauses = "".join(self.clause(f"case {pattern}", indent + self.step, depth, in_loop) for pattern in patterns)
            return f"{indent}match {self.expression(0)}:{self.comment()}\n{clauses}"

        def guarded():
            return self.pick(
                lambda: clause("try") + clause("except KeyError") + clause("else", 0.3) + clause("finally", 0.3),
                lambda: clause("with Swallow()"),
            )

        above = self.random.choice(["", "", "", "\n", f"{indent}# remark\n", "# remark\n\n"])
        if self.scope.depth < 3 and self.chance(0.12 / self.scope.depth):
            return above + self.helper(f"inner{next(self.numbers)}", indent)
        if depth == 0:
            return above + self.pick(marked, simple, simple)
        return above + self.pick(marked, simple, simple, branches, branches, branches, loop, cases, guarded)

    def block(self, indent, depth, in_loop=False):
        with self.inside():  # A function that's defined in a block is only called there.
            return "".join(self.statement(indent, depth, in_loop) for _ in range(self.random.randint(1, 3)))

    def body(self, indent, write):
        """A nested function may set up its own variables, or share them with the code around it."""
        outer = self.scope
        own = self.random.sample(VARIABLES, self.random.randint(1, 3)) if outer.depth else list(VARIABLES)
        shared = [name for name in VARIABLES if outer.depth and name not in own and self.chance(0.4)]
        text = f"{indent}nonlocal {', '.join(shared)}\n" if shared else ""
        text += "".join(f"{indent}{name} = {self.pick(self.check, lambda: 'a', lambda: '1')}\n" for name in own)
        with self.inside(assignable=tuple(own + shared), depth=outer.depth + 1):
            if not outer.depth and self.chance(0.3):
                text += self.helper(f"inner{next(self.numbers)}", indent)
            return text + write(indent)

    def short_block(self, indent):
        return self.pick(lambda: self.block(indent, 1), lambda: f"{indent}return {self.expression(1)}\n")

    def function(self, name, parameters, indent, write):
        """Some are nothing but a result, as those that wrap a check often are."""
        header = f"{indent}def {name}({parameters}):{self.comment()}\n"
        if name != "main" and self.chance(0.3):
            result = self.pick(self.check, lambda: f"not {self.check()}", lambda: f"b and {self.check()}")
            return f"{header}{indent}{self.step}return {result}\n"
        return header + self.body(indent + self.step, write)

    def helper(self, name, indent):
        default = self.pick(self.check, self.log, lambda: "True") if self.chance(0.3) else None
        text = self.function(name, f"a, b={default}" if default else "a, b", indent, self.short_block)
        self.offer(Helper(name, bool(default)))
        return text

    def main(self):
        write = lambda indent: f"{indent}idle = 1\n" + self.block(indent, 2) + self.block(indent, 2)
        return self.function("main", "a, b", "", write)

    def file(self):
        parts = [f"{self.private('state')} = {self.check()}\n", f"def {self.private('idle')}():\n{self.step}return 1\n"]
        parts += [self.helper(self.private(word), "") for word in ["first", "second"]]
        text = "\n\n".join(parts + [self.main()])
        return text.replace("\n", "\r\n") if self.chance(0.1) else text
