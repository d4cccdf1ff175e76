"""Writes the Python programs that behavior.py patches and runs."""
import contextlib
import itertools
import random
import textwrap
from typing import NamedTuple

VARIABLES = ("x", "y", "z")

# Each binds NAME, reads it, and leaves it bound.
BINDINGS = [
    "NAME, _ = 'ab'\nREAD",
    "[*NAME] = 'ab'\nREAD",
    "_ = NAME = 2\nREAD",
    "NAME *= 2\nREAD",
    "if NAME := 2:\n\tREAD",
    "from math import pi as NAME\nREAD",
    "def NAME(): pass\nREAD\nNAME = a",
    "class NAME: pass\nREAD\nNAME = a",
    "for NAME in 'ab':\n\tREAD",
    "[READ for NAME in 'ab']",
    "with Swallow() as NAME:\n\tREAD",
    "match [2]:\n\tcase [2 as NAME]:\n\t\tREAD",
    "match {}:\n\tcase {**NAME}:\n\t\tREAD",
    "try:\n\traise KeyError\nexcept KeyError as NAME:\n\tREAD\nNAME = a",
    "try:\n\traise KeyError\nexcept* KeyError as NAME:\n\tif a: READ\nNAME = a",
]


class Helper(NamedTuple):
    callee: str
    has_default: bool = False
    is_async: bool = False


class Library(NamedTuple):
    name: str
    helpers: list
    values: list
    classes: dict


class Scope(NamedTuple):
    """What the code that's being written may use. A helper is added once it's complete, so none recurses."""
    helpers: tuple = ()
    values: tuple = ()   # besides its variables and parameters
    assignable: tuple = ()
    depth: int = 0  # how many functions it's inside
    is_async: bool = False
    in_generator: bool = False  # that is, in a generator expression
    is_stream: bool = False  # An async function may yield or return a value, but not both.


class Author:
    """Writes one program. Each log(n) is a call with side effects, and each n is used once."""

    def __init__(self, seed):
        self.seed = seed
        self.random = random.Random(seed)
        self.numbers = itertools.count(1)
        self.step = self.random.choice(["    ", "  ", "\t"])
        self.async_odds = self.random.choice([0, 0, 0.3, 0.8])
        self.scope = Scope()
        self.classes = {}  # those in the file that's being written or imported, with their private methods
        self.state = None  # that file's private variable

    @contextlib.contextmanager
    def inside(self, **changes):
        outer, self.scope = self.scope, self.scope._replace(**changes)
        yield
        self.scope = outer

    def offer(self, helpers=(), values=()):
        self.scope = self.scope._replace(helpers=(*self.scope.helpers, *helpers), values=(*self.scope.values, *values))

    def pick(self, *makers):
        return self.random.choice(makers)()

    def chance(self, odds):
        return self.random.random() < odds

    def private(self, word):
        """Each program has private names of its own, so that none seems to use another's."""
        return f"_{word}_{self.seed}"

    def log(self):
        return f"log({next(self.numbers)})"

    def effect(self):
        return f"(await pause({next(self.numbers)}))" if self.scope.is_async and self.chance(0.4) else self.log()

    def maybe_async(self, header):
        return f"async {header}" if self.scope.is_async and self.chance(0.5) else header

    def comment(self):
        return "  # remark" if self.chance(0.2) else ""

    def lines_above(self, indent):
        lines = ["\n", f"{indent}# remark\n", f"{indent}# remark\n", "# remark\n", f"{indent}{self.step}# remark\n"]
        lines.append(f"{indent[:-1]}# remark\n")
        return "".join(self.random.choices(lines, k=self.random.randint(1, 2)))

    def check(self):
        name = self.random.choice(["on", "off", "on", "off", "layout", "retries"])
        arguments = f"'{name}', {self.log()}" if self.chance(0.1) else f"'{name}'"
        if not (self.scope.is_async and self.chance(0.4)):
            return f"is_enabled({arguments})"
        return f"await fetch_flag({arguments}, {next(self.numbers)})" if self.scope.in_generator else f"await fetch_flag({arguments})"

    def helper_call(self):
        if not self.scope.helpers:
            return self.log()
        helper = self.random.choice(self.scope.helpers + self.scope.helpers[-1:] * 2)
        arguments = self.expression(0)
        if not helper.has_default or self.chance(0.5):
            arguments += self.random.choice([", ", ", b=", ",  # remark\n b="]) + self.pick(self.check, lambda: self.expression(0))
        return self.call(helper, arguments)

    def call(self, helper, arguments):
        call = f"{helper.callee}({arguments})"
        if not helper.is_async or self.chance(0.1):
            return call
        return f"await {call}" if self.scope.is_async else f"finish({call})"

    def plain_expression(self, depth):
        """One that has no await."""
        with self.inside(is_async=False):
            return self.expression(depth)

    def loop_header(self):
        header = self.maybe_async("for")
        return f"{header} _ in {'turns()' if header != 'for' else repr('ab')}"

    def generator(self):
        """An await may be all that makes it asynchronous."""
        with self.inside(in_generator=True):
            return f"({self.expression()} {self.loop_header()} if ({self.expression()}))"

    def expression(self, depth=2):
        if depth == 0 or self.chance(0.3):
            constant = lambda: self.random.choice(["True", "False", "None", "0", "2", "'grid'"])
            value = lambda: self.random.choice(self.scope.values)
            variable = lambda: self.random.choice(VARIABLES + ("a", "b"))
            return self.pick(self.check, self.check, self.effect, variable, variable, constant, value)

        inner = lambda: self.expression(depth - 1)
        grouped = lambda: f"({inner()})"
        joined = lambda word, gap: f"{gap}{word} ".join(inner() for _ in range(self.random.randint(2, 3)))
        word = self.random.choice(["and", "or"])
        return self.pick(
            lambda: joined(word, " "),
            lambda: "(\n " + joined(word, self.comment() + "\n ") + self.comment() + "\n)",
            lambda: joined(word, " \\\n "),
            lambda: f"not{grouped()}",
            lambda: f"({inner()} if {grouped()} else {inner()})",
            lambda: f"{grouped()} {self.random.choice(['==', '!='])} {grouped()}",
            lambda: f"{grouped()} is None",
            lambda: f"bool({inner()})",
            lambda: f"[{self.log()} {self.loop_header()} if {grouped()}]",
            lambda: f"(lambda: {self.plain_expression(depth - 1)})()",
            self.helper_call,
        )

    def simple(self, in_loop):
        assignment = lambda: f"{self.random.choice(self.scope.assignable)} = {self.expression(self.random.randint(0, 2))}"
        rare = lambda: self.pick(
            lambda: f"assert {self.expression()}, {self.log()}",
            lambda: "raise KeyError",
            lambda: self.random.choice(["break", "continue"]) if in_loop else "pass",
            lambda: f"yield {self.expression(1)}" if self.may_yield() else "pass",
            lambda: f"show(({self.scope.assignable[-1]} := {self.expression(1)}))",
            lambda: f"show(type({self.generator()}))",
            lambda: f"show('''\n{self.step * 3}text\n''')",
        )
        return self.pick(
            assignment, assignment, assignment, rare, self.expression, self.helper_call,
            lambda: f"show({self.expression(1)})",
            lambda: "return" if self.scope.is_stream else f"return {self.expression(1)}",
        )

    def may_yield(self):
        return self.scope.is_stream if self.scope.is_async else self.chance(0.3)

    def marked(self, indent, below):
        """A call whose comments have to stay as long as it does. `below` is the indentation of one after it."""
        number = next(self.numbers)
        ending = "; raise KeyError" * self.chance(0.3 if below else 0)
        text = f"{indent}# above {number}.\n{indent}log({number}){ending}  # beside {number}.\n"
        return f"{text}{below}# below {number}.\n" if below else text

    def clause(self, header, indent, depth, in_loop):
        start = self.lines_above(indent) * self.chance(0.3) + indent + header
        if self.chance(0.1):
            return f"{start}: {self.simple(in_loop)}{self.comment()}\n"
        inner = indent + self.step
        return f"{start}:{self.comment()}\n" + self.block(inner, depth - 1, in_loop) + self.marked(inner, inner) * self.chance(0.1)

    def statement(self, indent, depth, in_loop):
        def marked():
            return self.marked(indent, indent + self.step if self.chance(0.3) else None)

        def simple():
            statements = [self.simple(in_loop) for _ in range(2 if self.chance(0.1) else 1)]
            return f"{indent}{'; '.join(statements)}{self.comment()}\n"

        def clause(header, odds=1, looping=in_loop):
            return self.clause(header, indent, depth, looping) if self.chance(odds) else ""

        def branches():
            others = "".join(clause(f"elif {self.expression(1)}", 0.25) for _ in range(2))
            return clause(f"if {self.expression(self.random.randint(0, 2))}") + others + clause("else", 0.5)

        def loop():
            header = self.pick(self.loop_header, lambda: f"while ({self.expression(1)}) and more()")
            return clause(header, looping=True) + clause("else", 0.3)

        def cases():
            capture = f"{self.random.choice(self.scope.assignable)} if a"
            patterns = self.random.sample(["'grid'", "True", "0 | None", "(2 | 'list')", capture], 2) + ["_"] * self.chance(0.5)
            clauses = "".join(self.clause(f"case {pattern}", indent + self.step, depth, in_loop) for pattern in patterns)
            return f"{indent}match {self.expression(0)}:{self.comment()}\n{clauses}"

        def guarded():
            return self.pick(
                lambda: clause("try") + clause("except KeyError") + clause("else", 0.3) + clause("finally", 0.3),
                lambda: clause(self.maybe_async("with Swallow()")),
            )

        def rebound():
            """Gives a variable a switch, and then something else, in each way that Python has to bind a name."""
            name = self.random.choice(self.scope.assignable)
            lines = f"NAME = {self.check()}\n{self.random.choice(BINDINGS)}".replace("READ", "show(NAME in (True, False, 'grid'))")
            return textwrap.indent(lines.replace("NAME", name).replace("\t", self.step) + "\n", indent)

        above = self.lines_above(indent) * self.chance(0.5)
        if self.scope.depth < 3 and self.chance(0.12 / self.scope.depth):
            return above + self.helper(f"inner{next(self.numbers)}", indent)
        if depth == 0:
            return above + self.pick(marked, simple, simple)
        return above + self.pick(marked, simple, simple, branches, branches, branches, loop, cases, guarded, rebound)

    def block(self, indent, depth, in_loop=False):
        with self.inside():  # A function that's defined in a block is only called there.
            return "".join(self.statement(indent, depth, in_loop) for _ in range(self.random.randint(1, 3)))

    def body(self, indent, write):
        """A nested function may set up its own variables, or share them with the code around it."""
        outer = self.scope
        own = self.random.sample(VARIABLES, self.random.randint(1, 3)) if outer.depth else list(VARIABLES)
        shared = [name for name in VARIABLES if outer.depth and name not in own and self.chance(0.4)]
        text = f"{indent}nonlocal {', '.join(shared)}\n" if shared else ""
        if self.chance(0.05):
            text += f"{indent}global {self.state}\n"
            shared.append(self.state)
        text += "".join(f"{indent}{name} = {self.pick(self.check, lambda: 'a', lambda: '1')}\n" for name in own)
        with self.inside(assignable=tuple(own + shared), depth=outer.depth + 1):
            if not outer.depth and self.chance(0.3):
                text += self.helper(f"inner{next(self.numbers)}", indent)
            return text + write(indent)

    def short_block(self, indent):
        return self.pick(lambda: self.block(indent, 1), lambda: f"{indent}return {self.expression(1)}\n")

    def function(self, name, parameters, indent, write, is_async=False):
        """Some are nothing but a result, as those that wrap a check often are."""
        header = f"{indent}{'async ' * is_async}def {name}({parameters}):{self.comment()}\n"
        with self.inside(is_async=is_async, is_stream=is_async and name == "main" and self.chance(0.3)):
            if name != "main" and self.chance(0.3):
                result = self.pick(self.check, lambda: f"not {self.check()}", lambda: f"b and {self.check()}")
                return f"{header}{indent}{self.step}return {result}\n"
            return header + self.body(indent + self.step, write)

    def wants_async(self):
        return self.chance(self.async_odds)

    def helper(self, name, indent, receiver="", through=""):
        default = self.pick(self.check, self.log, lambda: "True", lambda: self.random.choice(VARIABLES)) if self.chance(0.3) else None
        helper = Helper(through + name, bool(default), self.wants_async())
        parameters = receiver + (f"a, b={default}" if default else "a, b")
        text = self.function(name, parameters, indent, self.short_block, helper.is_async)
        self.offer([helper])
        return text

    def member(self, name, class_name, outside):
        """A method that has no `self` can't use the members before it."""
        def without_self(decorator, receiver):
            with self.inside(**outside._asdict()):
                text = self.helper(name, self.step, receiver, self.random.choice(["self.", "self.", f"{class_name}."]))
                helper = self.scope.helpers[-1]
            self.offer([helper])
            return f"{self.step}@{decorator}\n{text}"

        def getter():
            indent = self.step * 2
            body = self.pick(
                lambda: f"{indent}return {self.check()}\n",
                lambda: f"{indent}return {self.random.choice(self.scope.values)}\n",
                lambda: f"{indent}a = b = 1\n" + self.body(indent, self.short_block),
            )
            self.offer(values=[f"self.{name}"])
            return f"{self.step}@property\n{self.step}def {name}(self):\n{body}"

        def attribute():
            self.offer(values=[f"self.{name}"])
            return f"{self.step}{name} = {self.check()}\n"

        method = lambda: self.helper(name, self.step, "self, ", "self.")
        return self.pick(
            method, method, getter, attribute,
            lambda: without_self("staticmethod", ""), lambda: without_self("classmethod", "cls, "),
        )

    def class_definition(self, base=None):
        """Its public method uses its private members, which may replace those of its base."""
        name = f"Class{next(self.numbers)}"
        inherited = self.classes[base] if base else []
        names = [self.private(f"member{next(self.numbers)}") for _ in range(self.random.randint(1, 3))]
        names = [f"_{member}" if self.chance(0.15) else member for member in names]

        outside, is_async = self.scope, self.wants_async()
        with self.inside():
            parts = [self.override(helper) for helper in inherited if self.chance(0.5)]
            self.offer(inherited)
            parts += [self.member(member, name, outside) for member in names]
            methods = [helper for helper in self.scope.helpers if helper.callee.startswith("self._m")]
            write = lambda indent: self.questions(methods, indent) + self.block(indent, 1)
            parts.append(self.function(f"run{name}", "self, a, b", self.step, write, is_async))

        self.classes[name] = methods
        self.offer([Helper(f"{name}().run{name}", is_async=is_async)])
        self.offer(helper._replace(callee=helper.callee.replace("self", f"{name}()")) for helper in methods if self.chance(0.1))
        if methods and self.chance(0.3):
            parts.append(f"class {name}Child({name}):\n{self.override(self.random.choice(methods))}")
        return f"class {name}({base or ''}):\n" + "\n".join(parts)

    def questions(self, methods, indent):
        """Shows the truth of some of their answers, which an override may change."""
        calls = [self.call(method, "a, b") for method in methods if self.chance(0.5)]
        return "".join(f"{indent}show(not {call})\n" for call in calls)

    def override(self, helper):
        name = helper.callee.removeprefix("self.")
        method = lambda: self.function(name, "self, a, b=1", self.step, self.short_block, helper.is_async)
        return method() if helper.is_async else self.pick(
            method,
            lambda: f"{self.step}{name} = lambda self, a, b=1: {self.expression(1)}\n",
            lambda: f"{self.step}def __init__(self): self.{name} = lambda a, b=1: {self.expression(1)}\n",
        )

    def main(self, depth):
        write = lambda indent: f"{indent}idle = 1\n" + self.block(indent, depth) + self.block(indent, depth)
        return self.function("main", "a, b", "", write, self.wants_async())

    def imports(self, library):
        """Takes up some of another file's private names, each in one of the ways that Python has."""
        def reach(name):
            alias = self.private(f"alias{next(self.numbers)}")
            return self.random.choice([
                (f"import {library.name}", f"{library.name}.{name}"),
                (f"import {library.name} as {alias}", f"{alias}.{name}"),
                (f"import {library.name}", f"getattr({library.name}, '{name}')"),
                (f"from {library.name} import {name} as {alias}", alias),
                (f"from {library.name} import (\n{self.step}{name},\n)", name),
            ])

        lines = []
        for helper in library.helpers:
            if self.chance(0.4):
                line, callee = reach(helper.callee)
                lines.append(line)
                self.offer([helper._replace(callee=callee)])
            elif not helper.is_async and self.chance(0.1):
                lines.append(f"import {library.name}; {library.name}.{helper.callee} = lambda a, b=1: {self.log()}")
        for name in library.values:
            if self.chance(0.4):
                line, value = reach(name)
                lines.append(line)
                self.offer(values=[value])
            elif self.chance(0.2):
                lines.append(f"import {library.name}; {library.name}.{name} = {self.log()}")
        for name, methods in library.classes.items():
            if self.chance(0.7):
                lines.append(f"from {library.name} import {name}")
                self.classes[name] = methods
        return "".join(f"{line}\n" for line in lines)

    def file(self, name, libraries, is_last):
        """Returns its text, and what the next files may import. That includes what it has imported itself."""
        self.scope, self.classes = Scope(), {}
        parts = ["".join(self.imports(library) for library in libraries)]

        # Now and then, two files have a private name in common.
        def own(word):
            shared = self.private(word)
            return shared if shared not in parts[0] and self.chance(0.3) else self.private(f"{word}{next(self.numbers)}")

        self.state = own("state")
        parts += [f"{self.state} = {self.check()}\n", f"def {own('idle')}():\n{self.step}return 1\n"]
        self.offer(values=[self.state])
        parts += [self.helper(own(word), "") for word in ["first", "second"]]
        for _ in range(self.random.choice([0, 0, 1, 2])):
            parts.append(self.class_definition(self.random.choice([None, *self.classes, *self.classes])))
        parts.append(self.main(2 if is_last else 1))

        text = "\n\n".join(filter(None, parts))
        helpers = [helper for helper in self.scope.helpers if helper.callee.isidentifier()]
        library = Library(name, helpers, list(filter(str.isidentifier, self.scope.values)), self.classes)
        return text.replace("\n", "\r\n") if self.chance(0.1) else text, library

    def program(self):
        """Returns each file's path and text. A file only imports those before it."""
        files, libraries, count = {}, [], self.random.choice([1, 1, 2, 3])
        for at in range(count):
            name = f"module{self.seed}_{at}"
            path = f"{name}/__init__.py" if self.chance(0.1) else f"{name}.py"
            imported = [library for library in libraries if library is libraries[-1] or self.chance(0.5)]
            files[path], library = self.file(name, imported, at == count - 1)
            libraries.append(library)
        return files
