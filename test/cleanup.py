#!/usr/bin/env python3
"""Generates programs together with what each has to become, and expects just that of the built program:
no dead branch is left, nor a variable or a helper that only dropped code used, and nothing else has gone.
Usage: cleanup.py [PROGRAMS [SEED]]"""
import ast
import difflib
import itertools
import random
import sys
import textwrap
from typing import NamedTuple

from patching import expect_stable, patched, write_list

VALUES = ("variable", "property")
CHECKS = {
    True: ["is_enabled('on')", "is_enabled('layout') == 'grid'", "is_enabled('retries') < 1"],
    False: ["is_enabled('off')", "is_enabled('layout') in ('list', None)", "is_enabled('retries')"],
}


class Code(NamedTuple):
    before: str = ""
    after: str = ""
    uses: tuple = ()  # the definitions that `after` names


def code(template, *parts):
    """Puts a part in place of each {}."""
    before, after = template.format(*(part.before for part in parts)), template.format(*(part.after for part in parts))
    return Code(before, after, tuple(use for part in parts for use in part.uses))


def becomes(old, new=Code()):
    return new._replace(before=old.before)


def indented(part):
    return part._replace(before=textwrap.indent(part.before, "    "), after=textwrap.indent(part.after, "    "))


class Definition:
    """A file, a class, a function, a parameter or a variable."""

    def __init__(self, kind, name, home):
        self.kind, self.name, self.home = kind, name, home
        self.header = self.body = Code()
        self.members = []
        self.is_root = False  # It stays though nothing in its file uses it.
        self.remains = Code()  # what has to stay even if it goes
        self.truth = None  # if it only stands for a switch
        self.named = []  # all that it names, even in code that's dropped
        self.parameter = None  # one that every call gives a switch

    def scopes(self):
        return [self] + (self.home.scopes() if self.home else [])

    def needs(self):
        yield from self.body.uses
        for member in self.members:
            yield from [member] if member.is_root else member.remains.uses

    def written(self, staying):
        whole = code("{}" * (len(self.members) + 1), *(member.written(staying) for member in self.members), self.body)
        if self.header.before:
            whole = code("{}{}", self.header, indented(whole))
        return whole if self in staying else becomes(whole, self.remains)


def reachable(start, neighbors):
    found = [start]
    for definition in found:
        found += [other for other in dict.fromkeys(neighbors(definition)) if other not in found]
    return found


class Author:
    """Writes from the public code down, and defines each private name when it's first wanted."""

    def __init__(self, seed):
        self.seed, self.random, self.numbers = seed, random.Random(seed), itertools.count(1)
        self.is_async = self.chance(0.3)
        self.file = Definition("file", f"shop{seed}", None)
        self.open = [self.file]  # the definitions that are being written
        self.public, self.known = [], []
        self.is_idle = False  # whether it's writing code that was already unused
        self.unknown = "user.is_staff"  # an operand that can be dropped, though no switch settles it
        self.room = self.random.randint(1, 12)  # for more definitions

    def chance(self, odds):
        return self.random.random() < odds

    def pick(self, *makers):
        return self.random.choice(makers)()

    def log(self):
        return code(f"log({next(self.numbers)})\n")

    def define(self, kind, home, write, prefix="_"):
        definition = Definition(kind, f"{prefix}{kind}{self.seed}_{next(self.numbers)}", home)
        definition.is_root = not prefix
        self.open.append(definition)
        write(definition)
        self.open.pop()
        home.members.append(definition)
        return definition

    def define_private(self, write_function, write_variable):
        self.room -= 1
        home = self.random.choice([scope for scope in self.open[-1].scopes() if scope.truth is None and scope.kind not in VALUES])
        if self.chance(0.5):
            return self.define("function", home, write_function)
        return self.define("property" if home.kind == "class" else "variable", home, write_variable)

    def heading(self, function, parameters=()):
        receiver = ["self"] * (function.home.kind == "class")
        return code(f"{'async ' * self.is_async}def {function.name}({', '.join([*receiver, *parameters])}):\n")

    def give_value(self, variable, value):
        if variable.kind == "property":
            variable.header, variable.body = code(f"@property\ndef {variable.name}(self):\n"), code("return {}\n", value)
        else:
            variable.body = code(f"{variable.name} = {{}}\n", value)

    def variable(self, variable):
        value = code("[{}, {}]", self.use(), self.use()) if self.chance(0.5) else code("1")
        if variable.kind == "variable" and self.chance(0.2):
            value = code("load({})", value)
            variable.remains = code(f"{variable.name} = {{}}\n", value)
        self.give_value(variable, value)

    def function(self, function):
        self.known += [function] * (not function.is_root)  # It may recurse.
        function.header = self.heading(function)
        if self.is_idle:
            function.body = self.idle_body()
            if function is self.open[1]:  # A deeper one may be named by a variable, which counts as a use.
                self.add_idle_parameter(function)
            return
        if not function.is_root and self.open[-2].kind == "function" and self.chance(0.3):
            self.add_parameter(function)
        function.body = code("{}{}", function.body, self.block(2 if function.is_root else 1))
        if self.chance(0.2):
            ending = code("{}return 1\n", self.block(0))
            whole = code("if {}:\n{}{}", self.condition(True), indented(ending), self.block(0))
            function.body = code("{}{}", function.body, becomes(whole, ending))

    def add_parameter(self, function):
        parameter = function.parameter = Definition("parameter", f"new{next(self.numbers)}", function)
        parameter.truth = self.chance(0.5)
        self.known.append(parameter)
        function.header = becomes(self.heading(function, [parameter.name]), function.header)
        function.body = Code(f"show(True if {parameter.name} else False)\n", f"show({parameter.truth})\n")

    def add_idle_parameter(self, function):
        """It has to stay, though only dead code reads it."""
        function.header = self.heading(function, ["old=None"])
        function.body = code("{}{}", function.body, Code(f"{self.check(False).before} and show(old)\n"))

    def argument(self, parameter):
        if not parameter:
            return ""
        return self.random.choice(["", f"{parameter.name}="]) + self.check(parameter.truth).before

    def idle_body(self):
        """Its checks are retired too. Nothing is defined just for its dead branches, as the spec could go either way."""
        uses = code("show({}, {})\n", self.use(), self.use())
        return code("{}{}", uses, self.defining_nothing(lambda: self.block(1)))

    def defining_nothing(self, write):
        room, self.room = self.room, 0
        written = write()
        self.room = room
        return written

    def add_idle_code(self, place):
        """Defines private names that nothing uses. They have to stay, with all that they use."""
        self.is_idle, self.open = True, [place]
        while self.chance(0.5):
            self.room = self.random.randint(1, 4)
            known = list(self.known)
            self.define_private(self.function, self.variable).is_root = True
            self.known = known  # If the next one named any of this, it would no longer be plainly unused.

    def name(self, definition):
        """Calls a function, if this is a place for that."""
        self.open[-1].named.append(definition)
        text = ("self." if definition.home.kind == "class" else "") + definition.name
        if definition.kind == "function" and self.open[-1].kind == "function":
            callee = "await " * self.is_async + text
            return Code(f"{callee}({self.argument(definition.parameter)})", f"{callee}()", (definition,))
        return Code(text, text, (definition,))

    def in_sight(self, truth):
        """A cycle through a variable stays, as README.md says, so this closes none."""
        def closes_cycle(definition):
            return any(other in self.open for other in reachable(definition, lambda other: other.named))

        scopes, is_in_variable = self.open[-1].scopes(), any(outer.kind == "variable" for outer in self.open)
        visible = [found for found in self.known if found.truth is truth and found.home in scopes]
        if self.open[-1].kind != "function":  # A parameter stays if its function is passed around.
            visible = [found for found in visible if not found.parameter]
        return [found for found in visible if not (is_in_variable and closes_cycle(found))]

    def use(self):
        if self.room > 0 and self.chance(0.6):
            self.known.append(self.define_private(self.function, self.variable))
            return self.name(self.known[-1])
        known = self.in_sight(None)
        return self.name(self.random.choice(known)) if known else code("user")

    def define_returning(self, value, truth):
        """A variable, or a helper that's nothing but a `return`."""
        def function(definition):
            definition.truth = truth
            definition.header, definition.body = self.heading(definition), code("return {}\n", value())

        definition = self.define_private(function, lambda variable: self.give_value(variable, value()))
        definition.truth = truth
        return definition

    def stand_in(self, truth):
        """A variable or a helper that only stands for a switch."""
        is_in_function = self.open[-1].kind == "function"
        if is_in_function and self.room > 0 and self.chance(0.5):
            self.known.append(self.define_returning(lambda: self.condition(truth), truth))
            return self.name(self.known[-1])
        known = [found for found in self.in_sight(truth) if is_in_function or found.kind != "function"]
        return self.name(self.random.choice(known)) if known else self.check(truth)

    def always_false(self):
        """No switch has made it so."""
        if self.room <= 0 or self.chance(0.3):
            return code("False")
        return self.name(self.define_returning(lambda: code("False"), False))

    def check(self, truth):
        return code(f"({self.random.choice(CHECKS[truth])})")

    def condition(self, truth):
        """One that the switches settle. Only its `before` is of use."""
        if self.chance(0.7):
            return self.check(truth) if self.chance(0.5) else self.stand_in(truth)
        return self.pick(
            lambda: code("(not {})", self.condition(not truth)),
            lambda: code("bool({})", self.condition(truth)),
            lambda: code("({} and {})", self.condition(True), self.condition(truth)),
            lambda: code("({} or {})", self.condition(False), self.condition(truth)),
            lambda: code("({} or {})" if truth else "({} and {})", code(self.unknown), self.condition(truth)),
            lambda: code("(user if {} else {})", self.condition(False), self.condition(truth)),
        )

    def block(self, depth):
        statements = [self.statement(depth) for _ in range(self.random.randint(1, 2))]
        return code("{}" * (len(statements) + 1), self.log(), *statements)

    def statement(self, depth):
        truth = self.chance(0.5)
        asked = lambda: self.condition(truth)
        block = lambda: self.block(depth - 1)
        show = lambda: code("show({})\n", self.use())

        def either(template, write, place=indented):
            """The template has a condition and both of its sides. Returns it, and the side that's taken."""
            yes, no = write(), write()
            return code(template, asked(), place(yes), place(no)), yes if truth else no

        def conditional():
            whole, taken = either("show({1} if {0} else {2})\n", self.use, lambda side: side)
            return becomes(whole, code("show({})\n", taken))

        def guarded():
            call = show()
            return becomes(code("{} and {}", asked(), call), call if truth else Code())

        def only_if():
            body = block()
            return becomes(code("if {}:\n{}", asked(), indented(body)), body if truth else Code())

        def chain():
            first, (whole, taken) = indented(block()), either("elif {}:\n{}else:\n{}", block)
            return code("if ask():\n{}{}", first, becomes(whole, code("else:\n{}", indented(taken))))

        def cases():
            dead, taken = block(), block()
            clauses = code("case 'list':\n{}case 'grid' | 1:\n{}", indented(dead), indented(taken))
            return becomes(code("match is_enabled('layout'):\n{}", indented(clauses)), taken)

        def caught():
            """Here a read of an attribute would have to stay, for its error."""
            outer, self.unknown = self.unknown, "user"
            body, self.unknown = indented(block()), outer
            return code(self.random.choice(["with suppress(Exception):\n{}", "try:\n{}except Exception:\n    retry()\n"]), body)

        def already_dead():
            return self.pick(
                lambda: code(self.random.choice(["if {}:\n{}", "while {}:\n{}"]), self.always_false(), indented(block())),
                lambda: code("if True:\n{}else:\n{}", indented(block()), indented(block())),
                lambda: code("if ask():\n    return\n{}", indented(self.defining_nothing(show))),
                lambda: code("False and {}", show()),
            )

        if depth == 0:
            return self.pick(show, conditional, conditional, guarded)
        return self.pick(
            show, conditional, guarded, only_if, only_if, chain, cases, caught, already_dead,
            lambda: becomes(*either("if {}:\n{}else:\n{}", block)),
            lambda: becomes(code("while {}:\n{}", self.condition(False), indented(block()))),
            lambda: code(self.random.choice(["if ask():\n{}", "for _ in rows:\n{}", "with lock:\n{}"]), indented(block())),
        )

    def public_class(self, definition):
        definition.header = code(f"class {definition.name}:\n")
        self.public.append(self.define("function", definition, self.function, prefix=""))

    def other_file(self):
        """Uses some private names, which then have to stay, or only has names of its own that are the same."""
        module, lines = self.file.name, []
        names = [found for found in dict.fromkeys(self.known) if found.truth is None and not found.parameter and self.chance(0.3)]
        if self.chance(0.3):
            return code("".join(f"{found.name} = 1\nshow({found.name})\n" for found in names if found.home is self.file))
        for found in names:
            if found.home is self.file:
                uses = [f"from {module} import {found.name} as alias", f"{module}.{found.name}", f"getattr({module}, '{found.name}')"]
            elif found.home.kind == "class":
                uses = [f"user.{found.name}", f"class Child({module}.{found.home.name}):\n    {found.name} = None"]
            else:
                continue
            found.is_root = True
            lines.append(self.random.choice(uses))
        return code("".join(f"{line}\n" for line in [f"import {module}", *lines]))

    def program(self):
        """Returns each file's name, with its text before and after."""
        for _ in range(self.random.randint(1, 2)):
            kind, write = self.random.choice([("function", self.function), ("class", self.public_class)])
            self.public.append(self.define(kind, self.file, write, prefix=""))
        for place in self.public:
            if place.kind == "function":
                self.add_idle_code(place)
        others = {f"other{self.seed}.py": self.other_file()} if self.chance(0.4) else {}
        return others | {f"{self.file.name}.py": self.file.written(reachable(self.file, Definition.needs))}


def main(count=300, first_seed=0):
    write_list("layout = 'grid'\nretries = 0\n")
    files = {name: text for seed in range(first_seed, first_seed + count) for name, text in Author(seed).program().items()}
    texts, _ = patched("app", {name: text.before for name, text in files.items()})
    for name, text in sorted(files.items(), key=lambda file: len(file[1].before)):
        expected, found = (ast.unparse(ast.parse(source)).split("\n") for source in (text.after, texts[name]))
        if found != expected:
            changes = "\n".join(difflib.unified_diff(expected, found, "expected", "found", lineterm=""))
            sys.exit(f"{text.before}\n{changes}\n{name} isn't as expected")
    expect_stable("app")


main(*map(int, sys.argv[1:]))
