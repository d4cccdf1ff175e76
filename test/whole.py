#!/usr/bin/env python3
"""Generates programs whose constants, wrappers and old code are spread over modules and packages, and patches them
with --whole. Python starts each module in turn, before and after. Usage: whole.py [PROGRAMS [SEED]]"""
import random
import re
import sys

from patching import all_files, expect_stable, listing, patched, write, write_list
from starting import run

MODULES = ["names", "shop", "shop.gates", "legacy", "shop.pay", "shop.pay.cards", "api", "views"]
PACKAGES = ["shop", "shop.pay"]


class Author:
    """A tidy program has no cycle of imports, side effect or shield, so all its dead code has to go."""

    def __init__(self, seed):
        self.random, self.seed, self.count = random.Random(seed), seed, 0
        self.is_tidy = seed % 3 == 0
        self.modules = [self.spelled(module) for module in MODULES]
        self.packages = [self.spelled(package) for package in PACKAGES]
        self.lines = {module: [] for module in self.modules}
        self.constants, self.wrappers, self.old, self.live = [], [], [], []  # Each has (module, name, code, truth).
        for module in self.modules:
            for _ in range(self.random.randint(1, 5)):
                self.random.choice([self.add_constant, self.add_wrapper, self.add_old, self.add_live, self.pass_on])(module)
            self.add_entry(module)
        for _ in range(0 if self.is_tidy else self.random.randint(1, 6)):
            self.add_hazard(self.random.choice(self.modules))

    def program(self):
        def path(module):
            return module.replace(".", "/") + ("/__init__.py" if module in self.packages else ".py")

        return {path(module): "".join(line + "\n" for line in lines) for module, lines in self.lines.items()}

    def spelled(self, module):
        return ".".join(f"{part}{self.seed}" for part in module.split("."))

    def fresh(self, stem):
        self.count += 1
        return f"{stem}_{self.seed}_{self.count}"

    def source(self, home, module):
        """Spells a module for a `from` import."""
        package = home if home in self.packages else home.rpartition(".")[0]
        if not package or not module.startswith(self.packages[0]) or self.random.random() < 0.3:
            return module
        return "." * (package.count(".") + 1) + module.partition(".")[2]

    def use(self, home, item, inside=None):
        """Imports an item, at the top level or among a function's lines, and returns the code that uses it."""
        module, name, code, _ = item
        if module == home:
            return code.format(name)
        alias, handle = self.fresh("ALIAS" if name.isupper() else "alias"), self.fresh("module")
        package, _, last = module.rpartition(".")
        ways = [
            (f"import {module} as {handle}", f"{handle}.{name}"),
            (f"from {self.source(home, module)} import {name} as {alias}", alias),
            (f"from {self.source(home, module)} import ({name},)", name),
        ]
        if package:
            ways.append((f"from {self.source(home, package)} import {last} as {handle}", f"{handle}.{name}"))
        if inside is None or self.random.random() < 0.7:
            inside = self.lines[home]
            ways += [(f"import {module}", f"{module}.{name}"), (f"import {module}; {handle} = {module}", f"{handle}.{name}")]
            ways += [] if name.startswith("_") else [(f"from {self.source(home, module)} import *", name)]
        statement, spelling = self.random.choice(ways)
        if self.is_tidy and spelling == name and re.search(rf"(?<![.\w]){name}\b(?! as)", "\n".join(self.lines[home])):
            # A name that's read before its own import is uncertain, even if a `*` has given it.
            statement, spelling = ways[1]
        inside.append(statement)
        return code.format(spelling)

    def condition(self, home, truth, inside=None):
        if self.wrappers and self.random.random() < 0.6:
            item = self.random.choice(self.wrappers)
            code = self.use(home, item, inside)
        else:
            item = self.random.choice(self.constants + [(home, "'on'", "{}", True)])
            code = f"is_enabled({self.use(home, item, inside)})"
        return code if item[3] == truth else f"not {code}"

    def add_function(self, home, name, imports, body):
        self.lines[home].append("\n    ".join([f"def {name}(user=None):", *imports, *body]))

    def add_constant(self, home):
        name, truth = self.fresh("KEY"), self.random.random() < 0.5
        line, code = self.random.choice([
            ("{} = {}", "{}"),
            ("class {}:\n    NEW = {}", "{}.NEW"),
            ("import enum\nclass {}(str, enum.Enum):\n    NEW = {}", self.random.choice(["{}.NEW", "{}.NEW.value"])),
        ])
        self.lines[home].append(line.format(name, "'on'" if truth else "'off'"))
        self.constants.append((home, name, code, truth))

    def add_wrapper(self, home):
        name, truth, imports = self.fresh(self.random.choice(["gate", "_gate"])), self.random.random() < 0.5, []
        if self.random.random() < 0.3:
            self.lines[home].append(f"{name} = {self.condition(home, truth)}")
            self.wrappers.append((home, name, "{}", truth))
        else:
            effect = [] if self.is_tidy or self.random.random() < 0.8 else [self.log()]
            self.add_function(home, name, imports, [*effect, f"return {self.condition(home, truth, imports)}"])
            self.wrappers.append((home, name, "{}()" if self.is_tidy else self.random.choice(["{}()", "{}(log(0))"]), truth))

    def log(self):
        self.count += 1
        return f"log({self.count})  # beside {self.count}."

    def calls(self, home, items, imports):
        return [self.log(), *(self.use(home, item, imports) for item in self.random.sample(items, min(2, len(items))))]

    def add_old(self, home):
        name, imports = self.fresh(self.random.choice(["old", "_old"])), []
        self.add_function(home, name, imports, self.calls(home, self.old + self.live, imports))
        self.old.append((home, name, "{}()", None))

    def add_live(self, home, stem="live"):
        name, imports = self.fresh(stem), []
        live, dead = self.calls(home, self.live, imports), ["dead()", *self.calls(home, self.old, imports)]
        if stem == "entry":
            dead += [self.use(home, item) for item in self.old + self.wrappers if item[0] == home]
        body = [f"if {self.condition(home, True, imports)}:", *(f"    {line}" for line in live), "else:", *(f"    {line}" for line in dead)]
        self.add_function(home, name, imports, body)
        if stem == "live":
            self.live.append((home, name, "{}()", None))

    def add_entry(self, home):
        self.add_live(home, "entry")
        self.lines[home] += [f"import os as {self.fresh('idle')}", f"def {self.fresh('_idle')}(): pass", f"{self.fresh('idle')} = 1"]

    def pass_on(self, home):
        items = self.random.choice([self.constants, self.wrappers, self.old])
        if items:
            module, name, code, truth = self.random.choice(items)
            alias = self.fresh("PASSED" if name.isupper() else "passed")
            self.lines[home].append(f"{alias} = {self.use(home, (module, name, '{}', truth))}")
            items.append((home, alias, code, truth))

    def add_hazard(self, home):
        module, name, code, _ = self.random.choice(self.constants + self.wrappers + self.old + [(home, "absent", "{}", None)])
        read, entry = code.format(f"{module}.{name}"), self.fresh("entry")
        self.lines[home].insert(self.random.randint(0, len(self.lines[home])), self.random.choice([
            self.log(),
            f"import {module}",
            f"try:\n    import {module}\n    log({read})\nexcept AttributeError:\n    log('early')",
            f"try:\n    from {module} import {name} as tried\n    is_enabled('off') and tried\nexcept ImportError:\n    log('early')",
            f"import {module.partition('.')[0]}\ndef {entry}(): log({read})",
            f"def {entry}():\n    import {module}\n    {module}.{name} = {'lambda *_: 0' if '(' in code else repr('off')}",
            f"def {entry}():\n    import {module}\n    log({code.format(f'getattr({module}, {name[::-1]!r}[::-1])')})",
            f"def {entry}():\n    import {module}\n    (lambda given: log({code.format(f'given.{name}')}))({module})",
            f"def {entry}():\n    import importlib\n    log({code.format(f'importlib.import_module({module!r}).{name}')})",
            f"def {entry}():\n    from {module} import {name}",
        ]))


def problem(author, before, after, is_partial=False):
    if re.findall(r"idle\w+", before) != re.findall(r"idle\w+", after):
        return "code that was already unused has gone"
    if re.search(r"log\(([1-9]\d*)\)(?!  # beside \1\.)", after):
        return "a comment has gone"
    if author.is_tidy and not is_partial and (left := re.search(r"is_enabled|dead|old_\w+|OLD_\w+|gate_\w+", after)):
        return f"{left[0]} is left"
    for first in author.modules:
        (expected, old_error), (found, error) = (run(folder, author.modules, first) for folder in ("old", "new"))
        assert not (old_error and author.is_tidy), f"{before}\nfails before it's patched: {old_error!r}"

        # A program that failed for a missing name may get further now.
        if (found[:len(expected)] != expected) if old_error else (error or found != expected):
            return f"starting {first} differs:\n{expected} {old_error!r}\n{found} {error!r}"


def main(count=60, first_seed=0, kind=Author):
    sys.dont_write_bytecode = True
    write_list()
    authors = [kind(seed) for seed in range(first_seed, first_seed + count)]
    files = all_files(author.program() for author in authors)
    write("old", files)
    texts, _ = patched("new", files, options=["--whole"])
    wrong = []
    for author in authors:
        before, after = listing(author.program()), listing({path: texts[path] for path in author.program()})
        if found := problem(author, before, after):
            wrong.append((f"{before}\n--- became ---\n{after}", f"program {author.seed}: {found}"))
    if wrong:
        sys.exit("\n".join([wrong[0][0], *(found for _, found in wrong)]))
    expect_stable("new", options=["--whole"])


if __name__ == "__main__":
    main(*map(int, sys.argv[1:]))
