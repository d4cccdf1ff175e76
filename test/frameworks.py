#!/usr/bin/env python3
"""Gives whole.py's programs a library that loads their modules by name and reads their settings, as Django does.
Usage: frameworks.py [PROGRAMS [SEED]]"""
import importlib
import sys
import types

import whole

HOMES = {}  # Each setting's module, which only the library knows.


class Settings:
    def __getattr__(self, name):
        return getattr(importlib.import_module(HOMES[name]), name)


def public_names(path):
    """Leaves out submodules, which a package only has if they happen to have been loaded."""
    return sorted(
        (name, value if isinstance(value, (bool, int, str, list)) else type(value).__name__)
        for name, value in vars(importlib.import_module(path)).items()
        if not name.startswith("_") and not (isinstance(value, types.ModuleType) and value.__name__.endswith(f".{name}"))
    )


vendor, conf = types.ModuleType("vendor"), types.ModuleType("vendor.conf")
vendor.conf, vendor.public_names, conf.settings = conf, public_names, Settings()
sys.modules.update({"vendor": vendor, "vendor.conf": conf})


class Service(whole.Author):
    """Only dead code uses a setting directly. An entry point reads each through the library, unless it's OLD.
    The library also lists the modules that it's given by name, which only dead code does in a tidy program."""

    def __init__(self, seed):
        self.settings, self.relays = [], []
        super().__init__(seed)
        for _ in range(0 if self.is_tidy else self.random.randint(0, 2)):
            self.add_naming(self.random.choice(self.modules))
        for _ in range(2):
            self.add_dead_naming(self.random.choice(self.modules))

    def add_entry(self, home):
        relay = self.fresh("relay")
        self.lines[home].append(f"from vendor.conf import settings as {relay}")
        self.relays.append((home, relay, "{}", None))
        for _ in range(self.random.randint(1, 3)):
            self.add_setting(home)
        super().add_entry(home)

    def add_setting(self, home):
        name, base = self.fresh(self.random.choice(["LIMIT", "_LIMIT", "OLD", "_OLD"])), self.fresh("base")
        HOMES[name] = home
        if self.random.random() < 0.3:
            self.lines[home].append(f"{name} = {self.condition(home, True)}")
        else:
            self.lines[home] += [f"{base} = {self.count}", f"{name} = [{base}]"]
        self.old.append((home, name, "{}", None))
        self.settings.append(name)
        if "OLD" not in name:
            reader, imports = self.random.choice([home, *self.modules[self.modules.index(home):]]), []
            self.add_function(reader, self.fresh("entry"), imports, [f"log({self.read(reader, name, imports)})"])

    def read(self, home, name, imports):
        """Returns code that reads a setting through the library."""
        handle, alias = self.fresh("handle"), self.fresh("alias")
        if self.random.random() < 0.3:
            settings = self.use(home, self.random.choice(self.relays), imports)
        else:
            statement, settings = self.random.choice([
                (f"from vendor.conf import settings as {handle}", handle),
                ("import vendor.conf", "vendor.conf.settings"),
                (f"from vendor import conf as {handle}", f"{handle}.settings"),
                (f"import vendor.conf as {handle}; {alias} = {handle}.settings", alias),
                ("import importlib", "importlib.import_module('vendor.conf').settings"),
            ])
            self.random.choice([imports, self.lines[home]]).append(statement)
        return self.random.choice(["{}", "{}.__str__()", 'f"{{{}}}"']).format(f"{settings}.{name}")

    def add_naming(self, home):
        path, name = repr(self.random.choice(self.modules)), self.fresh(self.random.choice(["MODULE", "_module"]))
        line, code = self.random.choice([("", path), (f"{name} = {path}", name), (f"{name} = [{path}]", f"{name}[0]")])
        self.lines[home].append(line)
        self.add_function(home, self.fresh("entry"), ["import vendor"], [f"log(vendor.public_names({code}))"])

    def add_dead_naming(self, home):
        """The check is a direct one, since a string shields its words, and one might be on the way to a wrapper."""
        name, code = self.fresh("old"), f"dead({self.random.choice(self.modules)!r})"
        if self.random.random() < 0.5:
            self.add_function(home, name, [], [code])
            code = f"{name}()"
        self.add_function(home, self.fresh("entry"), [], [f"if is_enabled('off'): {code}"])

    def calls(self, home, items, imports):
        found = super().calls(home, items, imports)
        if items is not self.live and self.settings:
            found.append(self.read(home, self.random.choice(self.settings), imports))
        return found


if __name__ == "__main__":
    whole.main(*map(int, sys.argv[1:]), kind=Service)
