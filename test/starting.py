"""Has Python import small programs from their files, before and after the patch."""
import builtins
import importlib
import os
import sys
import tempfile

from patching import all_files, expect_stable, listing, numbered, patched, write, write_list


def run(folder, modules, first):
    """Starts one module, and calls its entry points. Then does the same for the others. Stops at any error."""
    trace = []
    builtins.log = lambda value: trace.append(repr(value))
    builtins.is_enabled = lambda name, *_: name == "on"
    sys.path.insert(0, os.path.abspath(folder))
    try:
        for module in [first, *modules]:
            for name, entry in list(vars(importlib.import_module(module)).items()):
                if name.startswith("entry") and entry.__module__ == module:
                    trace += [name, entry()]
        return trace, None
    except (ImportError, AttributeError, NameError) as error:
        return trace, error
    finally:
        del sys.path[0]
        for module in modules:
            sys.modules.pop(module, None)


def difference(program, old, new):
    """Starts each module in turn. Only the first has to work before the patch."""
    modules = [path.removesuffix(".py").removesuffix("/__init__").replace("/", ".") for path in program]
    modules += {module.partition(".")[0] for module in modules} - set(modules)
    for first in modules:
        (expected, old_error), (found, error) = run(old, modules, first), run(new, modules, first)
        assert not (old_error and first == modules[0]), f"{listing(program)}\nfails before it's patched: {old_error!r}"
        if not old_error and (error or found != expected):
            return f"starting {first} differs:\n{expected}\n{found} {error!r}"


def expect_same_starts(cases, options=(), switches=""):
    """Each case is a template for `numbered`, and a test of its patched listing and its decisions. Each program
    has the extra switches listed with its own ID."""
    sys.dont_write_bytecode = True
    old, new = tempfile.mkdtemp(dir="."), tempfile.mkdtemp(dir=".")
    programs = numbered(template for template, _ in cases)
    lists = numbered({"list": switches} for _ in cases)
    write_list("".join(files["list"] for files in lists))
    write(old, all_files(programs))
    texts, decisions = patched(new, all_files(programs), options=options)
    wrong = []
    for program, (_, is_right) in zip(programs, cases):
        after = listing({path: texts[path] for path in program})
        said = "\n".join(decision for path in program for decision in decisions[path])
        if found := difference(program, old, new) or not is_right(after, said) and f"it fails {is_right.__name__}":
            wrong.append(f"{listing(program)}\n--- became ---\n{after}\n{said}\n{found}")
    if wrong:
        sys.exit(f"{wrong[0]}\n{len(wrong)} of {len(programs)} programs differ, with {options}")
    expect_stable(new, options=options)
