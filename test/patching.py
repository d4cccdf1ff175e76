"""Patches programs with the built program, for the scripts beside this file."""
import builtins
import collections
import os
import re
import subprocess
import sys
import types
from pathlib import Path


def retire(folder, exit_code=0, options=()):
    """Returns the patch, and each file's decisions."""
    result = subprocess.run([os.environ["PROGRAM"], *options, "list", folder], capture_output=True)
    lines = result.stderr.decode().splitlines()
    assert result.returncode == exit_code, [line for line in lines if "skipped" in line] or result.stderr
    decisions = collections.defaultdict(list)
    for line in lines:
        decisions[line.partition(":")[0]].append(line)
    return result.stdout, decisions


def write_list(more=""):
    """Lists the switches on and off, and any more lines."""
    Path("list").write_text(f"on = True\noff = False\n{more}")


def write(folder, files):
    for path, text in files.items():
        Path(folder, path).parent.mkdir(parents=True, exist_ok=True)
        Path(folder, path).write_bytes(text.encode())


def patched(folder, files, exit_code=0, options=()):
    """Returns each file's new text, and its decisions."""
    write(folder, files)
    patch, decisions = retire(folder, exit_code, options)
    subprocess.run(["patch", "-s", "-p1", "--binary", "-d", folder], input=patch, check=True)
    return {path: Path(folder, path).read_bytes().decode() for path in files}, decisions


def expect_stable(folder, exit_code=0, options=()):
    """For a folder that's already patched."""
    again, _ = retire(folder, exit_code, options)
    assert again == b"", f"a second run changed something:\n{again.decode()}"


def all_files(programs):
    return {path: text for program in programs for path, text in program.items()}


def listing(program):
    return "".join(f"# --- {path}\n{text}" for path, text in program.items())


def is_valid(text):
    try:
        return compile(text.encode(), "", "exec")
    except SyntaxError:
        return False


def logged(program):
    """Runs the files in order. Returns what they pass to `log`, and then any error that ends them."""
    def is_enabled(name, *_, **__):
        return name == "on"

    log, modules = [], {}
    world = vars(builtins) | {
        "__import__": lambda name, *_: modules.get(name) or __import__(name),
        "is_enabled": is_enabled, "flags": types.SimpleNamespace(is_enabled=is_enabled), "log": log.append,
    }
    for path, text in program.items():
        name = path.removesuffix(".py")
        modules[name] = types.ModuleType(name)
        modules[name].__builtins__ = world
        try:
            exec(text.encode(), vars(modules[name]))
        except Exception as error:
            return log, repr(error)
    return list(log), None  # Objects that are still alive may log later, as they're destroyed.


def numbered(templates):
    """Each is a program's paths and texts. ON and OFF stand for checks, and ID for the program's number."""
    def filled(text, number):
        return re.sub(r"\b(ON|OFF)\b", lambda word: f"is_enabled('{word[0].lower()}')", text).replace("ID", f"{number:04}")

    return [{filled(path, at): filled(text, at) for path, text in files.items()} for at, files in enumerate(templates)]


def expect_same_logs(templates, folder="app", exit_code=0):
    programs = numbered(templates)
    write_list()
    texts, _ = patched(folder, all_files(programs), exit_code)
    wrong = []
    for before in programs:
        after = {path: texts[path] for path in before}
        expected, found = logged(before), logged(after)
        assert expected[1] is None, f"{listing(before)}\nfails before it's patched: {expected}"
        if found != expected:
            wrong.append(f"{listing(before)}\n--- became ---\n{listing(after)}\n{expected}\n{found}")
    if wrong:
        sys.exit(f"{wrong[0]}\n{len(wrong)} of {len(programs)} programs differ")
    expect_stable(folder, exit_code)
