"""Patches programs with the built program, for the scripts beside this file."""
import collections
import os
import subprocess
from pathlib import Path


def retire(folder):
    """Returns the patch, and each file's decisions."""
    result = subprocess.run([os.environ["PROGRAM"], "list", folder], capture_output=True)
    lines = result.stderr.decode().splitlines()
    assert result.returncode == 0, [line for line in lines if "skipped" in line] or result.stderr
    decisions = collections.defaultdict(list)
    for line in lines:
        decisions[line.partition(":")[0]].append(line)
    return result.stdout, decisions


def patched(folder, files):
    """Returns each file's new text, and its decisions."""
    for path, text in files.items():
        Path(folder, path).parent.mkdir(parents=True, exist_ok=True)
        Path(folder, path).write_bytes(text.encode())
    patch, decisions = retire(folder)
    subprocess.run(["patch", "-s", "-p1", "--binary", "-d", folder], input=patch, check=True)
    return {path: Path(folder, path).read_bytes().decode() for path in files}, decisions


def all_files(programs):
    return {path: text for program in programs for path, text in program.items()}


def listing(program):
    return "".join(f"# --- {path}\n{text}" for path, text in program.items())
