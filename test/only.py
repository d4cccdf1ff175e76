#!/usr/bin/env python3
"""Patches some of the files of whole.py's programs by --only, with and without --whole. It does the same for
frameworks.py's, which need --whole. Usage: only.py [PROGRAMS [SEED]]"""
import re
import sys
from pathlib import Path

import whole
from frameworks import Service
from patching import all_files, expect_stable, listing, patched, retire, write, write_list

STILL_CHECKED = "(on|off) is still checked here, outside --only"
POSSIBLE = "this may check|can't tell which switch"
NO_CHANGE = f"{STILL_CHECKED}|{POSSIBLE}|is named here|is left behind here"


def drawn_paths(author):
    choices = [*author.program(), *(package.replace(".", "/") for package in author.packages)]
    return author.random.sample(choices, author.random.randint(1, 7))


def uncovered_problem(before, after, decisions, is_all_followed):
    if after != before:
        return "it has changed"
    if wrong := [decision for decision in decisions if not re.search(NO_CHANGE, decision)]:
        return f"it gets {wrong}"
    for at, line in enumerate(before.splitlines(), 1):
        wanted = STILL_CHECKED if is_all_followed or "is_enabled('" in line else f"{STILL_CHECKED}|{POSSIBLE}"
        if "is_enabled(" in line and not any(re.search(f":{at}: ({wanted})", decision) for decision in decisions):
            return f"the check on line {at} isn't reported"


def covered_problem(after, decisions, is_all_followed):
    for name in re.findall(r"(\w+) was removed", "\n".join(decisions)):
        if re.search(rf"\b{name}\b", after):
            return f"{name} is said to be removed"
    if is_all_followed and (left := re.search(r"is_enabled|\bif\b", after)):
        return f"{left[0]} is left"


def left_behind_problem(texts, decisions):
    """A definition that's said to be left behind mustn't be named anywhere else, apart from imports."""
    code = "\n".join(line for text in texts.values() for line in text.splitlines() if "import " not in line)
    for path, text in texts.items():
        for at, name in re.findall(r":(\d+): (\w+) is left behind", "\n".join(decisions[path])):
            if re.match(rf"(def )?{name}\b", text.splitlines()[int(at) - 1]) and len(re.findall(rf"\b{name}\b", code)) > 1:
                return f"{name} is said to be left behind"


def problem(author, texts, decisions, covered, is_whole):
    # Even a tidy Service has strings in its dead code, which shield names while they stay.
    program, is_all_followed = author.program(), is_whole and author.is_tidy and not isinstance(author, Service)
    for path, before in program.items():
        outcome = texts[path], decisions[path], is_all_followed
        if found := covered_problem(*outcome) if path in covered else uncovered_problem(before, *outcome):
            return f"{path}: {found}"
    after = {path: texts[path] for path in program}
    return left_behind_problem(after, decisions) or whole.problem(author, listing(program), listing(after), is_partial=True)


def expect_partial_patch(authors, files, options):
    paths = [path for author in authors for path in drawn_paths(author)]
    covered = {name for name in files if any(Path(name).is_relative_to(path) for path in paths)}
    only = [*options, *(f"--only={path}" for path in paths)]
    texts, decisions = patched("new", files, options=only)
    wrong = [(author, found) for author in authors if (found := problem(author, texts, decisions, covered, "--whole" in options))]
    if wrong:
        first = wrong[0][0].program()
        print(listing(first), "--- became ---", listing({path: texts[path] for path in first if path in covered}), sep="\n")
        sys.exit("\n".join(f"program {author.seed} {options}: {found}" for author, found in wrong))
    expect_stable("new", options=only)


def main(count=40, first_seed=0):
    sys.dont_write_bytecode = True
    write_list()
    for options, kinds in ([], [whole.Author]), (["--whole"], [whole.Author, Service]):
        authors = [kinds[seed % len(kinds)](seed) for seed in range(first_seed, first_seed + count)]
        files = all_files(author.program() for author in authors)
        write("old", files)
        expect_partial_patch(authors, files, options)

        everything = sorted({f"--only={name.partition('/')[0]}" for name in files})
        assert retire("old", options=options + everything) == retire("old", options=options), "covering every file differs"


main(*map(int, sys.argv[1:]))
