# retire

Fixes finished feature switches in Python code at their final values, and removes the branches, variables and private helpers that become pointless. It prints a patch, and lists the uses that need a person's decision. It changes no file, and runs none of the code.

## Running it

Building needs Python 3.11 or later, which has to understand the code that you'll retire switches from. Ship the whole of out/.

    stet release -o out/retire
    out/retire example/switches.txt example/app > retire.patch
    patch -p1 -d example/app --dry-run < retire.patch

Leave out `--dry-run` to apply the patch. `git apply`, run in that folder, takes it too. The example's checkout becomes:

```python
def checkout(user, cart):
    banners.record_visit(user)

    # The card on file is charged at once.
    return payments.charge(user, cart, layout="grid")
```

The decisions go to standard error. Their lines are those of the files before the patch.

    checkout.py:1: flags is no longer used here, but may be needed for another reason
    checkout.py:11: this is kept only in case it has side effects
    checkout.py:16: this is now always "grid", and the code around it may be simpler

Give it the top of the code, tests included, since a helper is only safe to remove if no other file uses it. It reads the .py files, and passes over symbolic links, hidden folders, site-packages and node_modules. So search templates and configuration yourself.

A module's top-level helpers stay if any file looks that module's names up by data, as `getattr(shop, name)`, `vars(shop)` and `shop.__dict__` do after `import shop`. Other lookups by data aren't seen, such as one on an object, or on a module that was passed to a function or kept in an attribute. Nor is a library that reads its caller's variables, as pandas does for `"@limit"`.

A name stays, and isn't reported as no longer used, while a surviving `# type:` comment or quoted annotation in its file uses it. So does a class's member that a class pattern there reads. Such a use in another file keeps the name too, but a private one is then reported in its own file, as it is for any other file's use. A type comment can itself go with a statement that's directly below it. A type in a docstring isn't seen, and a name that only another string has, as in `cast("Cart", a)`, is still reported.

Names that only keep one another stay, and aren't reported: a table of handlers and a handler that reads it, say, or a counter that's only added to.

A variable that loses its last read keeps its assignment if the value has side effects, so `lock = Lock(path)` holds the lock as long as it did. An assignment without any goes, even if it's `held = lock` or `lock = None`, which can change when an object is destroyed.

| Exit code | Meaning |
|-|-|
| 0 | The patch is complete. It may be empty, and there may be decisions. |
| 1 | A file that may use a switch, or that `--whole` needed, was skipped, as it isn't UTF-8 or valid Python, a statement's indentation has a form feed or a backslash, or it failed a check below. The patch has the other files. |
| 2 | The command line or the list is wrong, a path of `--only` covers no Python file, or a file can't be read. There's no patch. |
| 3 | The patch or the decisions couldn't be written. |

## The list of switches

    # Finished in this week's release
    check flags.is_enabled(SWITCH)
    check flags.variant(SWITCH)

    one_tap_checkout = True
    holiday_banner = False
    cart_layout = "grid"

A final value is `True`, `False`, `None`, a number or a string. Each `check` line shows one way that the code asks for a switch's value. With none, it's `check is_enabled(SWITCH)`.

| Line | Finds |
|-|-|
| `check is_enabled(SWITCH)` | `is_enabled("a")` and `self.flags.is_enabled("a", user)`, as only the end of the name has to match |
| `check flag_is_active(_, SWITCH)` | `flag_is_active(request, "a")` |
| `check config.getboolean("ios", SWITCH)` | `config.getboolean('ios', "a", fallback=False)`, but not `config.getboolean("android", "a")` |
| `check getattr(settings, SWITCH)` | `getattr(conf.settings, "a")`, but not `getattr(user, "a")` |
| `check lookup(name=SWITCH)` | `lookup(name="a")` |
| `check not is_disabled(SWITCH)` | `is_disabled("a")`, which gives the opposite |
| `check await fetch_flag(SWITCH)` | `await fetch_flag("a")` |
| `check FEATURES[SWITCH]` | `FEATURES["a"]` |
| `check settings.SWITCH` | `settings.a` |

Each other argument that a line shows, except `_`, has to be in the call: a name matches by its end, and anything else as it's written, apart from quotes and spacing. So write `_` for one that may be anything. The call may have more. An argument has to be at the same position, or under the same keyword, and a variable that holds `"ios"` doesn't match `"ios"`. A call that doesn't match is no check, so it's only reported if it has a switch's name in it.

If several lines find the same check, the one whose name has the most parts counts, and then the one that shows the most of its other arguments.

A check may name its switch by a constant that the same file sets to a string. Without `--whole`, a check through any other constant, such as `Flags.ONE_TAP`, stays. It gets the decision `this may check one_tap_checkout` if any assignment to that name in the folder has the switch's name as a whole string in its value, or sets it to another constant that may check it, alone or as a choice by `if`, `and` or `or`. To retire those checks, use `--whole`, or list `ONE_TAP = True` as well. A constant that's computed, as by `HOLIDAY + "_sale"`, or that's set outside the folder, isn't recognized, and its checks aren't reported.

A file's own constant isn't followed if a later `from local_settings import *` sets it to something else, or if any file does, as by `shop.KEY = "pay_v3"`, `setattr` or a mock that spells it out. A later `*` from outside the folder counts as setting it too, even through one of the folder's modules. The check stays, and gets `this may check new_pay`. Without `--whole`, setting it by data or by a keyword isn't seen, as in `globals().update(KEY=...)`.

A constant only counts as the listed switch of its own name if every string that the folder assigns to that name is a listed switch with the same final value. Otherwise, as after `NEW_PAY = "NEW_PAY_V2"`, it's like any other constant, and a check that stays gets `this may check NEW_PAY`. That goes by the name alone, so `Login.ONE_TAP = "one_tap_login"` holds `Flags.ONE_TAP` back too. A string isn't seen if it comes from outside the folder, from a function's result or parameter, or from a plain dictionary that has the name as a key. So only list a constant's name if those can't give it another switch.

## Following a switch across files

    out/retire --whole example/switches.txt example/app > retire.patch

`--whole` is your promise that nothing outside the folder uses its names: no other service, script, template or configuration file, and no library or framework, since those are outside the folder too. The command can't check that. With it:

- **Constants are followed.** A check is retired if its constant leads, through any imports and aliases, to a single assignment of just the switch's name, at a module's top level or in a top-level class. An enum's member counts, with or without `.value`.
- **Wrappers are followed.** A top-level function or variable that the switches settle is followed into every file, to any depth, so `if use_new_checkout(user):` is lifted too. Calls among the arguments still run.
- **What becomes unused goes.** A top-level function or variable goes when the patch takes its last use in the folder, and so does whatever only it used. Each public one gets the decision `NAME was removed, as nothing in the folder uses it now`, so read those against your promise. A public function that nothing used before is an entry point, and stays with all that it calls. Classes, their attributes and methods, and parameters are treated as they are without the option. No file is deleted, even if it ends up empty.
- **So do imports.** A name that loses its last use goes from its statement. A `*` stays, and so does an import that was already unused, with what it imports. A whole statement only goes if all that it loads is quiet, apart from the importer's own packages. Otherwise it stays whole, keeps what it imports, and gets `this is kept only in case it has side effects`.

A library is taken to be quiet. A module of the folder is quiet if, once patched, it has only these, none with side effects: a docstring, quiet imports, undecorated functions, assignments to plain names, and undecorated classes of such things, with no base unless they're enums. Even a quiet import stays if the order of loading may matter, as in some cycles of imports.

A framework may load a module by its name, and read its settings. The files can't show all that it reads, but these names **count as used**:
- A top-level variable in capitals, in any module, if any file reads that name as an attribute of anything imported from a library, as `settings.TIMEOUT` does after `from django.conf import settings`.
- Every public name of a module, if a string in any file is just that module's name as an absolute import would spell it, such as `"shop.settings"`. That includes the names that it imports, even by `*`, but nothing inside a submodule or a module that it imports whole. A switch's name in its check or constant doesn't count.
- A private name of such a module, if the file with the string has it as an attribute, as in `pytest.importorskip("shop")._old()`.

Such a name stays, with all that it uses. It's still followed, and another file's import of it still goes. These rules go by the folder as it's patched, so a read or a string in a dead branch keeps nothing.

A name is **shielded**, and so neither followed nor removed, if it has a decorator, or if any file sets it again, may look it up by data, or names it in a string, as a mock or `__all__` does. It is too if a file whose surviving code names its module in a string has it as a keyword, as in `mock.patch.multiple("shop", _old=fake)`, or assigns it as an attribute. A file that can't be parsed and has the name shields it too, and is reported as skipped. Where it's uncertain what an import means, nothing is followed, and nothing that it may mean is removed. What stays is reported as it is without the option.

Its limits:
- A module that's only named elsewhere, such as in a web server's configuration file, can still lose a name that only a library reads. It can also lose its import of a setting, as in `from .base import TIMEOUT`, even while a file reads `settings.TIMEOUT`. A string in the folder that names the module prevents both.
- A keyword or a private attribute only counts in the very file that has the module's whole name as a string. So a name can still go, or be followed, if that string is computed, is `__name__` or is imported from another file, or if the module comes from another file's fixture or from `inspect.getmodule`. A keyword doesn't shield a method, as in `patch.multiple(Cart, _old=fake)` in Cart's own file.
- A read isn't seen to be a library's if the object came from a call, a choice, a parameter, another local variable or an instance, as in `self.settings.TIMEOUT`.
- Shields are cautious. `register(shop)` shields all of that module, and one `getattr(import_module(a), b)` shields every module of the folder. Such a lookup gets the decision `this may look up any name, so --whole shields every module`, but the decisions don't say what else shielded a name.
- Imports are worked out from the files' names. If the folder is itself a package that the code imports by name, give it by that name, and not as `.`.
- A module that's loaded from a path, as by `runpy` or `spec_from_file_location`, or that's reached through a frame or a function's `__globals__`, isn't seen. Nor is code in the links and folders that are passed over.
- The comments above a file's first import stay if no statement but a docstring is before them. A notice that's directly above any other code that goes, such as a later import or a function, can go with it, unless it starts on the file's first line.
- A library's import that does something, or that loads a submodule for another file's use, goes like any other once the patch takes its last use.
- Code that failed for a missing name, as in a cycle of imports, may get further once it's patched.

NOTES.md has the details.

## Patching one team's files

    out/retire --whole --only pay --only tests/test_pay.py switches.txt app > pay.patch

`--only PATH` limits the patch to a subfolder or a file, with or without `--whole`. PATH is relative to the folder, and matches whole names, so `pay` covers pay/cards/views.py, but not pay.py, payroll/ or tests/pay/. A leading `./` or a trailing `/` makes no difference. You can repeat the option, and paths may overlap. If one covers none of the files that the command reads, it says `PATH covers no Python file`, prints no patch and exits with 2.

- **The covered files** are retired and cleaned up as usual, and the patch still applies at the folder's top.
- **All of the folder is still read,** so `--whole` follows a constant or a wrapper from anywhere into them. A file that can't be parsed is treated the same wherever it is.
- **In the other files,** each check of a listed switch, even through a followed constant, gets `NAME is still checked here, outside --only`. Other mentions and possible checks are reported as usual.
- **With `--whole`,** they also get `NAME is left behind here, outside --only` at each call or read of a covered wrapper that the patch settles, and at each top-level function or variable that loses its last use. NAME is the name that its definition gives it. No later run finds these, so pass them on to their teams.

The other files stay as they are, so even their dead branches still count. A covered name stays if one of those uses it, and isn't followed if one shields it. Nor is a constant that an uncovered file chooses by a switch.

Its limits:
- The other files still ask for the switches, so keep those at their final values until the last check has gone.
- Apply one team's patch before you make the next, as each counts on the other files as it found them.
- Patching team by team can leave more than one full run would, since a run only follows what it settles itself. If pay's patch takes the last call of another team's function, later runs leave that alone as already unused. If it turns a wrapper into `return True`, they don't follow that into the other teams' files, so patch shared wrappers last.
- What's left behind is only reported with `--whole`. That leaves out classes, imports, a name that's shielded or counts as used, and whatever only the code that's left behind uses. An import that only passed a reported name on has to be deleted with it.

## What's proved, and what isn't

**Proved,** of simplifying a condition that's made of `not`, `and`, `or` and `a if b else c`. Its operands are the expressions that those join, and one is *settled* if the switches say whether it's true.
- The simpler condition runs the same operands with side effects, in the same order.
- It's true just when the old one was. Where its value is used, that's the same too.
- If a condition is taken to be always true or always false, it is.
- A condition with no settled operand is left as it is.
- No pointless test is left in it. That's the left side of an `and` or `or`, or the test of an `if`, whose operands are all settled and have no side effects.
- Simplifying it again changes nothing.
- When a condition is only kept for its side effects, they all still run, in the same order. If it has none, nothing is kept.

Those proofs are about a model of Python's operators, in src/logic.stet, in which testing a value's truth has no side effects and gives the same answer each time. The steps around the model are only tested: finding which operands are settled or have side effects, telling whether a condition's value is used, and writing the result back as text. So it isn't proved that a patched program does what it did before, and REVIEWS.md has cases where it doesn't.

Two things are proved of the options:
- **`--whole`** picks the names to remove from a list of candidates. It only picks a name if each use that it found is inside a definition that it also picks, and it picks as many as that allows. Finding the candidates and their uses, and removing them from the text, are only tested. So is a file's own cleanup of its private helpers, which doesn't go through that choice.
- **`--only`** makes a diff only for a file that a path was found to cover. Matching paths to files, and that the patch has nothing but those diffs, are only tested.

**Checked on every run.** A file that's to be patched, and fails one of these, is skipped and reported:
1. Its new text is valid Python, and no comment at its top names an encoding that would change it.
2. Each comment on or directly above a surviving line of code is still there, whole. The check trusts the rewriter's record of which code survived.
3. A second run on that file alone would change nothing. That leaves out what `--whole` would follow or remove across files, apart from the constants that it has already followed.
4. If it still has a listed check, a real second run on the whole patched folder doesn't change it. That no other file can have work left is only tested.
5. It has lost each use that was found of the names that `--whole` picked. A string that names their module isn't checked. If a file is skipped after others may have counted on its changes, the run starts again and leaves that file as it is.

It's proved that checks 2 and 3 can't be bypassed: a file only gets a new text if that very text passed both, and check 2 compared it with the file as it was read. (They see it without a byte order mark, and with an end to its last line.) That the checks are right, that files pass them, and that the patch has that text are only tested.

The runtime lets the command write no file, and read only its two arguments and the system's programs and libraries.

**Only tested:** all the rest, including lifting branches, following and removing variables and helpers, leaving unused code alone, keeping the comments below a statement, keeping the docstrings and the comments above a first import, matching calls to `check` lines, telling which switch a constant stands for, finding properties, descriptors, lookups, cycles and uses in types, the rest of `--whole` and `--only`, the decisions and the patch. Besides the examples in src/*.tests, these scripts run the built program:

| Script | What it asks |
|-|-|
| test/behavior.py | Python runs generated programs before and after the patch, and their calls, pauses and results have to match. They have classes, private methods, nested functions, async code, and files that use one another's private names. Each check that stays has to be reported at its own line. With their checks already written as literals, they have to keep every byte. |
| test/cleanup.py | Each generated program comes with what it has to become. Dead branches have to be gone, with the variables, helpers and parameters that only they used. Code that was already unused, or that another file uses, has to stay. |
| test/whole.py | With `--whole`, Python starts each module of generated programs in turn, before and after the patch, and their calls have to match. They have packages, each kind of import, cycles, side effects and lookups. Those with none of the last three have to lose all their dead code. |
| test/frameworks.py | The same, with a library that loads those modules by name. The settings that are read through it have to keep their values, a module that a string names has to keep its public names, and what only dead code reads or names has to go. |
| test/only.py | The same programs, with `--only` on some of their files and folders. The other files have to keep every byte and have each check reported, and no decision may describe a change to them. Covering every file has to make no difference. |
| test/properties.py | Python runs classes whose properties read one another, in one file and spread over several, before and after the patch. |
| test/descriptors.py | The same, for each way to give a class a descriptor or a cached property. Without the `__get__`, the read has to go. |
| test/dropping.py | Python runs each kind of call or caught error, in each place that a rule drops code from, before and after the patch. |
| test/lifetimes.py | The same, for the moment when an object is destroyed, once its variable has lost its last read. |
| test/lookups.py | The same, for each way to get hold of a module and look its names up by data. The other modules have to be cleaned up. |
| test/constants.py | The same, for each way to give a check's constant another switch, with and without `--whole`. If that code is dead, or the switch has the same value, the check has to go. |
| test/mocks.py | The same with `--whole`, for each way to mock or use a name through its module's string. If that code is dead, the module has to be cleaned up. |
| test/cycles.py | The same, for a read from a module that's still loading, whose error is caught. With no cycle or no catch, the read has to go. |
| test/scopes.py | The same, for live and dead bindings of one name in nested functions and classes. |
| test/layouts.py | The same, for odd spellings of each line of some programs. |
| test/docstrings.py | Whichever rule brings a string to the top of a body, Python has to find the same docstrings, and no `pass` may be needless. |
| test/run.sh | Both `git apply` and `patch` take the patch, even with odd file names and line endings. Losing the decisions is an error. |
| test/large.py | A million lines, few of which have switches, and some files of extreme shapes come out as expected. |
| test/whole_large.py | The same with `--whole`, for a module that 600 files use, 600 settings, and chains that are 200 deep, and then with `--only` too. |

All but the last two also ask that a second run changes nothing. The first three draw 300 programs each, the next two 60 and only.py twice 40, and they take a count and a first seed for a longer run. `slow/pythons.sh FOLDER...` runs all the tests with other Pythons, and they passed with 3.11, 3.12 and 3.13 before `--whole` was added. Since then, they've only been run with 3.11.

The million lines take about 3 to 5 seconds. The time goes on files that change, at about 4,000 of their lines a second, and on files that check any other switch, define a property or a descriptor whose name those read, or may look into one of their modules or set one of their constants, at about 25,000. Python's own library, with 860,000 lines and a check in 23 of its files, takes about 10 seconds. It grows with the square of a few things: 8,000 reads of a variable in one block take 10 seconds, 20,000 operands in one condition take 6, and three private helpers whose names 1,000 files with checks share add 4.

`--whole` also parses the files that name what it may follow or remove, or its module. whole_large.py's first run takes about 4 seconds, and 18 with chains that are 1,000 deep. On 300,000 lines of Python's own library, with checks planted throughout, it takes about 60 seconds where a plain run takes 35. `--only` makes a plain run quicker, but saves little with `--whole`, which still works out every file's wrappers.

In a cycle of imports, a top-level read from another of its modules, such as `_old = names.LIMIT`, counts as a call if any file catches the errors of loading the reader, since the program may count on its failing. An import isn't seen there if its module's name is computed, or if it's in a function that only another file calls and has no `try` around it. Nor is a catch outside the folder. A check such as `settings.NEW_PAY`, which is itself the read, is still retired.

Reading a property that calls, indexes, assigns, raises or asserts something counts as a call, in whichever file of the folder it's defined. So does reading a `cached_property`, or a name that a class's body sets to one of the folder's descriptors, as in `customer = Fetch()` where `Fetch` has a `__get__`. These aren't seen, so a read of one can be dropped with its condition: `__getattr__`, a library's properties and descriptors, and a descriptor that a plain function returns or that's put on a class from outside its body. Nor does a property count for having a loop, a comprehension, unpacking, a `with` or an import. NOTES.md says what else is assumed about side effects, and what's left to a person.
