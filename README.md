# retire

Every release leaves a few finished feature switches in the code. You list those switches with their final values, and `retire` prints a patch that takes them out of a folder of Python code. The patch keeps the branches that still run, and removes the branches, variables and private helpers that have become pointless. The uses that need a person's decision are listed beside it.

The command changes no file, and runs none of your code. It can't see everything that Python may do, so read the [limits](#limits), and run your tests on the patched code.

## Retiring switches

First build the command, from the top of this project. That needs Python 3.11 or later, in a version that understands your code. To use it elsewhere, copy the whole of out/.

    stet release -o out/retire

Next, list the finished switches in a file, as example/switches.txt does. Each `check` line shows one way that your code asks for a switch, and each other line gives a switch its final value.

    # Finished in this week's release
    check flags.is_enabled(SWITCH)
    check flags.variant(SWITCH)

    one_tap_checkout = True
    holiday_banner = False
    cart_layout = "grid"

Then give the command that list and the top folder of your code. Include your tests, since a helper is only safe to remove if no other file uses it.

    out/retire example/switches.txt example/app > retire.patch
    patch -p1 -d example/app --dry-run < retire.patch

To apply the patch, leave out `--dry-run`, or run `git apply` in that folder. The example's patch is this:

```diff
--- a/checkout.py
+++ b/checkout.py
@@ -2,16 +2,8 @@
 from shop import banners, payments
 
 
-def _pay_in_steps(cart):
-    return payments.start_wizard(cart)
-
-
 def checkout(user, cart):
-    one_tap = flags.is_enabled("one_tap_checkout", user)
-    if banners.record_visit(user) and flags.is_enabled("holiday_banner"):
-        banners.show(user)
+    banners.record_visit(user)
 
-    if one_tap:
-        # The card on file is charged at once.
-        return payments.charge(user, cart, layout=flags.variant("cart_layout"))
-    return _pay_in_steps(cart)
+    # The card on file is charged at once.
+    return payments.charge(user, cart, layout="grid")
```

Last, read the decisions, which go to standard error. Their line numbers are those of the files before the patch.

    checkout.py:1: flags is no longer used here, but may be needed for another reason
    checkout.py:11: this is kept only in case it has side effects
    checkout.py:16: this is now always "grid", and the code around it may be simpler

| Exit code | Meaning |
|-|-|
| 0 | The patch is complete. It may be empty, and there may be decisions. |
| 1 | A file that may use a switch, or that `--whole` needed, was skipped. It isn't UTF-8 or valid Python, a statement's indentation has a form feed or a backslash, or it failed one of the [checks on every run](#checked-on-every-run). The patch has the other files. |
| 2 | The command line or the list is wrong, a path of `--only` covers no Python file, or a file can't be read. There is no patch. |
| 3 | The patch or the decisions couldn't be written. |

## Writing the list

A final value is `True`, `False`, `None`, a number or a string. A list with no `check` line means `check is_enabled(SWITCH)`.

| Line | What it finds |
|-|-|
| `check is_enabled(SWITCH)` | `is_enabled("a")` and `self.flags.is_enabled("a", user)`, as only the end of the name has to match |
| `check flag_is_active(_, SWITCH)` | `flag_is_active(request, "a")`, as `_` stands for any argument |
| `check config.getboolean("ios", SWITCH)` | `config.getboolean('ios', "a", fallback=False)`, but not `config.getboolean("android", "a")` |
| `check getattr(settings, SWITCH)` | `getattr(conf.settings, "a")`, but not `getattr(user, "a")` |
| `check lookup(name=SWITCH)` | `lookup(name="a")` |
| `check not is_disabled(SWITCH)` | `is_disabled("a")`, which gives the opposite |
| `check await fetch_flag(SWITCH)` | `await fetch_flag("a")` |
| `check FEATURES[SWITCH]` | `FEATURES["a"]` |
| `check settings.SWITCH` | `settings.a` |

A call has to have each argument that the line shows, at the same position or under the same keyword, and it may have more.

A check may also name its switch by a constant that its own file sets to a string. A check through any other constant, such as `Flags.ONE_TAP`, stays, and gets the decision `this may check one_tap_checkout`. To retire those checks too, use `--whole`, or add the constant's name to the list, as in `ONE_TAP = True`.

## Options

### Following switches across files with `--whole`

    out/retire --whole example/switches.txt example/app > retire.patch

`--whole` is your promise that nothing outside the folder uses its names: no other service, script, template, configuration file, library or framework. The command can't check that. In return, it does four more things.

- **It follows constants** through imports and aliases, including the attributes of classes and the members of enums.
- **It follows wrappers.** A wrapper is a top-level function or variable whose value the switches settle, so `if use_new_checkout(user):` is simplified in every file. Calls among its arguments still run.
- **It removes top-level functions and variables** when the patch takes their last use. Each public one gets the decision `NAME was removed, as nothing in the folder uses it now`, so read those against your promise. It never removes a class or a file.
- **It removes imports** that lose their last use, unless loading the module may have side effects.

A name is *shielded*, and so neither followed nor removed, if it has a decorator, or if any file sets it again, may look it up by data, or names it in a string, as a mock or `__all__` does.

Two kinds of name stay for a framework's sake, though they are still followed. One is a variable in capitals that any file reads through a library, as `settings.TIMEOUT` does in Django. The other is each public name of a module that a string names, such as `"shop.settings"`.

### Patching one team's files with `--only`

    out/retire --whole --only checkout.py example/switches.txt example/app > retire.patch

`--only PATH` limits the patch to a subfolder or a file, with or without `--whole`, and you can repeat it. PATH is relative to the folder and matches whole names, so `pay` covers pay/cards/views.py, but not pay.py, payroll/ or tests/pay/. The whole folder is still read, and the patch still applies at its top.

In the other files, each check of a listed switch gets the decision `NAME is still checked here, outside --only`. Keep those switches at their final values until the last check has gone.

With `--whole`, those files also get `NAME is left behind here, outside --only` at each use of a wrapper that the patch settles, and at each top-level function or variable that loses its last use. No later run finds these, so pass them on to their teams.

Apply one team's patch before you make the next, as each counts on the other files as it found them.

[NOTES.md](NOTES.md) has the exact rules, for plain runs and for both options.

## What is proved, and what is only tested

It is not proved that a patched program does what it did before, and the [limits](#limits) have cases where it doesn't.

### Proved

Simplifying a condition that is made of `not`, `and`, `or` and `a if b else c` is proved. Its operands are the expressions that those join, and one is *settled* if the switches say whether it's true.

- The simpler condition runs the same operands with side effects, in the same order.
- It is true just when the old one was. Where its value is used, that is the same too.
- If a condition is taken to be always true or always false, it is.
- A condition with no settled operand is left as it is.
- No pointless test is left in it. That is the left side of an `and` or `or`, or the test of an `if`, whose operands are all settled and have no side effects.
- Simplifying it again changes nothing.
- When a condition is only kept for its side effects, they all still run, in the same order. If it has none, nothing is kept.

Those proofs are about a model of Python's operators, in src/logic.stet, in which testing a value's truth has no side effects and gives the same answer each time. Finding which operands are settled or have side effects, telling whether a condition's value is used, and writing the result back as text are only tested.

One thing is proved of each option.

- `--whole` picks the names to remove from a list of candidates. It only picks a name if each use that it found is inside a definition that it also picks, and it picks as many as that allows. Finding the candidates and their uses, and removing them from the text, are only tested. So is a file's own cleanup of its private helpers.
- `--only` makes a diff only for a file that a path was found to cover. Matching paths to files, and that the patch has nothing but those diffs, are only tested.

### Checked on every run

The runtime lets the command write no file, and read only its two arguments and the system's programs and libraries. A file is skipped and reported if its new text fails one of these checks.

1. It is valid Python, and no comment at its top names an encoding that would change it.
2. Each comment on or directly above a surviving line of code is still there, whole. This trusts the rewriter's record of which code survived.
3. A second run on that file alone would change nothing. This leaves out what `--whole` would do across files, apart from the constants that it has already followed.
4. If it still has a listed check, a real second run on the patched folder doesn't change it. That no other file can have work left is only tested.
5. It has lost each use that was found of the names that `--whole` picked, apart from a string that names their module.

It is proved that checks 2 and 3 can't be bypassed: a file only gets a new text if that very text passed both, and check 2 compared it with the file as it was read. They see it without a byte order mark, and with an end to its last line. That the checks are right, that files pass them, and that the patch has that text are only tested.

### Only tested

Everything else is only tested. That includes finding checks and their switches, lifting branches, following and removing names, leaving unused code alone, keeping docstrings and the other comments, the decisions and the patch.

`stet test --scripts` runs the examples in src/, and the scripts in test/, each of which says at its top what it asks. Most have Python run generated programs before and after the patch, compare what they do, and expect a second run to change nothing. The others compare the patched code with what it has to become, apply the patch with both `git apply` and `patch`, and run a million lines.

`slow/pythons.sh FOLDER...` runs all the tests with other Pythons. They pass with 3.11, 3.12 and 3.13.

## Limits

### The patch can break a program

No decision warns of the harm in these cases.

**The wrong branch can be kept.**

- `--whole` can follow a wrapper in the wrong module, as it works imports out from the files' names. That happens if the search path is changed without spelling `sys.path`, as after `from sys import path`, or if a folder with no `__init__.py` has a file that is named like a library, such as jobs/signal.py. If the folder is itself a package, give it by its name, and not as `.`.
- Any call that fits a `check` line is retired, even a `prefs.is_enabled("a")` that has nothing to do with switches, or one that a test mocks to turn the switch off.
- If you list a constant's name, it can get that value though it holds another switch. Its string isn't seen if it comes from outside the folder, a function's result or parameter, or a plain dictionary.
- A constant can be misread if a class's body uses it above its own assignment of that name, if a metaclass changes it, or without `--whole`, if it is set by data, as in `globals().update(KEY="z")`.
- A variable can be misread if a `type` statement reads it and it is then set again. `todo = items or variant("layout")` is taken to be true even after `items.clear()`.

**A name that is still used can be removed or followed.**

- A private method can go though it is reached by data: by `methodcaller`, `attrgetter`, `__getattribute__`, `vars`, `__dict__`, `inspect.getmembers` or `eval`, or by another file's `getattr(obj, "_" + kind)`.
- A private method can go though a keyword replaces it, as in `mock.patch.multiple(Cart, _old=fake)` in Cart's own file.
- A private method that a library calls can go if its class is mixed in by `type("B", (Mine, Theirs), {})`, or by a `class` statement with a parenthesis in a comment or a type parameter.
- A private helper can go though its own file's doctest calls it, or though it is reached by `sys.modules.get(__name__)`, by `sys.modules[f.__module__]` or through a computed `__all__`. It can also go if Python respells its name, as it does the micro sign in `_to_µs`.
- Without `--whole`, a lookup by data isn't seen in a module that was passed to a function or kept in an attribute.
- With `--whole`, a name can go if its module comes from `inspect.getmodule`, another file's fixture, a renamed `import_module` with a computed name, `runpy` or `spec_from_file_location`. A mock's keyword or a private attribute only keeps a name if that very file has the module's whole name as a string.
- With `--whole`, a setting that only a library reads can go if its module is only named outside the folder. That module can also lose `from .base import TIMEOUT` while a file reads `settings.TIMEOUT`. A string in the folder that names the module prevents both. A read isn't seen to be a library's if its object came from a call, a choice, a parameter, another local variable or an instance, as in `self.settings.TIMEOUT`.
- A use isn't seen if it goes through a frame or `__globals__`, as pandas' `"@limit"` does, or if it is a type in a docstring.

**A side effect can be dropped.**

- An operator's side effect, as in `last = a >> b`, goes with a variable that loses its last read. So does an error that only a caller catches, as from `uid = request.user.id`.
- A read can go though it runs `__getattr__`, a library's property or descriptor, or a descriptor that a plain function returns or that is put on a class from outside. So can a read of a property whose only effect comes from an operator, a loop, a comprehension, unpacking, a `with`, an import, or a `+=` on a local name for a list.
- `held = lock` and `lock = None` go once nothing reads the variable, which can change when an object is destroyed.
- `--whole` drops an import though a library does something as it loads, though another file counts on it for a submodule such as `logging.handlers`, or though a class in the module registers a field by `__set_name__`.
- Code that failed for a missing name may get further once it's patched. In a cycle of imports, a read that is meant to fail can go if the catch is outside the folder, if the module's name is computed, or if the import is in a function with no `try` that only another file calls. A check such as `settings.NEW_PAY` is retired even if it is that read.

### A check can get no decision

Search for a switch yourself before you delete it, since the code may still ask for it in these ways.

- A check gets no decision if its constant comes from `auto()`, is computed, as by `HOLIDAY + "_sale"`, or is set outside the folder.
- A call that fits no `check` line is only reported if it spells out a switch's name. So `is_enabled(name=keys.NEW)` gets no decision unless a line shows that keyword, and nor does `on(keys.NEW)` after `from flags import is_enabled as on`.
- A switch's name in a string or a comment isn't noticed right after an escape such as `\n`, or next to a character that isn't ASCII, such as a curly quote.
- Checks on several lines of one f-string get a single decision, at its first line.
- Outside `--only`, a check in an f-string through another file's constant gets `this may check`, and not `is still checked here`.
- The command only reads .py files. It passes over symbolic links, hidden folders, site-packages and node_modules, so it sees neither checks nor uses there, or in templates and configuration.

### Comments can move or go

- A tool's comment, such as `# type: ignore` or `# pylint: disable=all`, can end up on other code.
- A comment that is directly above code that goes can go with it, even a function's `# type:` comment or a copyright notice. A notice is safe if it starts on the file's first line, or is above a first import with no statement but a docstring before it.

### Some cleanup is left undone

- Names that only keep one another stay, and aren't reported, such as a table of handlers and a handler that reads it, or a counter that is only added to.
- Shields are cautious. `register(shop)` shields all of that module, and one `getattr(import_module(a), b)` shields every module. Only the second gets a decision.
- `--whole --only` doesn't follow an uncovered wrapper that copies a private one, as in `NEW = _new`, and doesn't report its uses.
- Patching team by team can leave more than one full run would, since a run only follows what it settles itself. So patch shared wrappers last.
- What `--only` leaves behind is only reported with `--whole`. That leaves out classes, imports, names that are shielded or kept for a framework, and whatever only the code that is left behind uses. An import that only passed a reported name on has to be deleted with it.

### Some code is slow

A million lines, few of which have switches, take about 5 seconds. The time goes on the files that change, at about 4,000 lines a second, and on the others that have to be parsed, at about 25,000. `--whole` parses more files, so it often takes twice as long, and sometimes far longer: one check in sympy took 50 seconds, against 3 without it. `--only` makes a plain run quicker, but saves little with `--whole`.

- One file can take minutes if it has a single line with 20,000 entries that aren't ASCII. So can a file of 5,000 lines with a variable that is built up 100 times for a dead branch, or with 200 `elif` clauses that each hold only dead code.
- The time also grows with the square of the reads of one variable in a block, the operands of one condition, and the files with checks that share a private helper's name. 8,000 such reads take 10 seconds.
