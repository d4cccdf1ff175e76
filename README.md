# retire

Fixes finished feature switches in Python code at their final values, and removes the branches, variables and private helpers that become pointless. It prints a patch, and lists the uses that need a person's decision. It changes no file, and runs none of the code.

## Running it

Building needs Python 3.11 or later, which has to understand the code that you'll retire switches from. Ship the whole of out/.

    stet release -o out/retire
    out/retire example/switches.txt example/app > retire.patch
    patch -p1 -d example/app --dry-run < retire.patch

Leave out `--dry-run` to apply the patch. `git apply`, run in that folder, takes it too. The example's checkout becomes:

```python
def checkout(user, cart):
    banners.record_visit(user)

    # The card on file is charged at once.
    return payments.charge(user, cart, layout="grid")
```

The decisions go to standard error. Their lines are those of the files before the patch.

    checkout.py:1: flags is no longer used here, but may be needed for another reason
    checkout.py:11: this is kept only in case it has side effects
    checkout.py:16: this is now always "grid", and the code around it may be simpler

Give it the top of the code, tests included, since a helper is only safe to remove if no other file uses it. It reads the .py files, and passes over symbolic links, hidden folders, site-packages and node_modules. So search templates and configuration yourself.

| Exit code | Meaning |
|-|-|
| 0 | The patch is complete. It may be empty, and there may be decisions. |
| 1 | A file that may use a switch was skipped, as it isn't UTF-8 or valid Python, or it failed a check below. The patch has the other files. |
| 2 | The command line or the list is wrong, or a file can't be read. There's no patch. |
| 3 | The patch couldn't be written. |

## The list of switches

    # Finished in this week's release
    check flags.is_enabled(SWITCH)
    check flags.variant(SWITCH)

    one_tap_checkout = True
    holiday_banner = False
    cart_layout = "grid"

A final value is `True`, `False`, `None`, a number or a string. Each `check` line shows one way that the code asks for a switch's value. With none, it's `check is_enabled(SWITCH)`.

| Line | Finds |
|-|-|
| `check is_enabled(SWITCH)` | `is_enabled("a")` and `self.flags.is_enabled("a", user)`, as only the end of the name has to match |
| `check flag_is_active(_, SWITCH)` | `flag_is_active(request, "a")` |
| `check lookup(name=SWITCH)` | `lookup(name="a")` |
| `check not is_disabled(SWITCH)` | `is_disabled("a")`, which gives the opposite |
| `check await fetch_flag(SWITCH)` | `await fetch_flag("a")` |
| `check FEATURES[SWITCH]` | `FEATURES["a"]` |
| `check settings.SWITCH` | `settings.a` |

A check may name its switch by a constant that the same file sets to a string. A check through any other constant, such as `Flags.ONE_TAP`, stays. It gets the decision `this may check one_tap_checkout` if any assignment to that name in the folder has the switch's name as a whole string in its value. To retire those checks, list `ONE_TAP = True` as well. A constant that's computed, even just from another constant, or that's set outside the folder, isn't recognized, and its checks aren't reported.

## What's proved, and what isn't

**Proved,** of a condition that's made of `not`, `and`, `or` and `a if b else c`, whatever its operands turn out to be:
- Once it's simplified, it runs the same operands with side effects, in the same order. So does what's left of it when only its side effects are needed.
- It's true just when it was before, and gives the same value if that's asked for.
- If it's taken to be always true or always false, it is.
- It's left as it is if no switch settles any of its operands.

Those proofs are about a model of Python's operators, in src/logic.stet. Finding which operands are settled or have side effects, and writing the result back as text, are only tested.

**Checked on every run,** for each file: that the result is valid Python, that comments on and directly above surviving lines of code are kept, and that a second run on it would change nothing. A file that fails is skipped and reported. The runtime lets the command read only its two arguments, and write no file.

**Only tested:** all the rest, including that anything gets simplified at all, lifting branches, following variables and helpers, leaving unused code alone, finding constants and properties in other files, that one file's patch leaves no work for a second run in another, the decisions and the patch. test/behavior.py generates programs, and has Python run each before and after its patch to compare their calls and results. test/properties.py does the same with classes that are spread over several files. test/large.py runs a million lines, few of which have switches, in about 3 seconds. The time goes on files that change, at about 4,000 of their lines a second, and on files that define a property whose name those read, at about 25,000.

Reading a property that calls, assigns, raises or asserts something counts as a call, in whichever file of the folder it's defined. Properties from outside the folder, such as a library's, aren't seen, so a read of one can be dropped with its condition. NOTES.md says what else is assumed about side effects, and what's left to a person.
