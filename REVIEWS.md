# Reviews

Each review describes the program as it was then. Since then, bugs 1, 2 and 7 have been fixed, and so have bug 3 apart from its last point, and bug 8's byte order mark. So have these gaps: the program that no longer starts, `Login.ONE_TAP`, a property's index, the copyright notice, the import that a `# type:` comment needs, and what `--only` leaves unreported. The rest stand.

## 2027-01-08, at 783dff1

**Tried,** with Python 3.11:
- About 70 small folders, most of them run by Python before and after the patch, and then retired again. They had loops, `try`, closures, parameters, mocks, lookups, constants, cycles of imports, comments, CRLF and odd spellings of `--only`. No second run changed anything, every patch applied, and `--only` touched no uncovered file.
- Copies of seven real packages, up to 750,000 lines, with statements wrapped in checks, five of them with `--whole`. Every file came back to its original code.
- Size. With `--whole`, 2,000 files that share wrappers took 26 seconds, and a table of 100,000 lines took 52, both growing in step with the input. One check in sympy took 50 seconds, against 3 without the option, for the same decision on that file.

### Bugs, worst first
The list is `new_pay = True` unless another is given. Each run exits with 0.

**1. A check of one switch gets the final value of another, if its constant has the other's name.** With or without `--whole`, and the list `NEW_PAY = True`:

```python
NEW_PAY = "NEW_PAY_V2"
print("v2" if is_enabled(NEW_PAY) else "v1")
```

- Right: the check stays. It asks for NEW_PAY_V2, which isn't finished, by "a constant that the same file sets to a string" (README.md, and rule 1 of NOTES.md).
- Got: `print("v2")`, so an unfinished feature is on for everyone. With `--whole` the constant goes too, and this file's only decision is that it was removed.
- It's still `print("v2")` if the list also has `NEW_PAY_V2 = False`. `Flags.NEW_PAY` from another file is also taken for the switch NEW_PAY, whatever it's set to.

**2. A constant is followed though a later `*` sets it again.** local_settings.py has `KEY = "pay_v3"`, a switch that's off and isn't listed. main.py prints "off":

```python
KEY = "new_pay"
from local_settings import *
print("on" if is_enabled(KEY) else "off")
```

- Right: the check stays and is reported. That's rule 1, and for `--whole`, NOTES.md says "One that another file sets again isn't followed even in its own file".
- Got: `print("on")`, with or without `--whole`, and also with the import in a `try`. `--whole` removes the first line too.
- Without `--whole`, the check is also retired if another file has `shop.KEY = "pay_v3"`.

**3. `--whole` removes a private helper that another file uses, and that a plain run keeps.** shop.py:

```python
def _old(): return "old"
def pay(): return "new" if is_enabled("new_pay") else _old()
```

Another file has any one of these:

```python
with mock.patch.multiple("shop", _old=mock.DEFAULT): ...
shop = pytest.importorskip("shop"); shop._old()
shop = pkgutil.resolve_name("shop"); shop._old()
from importlib import import_module as load; load("shop")._old()
```

- Right: `_old` stays, by rule 8. The other file spells out both the module and the name, and README.md's limits don't cover that.
- Got: `_old` is removed with no decision, and the other file raises AttributeError. (pytest isn't installed here, so for that line only the removal was seen.)
- A public `old` goes too, with the usual decision, after `load("plug." + name).old()` or `inspect.getmodule(pay).old()`.

**4. A private method is removed though its own file mocks it by keyword.** With or without `--whole`:

```python
class A:
    def _use(self): return is_enabled("new_pay")
    def go(self): return "new" if self._use() else "old"
with mock.patch.multiple(A, _use=lambda s: False): print(A().go())
```

- Right: it still prints "old", by rules 1 and 8.
- Got: `_use` is followed and removed with no decision, and the last line raises AttributeError. With `type("B", (A,), dict(_use=lambda s: False))` there's no error, and "old" becomes "new".

**5. A private helper is removed though its file's doctest calls it.** Give bug 3's shop.py a docstring with `>>> _old()` and `'old'`, and run without `--whole`.

- Right: `_old` stays, by rule 8, and since a helper isn't removed if a string names it (NOTES.md).
- Got: it's removed with no decision, and the doctest fails with NameError. `--whole` does the same to a file that runs `doctest.testmod()` itself, though NOTES.md says that a docstring with `>>>` shields a name.

**6. With `--only`, an uncovered check in an f-string gets the wrong decision.** keys.py has `NEW = "new_pay"`, and x.py imports it and has `f"{is_enabled(NEW)}"`. Run with `--whole --only pay.py`.

- Right: `new_pay is still checked here, outside --only`, as the ticket asks, and as the same call gets outside the f-string.
- Got: `this may check new_pay`. A crew that searches for the first message misses this check.

### For the owner to decide
README.md or NOTES.md allows each of these, and each was seen to do harm. No decision warns of the harm itself.

**The patched program can fail**
- **A program that started may no longer start.** api.py has `import names` and then `LIMIT = 1`. names.py has `import views` in a `try` that catches AttributeError, and then `X = 1`. views.py has `import api`, `_limit = api.LIMIT` and `from names import X`, and only reads `_limit` in a dead branch. `import api` works before the patch and raises ImportError after. README.md only says that code "may get further", and only under `--whole`, but a plain run does it too, against rule 1. `test/only.py 1 755` fails in this way.
- `--whole` drops `import logging.handlers` from one file, and another that counted on it fails.
- `--whole` drops `from base import TIMEOUT` from a settings module that no string names, while a file reads `settings.TIMEOUT`. The owner has already accepted this one. A module that's read by `runpy.run_path` loses a setting too.
- A private method goes though another file calls it by `getattr(obj, "_" + kind)`.
- A variable goes though a function reads it from its caller's frame, as pandas does for `"@limit"`.

**It can do something else**
- README.md suggests listing `ONE_TAP = True` to retire `Flags.ONE_TAP`. That also retires `Login.ONE_TAP`, which is set to "one_tap_login". See bug 1.
- `prefs.is_enabled("new_pay")` is retired even if `prefs` has nothing to do with switches.
- An operator's side effect goes with a variable that has lost its last read: `last = a >> b`, which links two tasks in some frameworks, or `found = "--" in iterator`.
- So does an error that a caller catches. `uid = request.user.id` goes, and a request without a user gets through.
- A read goes though it runs `__getattr__`, or a property that indexes a `defaultdict`.
- `lock = None` goes, so the lock is held until the function ends.
- `todo = items or variant("layout")` is taken to be true even after `items.clear()`.
- `--whole` takes a module for quiet though its class registers a field by `__set_name__`, and drops its import.

**A check can be left with no decision at its line,** so the crew may delete a switch that's still asked for
- `is_enabled(Flags.NEW_PAY)`, where `NEW_PAY = auto()` in a `StrEnum`. Nothing is reported for the enum either.
- `is_enabled(name=keys.NEW)`, if the list only has `check is_enabled(SWITCH)`, and `on(keys.NEW)` after `from flags import is_enabled as on`. Only the constant's own line is reported.

After `--only` has turned a wrapper into `return True`, a later run leaves another team's calls of it, unreported. That's the open question in NOTES.md.

## 2027-01-08, second review, at 2c85b72
The code is the same as for the review above, so its six bugs stand, and the numbers go on from there.

**Tried,** where that review didn't look:
- About 90 small folders, most of them run by Python before and after the patch, and then retired again. They had other `check` lines, text that isn't ASCII, byte order marks, mixins, a module's own lookups, doubtful imports and comments at a file's top. No second run changed anything, and every patch applied.
- The command line: links, a list from a pipe, a file or an empty folder as FOLDER, and a full disk. Also `git apply` below a repository's top, with a file that ends up empty. All were right.
- A build with Python 3.13. It passed test/whole.py and test/frameworks.py on 150 new programs each, and test/only.py found bug 9.
- 100 generated programs, each patched by three teams in turn with `--whole --only`. They did the same after each patch.
- Size. 2,000 switches, 200 copies of one service and a string of 60 MB each took under 20 seconds. Bug 12 has what was slow.

### Bugs, worst first
The list is `new_pay = True` unless more is given. Each run exits with 0.

**7. A `check` line's other arguments are ignored, so a different lookup is retired.** With or without `--whole`, the list also has `check config.getboolean("ios", SWITCH)`. The configuration has new_pay on for ios and off for android, so this prints "old":

```python
print("new" if config.getboolean("android", "new_pay") else "old")
```

- Right: the call stays and is reported, as it isn't the one that the list shows, or else the line is refused. README.md's way to allow any argument is `_`.
- Got: `print("new")`, with no decision at that line. The feature is now on for android.
- Likewise, `check getattr(settings, SWITCH)` with `NEW_PAY = True` turns `getattr(user, "NEW_PAY", False)` into `True`.

**8. A use of a switch isn't reported if certain characters are next to a name.** keys.py starts with a UTF-8 byte order mark, as some editors save it, and its first line is `NEW = "new_pay"`. main.py imports it, and has `is_enabled(keys.NEW)`. Run without `--whole`.

- Right: `this may check new_pay` at that check, by rule 6, and as it gets without the mark.
- Got: no decision for main.py. `--whole` misses it too, if that line is `NEW = os.getenv("K", "new_pay")`.
- Each of these, alone in a file, gets no decision at all, with or without the options. NOTES.md says that a string or a comment that names a switch is reported.

```python
ENV = "a=1\nnew_pay=0"
# see “new_pay”
# 启用new_pay开关
```

**9. `--whole --only` doesn't follow an uncovered wrapper that copies a private one.** conf.py is below. main.py imports it, and has `print("new" if conf.NEW else "old")`. Run with `--whole --only main.py`.

```python
_new = is_enabled("new_pay")
NEW = _new
```

- Right: `print("new")`. The ticket says that a wrapper is followed "from anywhere into the covered files". It is without `--only`, or if `_new` is called `ON`.
- Got: an empty patch, and no decision for main.py. `test/only.py 1 50034` fails in this way, with 3.11 too.

**10. A private method that a library calls is removed, though another file mixes its class in.** With or without `--whole`, a.py has the class, and main.py has the last two lines and prints `['A']`:

```python
class M:
    def _split(self, text): return [text.upper()]
    def go(self): return [] if is_enabled("new_pay") else self._split("")

B = type("B", (M, textwrap.TextWrapper), {})
print(B().wrap("a"))
```

- Right: `_split` stays, by rule 1, and since NOTES.md keeps it if "any file mixes the class or a subclass with another". It does stay for `class B(M, TextWrapper)`.
- Got: it's removed with no decision, and main.py prints `['a']`.
- It also goes for that `class` statement, if a comment such as `# 1) ours` comes between the `(` and the bases, or with Python 3.13, if it starts `class B[T: (int, str)](`.

**11. A private helper that's still used is removed,** with or without `--whole`:

```python
def _old(): return "old"
def pay(): return "new" if is_enabled("new_pay") else _old()
print(sys.modules.get(__name__)._old())
```

- Right: `_old` stays, by rule 8, as it does for `sys.modules[__name__]._old()`.
- Got: it's removed with no decision, and the last line raises AttributeError. So does `sys.modules[pay.__module__]._old()`.
- A helper named `_to_µs`, with the keyboard's micro sign (U+00B5), goes though another file has a plain `from shop import _to_µs`. That raises ImportError.
- `_old` also goes if shop.py exports it by `__all__ = [n for n in dir() if not n.startswith("__")]`, api.py has `from shop import *`, and a third file has `from api import _old`.

**12. One file can take minutes.** These are plain runs, two at a time on four cores. Right: seconds, as README.md gives 4,000 changed lines a second, and these aren't among the shapes that it calls slow.
- A file has one check, and a table on a single line, `D = {"k0": "café 0", "k1": "café 1", …}`. 10,000 entries took 47 seconds, and 20,000, which is under 500 KB, took 179. I stopped 40,000 after 520 seconds. Those 40,000 take 11 seconds with a line each, and 14 on one line with "cafe".
- A file of 5,000 lines has a function with `s = s + "line"` 100 times, and only a dead branch prints `s`. That took 88 seconds, against 26 for 30 times, and 4 for once.
- A file of 5,600 lines has 200 of `elif k == N:`, each holding only a dead `if`. That took 143 seconds.

**13. Rare code in which a name is given the wrong value.** Right, for each: the condition stays, by rule 1. Got: it's taken for new_pay's True, and the program's output changes.
- Without `--whole`, `KEY = "new_pay"`, then `globals().update(KEY="z")`, then `is_enabled(KEY)`. See bug 2.
- A file has `KEY = "other"`, and a class's body has `is_enabled(KEY)` above its own `KEY = "new_pay"`.
- With `--whole`, `is_enabled(F.NEW)`, where F's metaclass puts a prefix on each value that's read.
- With Python 3.13, a function has `on = is_enabled("new_pay")`, `type A = int if on else str` and `on = False`, and then reads `A.__value__`.

### For the owner to decide
README.md or NOTES.md allows each of these, or can be read to. Each was seen, and no decision warns of the harm itself.
- **`--whole` can delete a copyright notice.** If it's directly above an import that goes, and a blank line follows the import, it goes too. That happens once a docstring, or a `#!` and a blank line, comes before it. `# pylint: disable=all` goes in the same way.
- **`--whole` can follow the wrapper of the wrong module,** and so keep the wrong branch. That happens to `import gates` when the folder has gates.py and v2/gates.py, and v2 is put first by `from sys import path` or `import sys as _s`. It also takes `import signal` in jobs/run.py for jobs/signal.py, if jobs has no `__init__.py`, though the program starts above jobs and gets the library.
- **A private method goes though its own class dispatches by data,** with `methodcaller(name)(self)`, `attrgetter`, `self.__getattribute__`, `vars(A)[name]`, `__dict__`, `inspect.getmembers(self)` or `eval`. Of the ways that I tried, only `getattr` kept it. NOTES.md promises "a `getattr` or the like", while README.md says that lookups on an object aren't seen.
- A test that turns the switch off by `patch("shop.is_enabled", return_value=False)` gets the new branch after the patch, and isn't reported.
- A read of a property goes though the property runs a `with`, uses up an iterator, imports a module that does something, or extends a list by `q = self.q; q += [1]`.
- A tool's comment can end up on other code. `# type: ignore` leaves its statement when a call is moved out of the check, and `# pylint: disable=all` on a lifted `if` gets a line of its own. `--whole` drops an import that a `# type:` comment still needs.
- Two checks on different lines of one long f-string get a single decision, at the string's first line.
