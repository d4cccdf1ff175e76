# Reviews

## 2027-01-08, at 783dff1

**Tried,** with Python 3.11:
- About 70 small folders, most of them run by Python before and after the patch, and then retired again. They had loops, `try`, closures, parameters, mocks, lookups, constants, cycles of imports, comments, CRLF and odd spellings of `--only`. No second run changed anything, every patch applied, and `--only` touched no uncovered file.
- Copies of seven real packages, up to 750,000 lines, with statements wrapped in checks, five of them with `--whole`. Every file came back to its original code.
- Size. With `--whole`, 2,000 files that share wrappers took 26 seconds, and a table of 100,000 lines took 52, both growing in step with the input. One check in sympy took 50 seconds, against 3 without the option, for the same decision on that file.

### Bugs, worst first
The list is `new_pay = True` unless another is given. Each run exits with 0.

**1. A check of one switch gets the final value of another, if its constant has the other's name.** With or without `--whole`, and the list `NEW_PAY = True`:

```python
NEW_PAY = "NEW_PAY_V2"
print("v2" if is_enabled(NEW_PAY) else "v1")
```

- Right: the check stays. It asks for NEW_PAY_V2, which isn't finished, by "a constant that the same file sets to a string" (README.md, and rule 1 of NOTES.md).
- Got: `print("v2")`, so an unfinished feature is on for everyone. With `--whole` the constant goes too, and this file's only decision is that it was removed.
- It's still `print("v2")` if the list also has `NEW_PAY_V2 = False`. `Flags.NEW_PAY` from another file is also taken for the switch NEW_PAY, whatever it's set to.

**2. A constant is followed though a later `*` sets it again.** local_settings.py has `KEY = "pay_v3"`, a switch that's off and isn't listed. main.py prints "off":

```python
KEY = "new_pay"
from local_settings import *
print("on" if is_enabled(KEY) else "off")
```

- Right: the check stays and is reported. That's rule 1, and for `--whole`, NOTES.md says "One that another file sets again isn't followed even in its own file".
- Got: `print("on")`, with or without `--whole`, and also with the import in a `try`. `--whole` removes the first line too.
- Without `--whole`, the check is also retired if another file has `shop.KEY = "pay_v3"`.

**3. `--whole` removes a private helper that another file uses, and that a plain run keeps.** shop.py:

```python
def _old(): return "old"
def pay(): return "new" if is_enabled("new_pay") else _old()
```

Another file has any one of these:

```python
with mock.patch.multiple("shop", _old=mock.DEFAULT): ...
shop = pytest.importorskip("shop"); shop._old()
shop = pkgutil.resolve_name("shop"); shop._old()
from importlib import import_module as load; load("shop")._old()
```

- Right: `_old` stays, by rule 8. The other file spells out both the module and the name, and README.md's limits don't cover that.
- Got: `_old` is removed with no decision, and the other file raises AttributeError. (pytest isn't installed here, so for that line only the removal was seen.)
- A public `old` goes too, with the usual decision, after `load("plug." + name).old()` or `inspect.getmodule(pay).old()`.

**4. A private method is removed though its own file mocks it by keyword.** With or without `--whole`:

```python
class A:
    def _use(self): return is_enabled("new_pay")
    def go(self): return "new" if self._use() else "old"
with mock.patch.multiple(A, _use=lambda s: False): print(A().go())
```

- Right: it still prints "old", by rules 1 and 8.
- Got: `_use` is followed and removed with no decision, and the last line raises AttributeError. With `type("B", (A,), dict(_use=lambda s: False))` there's no error, and "old" becomes "new".

**5. A private helper is removed though its file's doctest calls it.** Give bug 3's shop.py a docstring with `>>> _old()` and `'old'`, and run without `--whole`.

- Right: `_old` stays, by rule 8, and since a helper isn't removed if a string names it (NOTES.md).
- Got: it's removed with no decision, and the doctest fails with NameError. `--whole` does the same to a file that runs `doctest.testmod()` itself, though NOTES.md says that a docstring with `>>>` shields a name.

**6. With `--only`, an uncovered check in an f-string gets the wrong decision.** keys.py has `NEW = "new_pay"`, and x.py imports it and has `f"{is_enabled(NEW)}"`. Run with `--whole --only pay.py`.

- Right: `new_pay is still checked here, outside --only`, as the ticket asks, and as the same call gets outside the f-string.
- Got: `this may check new_pay`. A crew that searches for the first message misses this check.

### For the owner to decide
README.md or NOTES.md allows each of these, and each was seen to do harm. No decision warns of the harm itself.

**The patched program can fail**
- **A program that started may no longer start.** api.py has `import names` and then `LIMIT = 1`. names.py has `import views` in a `try` that catches AttributeError, and then `X = 1`. views.py has `import api`, `_limit = api.LIMIT` and `from names import X`, and only reads `_limit` in a dead branch. `import api` works before the patch and raises ImportError after. README.md only says that code "may get further", and only under `--whole`, but a plain run does it too, against rule 1. `test/only.py 1 755` fails in this way.
- `--whole` drops `import logging.handlers` from one file, and another that counted on it fails.
- `--whole` drops `from base import TIMEOUT` from a settings module that no string names, while a file reads `settings.TIMEOUT`. The owner has already accepted this one. A module that's read by `runpy.run_path` loses a setting too.
- A private method goes though another file calls it by `getattr(obj, "_" + kind)`.
- A variable goes though a function reads it from its caller's frame, as pandas does for `"@limit"`.

**It can do something else**
- README.md suggests listing `ONE_TAP = True` to retire `Flags.ONE_TAP`. That also retires `Login.ONE_TAP`, which is set to "one_tap_login". See bug 1.
- `prefs.is_enabled("new_pay")` is retired even if `prefs` has nothing to do with switches.
- An operator's side effect goes with a variable that has lost its last read: `last = a >> b`, which links two tasks in some frameworks, or `found = "--" in iterator`.
- So does an error that a caller catches. `uid = request.user.id` goes, and a request without a user gets through.
- A read goes though it runs `__getattr__`, or a property that indexes a `defaultdict`.
- `lock = None` goes, so the lock is held until the function ends.
- `todo = items or variant("layout")` is taken to be true even after `items.clear()`.
- `--whole` takes a module for quiet though its class registers a field by `__set_name__`, and drops its import.

**A check can be left with no decision at its line,** so the crew may delete a switch that's still asked for
- `is_enabled(Flags.NEW_PAY)`, where `NEW_PAY = auto()` in a `StrEnum`. Nothing is reported for the enum either.
- `is_enabled(name=keys.NEW)`, if the list only has `check is_enabled(SWITCH)`, and `on(keys.NEW)` after `from flags import is_enabled as on`. Only the constant's own line is reported.

After `--only` has turned a wrapper into `return True`, a later run leaves another team's calls of it, unreported. That's the open question in NOTES.md.
