# Notes

## Rules that must always hold
README.md's limits give the cases where the program is known to fall short of these.

1. The patched code does what the old code did with the switches at their final values, whichever module is started and even while the folder's modules load, and has the same docstrings. Only the moment when an object is destroyed may change.
2. A call that might have side effects is never dropped if it would still have run. Moving a class to another file of the folder never causes a read of its property to be dropped.
3. Code that was already unused is left alone.
4. Comments on surviving statements are kept.
5. A second run changes nothing.
6. Every use of a listed switch is either retired or reported. A check through a constant that the folder sets to a listed switch's name, or to another such constant or a choice of them, is retired, or reported at its own line.
7. A call that no `check` line fits is never retired as a check, and a check is never given another switch's final value because of its constant's name.
8. The command changes no file. Its patch applies cleanly, and leaves valid Python.
9. No file, even a skipped one, is left importing or using a name that the patch removed. With `--whole`, that goes for a variable in capitals that it reads as a library's attribute too, and a module that the folder names in a string keeps every public name that it would have had at the final values.
10. With `--only`, the patch never touches a file that no PATH covers, and no decision describes a change that the patch doesn't make. If the paths cover every file, the patch, the decisions and the exit code are those of a run without it.

## Other rules

### Checks
- An argument that a `check` line shows matches by its end if it's a name, and otherwise as it's written, apart from quotes and spacing. A variable that holds `"ios"` doesn't match `"ios"`. If several lines find one check, the one whose name has the most parts counts, and then the one that shows the most of its other arguments.
- A check in code that was already unused is retired too. "Left alone" means that such code isn't removed for being unused.
- A call among a check's arguments moves to just before its statement. An index or `**` there goes with the check, unless its error is caught.
- A check stays, and is reported, if such a call can't move, as something else would have run first or it's in a `while`. So does one in an f-string, one that's used as more than a value (a decorator, a `with`, a target, `check.reason`), and one that's the last `await` in a generator expression.
- Also reported: a final value or an empty block that's left in the code, a string or a comment that names a switch, an import or a bare read of one if the list has a line like `check settings.SWITCH`, a check whose switch is only known as the code runs, and a listed switch that no file names.

### Constants
- A constant is a name in capitals, bare or after a dot. A parameter, or a variable that a loop, a `with` or a `case` binds, is none, even if its name is listed. A check through one stays, and gets `can't tell which switch this checks`.
- A file's own constant isn't followed if any file sets it to something else, as by `shop.KEY = "pay_v3"`, `setattr` or a mock that spells it out, or if a later `*` does. A `*` that may be from outside the folder counts as setting it, even through the folder's modules, and any `*` counts as later than an assignment under an `if` or the like.
- A constant only counts as the listed switch of its own name if every string that the folder assigns to that name is a listed switch with the same final value. That goes by the name alone, so `Login.ONE_TAP = "one_tap_login"` holds `Flags.ONE_TAP` back too. Nor does it count if its string is computed, or if it's set to an unlisted constant that has no string.
- The strings assigned to that name are those anywhere in its values, apart from a condition, and in the values of the names that those read. A keyword, an import's `as`, a `setattr`, a mock, a property and a call of `Enum` assign it too, and code that the patch removes doesn't. For this rule and the two above, a file that can't be parsed assigns whatever it seems to.
- A check that stays for its constant gets `this may check` for each listed switch that the constant may stand for, and nothing if there's none. It may stand for the switch of its own name, and for each that's a whole string in any assignment to that name in the folder. In `A, B = "a", "b"`, both names may stand for both.
- A constant that's set to another, chooses between others by `if`, `and` or `or`, or is imported under another name may stand for whatever those may, through any number of files. A check through it isn't retired just because the other is listed.

### Side effects
- Any call might have side effects, apart from a listed check, `bool`, and a private helper that only returns a settled value. So might an index, a comprehension, unpacking, `await`, `yield` and `:=`. Operators and attributes that aren't properties have none, unless they're a whole statement.
- Reading a property counts as a call if any property with that name, in any file of the folder, calls, indexes, assigns, raises or asserts something, or reads another that does. Assigning its own local variable doesn't count, and nor does an index in its heading or in an annotation. A check that stays only for that call is retired in the same run, if the patch takes the call away.
- Any decorated method is taken for a property, apart from another file's static and class methods. So is `name = property(getter)` in or on a class, and `old_name = name`. One is taken to make a call if it's a `cached_property`, its getter isn't defined in that file, its decorator isn't Python's own, or its file isn't valid Python.
- A name that a class's body sets to an instance of one of the folder's classes counts as a property that calls, if that class has a `__get__` or inherits one within the folder. That goes by names alone, through imports under other names and top-level variables. What a method of such a class returns, as in `Fetch().required()`, is taken for an instance.
- What may fail counts as a call if its error is caught in the same function, by a `try` or by a `with` that has "suppress" or "raises" in it. That goes for a check's arguments, but not its own dotted name. A bare name only counts where `NameError` or `UnboundLocalError` is caught by name.
- In a cycle of imports, a read from another of its modules counts as a call if it runs as the reader loads, even in a class's body, a default or a check's own dotted name, and any file catches the errors of loading the reader. A file does so if it imports the reader, even through others, where `ImportError`, `AttributeError`, `NameError` or anything wider is caught. An import in a function is part of a cycle if it's in a `try`, or if its file calls any of its own definitions as it loads.
- When a variable loses its last read, an assignment whose value has side effects stays whole, since the variable may keep an object alive. It gets `this is kept only in case it has side effects`. If the switches settle the value's truth, or choose a literal for it, only the side effects stay.

### Following and removing names
- A variable or a helper that was constant before the run, such as `debug = False`, isn't followed. A helper that's defined under an `if`, a loop or the like is followed only in that block.
- A variable's name is replaced only if it stood for a switch's True or False, and a helper's call only if it always gives True or False. Other settled values are used in conditions, and keep their names elsewhere. `x and True` stays where its value is used, unless x is sure to be True or False.
- A helper was already unused if only such helpers named it, and its parameters are then neither followed nor removed. A name in a variable's value counts as a use, even if that variable was unused.
- A private helper is a function inside a function, or a function, method or top-level variable whose name starts with an underscore. It's neither followed nor removed if:
  - another file may use it, or a class pattern or a string other than a docstring names it;
  - it has a decorator other than `property`, `staticmethod` or `classmethod`;
  - it's at the top level, and is an attribute or a keyword in a file that imports itself or names itself in a string;
  - it has a name such as `_A__old`, which class A may spell `__old`;
  - or it may be looked up by data.
- A file may look its own names up by data if it has `globals()`, `locals()`, `vars()`, `eval`, `exec` or `sys.modules[__name__]`, or for methods, a `getattr`, `setattr` or `hasattr` with a computed name. Any file that has `getattr` or the like may look up a name whose start it builds on, as `"_on_" + event` does. A start of just `"_"` only counts in the name's own file, or one that names its module.
- Any file may look up a module's top-level helpers if it gives that module to `getattr` or the like with a computed name, or to `vars`, or reads its `__dict__`. If the name's start or end is written out, as in `kind + "_view"`, that only goes for the helpers that fit it. A file that isn't valid Python is taken to look into every module that it names, if it seems to look into any.
- That module may come from any import, even through another file, or by way of a variable, a default or a loop over a written list. The import means each file whose path ends that way, or just those below a folder that has the importer, if there are any. An import of one name that no file has may mean the folder's own `__init__.py`.
- A private method isn't removed, and nor are its parameters, if a library may call it: its class has a base from another file, any file mixes the class or a subclass with another, or its name ends in an underscore.
- A class, a public function's parameter, and without `--whole` an import or a public name, is reported when it loses its last use, and stays. Class attributes, public methods, and public names that another file has aren't reported.
- A name stays, and isn't reported as no longer used, while a surviving `# type:` comment or quoted annotation in its file uses it. So does a class's member that a class pattern there reads. Such a use in another file keeps the name too, but a private one is then reported. `# type: ignore`, a sentence after `# type:` and a string in `Literal[...]` use no name, and one that only another string has, as in `cast("Cart", a)`, is still reported.
- Dead code stays, and is reported, if it has the last `yield` of a function, the last `await` or `async for` in a generator expression, a `global` or `nonlocal` that's still needed, or the only assignment of a name that a function or a nested class still reads.

### Comments and docstrings
- A statement's comments are those on its lines, and those above it with no blank line between, unless they're indented further than it is, in which case they belong to the code before and aren't removed with it. Those between two clauses belong to the second.
- A comment inside a part of a statement that goes is moved to above the statement. A comment above a removed statement stays if another statement follows directly, since it may be about both.
- A bare string that would become the docstring of its function, class or file gets a `pass` above it and the comments that are then directly above it, with no decision. The comments at the top of a file, such as `#!`, stay above the `pass`.

### With `--whole`: following and removing
- The rules go by the folder as it's patched. So a shield, a doubt, a read or a string that's only in a dead branch doesn't count, and a check through `KEY = NEW if is_enabled("on") else OLD` is retired.
- An import is certain if it's relative, or if just one module fits it and that's found from the folder's top, from a folder above the importer that isn't a package, from a `src`, or as a whole package. It may start with the folder's own name, as the command line spells it. If any file has `sys.path`, being near the importer doesn't choose between modules.
- A name is uncertain if its import is, if two imports may give it different things, if it's only bound under an `if` or the like and is read outside that block, if it's read before its own import or assignment, or if a library's `*` comes after it. It isn't followed, nothing that it may mean is removed, and what only such a name ever used stays.
- A constant is followed if it leads to a single assignment of just the switch's name, at a module's top level or in a top-level class. It or a name on the way has to be in capitals, or be an enum's member, with or without `.value`. It isn't followed through `self`, `cls`, a subclass or a decorated class. One that another file sets again isn't followed even in its own file.
- Wrappers are followed to any depth. As modules that import one another load, a name is only followed where it's sure to be set by then.
- Whatever only a removed name used goes with it. A public function that nothing used before is an entry point, and stays with all that it calls. Public functions that only use one another were already unused, and so was what only they use.
- A type comment or a quoted annotation keeps each import and definition on its way, unless it goes itself. Losing one never makes a name go that nothing else used.

### With `--whole`: imports
- A name that loses its last use goes from its statement. A `*` stays, and so does an import that was already unused, with what it imports. `import shop.legacy` imports the name `shop`, so it stays while the file uses any part of `shop`.
- A whole statement only goes if all that it loads is quiet, apart from the importer's own packages. Otherwise it stays whole, keeps what it imports, and gets `this is kept only in case it has side effects`.
- A library is quiet. A module of the folder is quiet if, once patched, it has only these, none with side effects: a docstring, quiet imports, undecorated functions, assignments to plain names, and undecorated classes of such things, with no base unless they're enums. An enum isn't quiet if it calls `auto()`, or has a method that runs as its members are made. Nor is a relative import of a module that the folder doesn't have.
- Even a quiet import stays, with that decision, if its error is caught, if it loads a module that a file reads from its package or from `sys.modules` without importing it, if what it loads copies a variable that other code sets, or if it loads a cycle of imports in which one module reads another's names as it loads. So does a name that may be imported before it's set, if any file catches the errors of loading that file, and a submodule that isn't quiet, in a statement that keeps other names.

### With `--whole`: shields
- A name that starts with two underscores is always shielded. A name that's imported twice is only set again if the imports differ.
- A name is shielded if a file that names its module in a string has it as a keyword, as in `mock.patch.multiple("shop", _old=fake)`, or assigns it as an attribute. A mock such as `patch("gates.use_" + which)` shields the names that fit it.
- A docstring only shields a name if it has `>>>`. An imported name is only shielded by a string of its own file, or by one such as `"views.json"`, or `"json"` in a file that names `views`.
- A module that's used as a value, or imported by a file that has `eval` or `exec`, has all its names shielded, even its private ones in their own file. So does a class that's used that way, unless it's an enum. An attribute of an unknown object, as in `backend.charge`, only shields a top-level `charge` if some file may get hold of its module by data.
- A lookup in a module whose name is partly written out, as in `import_module("shop." + a)`, only shields the modules that fit. If they all do, it gets `this may look up any name, so --whole shields every module`, and so does a use of that module as a value. Those decisions come after the files' others, at the line where each lookup starts.
- A file that can't be parsed, or isn't UTF-8, shields each name that it has, and is then reported as skipped. It only shields an imported name by naming its module. A file that's skipped for any other reason shields nothing, but keeps all that it uses.

### With `--whole`: names that are kept for a framework
- Such a name stays with all that it uses, and may get `is no longer used here, but may be needed for another reason`. Another file's import of it still goes.
- A library's attribute is one that's read after a dot, from whatever an import or `import_module` may get from a library, even through aliases and the folder's other modules. Only assigning it isn't a read, and nor is `from vendor import LIMIT`. A read keeps each top-level name in capitals that's spelled that way, in any module, even a private variable, a function or a name that an import gives by `as`, but no other import. If a file reads its own `_A` that way, a name there that starts and ends with `_A` may stay too.
- A module that a string names keeps the public names that it imports too, even by `*`, but nothing inside a submodule or a module that it imports whole. It keeps a private name if the file with the string has it as an attribute, as in `pytest.importorskip("shop")._old()`.
- A whole string names each module whose dotted path ends that way, or that it gives after the folder's own name. A single word only names a module inside a package if its file is a script in that package, by having `__main__` in its text or name, or if any file has `sys.path`. A docstring counts, and so does whatever is between quotes in a file that can't be parsed, which isn't reported for that.
- Bytes, a piece of an f-string and any switch's name in its check name no module. Nor does a listed switch's name that's all that's assigned to a name in capitals or in a class's body.
- Such a read or string keeps nothing if it's in a definition that goes, even one that it would keep, as in `LIMIT = settings.LIMIT`. Losing it never makes a name go that nothing else used.

### With `--only`
- Paths may overlap. `.` covers every file, and a leading `./`, a trailing or doubled `/`, or a `.` inside a PATH makes no difference. A PATH that's empty or absolute, or has `..`, covers none. Each that covers none of the files that are read gets `PATH covers no Python file`, as it was typed.
- The folder as it's patched has the other files as they are. So a use, a shield, a string or a property's call in one of those counts even in a dead branch, and a constant that one of them chooses by a switch isn't followed. With `--whole`, their other constants and their wrappers are followed into the covered files.
- In the other files, checks, possible checks and mentions are reported even in a dead branch, and a check through a followed constant counts as a check of its switch.
- A read of a covered wrapper that the patch settles is left behind even if the wrapper is shielded, or the read may mean something else. The decision has the name that its definition gives it. Its import gets no decision, and nor does a call of an uncovered wrapper.
- One of the other files is only reported as skipped if it can't be parsed. If it would have been skipped for another reason, its checks are reported, and its wrappers aren't followed.
- With `--whole`, a listed check doesn't stop one of the other modules from being quiet, as in `NEW = is_enabled("on")`, but a call of a wrapper does. An import inside one of their wrappers is no side effect, if it could have gone with the check.
