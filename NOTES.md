# Notes

## Open questions
None.

## Rules that must always hold
1. The patched code does what the old code did with the switches at their final values, whichever module is started and even while the folder's modules load, and has the same docstrings. Only the moment when an object is destroyed may change.
2. A call that might have side effects is never dropped if it would still have run, within the limits that README.md gives. Moving a class to another file of the folder never causes a read of its property to be dropped.
3. Code that was already unused is left alone.
4. Comments on surviving statements are kept.
5. A second run changes nothing.
6. Every use of a listed switch is either retired or reported. A check through a constant that the folder sets to a listed switch's name, or to another such constant or a choice of them, is retired, or reported at its own line.
7. The command changes no file. Its patch applies cleanly, and leaves valid Python.
8. No file, even a skipped one, is left importing or using a name that the patch removed. With `--whole`, that goes for a variable in capitals that it reads as a library's attribute too.
9. A module that the folder names in a string keeps every public name that it would have had at the final values.
10. With `--only`, the patch never touches a file that no PATH covers, and no decision describes a change that the patch doesn't make.
11. If the paths cover every file, the patch, the decisions and the exit code are those of a run without `--only`.
12. A check is never given another switch's final value because of its constant's name.
13. A call that no `check` line fits is never retired as a check.

## Other rules
- A check in code that was already unused is retired too. "Left alone" means that such code isn't removed for being unused.
- A helper was already unused if only such helpers named it. A name in a variable's value counts as a use, even if that variable was unused. The parameters of an unused helper are neither followed nor removed.
- Any call might have side effects, apart from a listed check, `bool`, and a private helper that only returns a settled value. So might an index, a comprehension, unpacking, `await`, `yield` and `:=`.
- Reading a property counts as a call if any property with that name, in any file of the folder, calls, indexes, assigns, raises or asserts something, or reads another that does. Assigning its own local variable doesn't count, and nor does an index in its heading or in an annotation. If its file isn't valid Python, it's taken to make a call.
- Any `cached_property` counts as a property that calls. So does a name that a class's body sets to an instance of one of the folder's classes, if that class has a `__get__` or inherits one within the folder, whatever it does. That goes by names alone, through imports under other names and top-level variables. What a method of such a class returns, as in `Fetch().required()`, is taken for an instance.
- A check that stays only for a property's call is retired in the same run, if the patch takes that call away.
- Any decorated method is taken for a property, apart from another file's static and class methods. So is `name = property(getter)` in or on a class, which is taken to make a call if the getter isn't defined in that file, and so is `old_name = name`. A decorator that isn't Python's own is taken to make a call.
- Testing a value's truth is taken to have no side effects, and to give the same answer each time. Operators and other attributes have none either, unless they're a whole statement.
- What may fail counts as a call if its error is caught in the same function, by a `try` or by a `with` that has "suppress" or "raises" in it. That goes for a check's arguments, but not its own dotted name. A bare name only counts where `NameError` or `UnboundLocalError` is caught by name.
- In a cycle of imports, a top-level read is any that runs as its module loads, even in a class's body, a default or a check's own dotted name. A file catches the errors of loading a module if it imports it, even through others, where `ImportError`, `AttributeError`, `NameError` or anything wider is caught. An import in a function is part of a cycle if it's in a `try`, or if its file calls any of its own definitions as it loads. `--whole` still follows a name that's sure to be set by then.
- An index or `**` among a check's arguments goes with the check, unless its error is caught.
- A call among a check's arguments moves to just before its statement. If something else would have run first, or the check is in a `while`, the check stays and is reported.
- A check in an f-string, or one that's used as more than a value (a decorator, a `with`, a target, `check.reason`), stays and is reported. So does one that's the last `await` in a generator expression.
- `x and True` stays where its value is used, unless x is sure to be True or False.
- A variable or a helper that was constant before the run, such as `debug = False`, isn't followed.
- A variable's name is replaced only if it stood for a switch's True or False, and a helper's call only if it always gives True or False. Other settled values are used in conditions, and keep their names elsewhere.
- When a variable loses its last read, an assignment whose value has side effects stays whole, since the variable may keep an object alive. It gets `this is kept only in case it has side effects`. If the switches settle the value's truth, or choose a literal for it, only the side effects stay.
- A private helper is a function inside a function, or a function, method or top-level variable whose name starts with an underscore. It's neither followed nor removed if another file may use it, a string or a class pattern names it, the file looks names up as it runs, it's an attribute or a keyword in a file that imports itself or names itself in a string, or it has a decorator other than `property`, `staticmethod` or `classmethod`.
- A file looks names up as it runs if it has `globals()`, `locals()`, `vars()`, `eval`, `exec` or `sys.modules[__name__]`, or for methods, a `getattr` or the like with a computed name. A name is also out of reach if any file that has `getattr` or the like builds on its start, as `"_on_" + event` does. A start of just `"_"` only counts in its own file, or one that names its module.
- A module's top-level helpers are out of reach too if any file gives that module to `getattr` or the like with a computed name, or to `vars`, or reads its `__dict__`. If the name's start or end is written out, as in `kind + "_view"`, that only goes for the helpers that fit it. The module may come from any import, even through another file, or by way of a variable, a default or a loop over a written list. A file that isn't valid Python is taken to look into every module that it names, if it seems to look into any.
- An import means each file whose path ends that way, or just those below a folder that has the importer, if there are any. An import of one name that no file has may mean the folder's own `__init__.py`.
- A name such as `_A__old` is neither followed nor removed, since class A may spell it `__old`.
- A helper that's defined under an `if`, a loop or the like is followed only in that block.
- A private method isn't removed, and nor are its parameters, if a library may call it: its class has a base from another file, any file mixes the class or a subclass with another, or its name ends in an underscore.
- Classes and public functions' parameters are never removed for having lost their last use, and nor are imports and public names without `--whole`. They're reported, apart from class attributes, public methods, and public names that another file has.
- `# type: ignore`, a sentence after `# type:`, and a string in `Literal[...]` use no name.
- Dead code stays, and is reported, if it has the last `yield` of a function, the last `await` or `async for` in a generator expression, a `global` or `nonlocal` that's still needed, or the only assignment of a name that a function or a nested class still reads.
- A statement's comments are those on its lines, and those above it with no blank line between, unless they're indented further than it is, in which case they belong to the code before and aren't removed with it. Those between two clauses belong to the second.
- A comment inside a part of a statement that goes is moved to above the statement. A comment above a removed statement stays if another statement follows directly, since it may be about both.
- A bare string that would become the docstring of its function, class or file gets a `pass` above it and the comments that are then directly above it, with no decision. The comments at the top of a file, such as `#!`, stay above the `pass`.
- A constant is a name in capitals, bare or after a dot. A parameter, or a variable that a loop, a `with` or a `case` binds, is none, even if its name is listed. A check through one stays, and gets `can't tell which switch this checks`.
- The strings that the folder assigns to a listed constant's name are those anywhere in its values, apart from a condition, and in the values of the names that those read. A keyword, an import's `as`, a `setattr`, a mock, a property and a call of `Enum` assign it too, and code that the patch removes doesn't. It isn't its own switch either if its string is computed, if it's set to an unlisted constant that has no string, or if a file that can't be parsed seems to assign it.
- Any `*` counts as later than a constant that's only assigned under an `if` or the like. One that may mean a library counts as from outside the folder. A file that can't be parsed is taken to set a constant if it seems to.
- A check through a constant gets a decision for each listed switch that it may stand for, and none if there's no such switch. In `A, B = "a", "b"`, both names may stand for both.
- A constant that's set to just another constant, bare or after a dot, may stand for whatever that one may, through any number of files. Without `--whole`, a check through it is reported and not retired, even if the other is listed.
- A constant that chooses between constants, by `if`, `and` or `or`, may stand for each. A check through it is reported and not retired.
- A constant that's imported under another name counts as the one imported, even through several files. If that one is listed, the check is reported, and not retired.
- Also reported: a final value or an empty block that's left in the code, a string or a comment that names a switch, an import or a bare read of one if the list has a line like `check settings.SWITCH`, a check whose switch is only known as the code runs, and a listed switch that no file names.

## Other rules, with `--whole`
- The rules go by the folder as it's patched, so a shield or a doubt that's only in a dead branch doesn't count.
- An import is certain if it's relative, or if just one module fits it and that's found from the folder's top, from a folder above the importer that isn't a package, from a `src`, or as a whole package. It may start with the folder's own name, as the command line spells it. If any file has `sys.path`, being near the importer doesn't choose between modules.
- A name is uncertain if two imports may give it different things, if it's only bound under an `if` or the like and is read outside that block, if it's read before its own import or assignment, or if a library's `*` comes after it. What only such a name ever used stays.
- A constant is followed if it or a name on the way is in capitals, or if it's an enum's member. It isn't followed through `self`, `cls`, a subclass or a decorated class. One that another file sets again isn't followed even in its own file.
- A check through `KEY = NEW if is_enabled("on") else OLD` is retired, as the patch leaves no choice.
- A name isn't followed where it may be read before it's set, as modules that import one another load.
- Public functions that only use one another were already unused, and so was what only they use.
- A mock such as `patch("gates.use_" + which)` shields the names that fit it.
- A docstring only shields a name if it has `>>>`. An imported name is only shielded by a string of its own file, or by one such as `"views.json"`, or `"json"` in a file that names `views`. Likewise, a file that can't be parsed only shields it by naming its module.
- A module that's used as a value, as in `register(shop)`, or imported by a file that has `eval` or `exec`, may be looked into, so all its names are shielded, even its private ones in their own file. So are the attributes of a class that's used that way, unless it's an enum. A name that starts with two underscores is always shielded.
- A lookup in a module whose name is partly written out, as in `import_module("shop." + a)`, only shields the modules that fit. If they all do, it gets `this may look up any name, so --whole shields every module`, and so does a use of that module as a value. Those decisions come after the files' others, at the line where each lookup starts.
- An attribute of an unknown object, as in `backend.charge`, only shields a top-level `charge` if some file may get hold of its module by data.
- A file that isn't UTF-8 counts as one that can't be parsed. One that's skipped for any other reason shields nothing, but keeps all that it uses.
- An import also stays, with `this is kept only in case it has side effects`, if its error is caught, if it loads a module that a file reads from its package or from `sys.modules` without importing it, if what it loads copies a variable that other code sets, or if it loads a cycle of imports in which one module reads another's names as it loads. So does a name that may be imported before it's set, if any file catches the errors of loading that file, and a submodule that isn't quiet, in a statement that keeps other names.
- `import shop.legacy` imports the name `shop`, so it stays while the file uses any part of `shop`. A name that's imported twice is only set again if the imports differ.
- An enum isn't quiet if it calls `auto()`, or has a method that runs as its members are made. A relative import of a module that the folder doesn't have isn't quiet either.
- A library's attribute is one that's read after a dot, from whatever an import or `import_module` may get from a library, even through aliases and the folder's other modules. Only assigning it isn't a read, and nor is `from vendor import LIMIT`. A read keeps a private variable or a function in capitals too, and a name that an import gives by `as`, but no other import.
- A string names each module whose path ends that way, or that it gives after the folder's own name. A single word only names a module inside a package if its file is a script in that package, by having `__main__` in its text or name, or if any file has `sys.path`. A docstring counts, and so does whatever is between quotes in a file that can't be parsed, which isn't reported for that. Bytes and a piece of an f-string don't.
- A string is a switch's constant if it's a listed switch's name, and is all that's assigned to a name in capitals or in a class's body. An unlisted switch's name is only passed over in its check.
- Such a read or string keeps nothing if it's in a definition that goes, even one that it would keep, as in `LIMIT = settings.LIMIT`. Losing it never makes a name go that nothing else used.
- A type comment or a quoted annotation keeps each import and definition on its way, unless it goes itself. Losing one never makes a name go that nothing else used.
- A name that only stays by counting as used is reported as it is without the option, so it may get `is no longer used here, but may be needed for another reason`.

## Other rules, with `--only`
- `.` covers every file, and a doubled `/` or a `.` inside a PATH makes no difference. A PATH that's empty or absolute, or has `..`, covers none. Each PATH that covers none is named as it was typed.
- The folder as it's patched has the other files as they are. So a use, a shield, a string or a property's call in one of those counts even in a dead branch, and a constant that one of them chooses by a switch isn't followed.
- In the other files, checks and mentions are reported even in a dead branch. A read of a covered wrapper that the patch settles is left behind even if the wrapper is shielded, or the read may mean something else. Its import gets no decision, and nor does a call of an uncovered wrapper.
- One of the other files is only reported as skipped if it can't be parsed. If it would have been skipped for another reason, its checks are reported, and its wrappers aren't followed.
- With `--whole`, a listed check doesn't stop one of the other modules from being quiet, as in `NEW = is_enabled("on")`. A call of a wrapper does.
- An import inside one of their wrappers is no side effect, if it could have gone with the check.
