# Notes

## Open questions
- **What does a check look like?** The spec names no switch library, so the list of switches also says how the code checks them. If it doesn't, a check is a call of `is_enabled`.
- **Is a check in code that was already unused retired?** Yes, since the switch is going away. "Left alone" is taken to mean that such code isn't removed for being unused.
- **Is reading an attribute "a call that might have side effects"?** Only if the same file defines it with a decorator, as a property is, or if the read is in the body of a `try`. A property in another file that has side effects can be dropped with the condition that reads it.

## Rules that must always hold
1. The patched code does what the old code did with the switches at their final values.
2. A call that might have side effects is never dropped if it would still have run.
3. Code that was already unused is left alone.
4. Comments on surviving statements are kept.
5. A second run changes nothing.
6. Every use of a listed switch is either retired or reported.
7. The command changes no file. Its patch applies cleanly, and leaves valid Python.
