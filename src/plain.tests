import ./examples
import ./report { Report, project_of }

test "a file is skipped if another's patch would leave it work for a second run" {
  (argument, is_work_left) = each(("user", true), ("load()", false))
  project = project_of([
    ("a.py", "while is_enabled('off', a.first): f()"),
    ("b.py", "class A:\n @property\n def first(self): return [1, is_enabled('on', {argument})]"),
  ])

  // Leaving out resume_files stands in for a bug.
  switches = Frozen.of(Switches.parse(examples.list))
  var definitions = Definitions(project, switches)
  var outcomes = retire_each(project, switches, [0, 1], edit definitions)
  skip_unstable_files(edit outcomes, project, switches)
  expect (outcomes[0] is :skipped(_)) == is_work_left and outcomes[1] is :retired(_)
}

test "a second run changes nothing, though the patch ends another file's use of a private name" {
  shop = examples.with_checks(
    each(
      "def _name(): pass\nif OFF: _name()",
      "_name = ON\nif _name: a",
      "def _name(): return ON\nwhile is_enabled('off', _name()): a",
      "class A:\n def _name(s, b): g(b)\n def f(s): s._name(ON)",
    )
  )

  project = project_of([("shop.py", shop), ("page.py", "if is_enabled('off'): shop._name()")])
  switches = Switches.parse(examples.list)
  patched = results.patched_project(project, retire_files(project, Frozen.of(switches), [0, 1]))
  expect patched.files[0].contents.contains("_name") and patched.files[1].contents.is_empty()

  again = Report(Frozen.of(patched), switches)
  expect again.is_complete and again.patch.is_empty()
}
