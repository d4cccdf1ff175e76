// Describes each variable named x, by its scope and how often it's bound and read.
fn uses_of_x(source: Str) -> List<Text> {
  tree = Tree.parse("{source}\n")
  named = Names(tree).variables.values().filter(variable => variable.name == "x")
  named.map(x => "{tree.nodes[x.scope].kind} {x.bindings.size} {x.reads.size}").sorted()
}

expect uses_of_x("x = 1\ndef f(x=x): x += 1") == ["function 2 1", "source_file 1 1"]
expect uses_of_x("def f():\n global x\n x = 1\n return lambda: x") == ["source_file 1 1"]
expect uses_of_x("def f(x):\n def g():\n  nonlocal x\n  del x") == ["function 2 1"]
expect uses_of_x("[x for x in x if x]") == ["comprehension 1 2", "source_file 0 1"]
expect uses_of_x("def f(): [(x := a) for a in b]; x") == ["function 1 1"]
expect uses_of_x("class A:\n x = x\n def f(): x") == ["class_definition 1 1", "source_file 0 2"]

expect uses_of_x(
  "import x.y, z as x\ntry: f'\{x}'\nexcept E as x: pass\nmatch a:\n case [*x]: pass"
) == ["source_file 4 1"]
