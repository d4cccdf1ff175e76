import ./python { InvalidPython }

fn Tree.texts(self, kind: Kind) -> List<Text> {
  @nodes.filter(node => node.kind == kind).map(node => "{@slice(node.outer)}")
}

test "positions count bytes, in ast's nodes and in tokenize's comments alike" {
  tree = Tree.parse("a = 'é', b  # ü\r\nc = 1\n")
  expect tree.texts(:identifier) == ["a", "b", "c"]
  expect tree.comments.map(span => tree.slice(span)) == ["# ü"]
  expect tree.logical_lines.map(span => tree.slice(span)) == ["a = 'é', b  # ü\r\n", "c = 1\n"]
}

test "a node's outer span has the parentheses that group it, and not a call's" {
  tree = Tree.parse("f(a)(b)\nif ((c)) or (\n  d  # why\n): pass\n")
  expect tree.texts(:identifier) == ["f", "a", "b", "((c))", "(\n  d  # why\n)"]
  expect tree.breaks.size == 2
}

test "a function starts at its decorator, and a parameter has its default" {
  tree = Tree.parse("@cached\ndef f(a, b=(1), *c, d=-2): pass\n")
  expect tree.texts(:function) == ["@cached\ndef f(a, b=(1), *c, d=-2): pass"]
  expect tree.texts(:parameter) == ["a", "b=(1)", "c", "d=-2"]
  expect tree.nodes.filter_map(node => node.value) == [:number(1.0), :number(-2.0)]
}

test "children are in the order of the text" {
  tree = Tree.parse("a if b else c\n")
  choice = tree.child(tree.child(root, :body), :operand)
  expect tree.texts(:identifier) == ["a", "b", "c"]
  expect tree.contains(choice, tree.child(choice, :else_body)) and not tree.contains(choice, root)
}

test "nothing inside an f-string is part of the layout" {
  pieces = [
    "(",
    ")",
    "]",
    "\{\{",
    "}}",
    "#",
    "\n",
    "\{(b,\n c)}",
    "\{b:(>3}",
    "\{f'\{b})'}",
    "é\né",
  ]
  text = "{pieces[each(0..pieces.size)]}\{a}{pieces[each(0..pieces.size)]}"
  formatted = Tree.parse("g(f'''{text}''',  # why\n 1)\nh\n")
  plain = Tree.parse(formatted.source.replace("f'''", "r'''"))
  expect formatted.logical_lines == plain.logical_lines and formatted.comments == plain.comments
  expect formatted.breaks == plain.breaks and formatted.long_strings == plain.long_strings
}

test "what Python refuses is a failure" {
  expect Tree.parse("a = 1\nb b\n") fails InvalidPython { line: 2, .. }
  expect Tree.parse("def f():\n  nonlocal a\n") fails InvalidPython { line: 2, .. }
  expect Tree.parse("a = 1\rb = 2\n") fails InvalidPython { .. }
  expect Tree.parse("a = 1\0\n") fails InvalidPython { .. }
  expect Tree.parse("# coding: {each("ascii", "hex", "none")}\n'é'\n") fails InvalidPython { .. }
}

test "only an import has an alias" {
  (source, original, alias) = each<(Str, Str, Str?)>(
    ("import a.b  as  c", "a.b", "c"),
    ("from a import b", "b", none),
    ("'a as b'", "a as b", none),
  )

  tree = Tree.parse("{source}\n")
  node = tree.nodes[tree.nodes.size - 1]
  expect node.original_name() == original and node.alias() == alias
}
