// Returns the lines of the bindings that the last read of x might see, and a ? if it may be
// unbound.
fn seen(body: Str) -> Text {
  tree = Tree.parse("def f(a):\n{body}\n")
  names = Names(tree)
  x = names.variables.values().first_where(variable => variable.name == "x") else panic("no x")
  stores = Stores(tree, names)
  sources = stores.sources(x.reads[x.reads.size - 1]) else panic("x isn't bound")
  var lines =
    sources.bindings.map(id => tree.source[..tree.nodes[id].span.start].count("\n")).sorted()
  lines.dedup()
  "{lines}{if sources.is_bound { "" } else { "?" }}"
}

expect seen(" x = 1\n x = 2\n x = g(x)\n x = 4") == "[2]"
expect seen(" x = 1\n if a: x = 2\n x") == "[1, 2]"
expect seen(" x = 1\n if a: x = 2\n else: x = 3\n x") == "[2, 3]"
expect seen(" if a: x = 1\n else: return\n x") == "[1]"
expect seen(" if a: x = 1\n x") == "[1]?"
expect seen(" x = 1\n if a: x = 2\n else: x") == "[1]"
expect seen(" x = 1\n while x:\n  x = 3") == "[1, 3]"
expect seen(" for b in a:\n  x = 2\n  g(x)\n  x = 4") == "[2]"
expect seen(" x = 1\n try:\n  x = 3\n  x = 4\n except E: x") == "[1, 3, 4]"
expect seen(" x = 1\n with a: x = g()\n x") == "[1, 2]"
expect seen(" x = 1\n with a as x: x") == "[1, 2]"
expect seen(" x = 1\n g(lambda: x)\n x = 3") == "[1, 3]?"
expect seen(" x = 1\n g(lambda: x)") == "[1]"
expect seen(" x = 1\n def g():\n  nonlocal x\n  x = 4\n x = 5\n x") == "[1, 4, 5]?"
expect seen(" x = 1\n x if (x := a) else 0") == "[1, 2]?"
