// Returns the effect of the last expression statement.
fn effect_in(source: Str) -> Effect {
  tree = Tree.parse("{source}\n")
  at = tree.nodes.find_last_where(node => node.kind == :expression_statement)
    else panic("no statement")
  Effects(tree, Properties.empty()).of(tree, tree.child(Id(at), :operand))
}

expect effect_in(each("[a.b > c + 1]", "[a, not b]", "lambda: f()", "f'\{a}'")) == :harmless

expect effect_in(each("f()", "[*a]", "[b for b in a]", "(a := 1)", "lambda a=f(): 1", "f'\{g()}'"))
  == :may_act

expect effect_in(each("a.b", "a > b", "a and b >> c", "a.b if c else d")) == :may_act
expect effect_in("a[0]") == :looks_up
expect effect_in("try: [a.b]\nexcept E: pass") == :may_act
expect effect_in("with suppress(E): [1 / a]") == :may_act
expect effect_in("try: pass\nexcept E: [a.b]") == :harmless
expect effect_in("class A:\n @property\n def b(self): return load()\n[a.b]") == :may_act
expect effect_in("class A:\n @property\n def b(self): return 1\n[a.b]") == :harmless
