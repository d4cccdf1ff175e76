fn summary_of(code: Str) -> Summary {
  tree = Tree.parse("{code}\n")
  Summary(tree, Draft(tree.source), Switches.parse("on = True"))
}

// Returns the last reference that's written with this name.
fn last_use(code: Str, name: Str) -> Reference {
  summary = summary_of(code)
  summary.references[summary.naming(name).last() else panic("the test's code has the name")]
}

test "a reference says what's done with it" {
  (code, usage) = each<(Str, Usage)>(
    ("shop.cart()", :call),
    ("is_enabled(shop.cart)", :key),
    ("shop.cart is None", :mention),
    ("register(shop.cart)", :value),
    ("def f(local): local = shop.cart", :value),
    ("def f(): local = shop.cart", :alias(Local { scope: 0, name: "local" })),
    ("class A: held = shop.cart", :value),
    ("held = shop.cart", :alias(Local { name: "held" })),
    ("from shop import cart as held", :alias(Local { name: "held" })),
    ("del shop.cart", :set),
    ("shop.cart.__dict__", :lookup(Pattern {})),
    ("getattr(shop.cart, 'pay_' + how)", :lookup(Pattern { start: "pay_" })),
    ("patch.object(shop.cart, 'pay')", :lookup(Pattern { start: "pay", end: "pay" })),
  )

  reference = last_use(code, "cart")
  expect reference.names() == ["shop", "cart"] and reference.usage == usage
}

test "a name is only sure to be bound in the block of a binding" {
  (code, is_bound) = each(
    ("import a\nif b: a", true),
    ("def f(): a\nimport a", true),
    ("if b:\n  import a\n  a", true),
    ("a\nimport a", false),
    ("if b: import a\na", false),
    ("if b: import a\nelse: a", false),
    ("import a\ntry: a\nexcept NameError: pass", false),
  )

  expect last_use(code, "a").is_bound == is_bound
}

test "a definition has what each of its bindings gives it" {
  summary = summary_of("from names import KEY\nKEY = 'on'\nKEY = pick()")
  expect summary.definitions[Local { name: "KEY" }].values == [:same_as(0), :string("on"), :other]
}
