import ./examples { is_left_alone, retired }

fn folded(expression: Str) -> Text { retired("a = {expression}").trim_prefix("a = ") }

test "a comparison with a switch is folded" {
  expect folded(
    each(
      "is_enabled('layout') == 'grid'",
      "is_enabled('layout') in ('list', 'grid')",
      "'z' not in is_enabled('layout')",
      "is_enabled('retries') <= -3",
      "is_enabled('off') is False",
      "not (is_enabled('on') != 1)",
    )
  ) == "True"
}

test "a comparison that might go either way, or fail, is kept" {
  rest = each("in ('list', other)", "< 3", "== other", "== 'grid' == other")
  expect folded("is_enabled('layout') {rest}") == "\"grid\" {rest}"
}

expect is_left_alone("a = 1 == 1, not True")

test "a comment inside what's folded moves above its statement" {
  expect retired("if a:\n  b = c(is_enabled(\n    'on',  # since May\n  ))")
    == "if a:\n  # since May\n  b = c(True)"
}
