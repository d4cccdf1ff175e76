test "a list has switches, comments and blank lines" {
  list =
    Switches.parse("# week 2\n\nnew-cart = True\nlayout='a=#'  # won\r\nretries = -3\ncheck = None")
  expect list.by_name.keys() == ["new-cart", "layout", "retries", "check"]
  expect list.by_name["layout"] == Switch { value: :string("a=#"), spelling: "'a=#'" }
  expect list.by_name["retries"] == Switch { value: :number(-3.0), spelling: "-3" }
  expect list.forms == [Form { path: ["is_enabled"], slot: :position(0) }]
}

test "a check line replaces the default" {
  list = Switches.parse("""
    check waffle.flag_is_active(_, SWITCH)
    check not await is_off(name=SWITCH)
    check FEATURES[SWITCH]
    check settings.SWITCH
    """)
  expect list.forms == [
    Form { path: ["waffle", "flag_is_active"], slot: :position(1) },
    Form { path: ["is_off"], slot: :keyword("name"), is_awaited: true, is_negated: true },
    Form { path: ["FEATURES"], slot: :index },
    Form { path: ["settings"], slot: :attribute },
  ]
}

expect Switches.parse("a = True\nb") fails InvalidList { line: 2, problem: :bad_line }

expect Switches.parse(each("= 1", "a b = 1", "'a' = 1")) fails InvalidList {
  problem: :bad_name,
  ..,
}

expect Switches.parse(
  "a = {each("", "true", "[]", "f()", "1; 2", "1e99", "x = 1")}"
) fails InvalidList { problem: :bad_value, .. }

expect Switches.parse(
  "check {each("f", "f(x)", "SWITCH", "f()(SWITCH)", "f(", "f(**SWITCH)")}"
) fails InvalidList { problem: :bad_form, .. }

expect Switches.parse("a = True\na = True\na = False") fails InvalidList {
  line: 3,
  problem: :two_values,
}

expect Switches.parse("check f(SWITCH)\ncheck f(SWITCH)\ncheck not f(SWITCH)") fails InvalidList {
  line: 3,
  ..,
}
