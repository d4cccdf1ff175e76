fn statements(text: Str) -> List<Text> {
  var found = List<Text>()
  each_statement(text, statement => {
    found.push("{statement.indent} {statement.text.trim().utf8_lossy()}")
  })

  found
}

expect statements("").is_empty() and statements("\n# a\n").is_empty()
expect statements("if a:  # b\r\n\r\n  c\r\nd") == ["0 if a:  # b", "2 c", "0 d"]

test "a statement goes on over several lines" {
  long = each("a = (\n  b\n  or c\n)", "a = \\\nb", "a = f(b,  # c\n# d\ne)", "class A(\n  B\n):")
  expect statements("{long}\nz\n") == ["0 {long}", "0 z"]
}

fn targets_of(text: Str) -> List<Text> {
  Statement { indent: 0, text }.targets().map(word => word.utf8_lossy())
}

expect targets_of("(a, b) = c = f(d=1)") == ["a", "b", "c"] and targets_of("f(a)").is_empty()
expect targets_of("a = f(); b = c") == ["a", "b"]
