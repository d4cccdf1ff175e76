// Returns each statement's tokens, without the nested ones.
fn statements(text: [u8]) -> List<Text> {
  var found = List<Text>()
  each_statement(text, statement => {
    tokens = statement.tokens.filter(token => not token.is_nested)
    found.push(tokens.map(token => token.text.utf8_lossy()).join(" "))
  })

  found
}

expect statements("\u{feff}\n# a\n").is_empty()
expect statements("if a == 1: b; c: d = e  # f\r\n\r\ng") == ["if a == 1", "b", "c : d = e", "g"]

expect statements("a = (\n  b(c=1)  # (\n  or (d)\n)\ne = \\\r\nf")
  == ["a = ( b ( or ( d ) )", "e = f"]

expect statements("'#(\\'' '''\n'a\n'''\nb") == ["'#(\\'' '''\n'a\n'''", "b"]
expect statements("f'\{a['(']}'\nclass A: b") == ["class A", "b"]

test "each statement belongs to the class, function or file around it" {
  var enclosures = List<Enclosure>()
  each_statement("class A:\n if a:\n  async def f(): b\n c\nd", statement => {
    enclosures.push(statement.enclosure)
  })

  class = Enclosure.class(copy "A".bytes)
  expect enclosures == [:file, class, class, :function, class, :file]
}

test "any text can be split" (pieces: List<u8>) {
  signs = "a'\"\\\r\n#([\{)]:;= ".bytes
  _ = statements(pieces)
  _ = statements(pieces.map(byte => signs[byte % signs.size]))
}
