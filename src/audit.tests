import ./draft { Edit, Piece }

const source = """
  # top
  if a:
    # first
  # margin
    # last
    b(1,  # inside
      2)  # beside
    # after

    c
    # deeper
  d
  # end

  """

// Says whether the audit passes once the pieces have replaced a part of the source.
fn passes(part: Str, take pieces: List<Piece> = [], text: Str = source) -> Bool {
  start = text.find_bytes(part) else panic("it's in the source")
  draft = Draft(text).edited([Edit { span: Span { start, end: start + part.size }, pieces }])
  keeps_comments(Tree.parse(text), Tree.parse(draft.text), draft)
}

test "a comment on a surviving line, or directly above it, has to stay" {
  text = source.replace("\n", each("\n", "\r\n"))
  expect not passes(
    each("# top", "# first", "# margin", "# last", "# inside", "# beside"),
    [],
    text,
  )
}

test "any other may go" {
  text = source.replace("\n", each("\n", "\r\n"))
  expect passes(each("# after", "# deeper", "# end"), [], text)
}

test "a comment may go with its statement, or stay without it" {
  statement = "  b(1,  # inside\n    2)  # beside\n"
  expect passes(each(statement, "  # first\n# margin\n  # last\n{statement}"))
}

test "any code that's left of a line keeps its comments" {
  expect not passes("b(1,  # inside\n    2", [:written("f(")])
}

test "a comment has to stay whole, and still be a comment" {
  expect not passes("ide\n    2", [:written("\n    2")])
  expect not passes("\nb", [], "a  # beside\nb; c\n")
  expect not passes("a", [:written("'''")], "a\n# above\nb  #'''\n")
}
