fn span(start: Size, end: Size) -> Span { Span { start, end } }

test "each byte's origin lasts through several rounds of edits" {
  first = Draft("x = on() or y").edited([Edit { span: span(4, 8), pieces: [:written("False")] }])
  expect first.text == "x = False or y"
  expect first.origin(8) == Origin { offset: 4, authorship: :written }

  second = first.edited([Edit { span: span(4, 14), pieces: [:kept(span(13, 14))] }])
  expect second.text == "x = y"
  expect second.origin(4) == Origin { offset: 12, authorship: :authored }
}

test "a chosen literal is marked" {
  draft =
    Draft("1 if a else 2").edited([Edit { span: span(0, 13), pieces: [:chosen(span(12, 13))] }])
  expect draft.text == "2" and draft.origin(0) == Origin { offset: 12, authorship: :chosen }
}

test "words don't run together" {
  draft = Draft("if(a)or b:").edited([Edit { span: span(2, 5), pieces: [:kept(span(3, 4))] }])
  expect draft.text == "if a or b:"
}
