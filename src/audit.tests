import ./draft { Edit }

const source = "a\n# above\nb  # beside\n"

fn passes_without(part: Str) -> Bool {
  start = source.find_bytes(part) else panic("it's in the source")
  cut = Edit { span: Span { start, end: start + part.size }, pieces: [] }
  keeps_comments(Tree.parse(source), Draft(source).edited([cut]))
}

expect passes_without(each("a\n", "# above\nb  # beside\n", "b  # beside"))
expect not passes_without(each("# above\n", "  # beside", "side"))
