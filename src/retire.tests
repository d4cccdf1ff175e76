import ./examples { run_beside }

fn with_on(source: Str) -> Text { run_beside(source, "").text }

expect with_on("\u{feff}a = is_enabled('on')") == "\u{feff}a = True"
expect with_on("") == ""
expect with_on("a = is_enabled('on')\nb b") fails Skipped { line: 2, .. }

test "a file is skipped if a form feed or a backslash hides a statement's indentation" {
  indent = each("\u{c}    ", "    \\\n")
  expect with_on("def f():\n    a\n{indent}if is_enabled('on'):\n        b\n") fails Skipped { .. }

  unlisted = "def f():\n{indent}is_enabled('live')\n"
  expect with_on(unlisted) == unlisted
}

test "a file is skipped if a comment would move to where it names the file's encoding" {
  comment = each("# new encoding: compact", "# coding=latin-1")
  expect with_on("if is_enabled('on'):  {comment}\n  a = 'é'\n") fails Skipped { .. }
  expect with_on("# coding=latin-1\na = is_enabled('on')\n") == "# coding=latin-1\na = True\n"
}
