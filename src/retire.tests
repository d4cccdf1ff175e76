import ./examples { run_beside }

fn with_on(source: Str) -> Text { run_beside(source, "").text }

expect with_on("\u{feff}a = is_enabled('on')") == "\u{feff}a = True"
expect with_on("") == ""
expect with_on("a = is_enabled('on')\nb b") fails Skipped { line: 2, .. }
