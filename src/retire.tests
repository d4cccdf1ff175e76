fn with_on(source: Str) -> Text { file(source, Frozen.of(Switches.parse("on = True"))).text }

expect with_on("\u{feff}a = is_enabled('on')") == "\u{feff}a = True"
expect with_on("") == ""
expect with_on("a = is_enabled('on')\nb b") fails Skipped { line: 2, .. }
