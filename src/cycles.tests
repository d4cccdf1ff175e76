import ./whole/samples

fn early_reads_beside(names: Str) -> List<Text> {
  var cycles = Cycles()
  var modules = Modules(
    samples.project_of("--- a/views.py\nimport names\nnames.LIMIT\n--- a/names.py\n{names}")
  )
  cycles.early_reads(edit modules, 0).keys()
}

test "a file that can't be parsed may be in a cycle, and is taken to catch what it tries" {
  expect early_reads_beside("try: import views\nexcept KeyError, e: pass") == ["LIMIT"]
  expect early_reads_beside("import views\ntry: pass\nexcept KeyError, e: pass").is_empty()
}

test "any text can be searched for imports" (choices: List<u8>) {
  pieces = [
    "import ", "from ", "as ", "a", "views ", ".", ",", "*", "/", "'", "(", "\n", "import_module(",
  ]
  text = choices.map(choice => pieces[choice % pieces.size]).join("")
  expect early_reads_beside(text).is_empty()
}
