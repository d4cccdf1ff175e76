// Finds the reads that a program may count on failing. In a cycle of imports, a module may read a
// name from another that hasn't set it yet, and some file may catch the error and carry on. Parsing
// is slow, so the cycles are found from the files' outlines.
import ./effects
import ./modules { Change, Modules }
import ./names { Names }
import ./outline { Statement }
import ./paths { Import, Paths }
import ./tree { Id, Tree, root }
import ./walk

pub type Cycles {
  loads: Map<Size, Frozen<Loads>> = Map(),
  caught: Map<Size, Set<Size>> = Map(),  // the files whose errors each one catches as it loads them
  early: Map<Size, Set<Text>> = Map(),
}

// The files that one file imports.
type Loads {
  at_once: Set<Size> = Set(),  // while it may itself be loading
  in_functions: Set<Size> = Set(),
  guarded: Set<Size> = Set(),  // where their errors may be caught
}

pub fn Cycles.new() -> Cycles { Cycles {} }

// Drops the answers that a change to this file may have made wrong.
pub fn Cycles.forget(edit self, file: Size, change: Change) {
  if change == :search_path {
    @loads.clear()
    @caught.clear()
  }

  @loads.swap_remove(file)
  @caught.swap_remove(file)

  // A patch never adds an import, a catch or a read.
  @early.retain((_, attributes) => attributes.is_empty())
}

// Returns the attributes that this file may read too early, as it loads.
pub fn Cycles.early_reads(edit self, edit modules: Modules, reader: Size) -> Set<Text> {
  if not @early.has(reader) { @early[reader] = @find_early_reads(edit modules, reader) }
  @early[reader]
}

fn Cycles.find_early_reads(edit self, edit modules: Modules, reader: Size) -> Set<Text> {
  var cycle = @loaders_of(modules, reader, [reader] + modules.paths.packages_of(reader))
  cycle.swap_remove(reader)
  if cycle.is_empty() { return Set() }

  parsed = modules.parsed(reader) else return Set()
  var found = Set<Text>()
  for (name, object, whole) in reads_at_load(parsed.tree, parsed.names) {
    // A package only gets a submodule as an attribute once that has finished loading.
    if [object, whole].any(id => modules.behind(reader, parsed, id).has_any(cycle)) {
      found.add(name)
    }
  }

  if found.is_empty() or @is_caught(edit modules, reader) { found } else { Set() }
}

fn reads_at_load(tree: Tree, names: Names) -> List<(Text, Id, Id)> {
  effects.reads_at_load(tree, names).map(id => (id.text, tree.child(id, :operand), id))
}

// Says whether any file catches the errors of loading this one, even through others.
fn Cycles.is_caught(edit self, edit modules: Modules, reader: Size) -> Bool {
  catchers = effects.catching_words.flat_map(word => modules.project.files_naming(word))
  guarded = catchers.flat_map(file => @loads_of(modules, file).guarded.keys())
  loaders = @loaders_of(modules, reader, guarded)
  catchers.any(file => {
    @loads_of(modules, file).guarded.has_any(loaders)
      and @caught_by(edit modules, file).has_any(loaders)
  })
}

// Returns the reader, and the files that lead to it, of all those that these load.
fn Cycles.loaders_of(edit self, modules: Modules, reader: Size, starts: [Size]) -> Set<Size> {
  var importers = Map<Size, List<Size>>()
  _ = walk.reached(Set.of(starts), file => {
    next = @loads_of(modules, file).at_once.keys()
    for loaded in next { importers.get_or_insert(loaded, []).push(file) }
    next
  })

  walk.reached(Set.of([reader]), file => importers.get(file) else [])
}

fn Cycles.loads_of(edit self, modules: Modules, file: Size) -> Frozen<Loads> {
  if not @loads.has(file) {
    @loads[file] = Frozen.of(loads_in(modules.paths, modules.file(file).contents, file))
  }

  @loads[file]
}

// A function's import may run at once if it's guarded, or if the file calls one of its own
// definitions as it loads.
fn loads_in(paths: Paths, text: [u8], file: Size) -> Loads {
  var loads = Loads {}, defined = Set<List<u8>>()
  outline.each_statement(text, statement => {
    loaded = imports_in(statement).flat_map(wanted => paths.loads(wanted, file))
    if statement.is_guarded { loads.guarded.extend(loaded) }
    if statement.enclosure is :function { return loads.in_functions.extend(loaded) }

    loads.at_once.extend(loaded)
    if statement.at(0) is "def" | "class" {
      if statement.enclosure is :file { defined.add(statement.at(1)) }
    } else if calls_any(statement, defined) {
      loads.at_once.add_all(loads.in_functions)
      if statement.is_guarded { loads.guarded.add_all(loads.in_functions) }
    }
  })

  loads.at_once.add_all(loads.guarded)
  loads
}

fn calls_any(statement: Statement, functions: Set<List<u8>>) -> Bool {
  any at in 0..statement.tokens.size {
    (statement.at(at + 1) == "(" or statement.at(at - 1) == "@") and functions.has(statement.at(at))
  }
}

fn imports_in(statement: Statement) -> List<Import> {
  tokens = statement.tokens
  var found = List<Import>()
  keyword = tokens.find_where(token => token.text == "import") else {
    for at, token in tokens {
      if token.is_string() and statement.at(at - 2) is "import_module" | "__import__" {
        found.push(Import { module: token.contents().utf8_lossy() })
      }
    }

    return found
  }

  for item in tokens[keyword + 1..].split_where(token => token.text == ",") {
    name = spelled(item[..item.find_where(token => token.text == "as") else item.size])
    found.push(
      if keyword == 0 {
        Import { module: name }
      } else {
        Import { module: spelled(tokens[1..keyword]), name }
      }
    )
  }

  found
}

fn spelled(tokens: [outline.Token]) -> Text {
  tokens
    .filter(token => token.is_word() or token.text == ".")
    .map(token => token.text.utf8_lossy())
    .join("")
}

// Each guard counts in a file that can't be parsed.
fn Cycles.caught_by(edit self, edit modules: Modules, file: Size) -> Set<Size> {
  loads = @loads_of(modules, file)
  parsed = modules.parsed(file) else return loads.guarded
  if not @caught.has(file) {
    var found = Set<Size>()
    for id: Id, node in parsed.tree.nodes {
      is_call = node.kind == :call
      if not is_call and not parsed.tree.is_import(id) { continue }
      if not effects.expects_missing_name(parsed.tree, id) { continue }

      found.add_all(loads_in(modules.paths, parsed.tree.slice(node.span), file).at_once)
      if is_call and parsed.names.runs_at_load(parsed.tree, id) {
        found.add_all(loads.in_functions)
      }
    }

    @caught[file] = found.intersection(loads.guarded)
  }

  @caught[file]
}
