// Finds the modules of the folder whose names some file looks up by data, as `getattr(shop, name)`
// does.
import ./heirs { Heirs }
import ./imports
import ./lookups { Pattern }
import ./names { Names }
import ./outline
import ./project { File, Project }
import ./sieve
import ./tree { Tree }
import ./words

// Returns the names that may be looked up in each file. That's only complete for those `wanted`.
pub fn looked_into(project: Project, wanted: [Size]) -> Map<Size, Set<Pattern>> {
  var search = Search { files: project.files, by_path: by_path(project.files) }
  modules = Heirs(project, wanted.flat_map(at => search.names_of(at)), :same).names
  naming = Set.of(modules.keys().flat_map(name => project.files_naming(name.utf8_lossy())))
  for at in project.files_with_lookups {
    if naming.has(at) and sieve.may_look_into(project.files[at].contents, modules) {
      search.add_file(at)
    }
  }

  search.found
}

type Source { tree: Tree, names: Names }

type Search {
  files: [File],
  by_path: Map<Text, List<Size>>,
  sources: Map<Size, Frozen<Source>?> = Map(),  // none for a file that isn't valid Python
  seen: Set<(Size, Text, Pattern)> = Set(),
  found: Map<Size, Set<Pattern>> = Map(),
}

// Returns the names of a file's module and of its packages.
fn Search.names_of(self, at: Size) -> List<Text> {
  path = dotted_path(@files[at])
  if not path.is_empty() { return path.split('.').map(part => "{part}") }

  // The folder's own name isn't known, so it may be any that's imported and that no file has.
  var names = Set<Text>()
  for file in @files {
    outline.each_statement(file.contents, statement => {
      if statement.at(0) == "import" {
        names.extend(
          statement.tokens.filter(token => token.is_word()).map(token => token.text.utf8_lossy())
        )
      }
    })
  }

  names.keys().filter(name => not @by_path.has(name) and name is not "import" | "as")
}

fn Search.add_file(edit self, at: Size) {
  source = @source(at) else {
    // There's no telling which of the modules that it names it looks into.
    for word in Set.of(words.all_in(@files[at].contents)) {
      if @by_path.has(word.utf8_lossy()) { @record(at, word.utf8_lossy(), Pattern {}) }
    }

    return
  }

  for (object, pattern) in lookups.all_in(source.tree) {
    for path in imports.behind(source.tree, source.names, object) { @follow(at, path, pattern) }
  }
}

fn Search.source(edit self, at: Size) -> Frozen<Source>? {
  if not @sources.has(at) {
    @sources[at] = @files[at].parse().map(tree => Frozen.of(Source { names: Names(tree), tree }))
  }

  @sources[at]
}

fn Search.follow(edit self, importer: Size, imported: Str, pattern: Pattern) {
  path = absolute(imported, @files[importer])
  if not @seen.add((importer, path, pattern)) { return }
  @record(importer, path, pattern)

  // The last part may be another module's variable, which holds a module under a name of its own.
  (start, end) = path.cut_last('.')
  (package, name) = if end is some(last) { (start, last) } else { ("", start) }
  for at in @modules_at(package, importer) {
    source = @source(at) else continue
    for next in imports.behind_top_level(source.tree, source.names, name) {
      @follow(at, next, pattern)
    }
  }
}

fn Search.record(edit self, importer: Size, path: Str, pattern: Pattern) {
  for at in @modules_at(path, importer) { @found.get_or_insert(at, Set()).add(pattern) }
}

// Returns the files that a path may mean. Any folder may be on Python's path, but those that have
// the importer in them come first.
fn Search.modules_at(self, path: Str, importer: Size) -> List<Size> {
  if @by_path.get(path) is some(all) {
    home = @files[importer].name.replace("/", ".")
    near = all.filter(at => home.starts_with(dotted_path(@files[at]).trim_suffix(path)))
    return if near.is_empty() { all } else { near }
  }

  // The folder may itself be a package, whose name starts the path.
  parts = path.split('.').list()
  for first in 1..max(parts.size, 2) {
    rest = parts[first..].join(".")
    whole = (@by_path.get(rest) else []).filter(at => dotted_path(@files[at]) == rest)
    if not whole.is_empty() { return whole }
  }

  []
}

// Indexes each file by every end of its dotted path.
fn by_path(files: [File]) -> Map<Text, List<Size>> {
  var index = Map<Text, List<Size>>()
  for at, file in files {
    path = dotted_path(file)
    parts = path.split('.').list()
    for first in 0..parts.size { index.get_or_insert(parts[first..].join("."), []).push(at) }
  }

  index
}

// That of the folder's own __init__.py is empty.
fn dotted_path(file: File) -> Text {
  if file.name == "__init__.py" { return "" }
  file.name.trim_suffix("/__init__.py").trim_suffix(".py").replace("/", ".")
}

// Spells out the dots that start a relative import.
fn absolute(path: Str, importer: File) -> Text {
  rest = path.trim_start_chars(".")
  dots = path.size - rest.size
  if dots == 0 { return path }

  // It may lead out of the folder, if that's only a part of a package.
  parts = importer.name.split('/').list()
  imports.joined(parts[..max(parts.size - dots, 0)].join("."), rest)
}
