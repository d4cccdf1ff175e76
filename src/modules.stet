// Finds the modules of the folder that a value may be, and those whose names some file looks up by
// data, as `getattr(shop, name)` does.
import ./heirs { Heirs }
import ./imports
import ./lookups { Pattern }
import ./names { Names }
import ./outline
import ./project { File, Project }
import ./sieve
import ./tree { Id, Tree }
import ./words

// Returns the names that may be looked up in each file. That's only complete for those `wanted`.
pub fn looked_into(project: Frozen<Project>, wanted: [Size]) -> Map<Size, Set<Pattern>> {
  var modules = Modules(project), found = Map<Size, Set<Pattern>>()
  names = Heirs(project, wanted.flat_map(at => modules.names_of(at)), :same).names
  naming = Set.of(names.keys().flat_map(name => project.files_naming(name.utf8_lossy())))
  for at in project.files_with_lookups {
    if naming.has(at) and sieve.may_look_into(project.files[at].contents, names) {
      for (module, pattern) in modules.lookups_by(at) {
        found.get_or_insert(module, Set()).add(pattern)
      }
    }
  }

  found
}

pub data Source { tree: Tree, names: Names }

// Parsing is slow, so a file is only parsed once a question needs it.
pub type Modules {
  pub readonly project: Frozen<Project>,
  by_path: Map<Text, List<Size>>,
  patched: Map<Size, File> = Map(),
  sources: Map<Size, Frozen<Source>?> = Map(),
}

pub fn Modules.new(take project: Frozen<Project>) -> Modules {
  Modules { by_path: by_path(project.files), project }
}

// Returns whether the text is new.
pub fn Modules.update(edit self, at: Size, text: Str) -> Bool {
  if @file(at).contents == text.bytes { return false }

  @patched[at] = File { name: @project.files[at].name, contents: copy text.bytes }
  @sources.swap_remove(at)
  true
}

pub fn Modules.file(self, at: Size) -> read File { @patched.get(at) else @project.files[at] }

// Returns the names of a file's module and of its packages.
fn Modules.names_of(self, at: Size) -> List<Text> {
  path = dotted_path(@project.files[at])
  if not path.is_empty() { return path.split('.').map(part => "{part}") }

  // The folder's own name isn't known, so it may be any that's imported and that no file has.
  var names = Set<Text>()
  for file in @project.files {
    outline.each_statement(file.contents, statement => {
      if statement.at(0) == "import" {
        names.extend(
          statement.tokens.filter(token => token.is_word()).map(token => token.text.utf8_lossy())
        )
      }
    })
  }

  names.keys().filter(name => not @by_path.has(name) and name is not "import" | "as")
}

// Returns each module that a file looks into.
fn Modules.lookups_by(edit self, at: Size) -> List<(Size, Pattern)> {
  source = @source(at) else {
    // There's no telling which of the modules that it names it looks into.
    return @named_by(at).map(module => (module, Pattern {}))
  }

  lookups.all_in(source.tree).flat_map(((object, pattern)) => {
    @behind(at, source, object).map(module => (module, pattern))
  })
}

pub fn Modules.named_by(self, at: Size) -> List<Size> {
  found = Set.of(words.all_in(@project.files[at].contents)).map(word => word.utf8_lossy())
  found.filter(word => @by_path.has(word)).flat_map(word => @modules_at(word, at))
}

// Returns none for a file that isn't valid Python.
pub fn Modules.source(edit self, at: Size) -> Frozen<Source>? {
  if not @sources.has(at) {
    @sources[at] = @file(at).parse().map(tree => Frozen.of(Source { names: Names(tree), tree }))
  }

  @sources[at]
}

// Returns the modules that a value in this file may be.
pub fn Modules.behind(edit self, file: Size, source: Source, value: Id) -> Set<Size> {
  @meant_by(file, imports.behind(source.tree, source.names, value).keys())
}

pub fn Modules.meant_by(edit self, file: Size, paths: [Text]) -> Set<Size> {
  var leads = Set.of(paths.map(path => (file, path))), found = Set<Size>(), at = 0
  while at < leads.size {
    (importer, imported) = copy leads.key_at(at)
    path = absolute(imported, @project.files[importer])
    found.extend(@modules_at(path, importer))

    // The last part may be another module's variable, which holds a module under a name of its own.
    (start, end) = path.cut_last('.')
    (package, name) = if end is some(last) { (start, last) } else { ("", start) }
    for holder in @modules_at(package, importer) {
      held = @source(holder) else continue
      leads.extend(
        imports.behind_top_level(held.tree, held.names, name).map(next => (holder, next))
      )
    }

    at += 1
  }

  found
}

// Returns the files that a path may mean. Any folder may be on Python's path, but those that have
// the importer in them come first.
fn Modules.modules_at(self, path: Str, importer: Size) -> List<Size> {
  if @by_path.get(path) is some(all) {
    home = @project.files[importer].name.replace("/", ".")
    near = all.filter(at => home.starts_with(dotted_path(@project.files[at]).trim_suffix(path)))
    return if near.is_empty() { all } else { near }
  }

  // The folder may itself be a package, whose name starts the path.
  parts = path.split('.').list()
  for first in 1..max(parts.size, 2) {
    rest = parts[first..].join(".")
    whole = (@by_path.get(rest) else []).filter(at => dotted_path(@project.files[at]) == rest)
    if not whole.is_empty() { return whole }
  }

  []
}

// Indexes each file by every end of its dotted path.
fn by_path(files: [File]) -> Map<Text, List<Size>> {
  var index = Map<Text, List<Size>>()
  for at, file in files {
    path = dotted_path(file)
    parts = path.split('.').list()
    for first in 0..parts.size { index.get_or_insert(parts[first..].join("."), []).push(at) }
  }

  index
}

// That of the folder's own __init__.py is empty.
fn dotted_path(file: File) -> Text {
  if file.name == "__init__.py" { return "" }
  file.name.trim_suffix("/__init__.py").trim_suffix(".py").replace("/", ".")
}

// Spells out the dots that start a relative import.
fn absolute(path: Str, importer: File) -> Text {
  rest = path.trim_start_chars(".")
  dots = path.size - rest.size
  if dots == 0 { return path }

  // It may lead out of the folder, if that's only a part of a package.
  parts = importer.name.split('/').list()
  imports.joined(parts[..max(parts.size - dots, 0)].join("."), rest)
}
