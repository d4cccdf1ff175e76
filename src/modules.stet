// Holds the folder's files as they're patched so far. It finds the modules that a value in one of
// them may be, and those whose names some file looks up by data, as `getattr(shop, name)` does.
// Which module an import means is for paths.stet to say.
import ./heirs { Heirs }
import ./imports
import ./lookups { Pattern }
import ./names { Names }
import ./outline
import ./paths { Paths }
import ./project { File, Project }
import ./sieve
import ./tree { Id, Tree }
import ./walk { Walk }
import ./words

pub data ParsedFile { tree: Tree, names: Names }

// Parsing is slow, so a file is only parsed once a question needs it.
pub type Modules {
  pub readonly project: Frozen<Project>,
  pub readonly paths: Paths,
  patched: Map<Size, File> = Map(),
  parsed_files: Map<Size, Frozen<ParsedFile>?> = Map(),
}

pub fn Modules.new(take project: Frozen<Project>) -> Modules {
  Modules { paths: Paths(project), project }
}

pub type Change =
  | unchanged
  | text
  | search_path  // Any file's imports may now mean something else.

pub fn Modules.update(edit self, at: Size, text: Str) -> Change {
  if @file(at).contents == text.bytes { return :unchanged }

  @patched[at] = File { name: @project.files[at].name, contents: copy text.bytes }
  @parsed_files.swap_remove(at)
  if @paths.update(at, text) { :search_path } else { :text }
}

pub fn Modules.file(self, at: Size) -> read File { @patched.get(at) else @project.files[at] }

// Returns the names that may be looked up in each file. That's only complete for those `wanted`.
pub fn Modules.looked_into(edit self, wanted: [Size]) -> Map<Size, Set<Pattern>> {
  var found = Map<Size, Set<Pattern>>()
  names = Heirs(@project, wanted.flat_map(at => @names_of(at)), :same).names
  naming = Set.of(names.keys().flat_map(name => @project.files_naming(name.utf8_lossy())))
  for at in copy @project.files_with_lookups {
    if naming.has(at) and sieve.may_look_into(@project.files[at].contents, names) {
      for (module, pattern) in @lookups_by(at) { found.get_or_insert(module, Set()).add(pattern) }
    }
  }

  // Trees are large, and few of these files are asked about again.
  @parsed_files.clear()
  found
}

// Returns the names of a file's module and of its packages.
fn Modules.names_of(self, at: Size) -> List<Text> {
  path = paths.dotted_path(@project.files[at])
  if not path.is_empty() { return path.split('.').map(part => "{part}") }

  // The folder's own name isn't known, so it may be any that's imported and that no file has.
  var names = Set<Text>()
  for file in @project.files {
    outline.each_statement(file.contents, statement => {
      if statement.at(0) == "import" {
        names.extend(
          statement.tokens.filter(token => token.is_word()).map(token => token.text.utf8_lossy())
        )
      }
    })
  }

  names.keys().filter(name => not @paths.has_ending(name) and name is not "import" | "as")
}

// Returns each module that a file looks into.
fn Modules.lookups_by(edit self, at: Size) -> List<(Size, Pattern)> {
  parsed = @parsed(at) else {
    // There's no telling which of the modules that it names it looks into.
    return @named_by(at).map(module => (module, Pattern {}))
  }

  lookups.all_in(parsed.tree).flat_map(((object, pattern)) => {
    @behind(at, parsed, object).map(module => (module, pattern))
  })
}

pub fn Modules.named_by(self, at: Size) -> List<Size> {
  found = Set.of(words.all_in(@project.files[at].contents)).map(word => word.utf8_lossy())
  found.filter(word => @paths.has_ending(word)).flat_map(word => @paths.guesses(word, at))
}

// Returns none for a file that isn't valid Python.
pub fn Modules.parsed(edit self, at: Size) -> Frozen<ParsedFile>? {
  if not @parsed_files.has(at) {
    @parsed_files[at] =
      @file(at).parse().map(tree => Frozen.of(ParsedFile { names: Names(tree), tree }))
  }

  @parsed_files[at]
}

// Returns the modules that a value in this file may be.
pub fn Modules.behind(edit self, file: Size, parsed: ParsedFile, value: Id) -> Set<Size> {
  @meant_by(file, imports.behind(parsed.tree, parsed.names, value).keys())
}

pub fn Modules.meant_by(edit self, file: Size, dotted_paths: [Text]) -> Set<Size> {
  var leads = Walk(Set.of(dotted_paths.map(path => (file, path)))), found = Set<Size>()
  while leads.next() is some((importer, imported)) {
    path = @paths.spelled_out(imported, importer)
    found.extend(@paths.guesses(path, importer))

    // The last part may be another module's variable, which holds a module under a name of its own.
    (start, end) = path.cut_last('.')
    (package, name) = if end is some(last) { (start, last) } else { ("", start) }
    for holder in @paths.guesses(package, importer) {
      held = @parsed(holder) else continue
      leads.extend(
        imports.behind_top_level(held.tree, held.names, name).map(next => (holder, next))
      )
    }
  }

  found
}
