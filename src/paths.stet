// Works out which of the folder's modules an import means, from the files' names alone. A module
// goes by its path, such as "shop/names". That of the folder itself is empty.
//
// There are two answers, which have to differ:
// - `targets` is for an import statement. It looks where Python would, and says if the import may
//   mean a library or a module that's missing, so a caller can tell when it's certain. Ask it
//   before following or removing a name, or to learn what a file loads.
// - `guesses` is for the dotted path behind a value, such as the `shop.pay` of
//   `getattr(shop.pay, name)`, where it isn't known how much of the path is a module. Any file
//   whose path ends that way will do. That's never certain, so only ask it for a reason to leave
//   code alone.
part paths/guessing

import ./imports
import ./lookups { Pattern }
import ./project { File, Project }

pub fn is_package_file(file: File) -> Bool { last_part(file.name) == "__init__.py" }

pub fn module_of(file: File) -> Str {
  if is_package_file(file) { parent(file.name) } else { file.name.trim_suffix(".py") }
}

// The last part of the module's path, which an import of it has to spell.
pub fn module_name(file: File) -> Str { last_part(module_of(file)) }

// `import module`, or `from module import name`. A relative one's module starts with its dots.
pub data Import { module: Text, name: Text? = none }

// A module, and the one that the first part of its dotted name means.
pub data Target { first: Text, module: Text }

pub data Targets { in_folder: List<Target>, may_be_library: Bool = false }

pub type Paths {
  project: Frozen<Project>,
  path_editors: Set<Size>,               // the files that may change where Python looks
  files: Map<Text, List<Size>> = Map(),  // A folder without an __init__.py has none.
  roots: Map<Text, Set<Text>> = Map(),   // the folders that have a module of each name
  by_ending: Map<Text, List<Size>>,
}

pub fn Paths.new(take project: Frozen<Project>) -> Paths {
  editors = project.files_naming("sys").filter(at => may_edit_path(project.files[at].contents))
  var paths = Paths { by_ending: by_ending(project.files), project, path_editors: Set.of(editors) }
  for at in 0..paths.project.files.size {
    var path = paths.of_file(at)
    paths.files.get_or_insert(path, []).push(at)
    while not path.is_empty() {
      paths.roots.get_or_insert(last_part(path), Set()).add(parent(path))
      path = parent(path)
      _ = paths.files.get_or_insert(path, [])
    }
  }

  paths
}

fn may_edit_path(text: [u8]) -> Bool { text.contains("sys.path") }

// Returns whether an import may now mean something else.
pub fn Paths.update(edit self, file: Size, patched: Str) -> Bool {
  not may_edit_path(patched) and @path_editors.swap_remove(file)
}

fn Paths.is_search_path_edited(self) -> Bool { not @path_editors.is_empty() }

pub fn Paths.of_file(self, file: Size) -> Text { module_of(@project.files[file]) }

pub fn Paths.is_package_file(self, file: Size) -> Bool { is_package_file(@project.files[file]) }

pub fn Paths.has(self, module: Str) -> Bool { @files.has(module) }

pub fn Paths.files_of(self, module: Str) -> List<Size> { @files.get(module) else [] }

fn Paths.has_file(self, module: Str) -> Bool { not @files_of(module).is_empty() }

fn Paths.is_package(self, module: Str) -> Bool {
  @files_of(module).any(file => @is_package_file(file))
}

// Says whether a dotted name that fits the pattern may mean this module.
pub fn Paths.may_be_called(self, module: Str, pattern: Pattern) -> Bool {
  wanted = Pattern {
    start: pattern.start.trim_start_chars("."),
    end: pattern.end.trim_start_chars("."),
  }

  parts = joined(@project.folder_name else wanted.start.cut('.').0, module)
    .split('/')
    .map(part => "{part}")
  any first in 0..parts.size { wanted.fits(parts[first..].join(".")) }
}

// Says whether an absolute import may spell a module this way, given the file that has the
// spelling. A word such as "views" is too common to be taken for shop.views, unless shop may be on
// the path.
pub fn Paths.is_spelled(self, module: Str, dotted: Str, file: Size) -> Bool {
  path = dotted.replace(".", "/")
  if not "/{module}".ends_with("/{path}") {
    return @absolute(path, none, file).in_folder.any(target => target.module == module)
  }

  path.has('/')
    or @is_likely_root(parent(module))
    or is_within(@project.files[file].name, parent(module)) and @may_be_script(file)
    or @is_search_path_edited()
}

fn Paths.may_be_script(self, file: Size) -> Bool {
  last_part(@of_file(file)) == "__main__" or @project.files_naming("__main__").has(file)
}

pub fn Paths.targets(self, wanted: Import, importer: Size) -> Targets {
  rest = wanted.module.trim_start_chars(".")
  path = rest.replace(".", "/")
  if rest.size == wanted.module.size { return @absolute(path, wanted.name, importer) }

  var base = copy @project.files[importer].name
  for _ in rest.size..wanted.module.size {
    if base.is_empty() {
      // It leads out of the folder, and may lead back in.
      outside = Target { first: "..", module: ".." }
      return Targets { in_folder: @below_own_name(path, wanted.name) + [outside] }
    }

    base = parent(base)
  }

  Targets { in_folder: [Target { first: base, module: joined(base, path) }] }
}

// Returns the files that an import may load, apart from the importer's own packages.
pub fn Paths.loads(self, wanted: Import, importer: Size) -> List<Size> {
  own = @packages_of(importer)
  all = @targets(wanted, importer).in_folder.flat_map(target => {
    @files_between(target.first, joined(target.module, wanted.name else ""))
  })

  all.filter(file => not own.has(file))
}

pub fn Paths.packages_of(self, file: Size) -> List<Size> {
  @files_between("", parent(@project.files[file].name)).filter(above => @is_package_file(above))
}

fn Paths.files_between(self, first: Str, last: Str) -> List<Size> {
  if last == first {
    @files_of(last)
  } else {
    @files_between(first, parent(last)) + @files_of(last)
  }
}

// Says whether an import is of one of the program's own modules, which the folder doesn't have.
pub fn Paths.is_missing(self, wanted: Import, importer: Size) -> Bool {
  targets = @targets(wanted, importer)
  not targets.may_be_library and targets.in_folder.any(target => not @has(target.module))
}

fn Paths.absolute(self, path: Str, name: Text?, importer: Size) -> Targets {
  first = path.cut('/').0
  all = (@roots.get(first)?.keys() else []).map(root => {
    Target { first: joined(root, first), module: joined(root, path) }
  })

  found = all.filter(target => @finds_file(target.module, name))
  own = @below_own_name(path, name)
  if not own.is_empty()
      and (found.is_empty() or @project.folder_name == "{first}" and @is_package("")) {
    return Targets { in_folder: own + found, may_be_library: @project.folder_name != "{first}" }
  }

  if not found.is_empty() { return @choose(found, importer) }

  // It may be a bare folder, or a package's module that isn't written in Python.
  @choose(all.filter(target => @has(target.module) or @has_file(target.first)), importer)
}

fn Paths.finds_file(self, module: Str, name: Text?) -> Bool {
  @has_file(module) or name is some(submodule) and @has_file(joined(module, submodule))
}

// Any folder may be on Python's path, but those that have the importer come first. A package is
// only on it when one of its files is started as a script.
fn Paths.choose(self, take all: List<Target>, importer: Size) -> Targets {
  near = all.filter(target => is_within(@project.files[importer].name, parent(target.first)))
  if near.any(target => @is_likely_root(parent(target.first))) {
    return Targets { in_folder: if @is_search_path_edited() { all } else { near } }
  }

  is_installed = all.any(target => {
    root = parent(target.first)
    @is_likely_root(root) and (last_part(root) == "src" or @is_package(target.first))
  })

  Targets { in_folder: all, may_be_library: not is_installed }
}

fn Paths.is_likely_root(self, folder: Str) -> Bool { folder.is_empty() or not @is_package(folder) }

// The folder may itself be a package, whose name is a part of the path. A copy of a package may
// have any name.
fn Paths.below_own_name(self, path: Str, name: Text?) -> List<Target> {
  may_have_any_name = @project.folder_name is none or @is_package("")
  parts = path.split('/').list()
  for at, part in parts {
    module = parts[at + 1..].join("/")
    may_be_named = may_have_any_name and (at == 0 or not module.is_empty())
    if @project.folder_name == "{part}" and @has(module)
        or may_be_named and @finds_file(module, name) {
      return [Target { first: "", module }]
    }
  }

  []
}

pub fn joined(folder: Str, rest: Str) -> Text {
  if folder.is_empty() or rest.is_empty() { "{folder}{rest}" } else { "{folder}/{rest}" }
}

pub fn parent(path: Str) -> Str { path[..path.find_last('/') else 0] }

pub fn last_part(path: Str) -> Str { path.cut_last('/').1 else path }

// A folder is within itself.
pub fn is_within(path: Str, folder: Str) -> Bool {
  folder.is_empty() or path.strip_prefix(folder) is some(rest) and rest.get(0) is none | some('/')
}
