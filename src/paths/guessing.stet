// Guesses the files that a dotted path may mean, by how their own paths end.
part of paths

// Any folder may be on Python's path, but those that have the importer in them come first. The path
// mustn't be a relative one.
pub fn Paths.guesses(self, dotted: Str, importer: Size) -> List<Size> {
  if @by_ending.get(dotted) is some(all) {
    home = @project.files[importer].name.replace("/", ".")
    near = all.filter(at => home.starts_with(dotted_path(@project.files[at]).trim_suffix(dotted)))
    return if near.is_empty() { all } else { near }
  }

  // The folder may itself be a package, whose name starts the path.
  parts = dotted.split('.').list()
  for first in 1..max(parts.size, 2) {
    rest = parts[first..].join(".")
    whole = (@by_ending.get(rest) else []).filter(at => dotted_path(@project.files[at]) == rest)
    if not whole.is_empty() { return whole }
  }

  []
}

// Says whether any file's dotted path ends with these parts.
pub fn Paths.has_ending(self, dotted: Str) -> Bool { @by_ending.has(dotted) }

// Replaces the dots that start a relative path with the importer's packages.
pub fn Paths.spelled_out(self, dotted: Str, importer: Size) -> Text {
  rest = dotted.trim_start_chars(".")
  dots = dotted.size - rest.size
  if dots == 0 { return dotted }

  // It may lead out of the folder, if that's only a part of a package.
  parts = @project.files[importer].name.split('/').list()
  imports.joined(parts[..max(parts.size - dots, 0)].join("."), rest)
}

// A package whose folder is called web.py is guessed to be `web`, as a file of that name is.
pub fn dotted_path(file: File) -> Text {
  path = module_of(file)
  (if is_package_file(file) { path.trim_suffix(".py") } else { path }).replace("/", ".")
}

fn by_ending(files: [File]) -> Map<Text, List<Size>> {
  var index = Map<Text, List<Size>>()
  for at, file in files {
    path = dotted_path(file)
    parts = path.split('.').list()
    for first in 0..parts.size { index.get_or_insert(parts[first..].join("."), []).push(at) }
  }

  index
}
