// All the Python files in the folder, and which of them have each word.
import ./byte_order
import ./lookups
import ./mixins { Mixins }
import ./paths
import ./tree { Tree }
import ./words

// The name is the file's path below the folder.
pub data File { name: Text, contents: List<u8> }

// Parses a file just to see what it defines, so its encoding needn't be UTF-8. Returns none if it
// isn't valid Python.
pub fn File.parse(self) -> Tree? {
  // Python only takes a file's encoding from its first two lines.
  Tree.parse("\n\n{byte_order.without_mark(@contents).utf8_lossy()}\n") catch _ { return none }
}

pub type Project {
  pub readonly files: List<File>,
  pub readonly folder_name: Text?,  // if the command line gives it
  files_by_word: Map<List<u8>, List<Size>>,
  files_by_stem: Map<List<u8>, Set<Size>>,
  pub readonly files_with_lookups: List<Size>,
  pub readonly mixins: Set<List<u8>>,
}

pub fn Project.new(take files: List<File>, take folder_name: Text? = none) -> Project {
  var files_by_word = Map<List<u8>, List<Size>>(), found = Mixins()
  for at, file in files {
    found.add_file(file.contents)
    words.each_in(byte_order.without_mark(file.contents), word => {
      edit holders = files_by_word.get_or_insert(word, [])
      if holders.last() != at { holders.push(at) }
    })
  }

  var files_by_stem = Map<List<u8>, Set<Size>>()
  files_with_lookups =
    Set.of(lookups.tools.flat_map(tool => files_by_word.get(tool) else [])).keys()
  for at in files_with_lookups {
    lookups.each_stem(files[at].contents, stem => {
      files_by_stem.get_or_insert(stem, Set()).add(at)
    })
  }

  Project {
    files,
    folder_name,
    files_by_word,
    files_by_stem,
    files_with_lookups,
    mixins: found.names(),
  }
}

// Returns their positions in `files`, in order.
pub fn Project.files_naming(self, name: Str) -> List<Size> {
  word = words.first(name) else return []
  holders = @files_by_word.get(word) else return []
  if word.size == name.size { return holders }
  holders.filter(at => words.mentions(@files[at].contents, name))
}

// Says whether another file may import anything from this one.
pub fn Project.may_be_imported(self, home: Size) -> Bool {
  file = @files[home]
  paths.is_package_file(file) or @files_naming(paths.module_name(file)).any(at => at != home)
}

// Says whether another file may use this file's top-level name. One that has the same word doesn't,
// unless it also names the module, or has the word after a dot or a quote.
pub fn Project.is_imported(self, name: Str, home: Size) -> Bool {
  file = @files[home]
  @files_naming(name).any(at => {
    contents = @files[at].contents
    at != home
      and (paths.is_package_file(file)
        or words.mentions(contents, paths.module_name(file))
        or [".", "'", "\""].any(mark => contents.contains("{mark}{name}")))
  })
}

// Says whether any file may compute this name and look it up. An underscore alone starts every
// private name, so that only counts in the name's own file, or one that names its module.
pub fn Project.may_compute(self, name: Str, home: Size) -> Bool {
  file = @files[home]
  for size in 1..name.size {
    stem = name.bytes[..size]
    holders = @files_by_stem.get(stem) else continue
    if not lookups.is_bare(stem) or holders.has(home) or paths.is_package_file(file) { return true }
    if @files_naming(paths.module_name(file)).any(at => holders.has(at)) { return true }
  }

  false
}
