// Finds the folder's names that a library may read, as a framework reads its settings. They count
// as used, and aren't shielded unless a mock may set them.
part of folder

import ../constants

// Returns the references that may read this name through a library, as `settings.TIMEOUT` does.
pub fn Folder.library_reads(edit self, name: Name) -> List<Use> {
  if not @may_be_setting(name) { return [] }
  @project.files_naming(name.local.name).flat_map(file => @library_reads_in(file, name.local.name))
}

fn Folder.library_reads_in(edit self, file: Size, word: Str) -> List<Use> {
  @uses_of_word(file, word).filter(use => @trace(use).library_attributes.has(word))
}

// An import only makes a variable of its own if it gives it a new name.
fn Folder.may_be_setting(edit self, name: Name) -> Bool {
  word = name.local.name
  if name.local.scope is not none or not constants.is_constant_name(word) { return false }

  definition = @definition(name) else return false
  definition.sort != :imported or definition.values.any(value => {
    value is :same_as(at) and @reference(Use { file: name.file, at }).names().last() != word
  })
}

// Returns a file's private variables that it may itself read through a library. The rules for one
// file have to be told, or they would remove those by themselves.
pub fn Folder.private_settings(edit self, file: Size) -> List<Text> {
  summary = @summary(file) else return []
  found = summary.definitions.keys().filter(local => {
    privacy.is_private_name(local.name)
      and @may_be_setting(Name { file, local })
      and not @library_reads_in(file, local.name).is_empty()
  })

  found.map(local => local.name)
}

// A string that names a module.
type Naming { file: Size, holders: Holders }

// Returns the holders of each string that keeps this name. For a private one, the string's file has
// to have it as an attribute, as in `importorskip("shop")._old`.
pub fn Folder.namings(edit self, name: Name) -> List<Holders> {
  word = name.local.name
  found = if word.starts_with("_") {
    @namings_where(name, hints => hints.attributes.has(word))
  } else {
    @all_namings(name)
  }

  Set.of(found.map(naming => naming.holders)).into_list()
}

// Says whether a file may set this name through a string, as `patch.multiple("shop", pay=a)` does.
fn Folder.is_set_by_naming(edit self, name: Name) -> Bool {
  word = name.local.name
  not @namings_where(name, hints => hints.keywords.has(word) or hints.attributes_set.has(word))
    .is_empty()
}

fn Folder.namings_where(edit self, name: Name, counts: fn(Hints) -> Bool) -> List<Naming> {
  files = Set.of(
    @files_naming(name).filter(file => @summary(file) is some(found) and counts(found.hints))
  )
  if files.is_empty() { [] } else { @all_namings(name).filter(naming => files.has(naming.file)) }
}

// Returns the strings that name a module with this name.
fn Folder.all_namings(edit self, name: Name) -> List<Naming> {
  if name.local.scope is not none { return [] }

  @audience(:module(@paths.of_file(name.file))).owners.found.keys().flat_map(owner => {
    :module(path) = owner else panic("only a module gets another's names")
    found = @namings_of_module(path)
    if found.is_empty() or @may_have(path, name) { found } else { [] }
  })
}

// A `*` may leave the name out.
fn Folder.may_have(edit self, path: Str, name: Name) -> Bool {
  var search = Search {}
  _ = @in_module(edit search, path, name.local.name)
  search.trace.steps.has(name) or search.trace.missing.has(name.local.name)
}

fn Folder.namings_of_module(edit self, path: Str) -> List<Naming> {
  if not @view.namings.has(path) {
    // The patch may have written the name, as a switch's final value.
    last_part = @own_name(:module(path))
    var found = Set<Naming>()
    for file in Set.of(@project.files_naming(last_part) + @view.patched.keys()) {
      for string in @dotted_names(file, last_part) {
        if @paths.is_spelled(path, string.text, file) {
          found.add(Naming { file, holders: @true_holders(file, string.holders) })
        }
      }
    }

    @view.namings[path] = found.into_list()
  }

  @view.namings[path]
}

const quotes = ascii_set("'\"")

// In a file that can't be parsed, whatever is between two quotes may be a string.
fn Folder.dotted_names(edit self, file: Size, last_part: Str) -> List<DottedName> {
  if @summary(file) is some(found) { return found.hints.dotted_names.get(last_part) else [] }

  text = @project.files[file].contents.utf8_lossy()
  strings = text.split_in(quotes).filter(piece => words.end_of_dotted_name(piece) == last_part)
  strings.map(string => DottedName { text: string, holders: [] })
}
