// Finds the folder's names that a library may read, as a framework reads its settings. They count
// as used, and aren't shielded.
part of folder

// Returns the references that may read this name through a library, as `settings.TIMEOUT` does.
pub fn Folder.library_reads(edit self, name: Name) -> List<Use> {
  if not @may_be_setting(name) { return [] }
  @project.files_naming(name.local.name).flat_map(file => @library_reads_in(file, name.local.name))
}

fn Folder.library_reads_in(edit self, file: Size, word: Str) -> List<Use> {
  @uses_of_word(file, word).filter(use => @trace(use).library_attributes.has(word))
}

// An import only makes a variable of its own if it gives it a new name.
fn Folder.may_be_setting(edit self, name: Name) -> Bool {
  word = name.local.name
  if name.local.scope is not none or not checks.is_constant_name(word) { return false }

  definition = @definition(name) else return false
  definition.sort != :imported or definition.values.any(value => {
    value is :same_as(at) and @reference(Use { file: name.file, at }).names().last() != word
  })
}

// Returns a file's private variables that it may itself read through a library.
pub fn Folder.private_settings(edit self, file: Size) -> List<Text> {
  summary = @summary(file) else return []
  found = summary.definitions.keys().filter(local => {
    privacy.is_private_name(local.name)
      and @may_be_setting(Name { file, local })
      and not @library_reads_in(file, local.name).is_empty()
  })

  found.map(local => local.name)
}
