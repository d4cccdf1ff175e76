// Says which names may be used or changed in ways that their references don't show. Those are
// neither followed nor removed.
part of folder

pub fn Folder.is_shielded(edit self, name: Name) -> Bool {
  if not @view.shields.has(name) {
    definition = @definition(name) else panic("a Name comes from a definition")

    // Many files import a name, so a sign of its use only counts for those that it may be about.
    is_widely_seen = definition.sort != :imported and @owner(name) is not none
    files = if is_widely_seen {
      @project.files_naming(name.local.name)
    } else {
      @files_naming(name)
    }

    unparsed = files.filter(file => @summary(file) is none)
    @in_the_way.extend(unparsed)
    @view.shields[name] = not unparsed.is_empty()
      or definition.is_shielded
      or @imports_differ(name.file, definition)
      or files.any(file => @quotes(file, name, is_widely_seen))
      or @is_set_from_outside(name)
      or @may_be_looked_up(name)
  }

  @view.shields[name]
}

// Importing the same thing twice doesn't set a name again.
fn Folder.imports_differ(edit self, file: Size, definition: Definition) -> Bool {
  if definition.values.size == 1 { return false }

  imports = definition.values.filter_map(value => if value is :same_as(at) {
    Use { file, at }
  } else {
    none
  })

  Set.of(imports.map(use => @trace(use).meanings)).size > 1
}

// Says whether another file may give a variable a new value, as a mock does.
pub fn Folder.may_be_replaced(edit self, name: Name) -> Bool {
  @is_set_from_outside(name) or @may_be_looked_up(name) or @files_naming(name).any(file => {
    file != name.file and @summary(file) is not none and @quotes(file, name, is_widely_seen: false)
  })
}

fn Folder.quotes(edit self, file: Size, name: Name, is_widely_seen: Bool) -> Bool {
  word = name.local.name
  found = @parsed(file)
  if not found.hints.quoted.has(word) { return false }

  owner = @owner(name) else return false
  is_widely_seen
    or file == name.file
    or found.hints.dotted.has(("", word))
    or @audience(owner).handles.any(handle => found.hints.dotted.has((handle, word)))
}

pub fn Folder.is_set_from_outside(edit self, name: Name) -> Bool {
  if @uses(name).any(use => @sets(use, name.local.name)) or @is_set_by_naming(name) { return true }

  // `cls.KEY = ...` may be in any subclass.
  @owner(name) is some(:defined(_)) and @project.files_naming(name.local.name).any(file => {
    @summary(file) is some(found) and found.hints.stray_sets.has(name.local.name)
  })
}

fn Folder.sets(edit self, use: Use, word: Str) -> Bool {
  reference = @reference(use)
  reference.usage is :set and reference.names().last() == "{word}"
}

fn Folder.may_be_looked_up(edit self, name: Name) -> Bool {
  owner = @owner(name) else return false
  word = name.local.name
  if @may_look_up(owner, word) { return true }

  // Most files may have a word such as `json`, and this saves parsing them.
  :module(path) = owner else return false
  if @definition(name)?.sort == :imported and not @is_loose(path) { return false }

  @project.files_naming(word).any(file => @reads_from_unknown(file, word)) and @is_loose(path)
}

fn Folder.may_look_up(edit self, owner: Meaning, word: Str) -> Bool {
  @audience(owner).looked_up.any(pattern => pattern.fits(word))
}

// Says whether a file reads this name from something that no trace leads to.
fn Folder.reads_from_unknown(edit self, file: Size, word: Str) -> Bool {
  @summary(file) is some(found) and found.hints.stray.has(word)
    or @uses_of_word(file, word).any(use => @trace(use).missing.has(word))
}

// A module is loose too if it may be looked up in its package, or in a module that imports it.
fn Folder.is_loose(edit self, path: Str) -> Bool {
  audience = @audience(:module(path))
  package = paths.parent(path)
  audience.is_loose
    or not path.is_empty()
      and (@may_look_up(:module(package), paths.last_part(path)) or @is_loose(package))
    or audience.holders.any(
      holder => @may_look_up(:module(@paths.of_file(holder.file)), holder.local.name)
    )
}

// Says whether some file may look for a module by data, where it only is once it's been imported.
pub fn Folder.may_be_taken_for_loaded(edit self, path: Str) -> Bool {
  if path.has('/') and @may_look_up(:module(paths.parent(path)), paths.last_part(path)) {
    return true
  }

  (copy @fetchers).any(file => {
    @summary(file) is some(found)
      and found.hints.taken_for_loaded.any(pattern => @paths.may_be_called(path, pattern))
  })
}

// Returns the references through which any name may be looked up in any module.
pub fn Folder.lookups_in_every_module(edit self) -> List<Use> {
  modules = List.filled_by(@project.files.size, file => Meaning.module(@paths.of_file(file)))

  // Any module's audience has them all, and this one takes the least parsing.
  obscure = modules.min_by(module => @project.files_naming(@own_name(module)).size) else return []
  @audience(obscure).openers.keys().filter(use => {
    @trace(use).meanings.any(meaning => {
      meaning is :some_module(_) and modules.all(module => @may_be(meaning, module))
    })
  })
}
