// Goes from a name to the references that use it, in any file.
part of folder

// Who can get at the names in a module or a class, and how.
type Audience {
  owners: Walk<Meaning>,  // itself, and the modules that import all its names
  files: Set<Size> = Set(),
  // the names that it goes by, and those of modules that pass it on by `*`
  handles: Set<Text> = Set(),
  holders: Set<Name> = Set(),  // the variables that hold it
  looked_up: Set<Pattern> = Set(),
  openers: Set<Use> = Set(),  // the references through which any name at all may be looked up
  is_loose: Bool = false,     // It may get to a place that no trace shows.
}

fn Audience.add_lookup(edit self, use: Use, pattern: Pattern) {
  @looked_up.add(pattern)
  if pattern == Pattern {} { @openers.add(use) }
}

pub fn Folder.uses(edit self, name: Name) -> List<Use> {
  if not @view.uses.has(name) { @view.uses[name] = @find_uses(name, is_in_type: false) }
  @view.uses[name]
}

// These keep a name, but losing one never makes a name go that nothing else used.
pub fn Folder.uses_in_types(edit self, name: Name) -> List<Use> {
  @find_uses(name, is_in_type: true)
}

fn Folder.find_uses(edit self, name: Name, is_in_type: Bool) -> List<Use> {
  @files_naming(name).flat_map(file => @uses_of_word(file, name.local.name)).filter(use => {
    (@parsed(use.file).references[use.at].usage is :in_type) == is_in_type
      and @trace(use).steps.has(name)
  })
}

// Returns the files that have the word, and can get at this variable.
fn Folder.files_naming(edit self, name: Name) -> List<Size> {
  owner = @owner(name) else return [name.file]
  audience = @audience(owner)
  @project.files_naming(name.local.name).filter(file => audience.files.has(file))
}

fn Folder.uses_of_word(edit self, file: Size, word: Str) -> List<Use> {
  summary = @summary(file) else return []
  summary.naming(word).map(at => Use { file, at })
}

// Returns the module or the top-level class that has a variable, or none if it's a function's.
fn Folder.owner(edit self, name: Name) -> Meaning? {
  scope = name.local.scope else return :module(@paths.of_file(name.file))
  summary = @parsed(name.file)
  :defined(top_level(name.file, try summary.classes.get(scope)))
}

// Returns the names that any file may look up by data in this one.
pub fn Folder.looked_up(edit self, file: Size) -> Set<Pattern> {
  @audience(:module(@paths.of_file(file))).looked_up
}

fn Folder.audience(edit self, owner: Meaning) -> Frozen<Audience> {
  if @view.audiences.get(owner) is some(known) { return known }

  var audience = Audience { owners: Walk(Set.of([owner])) }
  while audience.owners.next() is some(next) { @add_audience(edit audience, next) }

  @view.audiences[owner] = Frozen.of(audience)
  @view.audiences[owner]
}

fn Folder.add_audience(edit self, edit audience: Audience, owner: Meaning) {
  var uses = Walk(Set.of(@first_uses(edit audience, owner)))
  var aliases = Set.of([@own_name(owner)])
  while uses.next() is some(use) {
    reference = @reference(use)
    runs_strings = @parsed(use.file).hints.runs_strings
    if reference.start is :some_module(pattern) and @may_be(:some_module(pattern), owner) {
      audience.is_loose = true
      if runs_strings { @expose(edit audience, use, :some_module(pattern)) }
    }

    meaning =
      copy @trace(use).meanings.first_where(meaning => @may_be(meaning, owner)) else continue

    audience.files.add(use.file)
    if runs_strings { @expose(edit audience, use, meaning) }
    match reference.usage {
      :lookup(pattern) => audience.add_lookup(use, pattern)
      :value | :set => @expose(edit audience, use, meaning)
      :star => audience.owners.add(:module(@paths.of_file(use.file)))
      :alias(local) if local.scope is none => {
        audience.holders.add(Name { file: use.file, local })
        if aliases.add(local.name) { uses.extend(@add_handle(edit audience, local.name)) }
      }
      :alias(local) => uses.extend(@uses_of_word(use.file, local.name))
      :call | :key | :mention | :in_type => {}
    }
  }
}

// An enum's members can't be set. A module that may be any at all is only taken to be loose.
fn Folder.expose(edit self, edit audience: Audience, use: Use, meaning: Meaning) {
  is_enum = meaning is :defined(class) and @lineage(class) == :enum
  if not is_enum and meaning != :some_module(Pattern {}) { audience.add_lookup(use, Pattern {}) }
}

fn Folder.own_name(self, owner: Meaning) -> Text {
  match owner {
    :defined(class) => class.local.name
    :module("") => @project.folder_name else ""
    :module(path) => paths.last_part(path)
    else => panic("only a module or a class has names")
  }
}

// Returns the references that may mean the owner without an alias.
fn Folder.first_uses(edit self, edit audience: Audience, owner: Meaning) -> List<Use> {
  named = @add_handle(edit audience, @own_name(owner))
  :module(path) = owner else return named

  var insiders = @paths.files_of(path)
  if insiders.any(file => @summary(file)?.hints.is_reflective == true) {
    audience.looked_up.add(Pattern {})
  }

  // A relative import needn't name its package.
  audience.files.extend(insiders)
  if insiders.any(file => @paths.is_package_file(file)) {
    for at, file in @project.files {
      if not paths.is_within(file.name, path) { continue }
      audience.files.add(at)
      if words.comes_after(file.contents, "import", "*") { insiders.push(at) }
    }
  }

  // There's no telling what the `*` of a file that can't be parsed imports.
  for file in insiders + @project.files_naming(@own_name(owner)) {
    if @summary(file) is none and words.comes_after(@project.files[file].contents, "import", "*") {
      audience.owners.add(:module(@paths.of_file(file)))
    }
  }

  named + (insiders + @fetchers).flat_map(file => @uses_of_word(file, summary.nameless))
}

// Returns the references that may end with this name.
fn Folder.add_handle(edit self, edit audience: Audience, handle: Str) -> List<Use> {
  audience.handles.add(handle)
  var uses = List<Use>()
  for file in @files_still_naming(handle) {
    audience.files.add(file)
    if @summary(file) is some(found) {
      named = found.naming(handle).filter(at => found.references[at].names().last() == "{handle}")
      uses += (named + found.naming(summary.nameless)).map(at => Use { file, at })
      if found.hints.runs_strings and found.imports_by_path(handle) {
        audience.looked_up.add(Pattern {})
      }

      for (module, pattern) in found.hints.mocked {
        if module == handle { audience.looked_up.add(pattern) }
      }

      continue
    }

    audience.is_loose = true
    if sieve.may_look_into(@project.files[file].contents, Set.of([copy handle.bytes])) {
      audience.looked_up.add(Pattern {})
    }
  }

  uses
}

fn Folder.may_be(self, meaning: Meaning, owner: Meaning) -> Bool {
  (:some_module(pattern), :module(path)) = (meaning, owner) else return meaning == owner
  @paths.may_be_called(path, pattern)
}

fn fetchers(project: Project) -> List<Size> {
  mains = project.files_naming("__main__").filter(at => {
    ["import", "from"].any(word => words.comes_after(project.files[at].contents, word, "__main__"))
  })

  mains + ["import_module", "__import__", "modules"].flat_map(word => project.files_naming(word))
}
