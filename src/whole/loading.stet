// Says what an import loads, and whether the program could tell if it didn't.
import ../effects
import ../paths { Import }
import ../walk { Walk }
import ../words
import ./folder { Folder, Name, Use }
import ./summary { Reference }

fn import_of(edit code: Folder, use: Use) -> Import? {
  match code.reference(use).start {
    :imported(wanted) | :first_part(wanted) => wanted
    else => none
  }
}

// Returns the files that these imports load themselves.
fn loads(edit code: Folder, imports: [Use]) -> Set<Size> {
  Set.of(imports.flat_map(use => {
    wanted = import_of(edit code, use) else return []
    found = code.paths.loads(wanted, use.file)
    if wanted.name != "*" { return found }

    // A package's `__all__` may list its submodules.
    listed = found.flat_map(file => if code.summary(file)?.exports is some(:listed(names)) {
      names
    } else {
      []
    })

    found + listed.flat_map(name => code.paths.loads(Import { ..wanted, name }, use.file))
  }))
}

fn loads_of(edit code: Folder, file: Size, counts: fn(Reference) -> Bool) -> Set<Size> {
  summary = code.summary(file) else return Set()
  all = summary.imports.flat_map(statement => statement)
  loads(edit code, all.filter(at => counts(summary.references[at])).map(at => Use { file, at }))
}

// The folder as it will be once some names have gone.
pub type Outlook { going: Set<Name>, is_noticed: Map<Size, Bool> = Map() }

pub fn Outlook.new(take going: Set<Name>) -> Outlook { Outlook { going } }

fn Outlook.stays(self, file: Size, reference: Reference) -> Bool {
  not reference.holders.any(local => @going.has(Name { file, local }))
}

fn Outlook.loaded_with(self, edit code: Folder, file: Size) -> Set<Size> {
  loads_of(edit code, file, reference => reference.runs_at_load and @stays(file, reference))
}

// Says whether some names of an import statement can go, while the others stay.
pub fn Outlook.can_drop(edit self, edit code: Folder, going: [Use], staying: [Use]) -> Bool {
  importer = going[0].file
  loads_unknown = going.any(
    use => import_of(edit code, use) is some(wanted) and code.paths.is_missing(wanted, importer)
  )
  if code.reference(going[0]).is_caught or staying.is_empty() and loads_unknown { return false }

  loaded = loads(edit code, staying).union(Set.of(code.paths.packages_of(importer)))
  var files = Walk(loads(edit code, going).difference(loaded))
  while files.next() is some(file) {
    if @may_notice(edit code, file) { return false }
    files.add_all(loads_of(edit code, file, reference => reference.runs_at_load).difference(loaded))
  }

  true
}

// Says whether the program could tell if this file were loaded later, or never.
fn Outlook.may_notice(edit self, edit code: Folder, file: Size) -> Bool {
  if not @is_noticed.has(file) {
    @is_noticed[file] = not only_defines(edit code, file)
      or @depends_on_order(edit code, file)
      or @is_read_without_import(edit code, file)
  }

  @is_noticed[file]
}

// A module is quiet if this is true of it, and of all that it loads.
fn only_defines(edit code: Folder, file: Size) -> Bool {
  startup = code.startup(file) else return false
  startup.subclasses.all(class => code.lineage_of(file, class) == :enum)
    and not code.is_any_busy(file, startup.reads)
}

// Says whether a file reads a name as it loads, which may then have another value or none yet.
fn Outlook.depends_on_order(self, edit code: Folder, file: Size) -> Bool {
  var sources = Set<Size>()
  for at, reference in code.parsed(file).references {
    if not reference.runs_at_load or not @stays(file, reference) { continue }

    use = Use { file, at }
    if reference.usage is :star { sources.add_all(loads(edit code, [use])) }
    for name in code.trace(use).steps {
      if name.file == file { continue }
      if code.definition(name)?.is_set_later == true or code.is_set_from_outside(name) {
        return true
      }

      sources.add(name.file)
    }

    sources.extend(submodules_read(edit code, use))
  }

  // Its own packages always start to load first.
  sources.remove_all(Set.of(code.paths.packages_of(file)))
  @leads_to(edit code, sources, file)
}

// A package only gets a submodule as an attribute once that has finished loading.
fn submodules_read(edit code: Folder, use: Use) -> List<Size> {
  reference = code.reference(use)
  if reference.start is not :variable(_) { return [] }

  found = code.trace(use).modules
    .keys()
    .filter(path => reference.attributes.has("{paths.last_part(path)}"))
  found.flat_map(path => code.paths.files_of(path))
}

fn Outlook.leads_to(self, edit code: Folder, take files: Set<Size>, wanted: Size) -> Bool {
  walk.leads_to(files, wanted, file => @loaded_with(edit code, file))
}

// After `import shop`, `shop.legacy` only works if some other import has loaded it.
fn Outlook.is_read_without_import(self, edit code: Folder, submodule: Size) -> Bool {
  path = code.paths.of_file(submodule)
  if code.may_be_taken_for_loaded(path) { return true }

  name = paths.last_part(path)
  code.project.files_naming(name).any(file => {
    summary =
      code.summary(file) else return words.comes_after(code.project.files[file].contents, ".", name)
    summary.naming(name).any(at => {
      reader = summary.references[at]
      if reader.start is not :variable(_) or not @stays(file, reader) { return false }
      if not code.trace(Use { file, at }).modules.has(path) { return false }

      own = loads_of(edit code, file, reference => {
        @stays(file, reference)
          and (reference.runs_at_load
            or reader.start is :variable(local) and reference.usage == :alias(local))
      })

      not @leads_to(edit code, own.union(Set.of(code.paths.packages_of(file))), submodule)
    })
  })
}

// Says whether a reference may run while a module that it reads from is still loading, and hasn't
// yet set the name. One that starts with the name itself would have failed at its import.
pub fn may_come_too_early(edit code: Folder, use: Use) -> Bool {
  reference = code.reference(use)
  may_matter = reference.runs_at_load or reference.is_caught or code.parsed(use.file).tries_at_load
  is_imported = reference.attributes.is_empty()
    and reference.start is :variable(local)
    and code.parsed(use.file).definitions.has(local)

  may_matter and not is_imported and is_loaded_by_source(edit code, use, through_calls: true)
}

// Says whether a reference may make its file fail to load, in a program that then carries on.
pub fn may_fail_and_be_caught(edit code: Folder, use: Use) -> Bool {
  if not code.reference(use).runs_at_load { return false }
  if not is_loaded_by_source(edit code, use, through_calls: false) { return false }

  var tried = Set<Size>()
  for file in effects.catching_words.flat_map(word => code.project.files_naming(word)) {
    tried.add_all(loads_of(edit code, file, reference => reference.is_caught))
  }

  may_load(edit code, tried, use.file, through_calls: false)
}

// Says whether a module that the reference reads from may load its file before it's ready.
fn is_loaded_by_source(edit code: Folder, use: Use, through_calls: Bool) -> Bool {
  var first = Set<Size>()
  for file in submodules_read(edit code, use) {
    first.add_all(loads_up_to(edit code, file, none, through_calls))
  }

  reference = code.reference(use)
  for name in code.trace(use).steps {
    offset = (code.definition(name) else panic("a step is a definition")).offsets[0]
    if name.file != use.file {
      first.add_all(loads_up_to(edit code, name.file, offset, through_calls))
    } else if reference.runs_at_load and reference.site.offset < offset {
      return true
    }
  }

  may_load(edit code, first, use.file, through_calls)
}

fn may_load(edit code: Folder, take first: Set<Size>, wanted: Size, through_calls: Bool) -> Bool {
  walk.leads_to(first, wanted, file => loads_up_to(edit code, file, none, through_calls))
}

// A file that does more than define things may call a function that imports.
fn loads_up_to(edit code: Folder, file: Size, end: Size?, through_calls: Bool) -> Set<Size> {
  may_call = through_calls and code.startup(file) is none
  loads_of(edit code, file, reference => {
    (reference.runs_at_load or may_call)
      and not (end is some(last) and reference.site.offset > last)
  })
}
