// Says what an import loads, and whether the program could tell if it didn't.
import ./folder { Folder, Use }
import ./paths { Import }

fn import_of(edit code: Folder, use: Use) -> Import? {
  match code.reference(use).start {
    :imported(wanted) | :first_part(wanted) => wanted
    else => none
  }
}

// Returns the files that these imports load themselves.
fn loads(edit code: Folder, imports: [Use]) -> Set<Size> {
  Set.of(imports.flat_map(use => {
    wanted = import_of(edit code, use) else return []
    found = code.paths.loads(wanted, use.file)
    if wanted.name != "*" { return found }

    // A package's `__all__` may list its submodules.
    listed = found.flat_map(file => if code.summary(file)?.exports is some(:listed(names)) {
      names
    } else {
      []
    })

    found + listed.flat_map(name => code.paths.loads(Import { ..wanted, name }, use.file))
  }))
}

fn imports_at_load(edit code: Folder, file: Size) -> List<Use> {
  summary = code.summary(file) else return []
  statements = summary.imports.filter(statement => statement.runs_at_load)
  statements.flat_map(statement => statement.references.map(at => Use { file, at }))
}

// Goes from these files to those that `next` gives for each, until one passes the test.
fn leads_to(
  edit code: Folder,
  take files: Set<Size>,
  next: fn(edit Folder, Size) -> Set<Size>,
  passes: fn(edit Folder, Size) -> Bool,
) -> Bool {
  var at = 0
  while at < files.size {
    file = copy files.key_at(at)
    if passes(edit code, file) { return true }
    files.add_all(next(edit code, file))
    at += 1
  }

  false
}

// Says whether some names of an import statement can go, while the others stay.
pub fn can_drop(edit code: Folder, going: [Use], staying: [Use]) -> Bool {
  importer = going[0].file
  loads_unknown = going.any(
    use => import_of(edit code, use) is some(wanted) and code.paths.is_missing(wanted, importer)
  )
  if staying.is_empty() and loads_unknown { return false }

  loaded = loads(edit code, staying).union(Set.of(code.paths.packages_of(importer)))
  not leads_to(
    edit code,
    loads(edit code, going).difference(loaded),
    (edit same, file) => loads(edit same, imports_at_load(edit same, file)).difference(loaded),
    (edit same, file) => not only_defines(edit same, file),
  )
}

// A module is quiet if this is true of it, and of all that it loads.
fn only_defines(edit code: Folder, file: Size) -> Bool {
  startup = code.summary(file)?.startup else return false
  startup.subclasses.all(class => code.lineage_of(file, class) == :enum)
    and not code.definitions.properties.is_any_busy(startup.reads)
}
