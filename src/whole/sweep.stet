// Finds the names whose last use in the folder the patch has taken, with all that only they use.
import ../privacy
import ../walk { Walk }
import ./advice { Advice }
import ./folder { Folder, Name, Use }
import ./loading { Outlook }
import ./needs { Need }
import ./summary { ImportStatement }

pub type Extent = inside_functions | everywhere

type Sweep {
  extent: Extent,
  fixed: Set<Size>,  // the files that can't be changed, as they're skipped or uncovered
  going: Set<Name> = Set(),
  in_use: Set<Name> = Set(),
  kept: Set<Name> = Set(),  // the imported names that only stay for what their statement does
}

// Starts from the names that have lost a use.
pub fn removals(
  edit code: Folder,
  dropped: Set<Name>,
  take fixed: Set<Size>,
  extent: Extent,
) -> Map<Size, Advice> {
  var sweep = Sweep { extent, fixed }
  sweep.gather(edit code, dropped.keys())

  all_needs = sweep.going.keys().flat_map(name => needs_of(edit code, name))
  free = sweep.going.filter(
    name => not code.is_shielded(name) and not sweep.keeps_itself(edit code, name)
  )
  sweep.kept = free.filter(name => {
    held = code.parsed(name.file).held_by(name.local)
    held.map(at => Use { file: name.file, at }).any(use => {
      code.holders(use).has(name) and loading.may_fail_and_be_caught(edit code, use)
    })
  })

  loop {
    sweep.going = needs.unneeded(free.difference(sweep.kept), all_needs)
    stuck = sweep.stuck_imports(edit code)
    if stuck.is_empty() { return sweep.as_advice(edit code) }

    // One statement may keep a use of another's name, and then the other needn't stay whole.
    rest = needs.unneeded(sweep.going.difference(Set.of(stuck.flat_map(names => names))), all_needs)
    unused = stuck.filter(names => names.all(name => {
      needs_of(edit code, name).all(need => need.holders.any(holder => rest.has(holder)))
    }))

    sweep.kept.extend(if unused.is_empty() { stuck[0] } else { unused.flat_map(names => names) })
  }
}

// Returns the offsets of the imports that an uncovered wrapper would have lost with its check. Its
// callers needn't keep a call just for those.
pub fn spare_imports(edit code: Folder, wrapper: Name) -> List<Size> {
  var outlook = Outlook(Set())
  code.parsed(wrapper.file).held_by(wrapper.local).filter_map(at => {
    use = Use { file: wrapper.file, at }
    [_, imported] = code.holders(use) else return none
    is_spare = code.would_be_unused(imported)
      and code.is_removable(imported)
      and not code.is_shielded(imported)
      and outlook.can_drop(edit code, [use], [])
    if is_spare { code.reference(use).site.offset } else { none }
  })
}

pub fn needs_of(edit code: Folder, name: Name) -> List<Need> {
  code.uses_by_others(name).map(use => Need { name, holders: code.holders(use) })
    + outside_needs(edit code, name)
}

// What makes a name count as used by a library or a type checker may itself go, with the definition
// that holds it.
fn outside_needs(edit code: Folder, name: Name) -> List<Need> {
  reads = (code.library_reads(name) + code.uses_in_types(name)).map(use => code.holders(use))
  (reads + code.namings(name)).map(holders => Need { name, holders })
}

fn Sweep.gather(edit self, edit code: Folder, take waiting: List<Name>) {
  while waiting.pop() is some(next) {
    for name in @unused_with(edit code, next) {
      if not @going.add(name) { continue }
      for at in code.parsed(name.file).held_by(name.local) {
        waiting += code.trace(Use { file: name.file, at }).steps.keys()
      }
    }
  }
}

// Returns the name and all that leads to it, or nothing if any of those has to stay.
fn Sweep.unused_with(edit self, edit code: Folder, name: Name) -> Set<Name> {
  var users = Walk(Set.of([name]))
  while users.next() is some(user) {
    holders = @holders_that_may_go(edit code, user) else {
      @in_use.add(name)
      return Set()
    }

    users.extend(holders)
  }

  users.found
}

// Returns none if the name stays, whatever else goes.
fn Sweep.holders_that_may_go(self, edit code: Folder, name: Name) -> List<Name>? {
  if @going.has(name) { return [] }
  if @extent == :inside_functions and name.local.scope is none { return none }
  if @in_use.has(name) or @fixed.has(name.file) or not code.is_removable(name) { return none }

  var found = List<Name>()
  for use in code.uses(name) {
    holders = code.holders(use)
    if not holders.any(holder => @going.has(holder)) { found.push(try holders.last()) }
  }

  if not code.was_used(name) { return none }

  for need in outside_needs(edit code, name) {
    if not need.holders.any(holder => @going.has(holder)) { found.push(try need.holders.last()) }
  }

  found
}

// A variable only goes once nothing reads it, so it stays if its value leads to a reader.
fn Sweep.keeps_itself(self, edit code: Folder, name: Name) -> Bool {
  if code.definition(name)?.sort != :variable { return false }

  var readers = Walk(Set.of([name]))
  while readers.next() is some(reader) {
    holders = code.uses(reader).flat_map(use => code.holders(use))
    if holders.has(name) { return true }
    readers.extend(holders.filter(holder => @going.has(holder)))
  }

  false
}

// Returns the names that each import statement would lose, and mustn't.
fn Sweep.stuck_imports(self, edit code: Folder) -> List<List<Name>> {
  var outlook = Outlook(@going)
  Set.of(@going.map(name => name.file)).keys().flat_map(file => {
    code.parsed(file).imports
      .filter_map(statement => @stuck_names(edit code, edit outlook, file, statement))
  })
}

fn Sweep.stuck_names(
  self,
  edit code: Folder,
  edit outlook: Outlook,
  file: Size,
  statement: ImportStatement,
) -> List<Name>? {
  var names = List<Name>(), going = List<Use>(), staying = List<Use>()
  for at in statement {
    use = Use { file, at }
    holders = code.holders(use)
    name = holders.first_where(holder => @going.has(holder)) else {
      staying.push(use)
      continue
    }

    // It's in a function that goes, and so never ran.
    if name != holders.last() { return none }
    names.push(name)
    going.push(use)
  }

  if going.is_empty() or outlook.can_drop(edit code, going, staying) { return none }

  names
}

fn Sweep.as_advice(self, edit code: Folder) -> Map<Size, Advice> {
  var news = Map<Size, Advice>()
  for name in @going {
    definition = code.definition(name) else panic("only a definition can go")
    edit own = news.get_or_insert(name.file, Advice {})
    own.spare.extend(definition.offsets)
    if definition.sort != :imported and not privacy.is_private_name(name.local.name) {
      own.announced[name.local.name] = definition.offsets[0]
    }

    for use in code.uses(name) + code.library_reads(name) {
      news.get_or_insert(use.file, Advice {}).doomed.add(code.reference(use).site)
    }
  }

  for name in @kept {
    definition = code.definition(name) else panic("only a definition is kept")
    news.get_or_insert(name.file, Advice {}).kept.extend(definition.offsets)
  }

  news
}
