// Finds the names whose last use in the folder the patch has taken, with all that only they use.
import ../privacy
import ./advice { Advice }
import ./folder { Folder, Name, Use }
import ./needs { Need }

type Sweep {
  skipped: Set<Size>,  // the files that can't be changed
  going: Set<Name> = Set(),
  in_use: Set<Name> = Set(),
}

// Starts from the names that have lost a use.
pub fn removals(
  edit code: Folder,
  dropped: Set<Name>,
  take skipped: Set<Size>,
) -> Map<Size, Advice> {
  var sweep = Sweep { skipped }
  sweep.gather(edit code, dropped.keys())

  all_needs = sweep.going.keys().flat_map(name => {
    code.uses(name).map(use => Need { name, holders: code.holders(use) })
  })

  free = sweep.going.filter(
    name => not code.is_shielded(name) and not sweep.keeps_itself(edit code, name)
  )
  sweep.going = needs.unneeded(free, all_needs)
  sweep.as_advice(edit code)
}

fn Sweep.gather(edit self, edit code: Folder, take waiting: List<Name>) {
  while waiting.pop() is some(next) {
    for name in @unused_with(edit code, next) {
      if not @going.add(name) { continue }
      for at in code.parsed(name.file).held_by(name.local) {
        waiting += code.trace(Use { file: name.file, at }).steps.keys()
      }
    }
  }
}

// Returns the name and all that leads to it, or nothing if any of those has to stay.
fn Sweep.unused_with(edit self, edit code: Folder, name: Name) -> Set<Name> {
  var users = Set.of([name]), at = 0
  while at < users.size {
    holders = @holders_that_may_go(edit code, users.key_at(at)) else {
      @in_use.add(name)
      return Set()
    }

    users.extend(holders)
    at += 1
  }

  users
}

// Returns none if the name stays, whatever else goes.
fn Sweep.holders_that_may_go(self, edit code: Folder, name: Name) -> List<Name>? {
  if @going.has(name) { return [] }
  if @in_use.has(name) or @skipped.has(name.file) or not code.is_removable(name) { return none }

  var found = List<Name>()
  for use in code.uses(name) {
    holders = code.holders(use)
    if not holders.any(holder => @going.has(holder)) { found.push(try holders.last()) }
  }

  if code.was_used(name) { found } else { none }
}

// A variable only goes once nothing reads it, so it stays if its value leads to a reader.
fn Sweep.keeps_itself(self, edit code: Folder, name: Name) -> Bool {
  if code.definition(name)?.sort != :variable { return false }

  var readers = Set.of([name]), at = 0
  while at < readers.size {
    holders = code.uses(readers.key_at(at)).flat_map(use => code.holders(use))
    if holders.has(name) { return true }
    readers.extend(holders.filter(holder => @going.has(holder)))
    at += 1
  }

  false
}

fn Sweep.as_advice(self, edit code: Folder) -> Map<Size, Advice> {
  var news = Map<Size, Advice>()
  for name in @going {
    definition = code.definition(name) else panic("only a definition can go")
    edit own = news.get_or_insert(name.file, Advice {})
    own.spare.extend(definition.offsets)
    if not privacy.is_private_name(name.local.name) {
      own.announced[name.local.name] = definition.offsets[0]
    }

    for use in code.uses(name) {
      news.get_or_insert(use.file, Advice {}).doomed.add(code.reference(use).site)
    }
  }

  news
}
