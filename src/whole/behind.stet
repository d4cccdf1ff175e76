// Says what a patch with --only leaves behind in the other files, since no later run finds it.
import ../notes { Note }
import ../walk { Walk }
import ./folder { Folder, Name }
import ./following
import ./sweep

pub type LeftBehind { pub readonly by_file: Map<Size, List<Note>> = Map() }

pub fn LeftBehind.new() -> LeftBehind { LeftBehind {} }

fn LeftBehind.add(edit self, file: Size, offset: Size, name: Name) {
  message = "{name.local.name} is left behind here, outside --only"
  @by_file.get_or_insert(file, []).push(Note { offset, message })
}

// For a covered wrapper that the patch settles.
pub fn LeftBehind.add_reads_of(edit self, edit code: Folder, wrapper: Name) {
  for use in following.uses_through_aliases(edit code, wrapper) {
    reference = code.reference(use)
    if code.uncovered.has(use.file) and reference.is_read {
      @add(use.file, reference.site.offset, wrapper)
    }
  }
}

// For a name that has lost a use. Someone may delete it on this word, so one that may still be used
// in any way isn't reported.
pub fn LeftBehind.add_if_unused(edit self, edit code: Folder, name: Name) {
  if not code.uncovered.has(name.file) or name.local.scope is not none { return }

  definition = code.definition(name) else panic("an uncovered file keeps its definitions")
  if definition.sort == :imported or definition.values.any(value => value is :class(_)) { return }
  if has_lost_last_use(edit code, name) { @add(name.file, definition.offsets[0], name) }
}

// An uncovered import that only passed the name on is no use of it.
fn has_lost_last_use(edit code: Folder, defined: Name) -> Bool {
  var names = Walk(Set.of([defined]))
  while names.next() is some(name) {
    for need in sweep.needs_of(edit code, name) {
      holder = need.holders.last() else return false
      if code.definition(holder)?.sort != :imported or not code.uncovered.has(holder.file) {
        return false
      }

      names.add(holder)
    }
  }

  names.found.all(name => code.was_used(name) and not code.is_shielded(name))
}
