// Says what a patch with --only leaves behind in the other files, since no later run finds it.
import ../notes { Note }
import ./folder { Folder, Name }
import ./following

pub type LeftBehind { pub readonly by_file: Map<Size, List<Note>> = Map() }

pub fn LeftBehind.new() -> LeftBehind { LeftBehind {} }

fn LeftBehind.add(edit self, file: Size, offset: Size, name: Name) {
  message = "{name.local.name} is left behind here, outside --only"
  @by_file.get_or_insert(file, []).push(Note { offset, message })
}

// For a covered wrapper that the patch settles.
pub fn LeftBehind.add_reads_of(edit self, edit code: Folder, wrapper: Name) {
  for use in following.uses_through_aliases(edit code, wrapper) {
    reference = code.reference(use)
    if code.uncovered.has(use.file) and reference.is_read {
      @add(use.file, reference.site.offset, wrapper)
    }
  }
}
