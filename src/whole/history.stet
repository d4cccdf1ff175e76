// Compares the folder with what it was, since only what the patch has left unused may go.
part of folder

fn Folder.as_it_was<T: Owned>(edit self, ask: fn(edit Folder) -> T) -> T {
  swap(edit @view, edit @original_view)
  answer = ask(edit self)
  swap(edit @view, edit @original_view)
  answer
}

// Returns the names that have lost a use in this file.
pub fn Folder.dropped_by(edit self, file: Size) -> Set<Name> {
  left = Set.of(@parsed(file).references.map(reference => reference.site))
  @as_it_was((edit original) => {
    var dropped = Set<Name>()
    for at, reference in original.parsed(file).references {
      if not left.has(reference.site) { dropped.add_all(original.trace(Use { file, at }).steps) }
    }

    dropped
  })
}

// Says whether a function's variable, in an uncovered file, would have lost its last use.
pub fn Folder.would_be_unused(edit self, name: Name) -> Bool {
  rehearsal = copy @rehearsals.get(name.file) else return false
  @parsed(name.file).has_use_of(name.local) and not rehearsal.has_use_of(name.local)
}

// False if the name was already unused, or may have been.
pub fn Folder.was_used(edit self, name: Name) -> Bool {
  if not @were_used.has(name) {
    @were_used[name] = @as_it_was((edit original) => original.is_used(name))
  }

  @were_used[name]
}

fn Folder.is_used(edit self, name: Name) -> Bool {
  uses = @uses_by_others(name)
  sort = @definition(name)?.sort
  if sort == :imported { return not uses.is_empty() }

  uses.any(use => use.file == name.file or not @trace(use).is_forked)
    and (sort != :function or @is_reached(name))
}

pub fn Folder.uses_by_others(edit self, name: Name) -> List<Use> {
  @uses(name).filter(use => not @holders(use).has(name))
}

// Says whether an entry point, or any code outside the functions, leads to this function.
fn Folder.is_reached(edit self, function: Name) -> Bool {
  var callers = Walk(Set.of([function]))
  while callers.next() is some(callee) {
    for use in @uses(callee) {
      caller = copy @holders(use).last() else return true
      if not callers.found.has(caller) and @counts_as_used(caller) { return true }
      callers.add(caller)
    }
  }

  callers.found.any(caller => caller != function and @is_shielded(caller))
}

fn Folder.counts_as_used(edit self, caller: Name) -> Bool {
  sort = @definition(caller)?.sort
  may_be_entry = sort == :imported or not privacy.is_private_name(caller.local.name)
  @were_used.get(caller) == true
    or sort == :variable
    or not @is_removable(caller)
    or may_be_entry and @uses_by_others(caller).is_empty()
}

// Says whether the name is of a kind that goes when it's unused, unless it's shielded.
pub fn Folder.is_removable(edit self, name: Name) -> Bool {
  definition = @definition(name) else return false
  definition.is_removable
    and not definition.is_shielded
    and not (definition.sort == :function and @is_any_busy(name.file, definition.reads))
}

pub fn Folder.holders(edit self, use: Use) -> Holders {
  @true_holders(use.file, @parsed(use.file).references[use.at].holders)
}

// A definition with a busy read has side effects, which its own file can't tell.
fn Folder.true_holders(edit self, file: Size, locals: [Local]) -> Holders {
  locals.map(local => Name { file, local }).filter(name => {
    @definition(name) is some(holder) and not @is_any_busy(file, holder.reads)
  })
}

// Says whether reading any of these attributes counts as a call, as this file loads.
pub fn Folder.is_any_busy(edit self, file: Size, reads: Set<properties.Name>) -> Bool {
  reads.any(attribute => @definitions.early_reads(file).has(attribute.text))
    or @definitions.properties.is_any_busy(reads)
}
