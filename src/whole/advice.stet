// What --whole tells the rules for one file. Offsets are in the file as it was read.
import ../constants { Followed }
import ../draft { Draft }
import ../facts { Settled }
import ../tree { Id, Tree }

// Identifies a dotted name from one round to the next.
pub data Site { offset: Size, dots: Size }

// Returns none unless the node is a dotted name that has a place of its own.
pub fn site(tree: Tree, draft: Draft, id: Id) -> Site? {
  var first = id, dots: Size = 0
  while first.kind == :attribute {
    first = tree.child(first, :operand)
    dots += 1
  }

  if first.kind != :identifier or id.in_f_string { return none }
  Site { offset: draft.origin(first.span.start).offset, dots }
}

// Returns the same entries, for the nodes that are still there.
pub fn by_node<T: Copy>(tree: Tree, draft: Draft, entries: Map<Site, T>) -> Map<Id, T> {
  var found = Map<Id, T>()
  if entries.is_empty() { return found }

  for id: Id, _ in tree.nodes {
    found[id] = entries.get(site(tree, draft, id) else continue) else continue
  }

  found
}

pub data Advice {
  constants: Map<Site, Followed> = Map(),  // what the constant in a check stands for
  wrappers: Map<Site, Settled> = Map(),
  spare: Set<Size> = Set(),  // the bindings that nothing in the folder needs now
  announced: Map<Text, Size> = Map(),  // the public functions and variables among them
  kept: Set<Size> = Set(),  // the imported names that only stay for what their statement does
  doomed: Set<Site> = Set(),  // the uses of any file's spare names, which have to go too
}

// Returns whether any of it was new.
pub fn Advice.absorb(edit self, more: Advice) -> Bool {
  before = copy self
  for place, constant in more.constants { @constants[place] = constant }
  for place, wrapper in more.wrappers { @wrappers[place] = wrapper }
  for name, offset in more.announced { @announced[name] = offset }
  @spare.add_all(more.spare)
  @kept.add_all(more.kept)
  @doomed.add_all(more.doomed)
  self != before
}
