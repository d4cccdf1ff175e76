// What was already so of a file as its authors left it. The rules act only on what the switches
// have changed, so they ask here first. Offsets are in the file as it was read.
import ./draft { Draft }
import ./python { Kind, Span }
import ./tree { Id, Tree }

// Identifies a node from one round to the next.
pub data Key { kind: Kind, name: Text, offset: Size }

pub fn key(tree: Tree, draft: Draft, id: Id) -> Key {
  Key { kind: id.kind, name: id.text, offset: draft.origin(id.span.start).offset }
}

pub data Baseline {
  unreachable: List<Span> = [],
  constant: Set<Key> = Set(),  // the reads whose answer was known
  harmless: Set<Key> = Set(),  // the calls that had no side effects
  used: Set<Key> = Set(),      // the bindings that something read
  idle: Set<Key> = Set(),      // the helpers that nothing used, or only other such helpers
  expression_statements: List<Span> = [],
}

pub fn Baseline.was_unreachable(self, offset: Size) -> Bool {
  @unreachable.any(span => span.has(offset))
}

pub fn Baseline.was_in_expression_statement(self, offset: Size) -> Bool {
  python.is_in(@expression_statements, offset)
}

pub fn Baseline.was_idle(self, tree: Tree, draft: Draft, helper: Id) -> Bool {
  @idle.has(key(tree, draft, helper))
}
