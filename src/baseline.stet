// What was already so of a file as its authors left it. The rules act only on what the switches
// have changed, so they ask here first. Offsets are in the file as it was read.
import ./draft { Draft }
import ./python { Kind, Span }
import ./tree { Id, Tree }

// Identifies a node from one round to the next.
pub data Identity { kind: Kind, name: Text, offset: Size }

pub fn identity(tree: Tree, draft: Draft, id: Id) -> Identity {
  Identity { kind: id.kind, name: id.text, offset: draft.origin(id.span.start).offset }
}

// What's known of an expression, besides whether it's true.
pub data Knowledge { has_value: Bool, is_harmless: Bool }

pub data Baseline {
  is_recorded: Bool = false,
  unreachable: List<Span> = [],
  known: Map<Identity, Knowledge> = Map(),
  used: Set<Identity> = Set(),  // the bindings that something used
  expression_statements: List<Span> = [],
  docstrings: Set<Size> = Set(),
  afterwords: Set<Size> = Set(),  // the comments that are about the code before them
  notices: Set<Size> = Set(),     // those that are about the file
}

pub fn Baseline.was_unreachable(self, offset: Size) -> Bool {
  @unreachable.any(span => span.has(offset))
}

pub fn Baseline.was_in_expression_statement(self, offset: Size) -> Bool {
  python.is_in(@expression_statements, offset)
}

// Says whether nothing used a helper, or only other such helpers did.
pub fn Baseline.was_idle(self, tree: Tree, draft: Draft, helper: Id) -> Bool {
  @is_recorded and not @used.has(identity(tree, draft, helper))
}

pub fn Baseline.is_news(self, node: Identity, now: Knowledge) -> Bool {
  before = @known.get(node) else return true
  now.has_value and not before.has_value or now.is_harmless and not before.is_harmless
}
