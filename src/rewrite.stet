// One round of rewriting. Each rule looks at one node and proposes edits, and the round takes those
// that don't overlap. The edited text is parsed again for the next round, so a rule only has to
// take one small step.
part rewrite/branches
part rewrite/conditions
part rewrite/pieces
part rewrite/planning
part rewrite/removing
part rewrite/replacing

import ./baseline { Baseline }
import ./checks { Check }
import ./draft { Draft, Edit, Piece }
import ./facts { Facts }
import ./flow
import ./logic { Condition, Joint }
import ./names { Names }
import ./python { Role, Span }
import ./switches { Switches }
import ./tree { Id, Tree, root }

pub type Round {
  pub readonly draft: Draft,
  pub readonly tree: Tree,
  switches: Frozen<Switches>,
  baseline: Frozen<Baseline>,
  names: Names,
  facts: Facts,
  unreachable: Set<Id>,
}

pub fn Round.first(take source: Text, take switches: Frozen<Switches>) -> Round {
  tree = Tree.parse(source)
  baseline = Frozen.of(Baseline(tree))
  Round.of(Draft(source), tree, switches, baseline)
}

fn Round.of(
  take draft: Draft,
  take tree: Tree,
  take switches: Frozen<Switches>,
  take baseline: Frozen<Baseline>,
) -> Round {
  names = Names(tree)
  facts = Facts(tree, draft)
  unreachable = flow.unreachable(tree)
  Round { draft, tree, switches, baseline, names, facts, unreachable }
}

// Returns none if there's nothing left to do.
pub fn Round.next(self) -> Round? {
  edits = @plan()
  if edits.is_empty() { return none }

  draft = @draft.edited(edits)
  tree = Tree.parse(draft.text)
  Round.of(draft, tree, @switches, @baseline)
}

fn Round.proposal(self, id: Id) -> Edit? {
  if @remove_unreachable(id) is some(change) { return change }

  match id.kind {
    :if_statement => @resolve_if(id)
    :while_loop => @resolve_while(id)
    :for_loop => @drop_empty_clause(id, :else_body)
    :try_statement => @resolve_try(id)
    :pass_statement => @delete_placeholder(id)
    :assertion => @remove_assertion(id)
    :expression_statement => @trim_expression(id)
    else => @replace_check(id) else @drop_filter(id) else @fold(id) else @simplify(id)
  }
}

// Where the node was in the file as it was read.
fn Round.origin(self, id: Id) -> Size { @draft.origin(id.span.start).offset }
