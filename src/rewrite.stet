// One round of rewriting. Each rule looks at one node and proposes edits, and the round takes those
// that don't overlap. The edited text is parsed again for the next round, so a rule only has to
// take one small step.
part rewrite/branches
part rewrite/conditions
part rewrite/docstrings
part rewrite/importing
part rewrite/leftovers
part rewrite/matching
part rewrite/parameters
part rewrite/pieces
part rewrite/planning
part rewrite/removing
part rewrite/replacing
part rewrite/unused

import ./arguments
import ./baseline { Baseline, Identity }
import ./checks { Check }
import ./constants { Doubts, Evidence }
import ./draft { Draft, Edit, Piece }
import ./effects { Effects }
import ./facts { Clues, Facts, Settled }
import ./flow
import ./helpers { Helper, Helpers }
import ./logic { Condition, Joint }
import ./names { Names, is_function }
import ./privacy { Place, Privacy }
import ./properties { Properties }
import ./python { Role, Span, Value, is_in }
import ./stores { Stores }
import ./switches { Switches }
import ./tree { Id, Tree, root }
import ./values
import ./whole/advice { Advice }

pub type Round {
  pub readonly draft: Draft,
  pub readonly tree: Tree,
  pub readonly names: Names,
  pub readonly job: Job,
  pub readonly evidence: Evidence,
  baseline: Frozen<Baseline>,
  stores: Stores,
  privacy: Privacy,
  helpers: Helpers,
  used_helpers: Set<Id>,
  wrappers: Map<Id, Settled>,
  facts: Facts,
  unreachable: Set<Id>,
}
  claim @tree.source == @draft.text

pub data Job {
  switches: Frozen<Switches>,
  place: Place,
  elsewhere: Properties = Properties.empty(),  // those of other files that this one may read
  early_reads: Set<Text> = Set(),              // the attributes that count as calls while it loads
  doubts: Doubts = Doubts {},
  is_whole: Bool = false,
  advice: Advice = Advice {},
}

// Returns the same round, with what's now known of the other files.
pub fn Round.knowing(take self, take job: Job) -> Round {
  Round.of(take @draft, take @tree, job, @baseline)
}

// Says whether a new run on this text would find nothing to do.
pub fn Round.is_stable(self) -> Bool {
  // Such a run would follow the same constants, and have no other advice.
  var again = Round.first(@tree, Job { ..@job, advice: Advice {} })
  again.evidence = @evidence
  again.plan().is_empty()
}

pub fn Round.first(take tree: Tree, take job: Job) -> Round {
  draft = Draft(tree.source)

  // With an empty baseline, everything counts as new, so this finds all that's so already.
  untouched = Round.of(draft, tree, Job { ..job, advice: Advice {} }, Frozen.of(Baseline {}))
  before = Frozen.of(untouched.as_baseline())
  Round.of(take untouched.draft, take untouched.tree, job, before)
}

fn Round.of(
  take draft: Draft,
  take tree: Tree,
  take job: Job,
  take baseline: Frozen<Baseline>,
) -> Round {
  proved require tree.source == draft.text

  names = Names(tree)
  stores = Stores(tree, names)
  privacy = Privacy(tree, names, job.place)
  var effects = Effects(tree, job.elsewhere)
  effects.mark_early(tree, names, job.early_reads)
  helpers = Helpers(tree, names, privacy, effects)

  // A helper that stays needs all that it uses.
  used_helpers = helpers.used(
    tree,
    helper => not helper.is_removable() or baseline.was_idle(tree, draft, helper.definition),
  )
  wrappers = advice.by_node(tree, draft, job.advice.wrappers)
  facts = Facts(
    tree,
    Clues { draft, names, stores, privacy, helpers, baseline: baseline.value, wrappers },
    effects,
  )
  unreachable = flow.unreachable(tree)
  evidence = Evidence {
    followed: advice.by_node(tree, draft, job.advice.constants),
    doubts: job.doubts,
  }

  Round {
    draft,
    tree,
    names,
    job,
    evidence,
    baseline,
    stores,
    privacy,
    helpers,
    used_helpers,
    wrappers,
    facts,
    unreachable,
  }
}

fn Round.as_baseline(self) -> Baseline {
  var known = Map.of(@facts.settled.keys(), id => (@identity(id), @facts.knowledge(id)))
  for binding, settled in @settled_bindings() { known[@identity(binding)] = settled.knowledge() }

  Baseline {
    is_recorded: true,
    unreachable: @unreachable.map(id => id.span),
    known,
    used: Set.of(
      @stores.seen.union(@used_helpers).filter(id => @is_used(id)).map(id => @identity(id))
    ),
    docstrings: Set.of(
      @tree.descendants(root).filter(id => @tree.is_docstring(id)).map(id => id.span.start)
    ),
    afterwords: Set.of(
      @tree.comments.filter(found => @tree.is_afterword(found)).map(found => found.start)
    ),
    notices: Set.of(@tree.notices().map(found => found.start)),
    expression_statements: @tree.nodes.filter_map(node => if node.kind == :expression_statement {
      node.span
    } else {
      none
    }),
  }
}

// Returns the top-level functions and variables that the switches have settled, for --whole.
pub fn Round.settled_names(self) -> Map<Text, Settled> {
  Map.of_pairs(@settled_bindings().map((binding, settled) => (binding.text, settled)))
}

pub fn Round.settled_names_with(self, given: Advice) -> Map<Text, Settled> {
  @knowing(Job { ..@job, advice: given }).settled_names()
}

fn Round.settled_bindings(self) -> Map<Id, Settled> {
  var found = Map<Id, Settled>()
  if not @job.is_whole { return found }

  for _, variable in @names.variables {
    settled = @facts.of_top_level(@tree, @names, variable) else continue
    binding = variable.bindings[0]
    if @baseline.is_news(@identity(binding), settled.knowledge()) { found[binding] = settled }
  }

  found
}

// Returns none if there's nothing left to do.
pub fn Round.next(self) -> Round? {
  edits = @plan()
  if edits.is_empty() { return none }

  draft = @draft.edited(edits)
  tree = Tree.parse(draft.text)
  Round.of(draft, tree, @job, @baseline)
}

// The edits are made together or not at all.
fn Round.proposal(self, id: Id) -> List<Edit>? {
  if @single_edit(id) is some(change) { return [change] }
  if @helpers.by_definition.has(id) { @remove_parameter(id) } else { none }
}

fn Round.single_edit(self, id: Id) -> Edit? {
  if @remove_unreachable(id) is some(change) { return change }

  match id.kind {
    :if_statement => @resolve_if(id)
    :while_loop => @resolve_while(id)
    :for_loop => @drop_empty_clause(id, :else_body)
    :try_statement => @resolve_try(id)
    :assignment => @remove_assignment(id)
    :function | :async_function => @remove_helper(id)
    :other_statement => @remove_import(id)
    :imported_name => @remove_imported_name(id)
    :match_statement => @resolve_match(id)
    :pass_statement => @delete_placeholder(id)
    :assertion => @remove_assertion(id)
    :expression_statement => @trim_expression(id) else @guard_string(id)
    else => @replace_check(id) else @drop_filter(id) else @fold(id) else @simplify(id)
  }
}

// Where the node was in the file as it was read.
fn Round.origin(self, id: Id) -> Size { @draft.origin(id.span.start).offset }

fn Round.identity(self, id: Id) -> Identity { baseline.identity(@tree, @draft, id) }
