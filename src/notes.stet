// Finds what's left for a person to decide, once a file has been rewritten.
import ./checks
import ./constants { Evidence }
import ./constants/candidates { Candidates }
import ./names { Names }
import ./rewrite { Round }
import ./switches { Switches }
import ./tree { Id, Tree, root }
import ./words

// The offset is in the file as it was read.
pub data Note { offset: Size, message: Text }

pub fn leftovers(round: Round, switches: Switches, edit candidates: Candidates) -> List<Note> {
  var found = switch_uses(
    round.tree,
    round.names,
    round.evidence,
    switches,
    edit candidates,
    name => "this check of {name} can't be replaced safely",
  )

  for id: Id, node in round.tree.nodes {
    if round.describe_leftover(id) is some(message) {
      found.push(Note { offset: node.span.start, message })
    }
  }

  found.map(note => Note { ..note, offset: round.draft.origin(note.offset).offset })
    + removals(round)
}

// For a file that --only doesn't cover, and so as it was read.
pub fn uncovered(
  tree: Tree,
  names: Names,
  evidence: Evidence,
  switches: Switches,
  edit candidates: Candidates,
) -> List<Note> {
  switch_uses(tree, names, evidence, switches, edit candidates, name => {
    "{name} is still checked here, outside --only"
  })
}

fn removals(round: Round) -> List<Note> {
  round.job.advice.announced.filter_map((name, offset) => {
    bindings = round.names.variables.get((root, name))?.bindings else []
    if not bindings.is_empty() { return none }
    Note { offset, message: "{name} was removed, as nothing in the folder uses it now" }
  })
}

fn switch_uses(
  tree: Tree,
  names: Names,
  evidence: Evidence,
  switches: Switches,
  edit candidates: Candidates,
  describe_listed: fn(Str) -> Text,
) -> List<Note> {
  named = switches.by_name.keys().filter(name => words.mentions(tree.source, name))
  var found = List<Note>(), keys = Set<Id>()
  for id: Id, node in tree.nodes {
    offset = node.span.start
    if checks.check_at(tree, switches, id) is some(check) {
      name = checks.switch_name(tree, names, evidence, switches, check)
      is_named = name is not none or constants.is_constant(tree, names, check.key)
      if is_named { keys.add(check.key) }
      if not is_named {
        found.push(Note { offset, message: "can't tell which switch this checks" })
      } else if name is some(switch) and switches.by_name.has(switch) {
        found.push(Note { offset, message: describe_listed(switch) })
      } else if checks.has_capitals(tree, check) {
        for switch in candidates.switches_for(tree, names, check.key) {
          found.push(Note { offset, message: "this may check {switch}" })
        }
      }
    }

    if keys.has(id) { continue }
    for name in named {
      if is_mention(tree, names, switches, id, name) {
        found.push(Note { offset, message: "{name} is named here, but not in a check" })
      }
    }
  }

  for comment in tree.comments {
    for name in named {
      if words.mentions(tree.slice(comment), name) {
        found.push(Note { offset: comment.start, message: "this comment names {name}" })
      }
    }
  }

  found
}

// A function or a local variable that shares a switch's name isn't a use of the switch.
fn is_mention(tree: Tree, names: Names, switches: Switches, id: Id, name: Str) -> Bool {
  match id.kind {
    :literal => words.mentions(id.text, name)
    :attribute | :keyword => id.text == name and id.role != :callee
    :imported_name => words.mentions(id.text, name)
      and (constants.is_constant_name(name) or switches.are_settings())
    :identifier if id.text == name => constants.is_constant_name(name)
      or names.variable(id) is some(variable)
        and variable.scope.kind is :source_file | :class_definition
        and (id.role == :target or id.role != :callee and switches.are_settings())
    else => false
  }
}
