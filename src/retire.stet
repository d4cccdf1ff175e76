// Retires the switches in one file.
import ./audit
import ./checks
import ./constants { Constants }
import ./names { Names }
import ./notes
import ./project { Project }
import ./properties { Properties, PropertyFinder }
import ./python { InvalidPython }
import ./rewrite { Job, Round }
import ./switches { Switches }
import ./tree { Tree }

// What the folder's files define, as far as anything has asked.
pub data Definitions { constants: Constants, properties: PropertyFinder }

pub fn Definitions.new(project: Frozen<Project>, switches: Frozen<Switches>) -> Definitions {
  Definitions { constants: Constants(project, switches), properties: PropertyFinder(project) }
}

// The line is in the file as it was read.
pub data Decision { line: Int, message: Text }

pub data Retired {
  text: Text,
  decisions: List<Decision>,
  properties: Properties,  // as they are in that text
  unfinished: Progress?,   // if a listed check had to stay
}

pub type Progress { mark: Text, ending: Text, original: Tree, round: Round }

// The file has to be left as it is.
pub data Skipped { line: Int, reason: Text }

const byte_order_mark = "\u{feff}"

pub fn file(source: Str, take job: Job, edit definitions: Definitions) -> Retired {
  // No text is returned unless it has passed both checks.
  claim if succeeds {
    audit.keeps_comments returned true and Round.is_stable returned true
  }

  // The rules take it that a file starts with its first line, and that its last line has an end.
  mark = if source.starts_with(byte_order_mark) { byte_order_mark } else { "" }
  ending = if source.ends_with("\n") { "" } else if source.contains("\r\n") { "\r\n" } else { "\n" }
  text = "{source.trim_prefix(mark)}{ending}"

  original = Tree.parse(text) catch InvalidPython(e) {
    fail Skipped { line: e.line, reason: "it isn't valid Python: {e.message}" }
  }

  // Nothing is dropped from a file that has no check to retire.
  if checks.has_listed_check(original, Names(original), job.switches) {
    job.elsewhere = definitions.properties.read_by(original, job.place.file)
  }

  round = Round.first(original, job)
  finish(Progress { mark, ending, original, round }, edit definitions)
}

// Goes on with a file, now that other files' properties may do less.
pub fn resume(take progress: Progress, edit definitions: Definitions) -> Retired {
  claim if succeeds {
    audit.keeps_comments returned true and Round.is_stable returned true
  }

  elsewhere = definitions.properties.read_by(progress.round.tree, progress.round.job.place.file)
  progress.round = progress.round.knowing(elsewhere)
  finish(progress, edit definitions)
}

fn finish(take progress: Progress, edit definitions: Definitions) -> Retired {
  loop {
    next = progress.round.next() catch InvalidPython(e) {
      fail our_fault("left invalid Python: {e.message}")
    }

    progress.round = next else break
  }

  Progress { mark, ending, original, round } = progress
  if not audit.keeps_comments(original, round.tree, round.draft) {
    fail our_fault("lost a comment")
  }

  if not round.is_stable() { fail our_fault("left work for a second run") }

  has_check_left = checks.has_listed_check(round.tree, round.names, round.job.switches)
  Retired {
    text: "{mark}{round.draft.text.trim_suffix(ending)}",
    decisions: by_line(
      notes.leftovers(round, round.job.switches, edit definitions.constants),
      original.source,
    ),
    properties: Properties.of_file(round.tree),
    unfinished: if has_check_left { progress } else { none },
  }
}

fn our_fault(outcome: Str) -> Skipped {
  Skipped { line: 0, reason: "a bug in retire would have {outcome}" }
}

fn by_line(found: [notes.Note], text: Str) -> List<Decision> {
  var decisions = List<Decision>(), line = 1, counted: Size = 0
  for note in found.sorted_by(note => note.offset) {
    line += text.bytes[counted..note.offset].count(byte => byte == '\n')
    counted = note.offset
    decision = Decision { line, message: note.message }
    if decisions.last() != decision { decisions.push(decision) }
  }

  decisions
}
