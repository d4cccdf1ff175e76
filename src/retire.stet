// Retires the switches in one file.
import ./audit
import ./byte_order
import ./checks
import ./constants { Evidence }
import ./definitions { Definitions }
import ./names { Names }
import ./notes
import ./properties { Properties }
import ./python { InvalidPython }
import ./rewrite { Job, Round }
import ./tree { Tree }
import ./whole/advice { Advice }

// The line is in the file as it was read.
pub data Decision { line: Int, message: Text }

// No other module can make one, or change its text.
pub type Retired {
  pub readonly text: Text,
  pub readonly decisions: List<Decision>,
  pub readonly properties: Properties,  // as they are in that text
  pub readonly has_check_left: Bool,    // A listed one had to stay, if only for a doubt.
  pub readonly unfinished: Progress?,   // if so, or if --whole may change the file further
}

pub type Progress { source: Text, frame: Frame, original: Tree, pub readonly round: Round }
  claim @frame == Frame(@source) and @original.source == @frame.for_rules(@source)

// The file has to be left as it is.
pub data Skipped { line: Int, reason: Text }

// The rules take it that a file starts with its first line, and that its last line has an end. So
// this is what's taken off its start, and put on its end, while they work.
data Frame { mark: Text, ending: Text }

fn Frame.new(source: Str) -> Frame {
  mark = if source.starts_with(byte_order.mark) { byte_order.mark } else { "" }
  ending = if source.ends_with("\n") { "" } else if source.contains("\r\n") { "\r\n" } else { "\n" }
  Frame { mark, ending }
}

fn Frame.for_rules(self, source: Str) -> Text { "{source.trim_prefix(@mark)}{@ending}" }

fn Frame.for_file(self, text: Str) -> Text { "{@mark}{text.trim_suffix(@ending)}" }

pub proof fn framing_loses_nothing(source: Str) {
  claim Frame(source).for_file(Frame(source).for_rules(source)) == source
}

spec fn Frame.gives(self, text: Str, file: Str) -> Bool {
  file.bytes == @mark.bytes + text.trim_suffix(@ending).bytes
}

// Both checks were given the text of this very file and passed it, and the first compared it with
// this original.
spec fn has_passed(file: Str, original: Str, frame: Frame) -> Bool {
  (any audit.keeps_comments(before, after, draft) returned true {
    before.source == original and after.source == draft.text and frame.gives(after.source, file)
  }) and any Round.is_stable(round) returned true { frame.gives(round.tree.source, file) }
}

pub fn source_of(contents: [u8]) -> Str {
  contents.utf8() else fail Skipped { line: 0, reason: "it isn't UTF-8" }
}

pub fn tree_of(source: Str) -> Tree {
  Tree.parse(Frame(source).for_rules(source)) catch InvalidPython(e) {
    fail Skipped { line: e.line, reason: "it isn't valid Python: {e.message}" }
  }
}

// Parses a file as the rules see it. Returns none if it would be skipped for that.
pub fn parse(contents: [u8]) -> Tree? {
  tree_of(source_of(contents)) catch _ { return none }
}

pub fn file(source: Str, take job: Job, edit definitions: Definitions) -> Retired {
  claim if succeeds {
    has_passed(result.text, Frame(source).for_rules(source), Frame(source))
  }

  claim if succeeds and result.unfinished is some(rest) { rest.source == source }

  frame = Frame(source)
  original = tree_of(source)
  names = Names(original)

  // Nothing is dropped from a file that has no check to retire, and no advice.
  if job.advice != Advice {}
      or checks.has_listed_check(original, names, Evidence {}, job.switches) {
    refuse_odd_indentation(original)
    definitions.inform(edit job, original, names)
    job.place.looked_up.add_all(definitions.looked_up.get(job.place.file) else Set())
  }

  round = Round.first(original, job)
  finish(Progress { source, frame, original, round }, edit definitions)
}

// The rules would put statements in the wrong block.
fn refuse_odd_indentation(tree: Tree) {
  odd = tree.logical_lines.first_where(line => tree.is_oddly_indented(line)) else return
  fail Skipped {
    line: tree.source[..odd.start].count("\n") + 1,
    reason: "this line's indentation has a form feed or a backslash",
  }
}

// Goes on with a file, now that the patch may have taken a reason to stop away, or there's more
// advice.
pub fn resume(
  take progress: Progress,
  edit definitions: Definitions,
  take given: Advice = Advice {},
) -> Retired {
  claim if succeeds {
    has_passed(result.text, old progress.original.source, old progress.frame)
  }

  claim if succeeds and result.unfinished is some(rest) { rest.source == old progress.source }

  var job = Job { ..progress.round.job, advice: given }
  definitions.inform(edit job, progress.round.tree, progress.round.names)
  progress.round = progress.round.knowing(job)
  finish(progress, edit definitions)
}

fn finish(take progress: Progress, edit definitions: Definitions) -> Retired {
  loop {
    next = progress.round.next() catch InvalidPython(e) {
      fail our_fault("left invalid Python: {e.message}")
    }

    progress.round = next else break
  }

  Progress { frame, original, round, .. } = progress
  if not audit.keeps_comments(original, round.tree, round.draft) {
    fail our_fault("lost a comment")
  }

  if not round.is_stable() { fail our_fault("left work for a second run") }

  undoubted = Evidence { followed: round.evidence.followed }
  has_check_left = checks.has_listed_check(round.tree, round.names, undoubted, round.job.switches)
  may_go_on = has_check_left or round.job.is_whole and round.draft.text != original.source
  Retired {
    text: frame.for_file(round.draft.text),
    decisions: by_line(
      notes.leftovers(round, round.job.switches, edit definitions.candidates),
      original.source,
    ),
    properties: Properties.of_file(round.tree),
    has_check_left,
    unfinished: if may_go_on { progress } else { none },
  }
}

pub fn our_fault(outcome: Str) -> Skipped {
  Skipped { line: 0, reason: "a bug in retire would have {outcome}" }
}

// For notes on a file that can be parsed, whether or not the rules have seen it.
pub fn decisions_in(contents: [u8], found: [notes.Note]) -> List<Decision> {
  source = contents.utf8() else panic("a file that can be parsed is UTF-8")
  by_line(found, Frame(source).for_rules(source))
}

pub fn by_line(found: [notes.Note], text: Str) -> List<Decision> {
  var decisions = List<Decision>(), line = 1, counted: Size = 0
  for note in found.sorted_by(note => note.offset) {
    line += text.bytes[counted..note.offset].count(byte => byte == '\n')
    counted = note.offset
    decision = Decision { line, message: note.message }
    if decisions.last() != decision { decisions.push(decision) }
  }

  decisions
}
