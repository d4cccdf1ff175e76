// What was already so of a file as its authors left it. The rules act only on what the switches
// have changed, so they ask here first. Offsets are in the file as it was read.
import ./flow
import ./python { Span }
import ./tree { Tree }

pub type Baseline { unreachable: List<Span> }

pub fn Baseline.new(tree: Tree) -> Baseline {
  Baseline { unreachable: flow.unreachable(tree).map(id => id.span) }
}

pub fn Baseline.was_unreachable(self, offset: Size) -> Bool {
  @unreachable.any(span => span.has(offset))
}
