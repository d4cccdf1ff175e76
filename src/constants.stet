import ./checks { Doubts }
import ./constants/assignments { AssignmentFinder }
import ./constants/namesakes
import ./constants/overrides
import ./modules { Modules }
import ./names { Names }
import ./switches { Switches }
import ./tree { Tree }

// This looks beyond the file's checks, since a rewrite may bring a constant into one.
pub fn doubts_about(
  edit modules: Modules,
  edit finder: AssignmentFinder,
  switches: Switches,
  file: Size,
  tree: Tree,
  names: Names,
) -> Doubts {
  if switches.forms.all(form => form.slot == :attribute) { return Doubts {} }

  Doubts {
    overridden: overrides.overridden(edit modules, edit finder, switches, file, tree, names),
    misnamed: namesakes.misnamed(edit modules, edit finder, switches, tree),
  }
}
