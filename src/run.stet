// The outline of a run. It picks the files that may use a switch, retires the switches in the
// covered ones, and surveys the others. report.stet then writes down what it found.
import ./plain
import ./project { Project }
import ./results { Outcome, Rewrites }
import ./retire { Decision }
import ./survey { Survey }
import ./switches { Switches }
import ./whole/run as whole

pub data Findings {
  files: List<Size>,                   // those that there may be something to say about, in order
  outcomes: Map<Size, Outcome>,        // of the covered ones among them
  surveys: Map<Size, Survey>,          // of the others
  lookups: Map<Size, List<Decision>>,  // on those that shield every module from --whole
  unnamed: List<Text>,                 // the switches that no file names
}

// The uncovered files are those that --only keeps the patch from touching.
pub fn over_folder(
  project: Frozen<Project>,
  switches: Frozen<Switches>,
  is_whole: Bool,
  uncovered: Set<Size>,
) -> Findings {
  suspects = Suspects(project, switches)
  rewrites = if is_whole {
    whole.retire_files(project, switches, suspects.files, uncovered)
  } else {
    covered = suspects.files.filter(at => not uncovered.has(at))
    Rewrites { outcomes: plain.retire_files(project, switches, covered) }
  }

  files = in_order(suspects.files + rewrites.outcomes.keys() + rewrites.left_behind.keys())
  surveys = survey.of_files(project, switches, files.filter(at => uncovered.has(at)), rewrites)
  Rewrites { outcomes, lookups, .. } = take rewrites
  Findings { files, outcomes, surveys, lookups, unnamed: suspects.unnamed }
}

// The files that may use a switch, and the switches that no file names.
type Suspects { files: List<Size>, unnamed: List<Text> }

fn Suspects.new(project: Project, switches: Switches) -> Suspects {
  var files = List<Size>(), unnamed = List<Text>()
  for name, _ in switches.by_name {
    holders = project.files_naming(name)
    if holders.is_empty() { unnamed.push(name) }
    files += holders
  }

  // A check may work out its switch's name as it runs.
  for form in switches.forms {
    if form.slot != :attribute and form.path.last() is some(name) {
      files += project.files_naming(name)
    }
  }

  Suspects { files: in_order(files), unnamed }
}

fn in_order(files: [Size]) -> List<Size> { Set.of(files).keys().sorted() }
