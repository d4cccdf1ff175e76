// retire [--whole] [--only PATH]... SWITCHES FOLDER
//
// Prints a patch for the Python files in the folder, and on standard error, the uses that need a
// person's decision.
import cli
import io
import system
import ./coverage { Coverage }
import ./project { File, Project }
import ./report { Report }
import ./switches { Switches }

// Prints a patch that fixes finished switches at their final values.
data Options {
  switches: cli.File,  // a list of lines such as: new_checkout = True
  folder: cli.File,    // the top of the Python code
  whole: Bool,         // promise that nothing outside the folder uses its names
  only: List<Text>,    // patch just this subfolder or file of FOLDER
}

Options is cli.Cli {
  switches as "SWITCHES", folder as "FOLDER", only as "--only PATH"
}

const exit_skipped_file = 1
const exit_bad_input = 2
const exit_lost_output = 3

fn read_project(folder: cli.File) -> Project {
  var files = List<File>()
  for entry in io.walk(folder.path(), enter: below => is_own_code(below)) {
    if entry.stat.kind == :file and entry.name.ends_with(".py") {
      files.push(File { name: entry.name, contents: io.read(entry.path) })
    }
  }

  Project(files, folder_name(folder.text()))
}

fn is_own_code(folder: Str) -> Bool {
  name = folder.split('/').last() else folder
  not name.starts_with(".") and name is not "site-packages" | "node_modules"
}

fn folder_name(path: Str) -> Text? {
  name = try path.split('/').filter(part => part is not "" | ".").last()
  if name == ".." { none } else { name }
}

expect folder_name("src/shop/.") == "shop" and folder_name(each(".", "./", "shop/..")) is none

fn complain(exit_code: u8, message: Str) -> u8 {
  io.report(exit_code, "retire: {system.unquoted_line(message)}")
}

fn main() -> u8 {
  options = cli.read<Options>("retire") catch e { return cli.report(e) }
  list = io.read_text(options.switches.path()) catch e { return complain(exit_bad_input, "{e}") }
  switches = Switches.parse(list) catch e {
    return complain(exit_bad_input, "{options.switches.text()}:{e.line}: {e.problem.message}")
  }

  // A file that can't be read might use a helper, so nothing is safe to remove without it.
  project = read_project(options.folder) catch e { return complain(exit_bad_input, "{e}") }
  unmatched =
    options.only.filter(path => not project.files.any(file => coverage.covers(path, file.name)))
  for path in unmatched { _ = complain(exit_bad_input, "{path} covers no Python file") }
  if not unmatched.is_empty() { return exit_bad_input }

  report = Report(Frozen.of(project), switches, options.whole, Coverage { paths: options.only })
  io.write_stdout(report.patch) catch e {
    return complain(exit_lost_output, "the patch is incomplete: {e}")
  }

  for message in report.messages {
    if Stderr.write("{system.unquoted_line(message)}\n") is not :done { return exit_lost_output }
  }

  if report.is_complete { 0 } else { exit_skipped_file }
}
