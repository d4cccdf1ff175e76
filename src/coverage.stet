// Says which files --only lets the patch touch.
import ./project { Project }

// The paths are as they were typed. Without any, every file is covered.
pub data Coverage { paths: List<Text> = [] }

pub fn Coverage.has(self, file_name: Str) -> Bool {
  @paths.is_empty() or @paths.any(path => covers(path, file_name))
}

// Returns the positions of the files that it doesn't have.
pub fn Coverage.left_out(self, project: Project) -> Set<Size> {
  var uncovered = Set<Size>()
  for at, file in project.files {
    if not @has(file.name) { uncovered.add(at) }
  }

  uncovered
}

// Both are relative to the folder. An empty path is likelier to be a script's unset variable than a
// wish for every file.
pub fn covers(path: Str, file_name: Str) -> Bool {
  if path.is_empty() or path.starts_with("/") { return false }

  var names = file_name.split('/')
  for name in path.split('/') {
    if name is not "" | "." and names.next() != name { return false }
  }

  true
}
