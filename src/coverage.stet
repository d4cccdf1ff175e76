// Says which files --only lets the patch touch.

// The paths are as they were typed. Without any, every file is covered.
pub data Coverage { paths: List<Text> = [] }

pub fn Coverage.has(self, file_name: Str) -> Bool {
  @paths.is_empty() or @paths.any(path => covers(path, file_name))
}

// Both are relative to the folder. An empty path is likelier to be a script's unset variable than a
// wish for every file.
pub fn covers(path: Str, file_name: Str) -> Bool {
  if path.is_empty() or path.starts_with("/") { return false }

  var names = file_name.split('/')
  for name in path.split('/') {
    if name is not "" | "." and names.next() != name { return false }
  }

  true
}
