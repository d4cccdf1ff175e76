// All the Python files in the folder, and which of them have each word.
import ./words

// The name is the file's path below the folder.
pub data File { name: Text, contents: List<u8> }

pub type Project { pub readonly files: List<File>, files_by_word: Map<List<u8>, List<Size>> }

pub fn Project.new(take files: List<File>) -> Project {
  var files_by_word = Map<List<u8>, List<Size>>()
  for at, file in files {
    words.each_in(file.contents, word => {
      edit holders = files_by_word.get_or_insert(word, [])
      if holders.last() != at { holders.push(at) }
    })
  }

  Project { files, files_by_word }
}

// Returns their positions in `files`, in order.
pub fn Project.files_naming(self, name: Str) -> List<Size> {
  word = words.first(name) else return []
  holders = @files_by_word.get(word) else return []
  if word.size == name.size { return holders }
  holders.filter(at => words.mentions(@files[at].contents, name))
}
