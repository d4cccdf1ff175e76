// Finds the classes that are mixed with others anywhere in the folder, by name and without parsing.
import ./walk
import ./words

pub type Mixins {
  mixed: Set<List<u8>> = Set(),                   // those that are one of several bases
  parents: Map<List<u8>, Set<List<u8>>> = Map(),  // each name's bases, or what it's imported for
}

pub fn Mixins.new() -> Mixins { Mixins {} }

pub fn Mixins.add_file(edit self, text: [u8]) {
  var start = 0
  for line in text.split('\n') {
    if line.words().first() == "class".bytes and line.find('(') is some(opening) {
      @add_class(line[..opening], in_parentheses(text[start + opening..]))
    } else if line.contains(" as ") {
      @add_aliases(words.all_in(line))
    }

    start += line.size + 1
  }
}

fn Mixins.add_class(edit self, heading: [u8], bases: [u8]) {
  [_, name, ..] = words.all_in(heading) else return
  @parents.get_or_insert(name, Set()).extend(words.all_in(bases))
  if bases.has(',') { @mixed.extend(words.all_in(bases)) }
}

fn Mixins.add_aliases(edit self, line: [List<u8>]) {
  for at in 2..line.size {
    if line[at - 1] == "as".bytes { @parents.get_or_insert(line[at], Set()).add(line[at - 2]) }
  }
}

// The text starts with a parenthesis. One that's never closed isn't code.
fn in_parentheses(text: [u8]) -> [u8] {
  var depth = 0
  for at, byte in text {
    if byte == '(' { depth += 1 }
    if byte == ')' { depth -= 1 }
    if depth == 0 { return text[..at] }
  }

  text[..0]
}

// Returns their names, with those of all the classes that they inherit from.
pub fn Mixins.names(self) -> Set<List<u8>> {
  walk.reached(@mixed, name => @parents.get(name)?.keys() else [])
}
