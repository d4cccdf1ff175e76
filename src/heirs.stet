// Finds the names that may get their value or a base class from some others, anywhere in the
// folder. It goes by names alone and parses nothing, so it only says which files are worth parsing.
import ./imports
import ./outline { Statement }
import ./project { Project }
import ./walk { Walk }
import ./words

pub data Heirs {
  names: Set<List<u8>>,  // those that other files may use, with the ancestors
  // those that each file defines, even in a class's body
  by_file: Map<Size, Set<List<u8>>>,
}

// How far to go: to other names for the same object, or to its subclasses and instances too.
pub type Kinship = same | derived

type Link { name: List<u8>, source: List<u8>, kinship: Kinship, is_shared: Bool = true }

pub fn Heirs.new(project: Project, ancestors: [Text], kinship: Kinship) -> Heirs {
  var names = Walk(Set.of(ancestors.map(name => copy name.bytes)))
  var by_file = Map<Size, Set<List<u8>>>()
  var by_source = Map<List<u8>, List<(Size, Link)>>(), scanned = Set<Size>()
  while names.next() is some(source) {
    for file in project.files_naming(source.utf8_lossy()) {
      if not scanned.add(file) { continue }

      outline.each_statement(project.files[file].contents, statement => {
        for link in links(statement) {
          if kinship == :derived or link.kinship == :same {
            by_source.get_or_insert(link.source, []).push((file, link))
          }
        }
      })
    }

    for (file, link) in by_source.get(source) else [] {
      by_file.get_or_insert(file, Set()).add(link.name)
      if link.is_shared { names.add(link.name) }
    }
  }

  Heirs { names: names.found, by_file }
}

// Pairs each name that a statement defines with each that it may come from. A class that has a
// `__get__` comes from that.
fn links(statement: Statement) -> List<Link> {
  tokens = statement.tokens
  var found = if statement.enclosure is :function { [] } else { assignment_links(statement) }
  for at, token in tokens {
    if token.text == "__get__" and statement.enclosure is :class(name) {
      found.push(Link { name, source: token.text, kinship: :derived })
    } else if token.text == "as" and statement.is_import() {
      found.push(Link { name: statement.at(at + 1), source: statement.at(at - 1), kinship: :same })
    } else if at > 1 and statement.at(0) == "class" and ends_name(statement, at) {
      found.push(Link { name: statement.at(1), source: token.text, kinship: :derived })
    }
  }

  found
}

fn assignment_links(statement: Statement) -> List<Link> {
  tokens = statement.tokens
  equals = tokens.find_last_where(token => token.text == "=" and not token.is_nested) else return []
  end = tokens[..equals].find_where(token => token.text is ":" | "lambda") else equals
  targets = tokens[..end].filter(token => token.is_word() and not token.is_nested)

  is_plain =
    tokens[equals + 1..].all(token => token.is_word() or token.text is "." | "," | "(" | ")")
  var sources = List<(List<u8>, Kinship)>()
  for at in equals..tokens.size {
    if tokens[at].is_string() and imports.is_importer(statement.at(at - 2)) {
      sources += words.all_in(tokens[at].text).map(word => (word, Kinship.same))
    } else if not tokens[at].is_nested
        and (ends_name(statement, at) or has_method_call(statement, at)) {
      is_same = is_plain and statement.at(at + 1) is not "(" | "."
      sources.push((tokens[at].text, if is_same { :same } else { :derived }))
    }
  }

  is_shared = statement.enclosure is :file
  targets.flat_map(target => {
    sources.map(((source, kinship)) => Link { name: target.text, source, kinship, is_shared })
  })
}

fn has_method_call(statement: Statement, at: Size) -> Bool {
  statement.tokens[at].is_word() and statement.at(at + 1) == "." and statement.at(at + 3) == "("
}

// Says whether this token is a name, or the last part of a dotted one.
fn ends_name(statement: Statement, at: Size) -> Bool {
  statement.tokens[at].is_word() and statement.at(at + 1) != "."
}
