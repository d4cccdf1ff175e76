// Narrows down, without parsing, which files may make a descriptor: an object whose class has a
// `__get__`. properties.stet then parses just those that some read leads to.
import ./outline { Statement }
import ./project { Project }
import ./words

// Returns, for each such file, the words of the statements that may define a descriptor or its
// class, or pass one on.
pub fn likely_names(project: Project) -> Map<Size, Set<List<u8>>> {
  var found = Map<Size, Set<List<u8>>>(), leads = Set<Text>(), at = 0
  leads.extend(["__get__", "cached_property"])
  while at < leads.size {
    lead = copy leads.key_at(at)
    for file in project.files_naming(lead) {
      each_use(project.files[file].contents, lead, (statement, heirs) => {
        found.get_or_insert(file, Set()).extend(words.all_in(statement) + heirs)
        leads.extend(heirs.map(heir => heir.utf8_lossy()))
      })
    }

    at += 1
  }

  found
}

// Visits each statement that has this name, with the names that other files may know it by then.
fn each_use(text: [u8], name: Str, visit: fn([u8], List<List<u8>>)) {
  var classes = Map<Size, List<u8>>(), is_top_level = true  // the latest class at each indentation
  outline.each_statement(text, statement => {
    is_class = statement.starts_with("class")
    if is_class {
      classes[statement.indent] = words.first(statement.text[5..]) else ""
    }

    if statement.indent == 0 {
      is_top_level =
        not (is_class or statement.starts_with("def") or statement.starts_with("async"))
    }

    if not words.mentions(statement.text, name) { return }

    var heirs = aliases(statement, name)
    if is_class {
      heirs.push(classes[statement.indent])
    } else if name == "__get__" {
      heirs += classes.filter_map((indent, class) => if indent < statement.indent {
        class
      } else {
        none
      })
    } else if is_top_level {
      heirs += statement.targets()
    }

    visit(statement.text, heirs)
  })
}

// Returns the `b` of each `name as b` in an import.
fn aliases(statement: Statement, name: [u8]) -> List<List<u8>> {
  if not words.mentions(statement.text, "import") { return [] }

  all = words.all_in(statement.text)
  var found = List<List<u8>>()
  for at in 2..all.size {
    if all[at - 2] == name and all[at - 1] == "as".bytes { found.push(all[at]) }
  }

  found
}
