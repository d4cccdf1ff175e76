// Finds what a file does as it's loaded.
part of summary

// The references of its names.
pub type ImportStatement = List<Size>

// What a file that only defines things still runs, besides its imports.
pub data Startup {
  reads: Set<properties.Name> = Set(),
  subclasses: List<Class> = [],
  has_checks: Bool = false,  // Folder.startup says whether they count as calls.
}

fn Summarizer.import_statements(self, positions: Map<Id, Size>) -> List<ImportStatement> {
  @tree.descendants(root)
    .filter(id => @tree.is_import(id))
    .map(id => id.children.map(name => positions[name]))
}

// Returns none if the file does more than define things.
fn Summarizer.startup(self, positions: Map<Id, Size>) -> Startup? {
  besides_checks = @effects_besides_checks()
  var startup = Startup {}, waiting = @tree.all(root, :body)
  while waiting.pop() is some(statement) {
    if not @only_defines(statement, besides_checks) { return none }
    if not @only_defines(statement, @effects) { startup.has_checks = true }

    startup.reads.add_all(@reads(statement))
    if statement.kind == :class_definition { waiting += @tree.all(statement, :body) }
    if @tree.first(statement, :base) is not none {
      startup.subclasses.push(@class(statement, positions))
    }
  }

  startup
}

fn Summarizer.effects_besides_checks(self) -> Effects {
  var found = copy @effects
  for check in @checks { found.mark_harmless(@tree, check.whole) }
  found
}

fn Summarizer.only_defines(self, statement: Id, known: Effects) -> Bool {
  if @tree.first(statement, :decorator) is not none { return false }

  match statement.kind {
    :pass_statement => true
    :expression_statement => statement.children[0].kind == :literal
    :function | :async_function => @is_still(statement, known)
    :assignment => @is_still(statement, known)
      and @tree.all(statement, :target).all(id => id.kind == :identifier)
    :class_definition => @tree.first(statement, :argument) is none
    else => @tree.is_import(statement)
  }
}
