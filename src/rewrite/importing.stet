// Removes the imported names that --whole has found to be spare.
part of rewrite

fn Round.remove_import(self, statement: Id) -> Edit? {
  imported = statement.children
  if imported.all(id => id.kind == :imported_name and @is_spare_in_folder(id)) {
    @removal(statement)
  } else {
    none
  }
}

fn Round.remove_imported_name(self, id: Id) -> Edit? {
  statement = id.parent
  if not @is_spare_in_folder(id) or @remove_import(statement) is not none { return none }
  if id.span.end < statement.span.end { return @removal_of_item(id.span) }

  previous = statement.children[statement.children.size - 2]
  deletion(previous.span.end, id.span.end)
}

fn Round.is_kept_import(self, id: Id) -> Bool {
  id.kind == :imported_name and @job.advice.kept.has(@origin(id))
}
