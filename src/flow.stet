// Follows the order in which statements run.
import ./python { Role }
import ./tree { Id, Tree }

// Says whether the statement after this one can never run. A `with` may swallow an exception, and a
// loop may be left by `break`, so those never count.
pub fn ends_flow(tree: Tree, statement: Id) -> Bool {
  match statement.kind {
    :return_statement | :jump => true
    :if_statement => block_ends(tree, statement, :body) and block_ends(tree, statement, :else_body)
    :try_statement => block_ends(tree, statement, :finally_body)
      or (block_ends(tree, statement, :body) or block_ends(tree, statement, :else_body))
        and tree.all(statement, :handler).all(handler => block_ends(tree, handler, :body))
    else => false
  }
}

pub fn block_ends(tree: Tree, parent: Id, role: Role) -> Bool {
  parent.children.any(statement => statement.role == role and ends_flow(tree, statement))
}

// Returns the statements that come after one that ends the flow, in the same block.
pub fn unreachable(tree: Tree) -> Set<Id> {
  var found = Set<Id>()
  for id: Id, _ in tree.nodes {
    if not tree.is_statement(id) { continue }
    previous = tree.previous_statement(id) else continue
    if found.has(previous) or ends_flow(tree, previous) { found.add(id) }
  }

  found
}
