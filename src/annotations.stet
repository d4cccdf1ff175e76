// Finds the uses of names that aren't reads in the tree: those in `# type:` comments and quoted
// annotations, and the attributes that class patterns ask for.
import ./names { Names, Variable }
import ./outline
import ./python { Span }
import ./stores
import ./tree { Id, Tree, root }

// A dotted name in a type.
pub data TypeName {
  scope: Id,  // of the variable that it starts with
  name: Text,
  attributes: List<Text>,
  offset: Size,  // of its comment or annotation
  owner: Id,     // It goes if this does.
}

pub fn type_names(tree: Tree, names: Names) -> List<TypeName> {
  var found = List<TypeName>()
  for comment in tree.comments {
    text = tree.slice(comment)[1..].trim_start().strip_prefix("type:") else continue
    paths = dotted_names(text, is_quoted: true)
    if paths.first() is none | some(["ignore"]) { continue }

    owner = statement_with(tree, comment)
    found += paths.flat_map(path => resolved(tree, names, path, comment.start, owner))
  }

  for id: Id, node in tree.nodes {
    if node.role != :annotation { continue }

    paths = dotted_names(tree.slice(node.outer), is_quoted: false)
    found += paths.flat_map(path => resolved(tree, names, path, node.span.start, id))
  }

  found
}

// Returns the names in a type that are between quotes. A comment's all count as that.
fn dotted_names(text: [u8], is_quoted: Bool) -> List<List<Text>> {
  var found = List<List<Text>>()
  outline.each_statement(text, statement => {
    tokens = statement.tokens
    is_prose = any at in 1..tokens.size { tokens[at - 1].is_word() and tokens[at].is_word() }
    if is_prose and is_quoted { return }

    var is_in_literal = false
    for at, token in tokens {
      if token.text is "Literal" | "]" { is_in_literal = token.text == "Literal" }
      if token.is_string() and not is_in_literal {
        found += dotted_names(token.contents(), is_quoted: true)
      } else if is_quoted and token.is_word() and statement.at(at - 1) != "." {
        found.push(statement.dotted_name_from(at))
      }
    }
  })

  found
}

// Returns the innermost statement whose own lines have the comment, or else the root.
fn statement_with(tree: Tree, comment: Span) -> Id {
  var id = Id(tree.nodes.partition_point(node => node.span.start <= comment.start) - 1)
  while id != root
      and not (tree.is_statement(id)
        and tree.owns_lines(id)
        and comment.start < tree.statement_end(id)) {
    id = id.parent
  }

  id
}

// In a class, a name may mean either its member or the variable outside.
fn resolved(tree: Tree, names: Names, path: [Text], offset: Size, owner: Id) -> List<TypeName> {
  var found = List<TypeName>(), scope = owner
  loop {
    scope = names.scope(scope)
    if scope != root and not names.variables.has((scope, path[0])) { continue }

    found.push(TypeName { scope, name: path[0], attributes: path[1..], offset, owner })
    if scope.kind != :class_definition { return found }
  }
}

// A file's own variables that are used in any of these ways. A class's go by their names alone.
pub type Annotated { variables: Set<(Id, Text)> = Set(), members: Set<Text> = Set() }

pub fn Annotated.new(tree: Tree, names: Names) -> Annotated {
  var annotated = Annotated { members: matched_attributes(tree) }
  for found in type_names(tree, names) {
    annotated.variables.add((found.scope, found.name))
    annotated.members.extend(found.attributes)
  }

  annotated
}

pub fn Annotated.has(self, tree: Tree, variable: Variable) -> Bool {
  @variables.has((variable.scope, variable.name))
    or variable.scope.kind == :class_definition and @members.has(variable.name)
}

fn matched_attributes(tree: Tree) -> Set<Text> {
  var by_name = Set<Text>(), by_position = Set<Text>(), has_positions = false
  for id: Id, node in tree.nodes {
    if node.kind == :class_pattern {
      keywords = node.text.words().map(word => "{word}")
      if node.children.size > 1 + keywords.size { has_positions = true }
      by_name.extend(keywords)
    } else if node.text == "__match_args__" and stores.value_given(tree, id) is some(list) {
      by_position.extend(list.children.map(item => item.text))
    }
  }

  if has_positions { by_name.union(by_position) } else { by_name }
}
