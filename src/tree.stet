// A Python text with its syntax tree, and the ways to find things in it.
part layout

import ./python { Break, Kind, Python, Role, Span, Value }

pub type Id = index of Tree.nodes

pub data Node {
  kind: Kind,
  role: Role,
  span: Span,
  outer: Span,  // with any parentheses that only group it
  text: Text,
  value: Value?,
  parent: Id,  // The root is its own parent.
  children: List<Id>,
  last_descendant: Id,  // Ids go in the order of the text, so the descendants are a range of them.
  in_f_string: Bool,    // Such a node has no span of its own, so it's never edited.
}

// The `a` of an import's `a as b`. For any other node, it's all of the text.
pub fn Node.original_name(self) -> Str {
  if @kind == :imported_name { @text.cut_text(" as ").0 } else { @text }
}

// The `b` of an import's `a as b`.
pub fn Node.alias(self) -> Str? {
  if @kind == :imported_name { @text.cut_text(" as ").1 } else { none }
}

pub data Tree {
  source: Text,
  nodes: List<Node>,
  logical_lines: List<Span>,
  comments: List<Span>,
  long_strings: List<Span>,
  breaks: List<Break>,
}

pub const root = Id(0)

pub fn Tree.parse(take source: Text) -> Tree {
  syntax = Python.parse(source)
  var nodes = List<Node>()
  for at, node in syntax.nodes {
    if at > 0 { nodes[node.parent].children.push(Id(at)) }
    nodes.push(Node {
      kind: node.kind,
      role: node.role,
      span: node.span,
      outer: node.outer,
      text: node.text,
      value: node.value,
      parent: Id(node.parent),
      children: [],
      last_descendant: Id(at),
      in_f_string: at > 0
        and (nodes[node.parent].in_f_string or nodes[node.parent].kind == :f_string),
    })
  }

  for at in reverse 0..nodes.size {
    if nodes[at].children.last() is some(last) {
      nodes[at].last_descendant = nodes[Int(last)].last_descendant
    }
  }

  Tree {
    source,
    nodes,
    logical_lines: syntax.logical_lines,
    comments: syntax.comments,
    long_strings: syntax.long_strings,
    breaks: syntax.breaks,
  }
}

pub fn Tree.slice(self, span: Span) -> Str { @source[span.start..span.end] }

pub fn Tree.all(self, parent: Id, role: Role) -> List<Id> {
  parent.children.filter(child => child.role == role)
}

pub fn Tree.first(self, parent: Id, role: Role) -> Id? {
  at = try parent.children.find_where(child => child.role == role)
  parent.children[at]
}

// Returns a child that Python's grammar requires.
pub fn Tree.child(self, parent: Id, role: Role) -> Id {
  @first(parent, role) else panic("the grammar requires this child")
}

// A node contains itself.
pub fn Tree.contains(self, ancestor: Id, id: Id) -> Bool {
  ancestor <= id <= ancestor.last_descendant
}

// Includes the node itself.
pub fn Tree.descendants(self, id: Id) -> List<Id> {
  List.filled_by(Int(id.last_descendant) - Int(id) + 1, at => Id(Int(id) + at))
}

pub fn Tree.starting_in(self, span: Span) -> List<Id> {
  first = @nodes.partition_point(node => node.span.start < span.start)
  end = @nodes.partition_point(node => node.span.start < span.end)
  List.filled_by(end - first, at => Id(first + at))
}

pub fn Tree.is_statement(self, id: Id) -> Bool {
  id.role is :body | :else_body | :finally_body and id.parent.kind is not :conditional | :lambda
}

// The statement before this one in its block.
pub fn Tree.previous_statement(self, statement: Id) -> Id? { @neighbor(statement, -1) }

pub fn Tree.next_statement(self, statement: Id) -> Id? { @neighbor(statement, 1) }

fn Tree.neighbor(self, id: Id, step: Int) -> Id? {
  siblings = id.parent.children
  other = try siblings.get(siblings.partition_point(sibling => sibling < id) + step)
  if other.role == id.role { other } else { none }
}

// Says whether an item or an argument starts with `*` or `**`.
pub fn Tree.is_unpacked(self, id: Id) -> Bool {
  id.kind == :starred or id.kind == :keyword and id.text.is_empty()
}

// Returns the expressions whose value this one may have, such as the two sides of `a or b`.
pub fn Tree.choices(self, id: Id) -> List<Id> {
  if id.kind is not :conditional | :conjunction | :disjunction | :walrus { return [id] }

  sides = id.children.filter(child => child.role is not :condition | :target)
  sides.flat_map(side => @choices(side))
}

// Returns the parts of `a.b.c`, or none for any other expression.
pub fn Tree.dotted_name(self, id: Id) -> List<Text>? {
  var path = match id.kind {
    :identifier => List<Text>()
    :attribute => try @dotted_name(@child(id, :operand))
    else => return none
  }

  path.push(id.text)
  path
}

pub fn Tree.ends_with(self, id: Id, path: [Text]) -> Bool {
  if id.kind is not :identifier | :attribute or path.last() != id.text { return false }

  path.size == 1
    or id.kind == :attribute and @ends_with(@child(id, :operand), path[..path.size - 1])
}

pub fn Tree.is_docstring(self, id: Id) -> Bool {
  if id.kind != :expression_statement or @previous_statement(id) is not none { return false }
  if id.parent.kind is not :source_file | :class_definition | :function | :async_function {
    return false
  }

  // A string that isn't valid Unicode has no Value, so this goes by how it's written.
  literal = @child(id, :operand)
  literal.kind == :literal
    and @slice(literal.span).trim_start_chars(string_prefixes).get(0) is some('\'' | '"')
}

const string_prefixes = ascii_set("rRuU")

pub fn Tree.is_import(self, id: Id) -> Bool { id.children.first()?.kind == :imported_name }

pub fn Tree.is_elif(self, id: Id) -> Bool {
  id.kind == :if_statement and @slice(id.span).starts_with("elif")
}
