// Asks Python's ast and tokenize modules what a text says. python.py answers the port, and decides
// nothing about switches. Every position is a byte offset into the text.

pub data Span { start: Size, end: Size } where start <= end

pub fn Span.has(self, offset: Int) -> Bool { @start <= offset < @end }

// The spans are in order and don't overlap.
pub fn is_in(spans: [Span], offset: Size) -> Bool {
  spans.get(spans.partition_point(span => span.end <= offset)) is some(span) and span.has(offset)
}

pub type Kind =
  | source_file
  // Statements
  | function
  | async_function
  | class_definition
  | assignment  // with or without an annotation
  | augmented_assignment
  | if_statement
  | while_loop
  | for_loop
  | try_statement
  | with_statement
  | match_statement
  | return_statement
  | jump  // raise, break or continue
  | assertion
  | global_declaration
  | nonlocal_declaration
  | expression_statement
  | pass_statement
  | other_statement  // The text of a `from` import is its module, with any dots before it.
  // Expressions
  | literal
  | identifier
  | attribute
  | subscript
  | call
  | conjunction
  | disjunction
  | negation
  | conditional
  | comparison
  | operation  // any other unary or binary operator, or a slice
  | sequence   // a tuple, a list or a set
  | dictionary
  | f_string
  | lambda
  | comprehension
  | walrus
  | await_expression
  | yield_expression
  | starred
  // Parts of those
  | parameter
  | type_parameter
  | keyword
  | imported_name  // Node.original_name and Node.alias, in tree.stet, take its text apart.
  | declared_name  // in a global or nonlocal statement
  | capture        // an except clause or a pattern, which may bind a name
  | value_pattern  // It has a child, unless it's True, False or None.
  | or_pattern
  | class_pattern  // Its text is the attributes that it reads by name.
  | for_clause     // Its text is "async" if it is.
  | other

// What a node is to its parent.
pub type Role =
  | body
  | else_body
  | finally_body
  | handler
  | condition
  | filter  // the condition of a comprehension or a case
  | target
  | deleted
  | operand
  | callee
  | argument
  | decorator
  | base
  | annotation
  | default_value
  | iterable
  | context
  | positional
  | keyword_only
  | variadic
  | other

// Numbers that an F64 can't hold exactly, bytes and the like have no Value.
pub type Value = boolean(Bool) | nothing | number(F64) | string(Text)

pub fn Value.is_true(self) -> Bool {
  match self {
    :boolean(truth) => truth
    :nothing => false
    :number(number) => number != 0.0
    :string(text) => not text.is_empty()
  }
}

pub data Node {
  kind: Kind,
  role: Role,
  parent: Size,  // its position in the list of nodes. The root is its own parent.
  span: Span,    // Inside an f-string, this is the whole f-string.
  outer: Span,   // with any parentheses that only group it
  text: Text,    // its name, its operators or a string's contents
  value: Value?,
}

// A line break between brackets.
pub data Break { offset: Size, bracket: Size }

// Each list is in the order of the text, and a node comes before its children.
pub data Syntax {
  nodes: List<Node>,
  logical_lines: List<Span>,  // from the first token to just after the line break
  comments: List<Span>,
  long_strings: List<Span>,  // those that span lines
  breaks: List<Break>,
}

pub data InvalidPython { line: Size, message: Text }

pub port Python {
  parse(source: Str) readonly -> Syntax fails InvalidPython
}
