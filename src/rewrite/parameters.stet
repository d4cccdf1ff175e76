// Removes a helper's parameter that only the dropped code read, along with its arguments.
part of rewrite

// Takes one parameter in a round, since two that are next to each other share a comma.
fn Round.remove_parameter(self, definition: Id) -> List<Edit>? {
  if @baseline.was_idle(@tree, @draft, definition) { return none }

  for child in definition.children {
    if child.kind == :parameter and @removal_of_parameter(child) is some(edits) { return edits }
  }

  none
}

fn Round.removal_of_parameter(self, parameter: Id) -> List<Edit>? {
  variable = try @names.variable(parameter)
  if not @has_lost_its_use(parameter) or not @privacy.is_in_sight(@tree, variable) { return none }

  passed = try arguments.passed_to(@tree, @helpers, parameter)
  dropped = passed.arguments + parameter.children
  if dropped.any(id => @facts.effect(@tree, id) != :harmless) { return none }

  var edits: List<Edit> = [@removal_of_item(span(@start_with_star(parameter), parameter.span.end))]
  edits.extend(passed.arguments.map(argument => @removal_of_item(argument.outer)))
  edits
}

// A bare `*` can't outlast the parameters after it.
fn Round.start_with_star(self, parameter: Id) -> Size {
  start = parameter.span.start
  if @tree.all(parameter.parent, :keyword_only) != [parameter] { return start }

  before_comma = @tree.previous_token(@tree.previous_token(start) - 1)
  if @tree.source[before_comma - 1] == '*' { before_comma - 1 } else { start }
}

fn Round.removal_of_item(self, item: Span) -> Edit {
  if @tree.item_after(item.end) is some(next) { return @replacing(span(item.start, next), []) }

  before = @tree.previous_token(item.start)
  after = @tree.next_token(item.end)
  closing = if @tree.source[after] == ',' { @tree.next_token(after + 1) } else { after }
  if @tree.source[before - 1] == '(' { return @replacing(span(before, closing), []) }

  // The comma before the last item goes with it, unless that would move a comment to another item.
  if @tree.comments_in(span(before, closing)).is_empty() or @tree.line_start(item.start) <= before {
    return @replacing(span(before - 1, item.end), [])
  }

  is_closed_below = @tree.line_start(closing) > item.end
  start = if is_closed_below { @tree.line_start(item.start) } else { item.start }
  @replacing(
    span(start, closing),
    if is_closed_below { [kept(@tree.line_start(closing), closing)] } else { [] },
  )
}
