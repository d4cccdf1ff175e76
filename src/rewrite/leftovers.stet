// Says where the rules have had to stop, once there are no more rounds.
part of rewrite

const kept_for_effects = "this is kept only in case it has side effects"

pub fn Round.describe_leftover(self, id: Id) -> Text? {
  if @is_newly_unreachable(id) {
    return "this can't run now, but removing it would change the rest"
  }

  match id.kind {
    :literal if @draft.origin(id.span.start).authorship == :written and not id.in_f_string => {
      "this is now always {@tree.slice(id.span)}, and the code around it may be simpler"
    }
    :pass_statement if @is_placeholder(id) => "this block is now empty"
    :expression_statement if not @baseline.was_in_expression_statement(@origin(id)) => {
      kept_for_effects
    }
    :identifier if @unwanted_value(id) is some(value) and @side_effects(value) is not none => {
      kept_for_effects
    }
    :other_statement if id.children.any(name => @is_kept_import(name)) => kept_for_effects
    :imported_name if @is_kept_import(id) => none
    else => @describe_unused(id)
  }
}

fn Round.describe_unused(self, id: Id) -> Text? {
  variable = try @names.variable(id)
  if not @has_lost_its_use(id) or variable.name is "self" | "cls" { return none }
  if @privacy.annotated.has(@tree, variable) { return none }

  // A public name that another file has is probably still needed.
  is_export = variable.scope == root
    and id.kind != :imported_name
    and not privacy.is_private_name(variable.name)
  if is_export and @privacy.is_named_elsewhere(variable.name) { return none }

  "{variable.name} is no longer used here, but may be needed for another reason"
}
