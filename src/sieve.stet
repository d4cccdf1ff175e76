// Picks out, without parsing them, the few files that may look up a module's names by data.
import ./imports
import ./lookups { tools }
import ./outline { Statement }
import ./words

// Says whether some statement has a computed lookup, and also a module of one of these names, or
// a variable that may hold one.
pub fn may_look_into(text: [u8], modules: Set<List<u8>>) -> Bool {
  imported = imported_words(text)
  var holders = Set<List<u8>>(), asked = Set<List<u8>>(), is_found = false
  outline.each_statement(text, statement => {
    tokens = statement.tokens
    has_module = any at in 0..tokens.size {
      is_module(statement, at, modules, imported) or holders.has(tokens[at].text)
    }

    if has_module { holders.extend(bound_words(statement)) }
    if any at in 0..tokens.size { may_be_lookup(statement, at) } {
      is_found = is_found or has_module
      for token in tokens {
        words.each_in(token.text, word => { asked.add(word) })
      }
    }
  })

  is_found or asked.has_any(holders)
}

fn imported_words(text: [u8]) -> Set<List<u8>> {
  var found = Set<List<u8>>()
  outline.each_statement(text, statement => {
    keyword = statement.tokens.find_where(token => token.text == "import") else return
    for token in statement.tokens[keyword + 1..] {
      if token.is_word() or token.text == "*" { found.add(token.text) }
    }
  })

  found
}

// Returns the variables that a statement may give a value that it's written in.
fn bound_words(statement: Statement) -> List<List<u8>> {
  tokens = statement.tokens
  if statement.at(0) == "for" { return [statement.at(1)] }

  equals = tokens.find_last_where(token => token.text == "=" and not token.is_nested) else 0
  var found = List<List<u8>>()
  for at, token in tokens {
    is_bound = at < equals and not token.is_nested
      or statement.is_function() and statement.at(at + 1) is "=" | ":"
    if is_bound and token.is_word() and statement.at(at + 1) != "." { found.push(token.text) }
  }

  found
}

// Says whether a token may be one of the modules as a whole, which the `shop` of `shop.pay` isn't.
fn is_module(
  statement: Statement,
  at: Size,
  modules: Set<List<u8>>,
  imported: Set<List<u8>>,
) -> Bool {
  token = statement.tokens[at]
  if token.is_string() {
    is_code = is_f_string(statement, at) and may_be_lookup(statement, at)
      or imports.is_importer(statement.at(at - 2))
    return is_code and words.all_in(token.text).any(word => modules.has(word))
  }

  if not modules.has(token.text) { return false }
  if statement.at(at + 1) == "." and statement.at(at + 2) is not "__dict__" | "__getattribute__" {
    return false
  }

  var first: Int = at
  while statement.at(first - 1) == "." { first -= 2 }
  imported.has(statement.at(first)) or imported.has("*".bytes)
}

// False for `getattr(shop, "pay")`.
fn may_be_lookup(statement: Statement, at: Size) -> Bool {
  if is_f_string(statement, at) { return tools.any(tool => statement.at(at).contains(tool)) }
  if not tools.any(tool => statement.at(at) == tool.bytes) { return false }
  if statement.at(at) is not "getattr" | "hasattr" | "setattr" { return true }

  var end = at + 3
  while statement.at(end) == "." { end += 2 }
  is_written = statement.at(at + 1) == "("
    and statement.at(end) == ","
    and statement.tokens.get(end + 1)?.is_string() == true
    and statement.at(end + 2) is "," | ")"

  not is_written
}

fn is_f_string(statement: Statement, at: Size) -> Bool {
  statement.tokens[at].is_string() and statement.at(at - 1).lower_ascii() is "f" | "fr" | "rf"
}
