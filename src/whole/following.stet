// Follows constants and wrappers from the file that defines them to those that use them.
import ../constants { Followed }
import ../facts { Settled }
import ../walk { Walk }
import ./advice { Advice }
import ./folder { Folder, Name, Use }
import ./loading

// Says which switch each of these files' checks is of, where that takes other files to know.
pub fn constant_advice(edit code: Folder, files: [Size]) -> Map<Size, Advice> {
  var news = Map<Size, Advice>()
  for file in files {
    summary = code.summary(file) else continue
    for at in summary.keys {
      followed = follow_constant(edit code, Use { file, at }) else continue
      news.get_or_insert(file, Advice {}).constants[summary.references[at].site] = followed
    }
  }

  news
}

fn follow_constant(edit code: Folder, key: Use) -> Followed? {
  trace = code.trace(key)
  meaning = try trace.meaning()
  (:defined(constant) | :enum_member(constant)) = meaning else return none
  [:string(name)] = (try code.definition(constant)).values else return none
  if not code.switches.by_name.has(name) { return none }

  // The rules follow a file's own constant by themselves, as they do without the option.
  if trace.steps.size == 1 and constant.file == key.file {
    if not constants.is_constant_name(constant.local.name) { return none }
    return if code.may_be_replaced(constant) { :unknown } else { :switch(name) }
  }

  is_constant = trace.steps.any(step => {
    constants.is_constant_name(step.local.name) or code.lineage(step) == :enum
  })

  if is_constant and can_follow(edit code, key) { :switch(name) } else { none }
}

// Adds advice for each reference that's sure to mean this function or variable. Returns false if
// nothing but imports use it.
pub fn wrapper(
  edit code: Folder,
  name: Name,
  settled: Settled,
  edit news: Map<Size, Advice>,
) -> Bool {
  if code.is_shielded(name) { return true }

  uses = uses_through_aliases(edit code, name)
  for use in uses {
    if code.trace(use).meaning() == :defined(name) and can_follow(edit code, use) {
      news.get_or_insert(use.file, Advice {}).wrappers[code.reference(use).site] = settled
    }
  }

  not uses.is_empty()
}

// Leaves out the imports on the way.
pub fn uses_through_aliases(edit code: Folder, name: Name) -> List<Use> {
  var aliases = Walk(Set.of([name])), found = Set<Use>()
  while aliases.next() is some(alias) {
    for use in code.uses(alias) {
      if found.add(use) and code.reference(use).usage is :alias(local) {
        aliases.add(Name { file: use.file, local })
      }
    }
  }

  found.keys().filter(use => code.reference(use).start is :variable(_))
}

// Asks about every step, so that each file that's in the way is reported.
fn can_follow(edit code: Folder, use: Use) -> Bool {
  code.trace(use).steps.count(step => code.is_shielded(step)) == 0
    and not loading.may_come_too_early(edit code, use)
}
