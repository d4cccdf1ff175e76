// Decides which names can go together, without leaving a use of any of them.
import ./folder { Name }

// A use of a name, which goes if any of its holders does.
pub data Need { name: Name, holders: List<Name> }

spec fn leaves_no_use(going: Set<Name>, needs: [Need]) -> Bool {
  every need in needs {
    if going.has(need.name) {
      any holder in need.holders { going.has(holder) }
    }
  }
}

pub fn unneeded(candidates: Set<Name>, needs: [Need]) -> Set<Name> {
  claim candidates.has_all(result) and leaves_no_use(result, needs)

  // No name stays that could have gone.
  claim every other: Set<Name> {
    if candidates.has_all(other) and leaves_no_use(other, needs) { result.has_all(other) }
  }

  var going = copy candidates
  loop {
    left = needs.filter(
      need => going.has(need.name) and not need.holders.any(holder => going.has(holder))
    )
    if left.is_empty() { return going }
    for need in left { going.swap_remove(need.name) }
  }
}
