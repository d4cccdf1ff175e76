// Goes from some items to all that they lead to, nearest first, and visits each just once.

// Returns the starts and all that they lead to, in the order that they were found.
pub fn reached<T: Key + Copy + Owned>(take starts: Set<T>, next: fn(T) -> List<T>) -> Set<T> {
  var walk = Walk(starts)
  while walk.next() is some(item) { walk.extend(next(item)) }
  take walk.found
}

// An item leads to itself.
pub fn leads_to<T: Key + Copy + Owned>(
  take starts: Set<T>,
  wanted: T,
  next: fn(T) -> Set<T>,
) -> Bool {
  var walk = Walk(starts)
  while walk.next() is some(item) {
    if item == wanted { return true }
    walk.add_all(next(item))
  }

  false
}

// For a loop that may stop early, or that does more than find each item's next ones.
pub type Walk<T: Key + Copy + Owned> { pub readonly found: Set<T>, visited: Size = 0 }

pub fn Walk.new<T: Key + Copy + Owned>(take starts: Set<T>) -> Walk<T> { Walk { found: starts } }

// Returns none once all that was found has been visited.
pub fn Walk.next(edit self) -> T? {
  if @visited == @found.size { return none }

  @visited += 1
  copy @found.key_at(@visited - 1)
}

pub fn Walk.add(edit self, item: T) { @found.add(item) }

pub fn Walk.extend(edit self, items: [T]) { @found.extend(items) }

pub fn Walk.add_all(edit self, items: Set<T>) { @found.add_all(items) }
