expect reached(Set.of([1]), n => [n * 2 % 7, n * 3 % 7]).keys() == [1, 2, 3, 4, 6, 5]
expect reached(Set<Int>(), n => [n + 1]).is_empty()
expect leads_to(Set.of([1]), each(1, 50), n => Set.of([n + 1]))
expect not leads_to(Set.of([1]), 3, n => Set.of([n * 2 % 7]))

test "a walk visits each item once, even one that's added after the others were visited" {
  var walk = Walk(Set.of([1]))
  expect walk.next() == 1 and walk.next() is none
  walk.extend([1, 2, 2])
  expect walk.next() == 2 and walk.next() is none
}
