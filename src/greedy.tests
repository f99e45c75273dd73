type Item = Int where 0 <= it < 12

test "it takes the set that adds the most, which needn't be the largest" {
  expect cover([[0, 1, 2], [0, 1, 2, 3], [4, 5], [3, 6]], 8, 0)
    == [Pick { set: 1, adds: 4 }, Pick { set: 2, adds: 2 }, Pick { set: 3, adds: 1 }]
}

test "a set that has shrunk wins a tie only if it's the earlier one" {
  expect cover([[0, 1, 2], [2, 3], [4]], 5, 1).map(pick => pick.set) == [0, 1]
  expect cover([[0, 1, 2], [4], [2, 3]], 5, 1).map(pick => pick.set) == [0, 1]
}

test "it agrees with counting every set again each time" (drawn: List<List<Item>>, target: Item) {
  sets = drawn.map(items => Set.of(items.map(item => Size(item))).keys().sorted())
  var left = List.filled_by(12, item => Size(item)), expected = List<Pick>()
  while left.size > target {
    adds = sets.map(set => set.count(item => left.has(item)))
    most = adds.max() else break
    if most == 0 { break }
    set = adds.find(most) else panic("it's one of them")
    expected.push(Pick { set, adds: most })
    left.retain(item => not sets[set].has(item))
  }

  expect cover(sets, 12, target) == expected
}
