test "the last unplayed stone comes next, and after that any other may" {
  var played = Set.of(next_stones(Set(), 77))
  expect played.size == 99_998 and next_stones(played, 4) == [77]
  played.add(77)
  expect next_stones(played, 4).size == 99_998 and not next_stones(played, 4).has(4)
}
