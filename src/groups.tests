fn Groups.lists(self) -> List<List<u32>> {
  List.filled_by(@count(), group => copy @places_in(group, 1))
}

test "each unblanked byte is in one group" {
  expect singles("abxa", 'x', is_backward: false).lists() == [[0], [1], [3]]
  expect singles("abxa", 'x', is_backward: true).lists() == [[3], [1], [0]]
  expect by_key("abxa", 'x', is_backward: false, "abxa".bytes).lists() == [[0, 3], [1]]
  expect by_key("abxa", 'x', is_backward: true, "abxa".bytes).lists() == [[1], [3, 0]]
  expect by_key("xx", 'x', is_backward: false, "xx".bytes).count() == 0
  expect by_key("abc", 'x', is_backward: false, "abc".bytes).places_in(1, 9) == [1, 2]
}

test "ever more of the rare bytes are left out" {
  expect all_but_rare("aaxaa", 'x', [7, 1, 1, 1, 1]).lists()
    == [[0, 1, 3, 4], [0, 1, 3], [0, 1], [1, 3, 4], [1, 3], [1]]
}
