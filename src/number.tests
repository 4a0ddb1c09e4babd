test "a number splits into groups of four digits, largest first" {
  expect Unit.all.map(unit => group_at(12_0345_0000_6789, unit)) == [0, 12, 345, 0, 6789]
  expect Unit.all.all(unit => group_at(first_unnamed - 1, unit) == 9999)
}

test "a group splits into digits, largest first" {
  expect Place.all.map(place => digit_at(3605, place)) == [3, 6, 0, 5]
}
