import ./helpers { between }

test "a cut shortens, splits or removes a piece" {
  piece = [between(10, 20)]
  expect subtract(piece, between(5, 12)) == [between(12, 20)]
  expect subtract(piece, between(18, 25)) == [between(10, 18)]
  expect subtract(piece, between(14, 15)) == [between(10, 14), between(15, 20)]
  expect subtract(piece, between(10, 20)).is_empty()
}

test "a cut that only touches a piece leaves it alone" {
  cut = each(between(5, 10), between(20, 25))
  expect not cut.overlaps(between(10, 20))
  expect subtract([between(10, 20)], cut) == [between(10, 20)]
}

test "intervals that overlap or touch are joined, in any order" {
  expect joined([between(31, 40), between(20, 30), between(12, 14), between(10, 20)])
    == [between(10, 30), between(31, 40)]
  expect joined([]).is_empty()
}
