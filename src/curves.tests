import ./press { linear }

test "a curve has to rise from blank paper to solid ink" {
  expect Curve([0, 1]).solid_level() == 1
  expect Curve([0, 0, 3, 3]).entries == [0, 0, 3, 3]
  expect Curve([]) fails :too_short
  expect Curve([0]) fails :too_short
  expect Curve([1, 1, 2]) fails :inks_paper
  expect Curve([0, 1, 1]) fails :changes_solid(2)
  expect Curve([0, 2, 1, 3]) fails :decreases(2)
  expect Curve([0, 9, 2]) fails :decreases(2)
}

test "entries move toward what's wanted, by at most the step" {
  expect linear(5).moved_toward([0, 0, 0, 1, 5, 5], 2).entries == [0, 0, 0, 1, 5, 5]
  expect linear(5).moved_toward([0, 0, 0, 1, 5, 5], 1).entries == [0, 0, 1, 2, 5, 5]
  expect linear(5).moved_toward([0, 0, 0, 1, 5, 5], 0).entries == linear(5).entries
}

test "a wish that falls or leaves the scale still gives a curve" {
  expect linear(5).moved_toward([3, -7, 3, 1, 99, 0], 9).entries == [0, 0, 3, 3, 5, 5]
}
