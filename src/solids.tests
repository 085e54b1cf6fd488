import ./densities { Patch }

// Makes a sheet for each list of solid readings.
fn sheets_of(readings: [List<Density>]) -> List<Sheet> {
  List.filled_by(readings.size, at => Sheet {
    name: "{at + 1}",
    patches: readings[at].map(density => Patch { level: 100, density }),
  })
}

test "a spread that's exactly at the limit is allowed, and any more is refused" {
  expect steady_solids(sheets_of([[0.95], [0.85], [0.9]]), 100, 0.1) == [0.95, 0.85, 0.9]
  expect steady_solids(sheets_of([[0.9501], [0.85], [0.9]]), 100, 0.1) fails :solid_varies(
    0.85,
    0.9501,
  )
}

test "one odd sheet among many is enough to refuse the ink" {
  expect steady_solids(
    sheets_of([[0.9], [0.9], [0.9], [1.2], [0.9], [0.9]]),
    100,
    0.1,
  ) fails :solid_varies(0.9, 1.2)
}

test "several solids on one sheet count as their median" {
  expect steady_solids(sheets_of([[0.9, 1.4, 0.92], [0.9], [0.9]]), 100, 0.1) == [0.92, 0.9, 0.9]
}

test "two solids may be the spread to each side of the other sheets', and no further" {
  expect steady_solids(sheets_of([[0.9], [1.0, 0.8], [0.9]]), 100, 0.1) == [0.9, 0.9, 0.9]
  split = sheets_of([[0.9], [1.0001, 0.7999], [0.9]])
  expect steady_solids(split, 100, 0.1) fails :split_solid("2", 0.7999, 1.0001)
}

test "solids that are uneven in the same way on every sheet are steady" {
  expect steady_solids(sheets_of([[0.8, 1.0], [0.8, 1.0], [0.8, 1.0]]), 100, 0) == [0.9, 0.9, 0.9]
}

test "steadiness can't be judged without three sheets that each have a solid" {
  expect steady_solids([], 100, 0.1) fails :too_few_sheets(0, 3)
  expect steady_solids(sheets_of([[0.9], [0.9]]), 100, 0.1) fails :too_few_sheets(2, 3)
  expect steady_solids(sheets_of([[0.9], [], [0.9]]), 100, 0.1) fails :no_solid("2")
}
