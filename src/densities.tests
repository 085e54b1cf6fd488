test "paper is 0% and solid is 100%" {
  expect dot_area(0.22, paper: 0.22, solid: 1.1) == 0.0
  expect dot_area(1.1, paper: 0.22, solid: 1.1).to_fixed(9) == "100.000000000"
}

test "dot area follows Murray-Davies" {
  // (1 - 10^-0.4) / (1 - 10^-1) = 0.60189 / 0.9
  expect dot_area(0.4, paper: 0, solid: 1).to_fixed(2) == "66.88"
  expect dot_area(0.65, paper: 0.25, solid: 1.25).to_fixed(2) == "66.88"
  expect dot_area(0.24, paper: 0.25, solid: 1.25).to_fixed(2) == "-2.59"
}

test "the median is the middle reading, or halfway between the middle two" {
  expect median([]) is none
  expect median([0.9]) == 0.9
  expect median([1.6, 0.9, 0.92]) == 0.92
  expect median([1.6, 0.9, 0.1, 0.92]) == 0.91
}

test "a sheet's density at a level ignores its other levels" {
  patches: List<Patch> = [
    Patch { level: 100, density: 1.0 },
    Patch { level: 40, density: 0.5 },
    Patch { level: 100, density: 1.1 },
  ]
  sheet = Sheet { name: "1", patches }
  expect sheet.density_at(100) == 1.05
  expect sheet.density_at(40) == 0.5
  expect sheet.density_at(0) is none
}

test "a solid knows whether its median was rounded down" {
  expect Solid.median_of([]) is none
  expect Solid.median_of([1.1, 1.1002]) == Solid { density: 1.1001 }
  expect Solid.median_of([1.1, 1.1003]) == Solid { density: 1.1001, is_rounded_down: true }
}
