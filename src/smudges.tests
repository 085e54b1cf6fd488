fn samples_at(level: Int, areas: [F64]) -> List<Sample> {
  List.filled_by(areas.size, at => Sample {
    sheet: "{at + 1}",
    level,
    tone: Tone { area: areas[at], depth: 50.0 },
  })
}

test "a dark smudge and a light scuff are left out of the average" {
  screened = screen(samples_at(40, [66.0, 90.0, 67.0, 65.0, 30.0]), 5.0)
  expect screened.averages == [Average { level: 40, area: 66.0, count: 3 }]
  expect screened.left_out.map(sample => sample.sheet) == ["2", "5"]
}

test "a smudge in the shadows is found by its depth" {
  var samples = samples_at(90, [98.0, 101.0, 98.0])
  samples[1].tone.depth += 17.0
  expect screen(samples, 5.0).averages == [Average { level: 90, area: 98.0, count: 2 }]
}

test "a sample that's exactly at the tolerance is kept" {
  expect screen(samples_at(40, [60.0, 65.0, 70.0]), 5.0).left_out.is_empty()
}

test "a level with no clean majority is left out whole" {
  areas: List<F64> = each([66.0], [60.0, 80.0], [40.0, 60.0, 80.0], [30.0, 60.0, 61.0, 90.0])
  screened = screen(samples_at(40, areas), 5.0)
  expect screened.averages.is_empty()
  expect screened.left_out.size == areas.size
}

test "levels are screened apart, in whatever order they come" {
  shadows = samples_at(80, [94.0, 96.0])
  samples = [shadows[0]] + samples_at(40, [66.0, 68.0]) + [shadows[1]]
  expect screen(samples, 5.0).averages
    == [Average { level: 40, area: 67.0, count: 2 }, Average { level: 80, area: 95.0, count: 2 }]
}

test "one wild sample does not move the average" (area: i16) {
  screened = screen(samples_at(40, [65.0, F64(area), 67.0]), 5.0)
  expect screened.averages.size == 1
  if 60 <= area <= 72 { return }  // That's near enough to be noise.
  expect screened.averages[0].area == 66.0
}

test "a smudge doesn't take a clean reading with it" {
  screened = screen(samples_at(40, [62.0, each(20.0, 55.0, 75.0, 99.0), 68.0]), 5.0)
  expect screened.averages == [Average { level: 40, area: 65.0, count: 2 }]
  expect screened.left_out.map(sample => sample.sheet) == ["2"]
}

test "nor do two smudges, on one side or on both" {
  screened = screen(samples_at(40, [60.0, 90.0, 65.0, each(40.0, 50.0, 90.0, 95.0), 70.0]), 5.0)
  expect screened.averages == [Average { level: 40, area: 65.0, count: 3 }]
  expect screened.left_out.map(sample => sample.sheet) == ["2", "4"]
}

test "when two readings are equally odd, neither is preferred" {
  expect screen(samples_at(40, [60.0, 66.0, 72.0]), 5.0).averages.is_empty()
}

test "smudges are still left out when there are more of them than rounds" {
  areas = List.filled(30, 66.0) + List.filled_by(20, at => 80.0 + F64(at))
  screened = screen(samples_at(40, areas), 5.0)
  expect screened.averages == [Average { level: 40, area: 66.0, count: 30 }]
  expect screened.left_out.size == 20
}

test "taking the median again doesn't lose a level that's only noisy" {
  smudges: List<F64> = each([], [20.0], [99.0])
  screened = screen(samples_at(40, [60.0, 60.0, 66.0, 69.0] + smudges), 5.0)
  expect screened.averages == [Average { level: 40, area: 62.0, count: 3 }]
  expect screened.left_out.map(sample => sample.tone.area) == [69.0] + smudges
}

test "the order of the readings can't change even the last digit of an average" {
  expect screen(samples_at(10, [0.1, 0.2, 0.3]), 5.0)
    == screen(samples_at(10, [0.3, 0.2, 0.1]), 5.0)
}

test "eight smudges on one side cost no clean reading" {
  clean = List.filled(4, 60.0) + [64.0] + List.filled(4, 68.0)
  screened = screen(samples_at(40, clean + List.filled_by(8, at => 80.0 + F64(at))), 5.0)
  expect screened.averages == [Average { level: 40, area: 64.0, count: 9 }]
}
