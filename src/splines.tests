fn spline_of(points: [(F64, F64)]) -> Spline { Spline(points.map(((x, y)) => Knot { x, y })) }

test "two knots give a straight line" {
  line = spline_of([(0.0, 0.0), (200.0, 100.0)])
  expect line.at(50.0) == 25.0
  expect line.inverse(25.0).to_fixed(6) == "50.000000"
}

test "a few knots follow a typical gain curve closely" {
  // This is 20 points of gain at 50%. Straight lines would be out by 1.25 between these knots.
  curve = spline_of([(0.0, 0.0), (25.0, 40.0), (50.0, 70.0), (75.0, 90.0), (100.0, 100.0)])
  x = F64(each(0..=100))
  expect (curve.at(x) - (x + 0.008 * x * (100.0 - x))).abs() < 0.25
}

test "the inverse of a flat stretch is its start" {
  plugged = spline_of([(0.0, 0.0), (90.0, 100.0), (100.0, 100.0)])
  expect plugged.inverse(100.0).to_fixed(3) == "90.000"
  expect plugged.inverse(101.0) == 100.0
  expect plugged.inverse(-1.0).to_fixed(3) == "0.000"
}

test "a spline meets its knots, never falls, and is undone by its inverse" (
  first: (u8, u8),
  others: List<(u8, u8)>,
) {
  var knots: List<Knot> = [Knot { x: 0.0, y: 0.0 }], x = 0.0, y = 0.0
  for (gap, rise) in [first] + others {
    x += F64(gap) + 1.0
    y += F64(rise)
    knots.push(Knot { x, y })
  }

  spline = Spline(knots)
  for knot in knots { expect spline.at(knot.x) == knot.y }

  var previous = 0.0
  for step in 0..=64 {
    height = spline.at(x * F64(step) / 64.0)
    expect height >= previous - 1e-9
    expect (spline.at(spline.inverse(height)) - height).abs() < 1e-3
    previous = height
  }
}
