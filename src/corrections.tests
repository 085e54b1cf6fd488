// Tests that a new curve is smooth and reaches the target, and that its forecasts are true.
import ./inks { correction_for }
import ./press { Press, linear }
import ./splines { Knot }
import ./targets { TargetPoint }

// How far from the target the press would really print, at its worst level.
fn true_error(press: Press, curve: Curve) -> F64 {
  var worst = 0.0
  for level, area in Target.newsprint().areas(curve.solid_level()) {
    worst = max(worst, (press.true_area(curve, level) - area).abs())
  }

  worst
}

test "a clean run is brought to the target, and the forecasts are true" {
  press = Press { dot_gain: each(1.0, 1.5, 2.0, 2.5, 3.0) }
  correction = correction_for(linear(255), press.print(linear(255)))
  expect true_error(press, correction.curve) < 0.7  // One plate value is up to 1.2 points.
  expect correction.held_back == 0
  for level, forecast in correction.forecasts {
    expect (forecast.before - press.true_area(linear(255), level)).abs() < 0.1
    expect (forecast.after - press.true_area(correction.curve, level)).abs() < 0.1
  }
}

test "the forecasts are true on a second run, and a settled curve isn't held back" {
  press = Press { dot_gain: 3.0 }
  in_use = correction_for(linear(255), press.print(linear(255))).curve
  correction = correction_for(in_use, press.print(in_use, steps: 255), max_step: 3)
  expect correction.held_back == 0
  for level, forecast in correction.forecasts {
    expect (forecast.before - press.true_area(in_use, level)).abs() < 0.1
    expect (forecast.after - press.true_area(correction.curve, level)).abs() < 0.1
  }
}

test "noisy strips give a curve that's close to the target, and has no jumps" {
  steps = each(20, 255)
  var errors = List<F64>()
  for seed in 1..=10 {
    press = Press { dot_gain: 2.8, noise: 0.01, seed: u64(seed) }
    curve = correction_for(linear(255), press.print(linear(255), steps)).curve
    errors.push(true_error(press, curve))

    // The true inverse climbs by less than 1 a level as far as 80%, and is steep after that.
    for level in 1..=204 { expect curve.entries[level] - curve.entries[level - 1] <= 2 }
  }

  // This much noise is 2.6 points in a highlight, and all five sheets can be off the same way.
  expect errors.all(error => error < 2.6)
  expect errors.sum() / 10.0 < 1.5
}

test "repeated runs with a small step settle on the target" {
  press = Press { dot_gain: 3.0 }
  var curve = linear(255)
  expect correction_for(curve, press.print(curve), max_step: 8).held_back > 0
  for _ in 0..8 {
    next = correction_for(curve, press.print(curve), max_step: 8).curve
    expect true_error(press, next) <= max(true_error(press, curve), 0.7)
    curve = next
  }

  expect true_error(press, curve) < 0.7
}

test "on a press that drops its smallest dots, the lightest tints still print" {
  press = Press { dot_gain: 2.8, dropout: 0.05 }
  curve = correction_for(linear(100), press.print(linear(100), steps: 100)).curve
  for level in 1..100 { expect press.true_area(curve, level) > 0.0 }
  expect true_error(press, curve) < 1.5  // One plate value is up to 2.9 points.
}

type DeadPlates = Int where 0 <= it <= 30

test "wherever a press starts to print and plugs, each tint is within a plate value of its target" (
  dropped: DeadPlates,
  plugged: DeadPlates,
  extra_levels: u8,
) {
  // It's straight in between, and so is the target, so there's nothing to smooth away.
  solid_level = 100 + Int(extra_levels)
  per_plate = 100.0 / F64(solid_level - dropped - plugged)
  areas =
    List.filled_by(solid_level + 1, plate => (F64(plate - dropped) * per_plate).clamp(0.0, 100.0))
  press = Spline(List.filled_by(solid_level + 1, plate => Knot { x: F64(plate), y: areas[plate] }))
  no_gain = Target.through([]) else panic("it rises")
  for level, plate in invert(press, linear(solid_level), no_gain, solid_level).curve.entries {
    expect (areas[plate] - F64(100 * level) / F64(solid_level)).abs() < per_plate
  }
}

test "smoothing evens out a step, and leaves a line and the ends alone" {
  expect smoothed([0.0, 0.0, 0.0, 6.0, 6.0, 6.0], 1) == [0.0, 0.0, 2.0, 4.0, 6.0, 6.0]
  expect smoothed([0.0, 1.0, 2.0, 3.0, 4.0], 9) == [0.0, 1.0, 2.0, 3.0, 4.0]
}

test "smoothing reaches 5% of the scale to each side" {
  // With no gain on the press, an entry is the target's area, and this target jumps at level 50.
  points = [TargetPoint { tint: 49.0, area: 49.0 }, TargetPoint { tint: 50.0, area: 83.0 }]
    + List.filled_by(48, at => TargetPoint { tint: F64(at + 1), area: F64(at + 1) })
  target = Target.through(points) else panic("they rise")
  press = Spline([Knot { x: 0.0, y: 0.0 }, Knot { x: 100.0, y: 100.0 }])
  expect invert(press, linear(100), target, 100).curve.entries[43..46] == [43, 44, 48]
}
