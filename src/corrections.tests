import ./densities { DensityUnits }
import ./press { Press, identical_sheets, linear }

fn limits_with(max_step: Size) -> Limits {
  Limits { max_step, max_solid_spread: 0.1, tolerance: 5.0 }
}

fn outcome_of(in_use: Curve, sheets: List<Sheet>, max_step: Size = 255) -> Outcome {
  correct(Ink { name: "black", in_use, sheets }, Target.newsprint(), limits_with(max_step))
}

fn correction_of(in_use: Curve, sheets: List<Sheet>, max_step: Size = 255) -> Correction {
  :corrected(correction) = outcome_of(in_use, sheets, max_step).verdict else panic("it was refused")
  correction
}

// How far from the target the press would really print, at its worst level.
fn true_error(press: Press, curve: Curve) -> F64 {
  var worst = 0.0
  for level, area in Target.newsprint().areas(curve.solid_level()) {
    worst = max(worst, (press.true_area(curve, level) - area).abs())
  }

  worst
}

test "a clean run is brought to the target, and the forecasts are true" {
  press = Press { spread: each(1.0, 1.5, 2.0, 2.5, 3.0) }
  correction = correction_of(linear(255), press.print(linear(255)))
  expect true_error(press, correction.curve) < 0.7  // One plate value is up to 1.2 points.
  expect correction.held_back == 0
  for level, forecast in correction.forecasts {
    expect (forecast.before - press.true_area(linear(255), level)).abs() < 0.1
    expect (forecast.after - press.true_area(correction.curve, level)).abs() < 0.1
  }
}

test "noisy strips give a curve that's close to the target, and has no jumps" {
  steps = each(20, 255)
  var errors = List<F64>()
  for seed in 1..=10 {
    press = Press { spread: 2.8, noise: 0.01, seed: u64(seed) }
    curve = correction_of(linear(255), press.print(linear(255), steps)).curve
    errors.push(true_error(press, curve))

    // The true inverse climbs by less than 1 a level as far as 80%, and is steep after that.
    for level in 1..=204 { expect curve.entries[level] - curve.entries[level - 1] <= 2 }
  }

  // This much noise is 2.6 points in a highlight, and all five sheets can be off the same way.
  expect errors.all(error => error < 2.6)
  expect errors.sum() / 10.0 < 1.5
}

test "repeated runs with a small step settle on the target" {
  press = Press { spread: 3.0 }
  var curve = linear(255)
  expect correction_of(curve, press.print(curve), max_step: 8).held_back > 0
  for _ in 0..8 {
    next = correction_of(curve, press.print(curve), max_step: 8).curve
    expect true_error(press, next) <= max(true_error(press, curve), 0.7)
    curve = next
  }

  expect true_error(press, curve) < 0.7
}

test "a smudge on any one paper or tint patch moves no entry by more than 1" {
  var sheets = Press { spread: 2.8 }.print(linear(255), steps: 10)
  clean = correction_of(linear(255), sheets).curve
  sheets[each(0, 4)].patches[each(0..10)].density += each(DensityUnits.units(1500), 0.6)
  smudged = correction_of(linear(255), sheets).curve
  for level, entry in smudged.entries { expect (entry - clean.entries[level]).abs() <= 1 }
}

// The sheet and the level of each reading that was left out.
fn named_in(outcome: Outcome) -> List<(Text, Int)> {
  outcome.left_out.map(sample => (sample.sheet, sample.level))
}

test "a smudge on one of three paper patches doesn't cost a clean one" {
  var sheets = identical_sheets()
  sheets[0].patches[0].density = 0.21
  sheets[2].patches[0].density = 0.23
  sheets[1].patches[0].density = 0.4
  smudged = outcome_of(linear(255), sheets)
  expect named_in(smudged) == [("2", 0)]
  _ = sheets[1].patches.remove(0)
  expect smudged.verdict == :corrected(correction_of(linear(255), sheets))
}

type SheetCount = Int where 3 <= it <= 5
type Step = Int where 0 <= it <= 9

// With this much noise, two clean highlights can be further apart than the tolerance.
test "on noisy sheets, a smudged or scuffed paper or tint patch is as if it weren't measured" (
  seed: u64,
  count: SheetCount,
  sheet: u8,
  step: Step,
  extra: u8,
  is_dark: Bool,
) {
  var sheets = Press { spread: 2.8, noise: 0.016, seed }.print(linear(100), steps: 10)
  sheets.truncate(count)
  at = Int(sheet) % count
  var patch = sheets[at].patches.remove(step)
  without = outcome_of(linear(100), sheets)

  // Noise and inking put clean readings up to 0.072 apart, so this is further than that from all.
  shift = DensityUnits.units(1500 + 40 * Int(extra))
  patch.density = if is_dark { patch.density + shift } else { patch.density - shift }
  sheets[at].patches.insert(step, patch)
  smudged = outcome_of(linear(100), sheets)

  // Where noise has already cost the level a reading, the smudge can cost it its majority. It's
  // still named, and how bad it is makes no difference.
  clean = count - 1 - without.left_out.count(sample => sample.level == patch.level)
  if 2 * clean <= count {
    expect named_in(smudged).has(("{at + 1}", patch.level))
    sheets[at].patches[step].density = if is_dark { 5 } else { -1 }
    worse = outcome_of(linear(100), sheets)
    expect worse.verdict == smudged.verdict and named_in(worse) == named_in(smudged)
    return
  }

  expect smudged.verdict is :corrected(_)
  expect smudged.verdict == without.verdict
  expect named_in(smudged).sorted() == (named_in(without) + [("{at + 1}", patch.level)]).sorted()
}

test "a smudge counts against its level's majority" {
  var sheets = identical_sheets()
  sheets.push(Sheet { ..sheets[0], name: "4" })
  sheets[0].patches[0].density = 0.24
  expect named_in(outcome_of(linear(255), sheets)) == [("1", 0)]
  sheets[1].patches[0].density = 0.07
  expect outcome_of(linear(255), sheets).verdict == :refused(:no_paper)
}

test "an ink with an unsteady solid is refused" {
  var sheets = Press { spread: 2.8 }.print(linear(255))
  sheets[2].patches[20].density = 1.3
  expect outcome_of(linear(255), sheets).verdict == :refused(:solid_varies(1.08, 1.3))
}

test "a refusal still lists the readings that were left out" {
  var sheets = Press { spread: 2.8 }.print(linear(100), steps: 2)
  for at in 0..5 {
    sheets[at].patches[1].density = 0.3 + DensityUnits.units(1000 * at)
  }

  outcome = outcome_of(linear(100), sheets)
  expect outcome.verdict == :refused(:gap(0, 100))
  expect outcome.left_out.size == 5
}

test "smoothing evens out a step, and leaves a line and the ends alone" {
  expect smoothed([0.0, 0.0, 0.0, 6.0, 6.0, 6.0], 1) == [0.0, 0.0, 2.0, 4.0, 6.0, 6.0]
  expect smoothed([0.0, 1.0, 2.0, 3.0, 4.0], 9) == [0.0, 1.0, 2.0, 3.0, 4.0]
}
