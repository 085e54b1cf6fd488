import ./densities { DensityUnits, Patch }
import ./inks { SheetCount, correction_for, expect_alike, named_in, outcome_of }
import ./press { Press, identical_sheets, linear }
import ./splines { Knot }
import ./targets { Aim }

// How far from the target the press would really print, at its worst level.
fn true_error(press: Press, curve: Curve) -> F64 {
  var worst = 0.0
  for level, area in Target.newsprint().areas(curve.solid_level()) {
    worst = max(worst, (press.true_area(curve, level) - area).abs())
  }

  worst
}

test "a clean run is brought to the target, and the forecasts are true" {
  press = Press { spread: each(1.0, 1.5, 2.0, 2.5, 3.0) }
  correction = correction_for(linear(255), press.print(linear(255)))
  expect true_error(press, correction.curve) < 0.7  // One plate value is up to 1.2 points.
  expect correction.held_back == 0
  for level, forecast in correction.forecasts {
    expect (forecast.before - press.true_area(linear(255), level)).abs() < 0.1
    expect (forecast.after - press.true_area(correction.curve, level)).abs() < 0.1
  }
}

test "the forecasts are true on a second run, and a settled curve isn't held back" {
  press = Press { spread: 3.0 }
  in_use = correction_for(linear(255), press.print(linear(255))).curve
  correction = correction_for(in_use, press.print(in_use, steps: 255), max_step: 3)
  expect correction.held_back == 0
  for level, forecast in correction.forecasts {
    expect (forecast.before - press.true_area(in_use, level)).abs() < 0.1
    expect (forecast.after - press.true_area(correction.curve, level)).abs() < 0.1
  }
}

test "noisy strips give a curve that's close to the target, and has no jumps" {
  steps = each(20, 255)
  var errors = List<F64>()
  for seed in 1..=10 {
    press = Press { spread: 2.8, noise: 0.01, seed: u64(seed) }
    curve = correction_for(linear(255), press.print(linear(255), steps)).curve
    errors.push(true_error(press, curve))

    // The true inverse climbs by less than 1 a level as far as 80%, and is steep after that.
    for level in 1..=204 { expect curve.entries[level] - curve.entries[level - 1] <= 2 }
  }

  // This much noise is 2.6 points in a highlight, and all five sheets can be off the same way.
  expect errors.all(error => error < 2.6)
  expect errors.sum() / 10.0 < 1.5
}

test "repeated runs with a small step settle on the target" {
  press = Press { spread: 3.0 }
  var curve = linear(255)
  expect correction_for(curve, press.print(curve), max_step: 8).held_back > 0
  for _ in 0..8 {
    next = correction_for(curve, press.print(curve), max_step: 8).curve
    expect true_error(press, next) <= max(true_error(press, curve), 0.7)
    curve = next
  }

  expect true_error(press, curve) < 0.7
}

test "a smudge on any one paper or tint patch moves no entry by more than 1" {
  var sheets = Press { spread: 2.8 }.print(linear(255), steps: 10)
  clean = correction_for(linear(255), sheets).curve
  sheets[each(0, 4)].patches[each(0..10)].density += each(DensityUnits.units(1500), 0.6)
  smudged = correction_for(linear(255), sheets).curve
  for level, entry in smudged.entries { expect (entry - clean.entries[level]).abs() <= 1 }
}

test "a smudge on one of three paper patches doesn't cost a clean one" {
  var sheets = identical_sheets()
  sheets[0].patches[0].density = 0.21
  sheets[2].patches[0].density = 0.23
  sheets[1].patches[0].density = 0.4
  smudged = outcome_of(linear(255), sheets)
  expect named_in(smudged) == [("2", 0)]
  _ = sheets[1].patches.remove(0)
  expect smudged.verdict == :corrected(correction_for(linear(255), sheets))
}

type Step = Int where 0 <= it <= 9

// With this much noise, two clean highlights can be further apart than the tolerance.
test "on noisy sheets, a smudged or scuffed paper or tint patch is as if it weren't measured" (
  seed: u64,
  count: SheetCount,
  sheet: u8,
  step: Step,
  extra: u8,
  is_dark: Bool,
) {
  var sheets = Press { spread: 2.8, noise: 0.016, seed }.print(linear(100), steps: 10)
  sheets.truncate(count)
  at = Int(sheet) % count
  var patch = sheets[at].patches.remove(step)
  without = outcome_of(linear(100), sheets)

  // Noise and inking put clean readings up to 0.072 apart, so this is further than that from all.
  shift = DensityUnits.units(1500 + 40 * Int(extra))
  patch.density = if is_dark { patch.density + shift } else { patch.density - shift }
  sheets[at].patches.insert(step, patch)
  smudged = outcome_of(linear(100), sheets)

  // Where noise has already cost the level a reading, the smudge can cost it its majority. It's
  // still named, and how bad it is makes no difference.
  clean = count - 1 - without.left_out.count(sample => sample.level == patch.level)
  if 2 * clean <= count {
    expect named_in(smudged).has(("{at + 1}", patch.level))
    sheets[at].patches[step].density = if is_dark { 5 } else { -1 }
    worse = outcome_of(linear(100), sheets)
    expect worse.verdict == smudged.verdict and named_in(worse) == named_in(smudged)
    return
  }

  expect smudged.verdict is :corrected(_)
  expect smudged.verdict == without.verdict
  expect named_in(smudged).sorted() == (named_in(without) + [("{at + 1}", patch.level)]).sorted()
}

test "a smudge that's measured again doesn't outvote the clean sheets" {
  step = each(0, 4)
  times = each(2, 3)
  var sheets = identical_sheets()
  clean = correction_for(linear(255), sheets)
  sheets[1].patches[step].density += 0.07
  smudge = sheets[1].patches[step]
  sheets[1].patches.grow_by(times - 1, smudge)
  smudged = outcome_of(linear(255), sheets)
  expect named_in(smudged) == List.filled(times, (sheets[1].name, smudge.level))
  expect smudged.verdict == :corrected(clean)
}

test "a smudge doesn't confirm itself at a level that no other sheet has" {
  var sheets = identical_sheets()
  clean = correction_for(linear(255), sheets)
  sheets[1].patches.grow_by(2, Patch { level: 38, density: 0.39 })
  smudged = outcome_of(linear(255), sheets)
  expect named_in(smudged) == [("2", 38), ("2", 38)]
  expect smudged.verdict == :corrected(clean)
}

// In hundredths of density.
type Blemish = Int where -15 <= it <= 15

test "however often a sheet's patches are measured, it has no more say than another sheet" (
  seed: u64,
  count: SheetCount,
  repeated: List<(u8, u8, Blemish, Step)>,
) {
  var once = Press { spread: 1.5, noise: 0.005, seed }.print(linear(100), steps: 4)
  once.truncate(count)
  for (sheet, step, blemish, _) in repeated.first_items(1) {
    once[Int(sheet) % count].patches[Int(step) % 5].density += DensityUnits.units(100 * blemish)
  }

  var again = copy once
  for (sheet, step, _, times) in repeated {
    at = Int(sheet) % count
    again[at].patches.grow_by(times, once[at].patches[Int(step) % 5])
  }

  expected = outcome_of(linear(100), once)
  outcome = outcome_of(linear(100), again)
  expect Set.of(named_in(outcome)) == Set.of(named_in(expected))
  (:corrected(first), :corrected(second)) = (expected.verdict, outcome.verdict) else {
    expect outcome.verdict == expected.verdict
    return
  }

  // The mean of equal floats can differ from them in its last digit.
  expect second.curve == first.curve
  for level, forecast in first.forecasts {
    expect (second.forecasts[level].before - forecast.before).abs() < 1e-9
  }
}

test "a smudge counts against its level's majority" {
  var sheets = identical_sheets()
  sheets.push(Sheet { ..sheets[0], name: "4" })
  sheets[0].patches[0].density = 0.24
  expect named_in(outcome_of(linear(255), sheets)) == [("1", 0)]
  sheets[1].patches[0].density = 0.07
  expect outcome_of(linear(255), sheets).verdict == :refused(:no_paper)
}

// On these sheets the tolerance is 0.044 in density, and less in the highlights.
test "whatever one patch of three sheets reads, it's refused, named and ignored, or only noise" {
  step = each(0..=10)
  clean = correction_for(linear(255), identical_sheets())
  beyond = [-1200, -300, -101, -100, -70, 70, 100, 101, 300, 3900]
  for thousandths in List.filled_by(101, at => at - 50) + beyond {
    var sheets = identical_sheets()
    sheets[1].patches[step].density += DensityUnits.units(10 * thousandths)
    outcome = outcome_of(linear(255), sheets)
    if step == 10 and thousandths.abs() > 100 {
      expect outcome.verdict is :refused(:solid_varies(_, _))
      continue
    }

    :corrected(correction) = outcome.verdict else panic("it was refused")
    patch = (sheets[1].name, sheets[1].patches[step].level)
    if named_in(outcome).has(patch) {
      expect outcome.left_out.size == 1 and correction.curve == clean.curve
    } else {
      expect thousandths.abs() <= 44
      expect named_in(outcome).all(named => step == 10 and named == ("2", 230))
      expect_alike(clean, correction, 5.0 / 3.0)  // A third of the tolerance.
    }
  }
}

test "an ink with an unsteady solid is refused" {
  var sheets = Press { spread: 2.8 }.print(linear(255))
  sheets[2].patches[20].density = 1.3
  expect outcome_of(linear(255), sheets).verdict == :refused(:solid_varies(1.08, 1.3))
}

test "a refusal still lists the readings that were left out" {
  var sheets = Press { spread: 2.8 }.print(linear(100), steps: 2)
  for at in 0..5 {
    sheets[at].patches[1].density = 0.3 + DensityUnits.units(1000 * at)
  }

  outcome = outcome_of(linear(100), sheets)
  expect outcome.verdict == :refused(:gap(0, 100))
  expect outcome.left_out.size == 5
}

test "on a press that drops its smallest dots, the lightest tints still print" {
  press = Press { spread: 2.8, dropout: 0.05 }
  curve = correction_for(linear(100), press.print(linear(100), steps: 100)).curve
  for level in 1..100 { expect press.true_area(curve, level) > 0.0 }
  expect true_error(press, curve) < 1.5  // One plate value is up to 2.9 points.
}

type DeadPlates = Int where 0 <= it <= 30

test "wherever a press starts to print and plugs, each tint is within a plate value of its target" (
  dropped: DeadPlates,
  plugged: DeadPlates,
  extra_levels: u8,
) {
  // It's straight in between, and so is the target, so there's nothing to smooth away.
  solid = 100 + Int(extra_levels)
  per_plate = 100.0 / F64(solid - dropped - plugged)
  areas = List.filled_by(solid + 1, plate => (F64(plate - dropped) * per_plate).clamp(0.0, 100.0))
  press = Spline(List.filled_by(solid + 1, plate => Knot { x: F64(plate), y: areas[plate] }))
  no_gain = Target.through([]) else panic("it rises")
  for level, plate in invert(press, linear(solid), no_gain, solid).curve.entries {
    expect (areas[plate] - F64(100 * level) / F64(solid)).abs() < per_plate
  }
}

test "smoothing evens out a step, and leaves a line and the ends alone" {
  expect smoothed([0.0, 0.0, 0.0, 6.0, 6.0, 6.0], 1) == [0.0, 0.0, 2.0, 4.0, 6.0, 6.0]
  expect smoothed([0.0, 1.0, 2.0, 3.0, 4.0], 9) == [0.0, 1.0, 2.0, 3.0, 4.0]
}

test "smoothing reaches 5% of the scale to each side" {
  // With no gain on the press, an entry is the target's area, and this target jumps at level 50.
  aims = [Aim { tint: 49.0, area: 49.0 }, Aim { tint: 50.0, area: 83.0 }]
    + List.filled_by(48, at => Aim { tint: F64(at + 1), area: F64(at + 1) })
  target = Target.through(aims) else panic("they rise")
  press = Spline([Knot { x: 0.0, y: 0.0 }, Knot { x: 100.0, y: 100.0 }])
  expect invert(press, linear(100), target, 100).curve.entries[43..46] == [43, 44, 48]
}

// These are in ten-thousandths of density, so that the test's own arithmetic is exact.
type PaperUnits = Int where 0 <= it <= 3000
type Excess = Int where -2 <= it <= 400

type ContrastTenths = Int where 4 <= it <= 15
type ToleranceTenths = Int where 10 <= it <= 80

// In the darker half of the scale, density decides how far out a reading is, and not dot area.
test "on any ink, shadows or solids that are equally far out are kept or named together" (
  paper: PaperUnits,
  contrast: ContrastTenths,
  tolerance: ToleranceTenths,
  drawn_excess: Excess,
  has_highlight: Bool,
) {
  strip = [(0, 0), (10, 100 * contrast), (50, 750 * contrast), (100, 1000 * contrast)].filter(
    ((level, _)) => has_highlight or level != 10
  )

  points = F64(tolerance) / 10.0
  inner_offsets: List<List<Int>> = [[0], [0, 0], [0, 1], [0, 0, 0], [0, 0, 1, 1]]
  for odd_level in [50, 100] {
    for inner in inner_offsets {
      for excess in [-1, 0, 1, drawn_excess] {
        // The outer two are `excess` beyond the tolerance, or half a unit more if the rest differ.
        split = inner[inner.size - 1]
        apart = tolerance * contrast + excess
        offsets = [-apart] + inner + [split + apart]
        sheets = List.filled_by(offsets.size, at => Sheet {
          name: "{at}",
          patches: strip.map(((level, units)) => {
            offset = if level == odd_level { offsets[at] } else { 0 }
            Patch { level, density: DensityUnits.units(paper + units + offset) }
          }),
        })

        outcome = outcome_of(linear(100), sheets, 5, max_solid_spread: 5, tolerance: points)
        named = named_in(outcome).filter(((_, level)) => level == odd_level)

        whole_level = sheets.map(sheet => (sheet.name, odd_level))
        if 2 * excess + split <= 0 {
          expect named.is_empty()
        } else if inner.size > 2 {
          expect named == [whole_level[0], whole_level[sheets.size - 1]]
        } else {
          expect named == whole_level
        }
      }
    }
  }
}

// On paper, dot area decides, so the readings that tie are those on each side of an even split.
test "when the sheets split evenly on the paper, tints are measured from halfway between" (
  first: PaperUnits,
  second: PaperUnits,
  contrast: ContrastTenths,
) {
  papers = [first, 2 * second, first, 2 * second]
  sheets = List.filled_by(4, at => Sheet {
    name: "{at}",
    patches: [Patch { level: 0, density: DensityUnits.units(papers[at]) }],
  })

  solid: Density = DensityUnits.units(6000 + 1000 * contrast)
  expect references.clean_paper(sheets, List.filled(4, solid), 5.0)
    == DensityUnits.units((first + 2 * second) / 2)
}
