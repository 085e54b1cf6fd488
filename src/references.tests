// Tests of the paper and the solid that each sheet is measured against. They cover telling a
// smudged solid from inking (rule 6), including where that shows up an unsteady ink (rule 5).
import random
import server/scenarios { CommandResult }
import ./corrections { Ink }
import ./densities { Patch }
import ./inks { SheetCount, correction_for, expect_alike, measured, named_in, outcome_of }
import ./press { Press, identical_sheets, linear }
import ./responses
import ./runs { lines_of, plates_of, run_with, with_inks }
import ./solids

fn sheet_of(name: Str, readings: [(Int, Density)]) -> Sheet {
  Sheet { name, patches: readings.map(((level, density)) => Patch { level, density }) }
}

fn samples_of(sheets: [Sheet], solids: [Density]) -> List<Sample> {
  responses.samples(sheets, choose(sheets, solids.map(density => Solid { density }), 100, 5.0), 100)
}

// The area of the first sheet's last patch.
fn first_area(sheets: [Sheet], solids: [Density]) -> Text {
  samples_of(sheets, solids)[sheets[0].patches.size - 1].tone.area.to_fixed(2)
}

test "each sheet is measured against its own solid, and a dirty paper patch shifts nothing" {
  sheets: List<Sheet> = [
    sheet_of("a", [(0, 0.25), (40, 0.65)]),
    sheet_of("b", [(0, 0.45), (40, 0.65)]),
    sheet_of("c", [(0, 0.25), (40, 0.65)]),
  ]
  tints = samples_of(sheets, [1.25, 1.25, 1.15]).filter(sample => sample.level == 40)
  expect tints.map(sample => sample.tone.area.to_fixed(2)) == ["66.88", "66.88", "68.86"]
}

test "dot area needs paper, and a solid that's darker than it" {
  expect samples_of([sheet_of("a", [(40, 0.6)])], [1.0]) fails :no_paper
  expect samples_of([sheet_of("a", [(0, 0.25)])], [each(0.1, 0.25, 0.3499)]) fails :faint_solid("a")
  expect samples_of([sheet_of("a", [(0, 0.25)])], [0.35]).size == 1
}

test "the paper leaves out each of several smudges" {
  papers: List<Density> = [0.24, 0.25, 0.26, 0.4, 0.5]
  sheets = papers.map(paper => sheet_of("a", [(0, paper), (40, 0.65)]))
  expect first_area(sheets, List.filled(5, Density(1.25))) == "66.88"
}

test "with no tints to speak for it, an odd solid isn't called a smudge" {
  solids: List<Density> = [1.19, 1.1, 1.1]
  sheets = solids.map(solid => sheet_of("a", [(0, 0.22), (100, solid)]))
  expect first_area(sheets, solids) == "100.00"
}

test "one tint is enough to show that a solid is smudged" {
  solids: List<Density> = [1.19, 1.1, 1.1]
  sheets = solids.map(solid => sheet_of("a", [(0, 0.22), (50, 0.713), (100, solid)]))
  expect first_area(sheets, solids) == "102.84"  // (1 - 10^-0.97) / (1 - 10^-0.88)
}

test "a smudge or a scuff on a sheet's only solid is named, and moves nothing" {
  var sheets = identical_sheets()
  clean = correction_for(linear(255), sheets)
  sheets[1].patches[10].density = each(Density(1.19), 1.145, 1.2, 1.055, 1.0)
  smudged = outcome_of(linear(255), sheets)
  expect named_in(smudged) == [("2", 255)]
  expect smudged.verdict == :corrected(clean)
}

test "a sheet's other solid patches stand in for a smudged one" {
  var sheets = identical_sheets()
  sheets[1].patches[10].density = 1.11
  clean = correction_for(linear(255), sheets)
  if each(false, true) { sheets[1].patches.push(Patch { level: 255, density: 1.11 }) }
  sheets[1].patches.push(Patch { level: 255, density: each(Density(1.17), 1.29, 0.95) })
  smudged = outcome_of(linear(255), sheets)
  expect named_in(smudged) == [("2", 255)]
  expect smudged.verdict == :corrected(clean)
}

test "a sheet that really was inked more heavily or lightly keeps its own solid" {
  solids: List<F64> =
    each([1.1, 1.19, 1.1], [1.1, 1.01, 1.1], [1.051, 1.1, 1.149], [1.051, 1.051, 1.149, 1.149])
  press = Press { dot_gain: 2.8, solids }
  outcome = outcome_of(linear(255), press.print(linear(255), steps: 10))
  :corrected(correction) = outcome.verdict else panic("it was refused")
  expect outcome.left_out.all(sample => sample.level < 255)
  for level, forecast in correction.forecasts {
    expect (forecast.before - press.true_area(linear(255), level)).abs() < 0.25
  }
}

test "on noisy sheets, a smudged solid is replaced by the others, and no tint is blamed" (
  seed: u64,
  count: SheetCount,
  sheet: u8,
  extra: u8,
  is_dark: Bool,
) {
  var sheets = Press { dot_gain: 2.8, noise: 0.005, seed, solids: List.filled(count, 1.1) }.print(
    linear(100),
    10,
  )
  at = Int(sheet) % count
  others = sheets.filter(other => other.name != sheets[at].name)
  sheets[at].patches[10].density =
    densities.median(others.map(other => other.patches[10].density)) else panic("there are others")
  clean = correction_for(linear(100), sheets)

  // That's beyond the tolerance, and within the solids' limit.
  shift = DensityUnits.units(600 + Int(extra))
  sheets[at].patches[10].density += if is_dark { shift } else { -shift }
  smudged = outcome_of(linear(100), sheets)
  expect named_in(smudged) == [("{at + 1}", 100)]
  expect smudged.verdict == :corrected(clean)
}

// The shadows are so flat that 1.14 moves level 246 by 7 plate values, but that's little ink.
test "a solid that's off by less than the tolerance is noise, which hardly shows in print" {
  var sheets = identical_sheets()
  clean = correction_for(linear(255), sheets)
  sheets[1].patches[10].density = 1.14
  expect named_in(outcome_of(linear(255), sheets)).is_empty()

  // Each patch averages up to 0.44 points lighter, and the spline bends a little more near solid.
  expect_alike(clean, correction_for(linear(255), sheets), 0.6)

  // It does shift its sheet's tints, so at the very edge it tips one of them over the tolerance.
  sheets[1].patches[10].density = 1.057
  expect named_in(outcome_of(linear(255), sheets)) == [("2", 230)]
}

test "a tint that's measured again has no more say in whether a solid is smudged" {
  var sheets = Press { dot_gain: 1.5, noise: 0.005, seed: 0 }.print(linear(100), steps: 4)
  sheets[3].patches[4].density += 0.04
  expect named_in(outcome_of(linear(100), sheets)) == [("4", 100)]
  sheets[3].patches.push(sheets[3].patches[1])
  expect named_in(outcome_of(linear(100), sheets)) == [("4", 100)]
}

test "a smudged tint has no say in whether a solid is smudged" {
  var sheets = Press { dot_gain: 2.8, noise: 0.016, seed: 131156 }.print(linear(100), steps: 10)
  sheets.truncate(4)
  patch = sheets[0].patches.remove(1)
  without = correction_for(linear(100), sheets)
  sheets[0].patches.insert(1, Patch { ..patch, density: patch.density - 0.238 })
  expect correction_for(linear(100), sheets) == without
}

// A sheet for each solid, all with the same paper and tints.
fn sheets_with_solids(readings: [Density]) -> List<Sheet> {
  List.filled_by(readings.size, at => {
    var sheet = Sheet { ..identical_sheets()[0], name: "{at + 1}" }
    sheet.patches[10].density = readings[at]
    sheet
  })
}

test "solids that are equally far from a median with five places are treated alike" {
  outcome = outcome_of(linear(255), sheets_with_solids([1.056, 1.1, 1.1001, 1.1441]))

  // The outer two are just beyond the tolerance, which leaves the level with no majority.
  expect named_in(outcome) == [("1", 255), ("2", 255), ("3", 255), ("4", 255)]
}

test "a sheet whose tints fit either solid equally well keeps its own" {
  var sheets = sheets_with_solids([DensityUnits.units(100 * each(115..=120)), 1.1, 1.1])

  // With tints on only two sheets, each level's median is halfway between them.
  sheets[2].patches.remove_range(1, 10)
  expect named_in(outcome_of(linear(255), sheets)).is_empty()
}

test "solids that tie for worst go together, even with only a shadow to judge them by" {
  apart = DensityUnits.units(10 * each(48..=50))
  var sheets = sheets_with_solids([1.1 - apart, 1.1, 1.1 + apart])
  for edit sheet in sheets { sheet.patches.retain(patch => patch.level is 0 | 230 | 255) }
  expect named_in(outcome_of(linear(255), sheets)) == [("1", 255), ("2", 255), ("3", 255)]
}

const usual_strip = "0.22 0.3 0.38 0.47 0.57 0.68 0.79 0.9 1 1.07 1.1"

// Two usual sheets with two solids each, and a third that reads `strip`, with any `second` solid.
fn with_third_sheet(name: Str, strip: Str, second: Density?) -> Ink {
  var ink = measured(name, linear(100), [usual_strip, usual_strip, strip])
  for edit sheet in ink.sheets[..2] { sheet.patches.push(Patch { level: 100, density: 1.1 }) }
  if second is some(density) { ink.sheets[2].patches.push(Patch { level: 100, density }) }
  ink
}

test "on a sheet that's inked differently, only the smudged one of two solids is named"
    with scenarios {
  light = "0.22 0.3 0.38 0.47 0.56 0.66 0.76 0.86 0.95 1.02 1.04"
  heavy = "0.22 0.3 0.38 0.48 0.58 0.7 0.82 0.94 1.05 1.13 1.17"
  stdout = """
    black: new curve from 3 sheets
      tint  level  prints  gain  target     plate  error
       10%     10    19.5   9.5    21.0  10 -> 11    0.3
       20%     20    35.8  15.8    39.0  20 -> 22   -0.1
       30%     30    50.8  20.8    54.0  30 -> 32   -0.5
       40%     40    63.8  23.8    66.0  40 -> 42    0.2
       50%     50    75.2  25.2    76.0  50 -> 51    0.2
       60%     60    84.1  24.1    84.0  60 -> 60    0.1
       70%     70    91.0  21.0    90.0  70 -> 68   -0.2
       80%     80    96.0  16.0    94.0  80 -> 76    0.3
       90%     90    99.0   9.0    98.0  90 -> 86    0.1
      error now: 1.5 points on average, 3.4 at worst (level 24)
      expected remaining error: 0.3 points on average, 0.9 at worst (level 7)
      left out: sheet 3, level 100, which read 105.5%

    cyan: new curve from 3 sheets
      tint  level  prints  gain  target     plate  error
       10%     10    19.2   9.2    21.0  10 -> 11    0.0
       20%     20    35.2  15.2    39.0  20 -> 22   -0.6
       30%     30    50.5  20.5    54.0  30 -> 32   -0.7
       40%     40    63.6  23.6    66.0  40 -> 42    0.1
       50%     50    75.3  25.3    76.0  50 -> 51    0.3
       60%     60    84.2  24.2    84.0  60 -> 60    0.2
       70%     70    91.1  21.1    90.0  70 -> 68   -0.1
       80%     80    96.0  16.0    94.0  80 -> 76    0.3
       90%     90    98.9   8.9    98.0  90 -> 86    0.0
      error now: 1.6 points on average, 3.9 at worst (level 23)
      expected remaining error: 0.3 points on average, 0.8 at worst (level 6)
      left out: sheet 3, level 100, which read 93.9%

    """

  var saved = List<Text>()
  with_inks([with_third_sheet("black", light, 1.2), with_third_sheet("cyan", heavy, 1.0)], () => {
    expect run_with("") == CommandResult { stdout }
    saved = lines_of("black") + lines_of("cyan")
  })

  with_inks([with_third_sheet("black", light, none), with_third_sheet("cyan", heavy, none)], () => {
    expect run_with("").exit_code == 0
    expect lines_of("black") + lines_of("cyan") == saved
  })
}

test "a thin sheet is refused though one of its solids is smudged, and a scuffed one passes"
    with scenarios {
  thin = "0.22 0.29 0.37 0.44 0.53 0.62 0.71 0.79 0.86 0.9 0.92"
  stdout = """
    black: NO NEW CURVE, because its solid density varies too much, from 0.92 to 1.1

    cyan: new curve from 3 sheets
      tint  level  prints  gain  target     plate  error
       10%     10    19.4   9.4    21.0  10 -> 11    0.1
       20%     20    35.5  15.5    39.0  20 -> 22   -0.4
       30%     30    50.4  20.4    54.0  30 -> 33    0.6
       40%     40    63.7  23.7    66.0  40 -> 42    0.2
       50%     50    75.2  25.2    76.0  50 -> 51    0.2
       60%     60    84.2  24.2    84.0  60 -> 60    0.2
       70%     70    91.1  21.1    90.0  70 -> 68   -0.1
       80%     80    96.1  16.1    94.0  80 -> 76    0.4
       90%     90    98.9   8.9    98.0  90 -> 86    0.0
      error now: 1.6 points on average, 3.7 at worst (level 26)
      expected remaining error: 0.3 points on average, 1.0 at worst (level 6)
      left out: sheet 3, level 100, which read 92.2%

    """

  second: Density? = each(some(Density(1.1)), none)
  inks = [with_third_sheet("black", thin, second), with_third_sheet("cyan", usual_strip, 0.92)]
  with_inks(inks, () => {
    expect run_with("") == CommandResult { exit_code: 1, stdout }
    expect plates_of("black") == linear(100).entries
    expect run_with("--good-enough 100").stdout.lines()[0] == stdout.lines()[0]
  })
}

test "a smudged tint doesn't get its sheet's clean solid blamed, and a scuffed solid is named"
    with scenarios {
  usual = "0.22 0.35 0.51 0.7 0.92 1.1"
  black = measured("black", linear(100), [usual, usual, "0.22 0.35 0.49 0.67 0.96 1"])
  cyan = measured("cyan", linear(100), [usual, usual, "0.22 0.35 0.51 0.7 0.92 1"])
  stdout = """
    black: new curve from 3 sheets
      tint  level  prints  gain  target     plate  error
       10%     10    15.7   5.7    21.0  10 -> 14    0.6
       20%     20    30.2  10.2    39.0  20 -> 25   -2.0
       30%     30    43.6  13.6    54.0  30 -> 35   -4.1
       40%     40    55.9  15.9    66.0  40 -> 45   -4.3
       50%     50    67.2  17.2    76.0  50 -> 55   -3.6
       60%     60    77.1  17.1    84.0  60 -> 65   -2.5
       70%     70    85.6  15.6    90.0  70 -> 75   -0.8
       80%     80    92.2  12.2    94.0  80 -> 84    0.2
       90%     90    96.9   6.9    98.0  90 -> 93    0.0
      error now: 5.8 points on average, 10.4 at worst (level 32)
      expected remaining error: 1.8 points on average, 4.4 at worst (level 37)
      the step held back 56 entries, so print and measure again with the new curve
      left out: sheet 3, level 80, which read 98.1%

    cyan: new curve from 3 sheets
      tint  level  prints  gain  target     plate  error
       10%     10    15.3   5.3    21.0  10 -> 14    0.2
       20%     20    29.8   9.8    39.0  20 -> 25   -2.3
       30%     30    43.5  13.5    54.0  30 -> 35   -4.0
       40%     40    56.1  16.1    66.0  40 -> 45   -4.2
       50%     50    67.3  17.3    76.0  50 -> 55   -3.6
       60%     60    77.0  17.0    84.0  60 -> 65   -2.6
       70%     70    85.5  15.5    90.0  70 -> 75   -0.8
       80%     80    92.2  12.2    94.0  80 -> 84    0.2
       90%     90    96.9   6.9    98.0  90 -> 93    0.0
      error now: 5.8 points on average, 10.5 at worst (level 30)
      expected remaining error: 1.8 points on average, 4.2 at worst (level 37)
      the step held back 57 entries, so print and measure again with the new curve
      left out: sheet 3, level 100, which read 96.1%

    """

  var saved = List<Text>()
  with_inks([black, cyan], () => {
    expect run_with("") == CommandResult { stdout }
    saved = lines_of("black")
  })

  with_inks([measured("black", linear(100), [usual, usual, "0.22 0.35 0.49 0.67 - 1"])], () => {
    expect run_with("").exit_code == 0 and lines_of("black") == saved
  })
}

type GainTenths = Int where 15 <= it <= 28

table Spacing | steps: Int {
  quarters    | 4
  fifths      | 5
  tenths      | 10
}

// Sheets on a scale of 0 to 20, each inked to a solid from 1.05 to 1.15.
data DrawnRun { count: SheetCount, gain: GainTenths, spacing: Spacing, seed: u64 }

fn DrawnRun.press(self) -> Press {
  var rng = random.new(@seed)
  solids = List.filled_by(@count, _ => F64(105 + rng.below(11)) / 100.0)
  Press { dot_gain: F64(@gain) / 10.0, seed: @seed, solids }
}

fn DrawnRun.sheets(self) -> List<Sheet> { @press().print(linear(20), @spacing.steps) }

// In hundredths of density. The tolerance is under 0.05 on these sheets.
const smudge_sizes = [-30, -16, -12, -9, -7, 7, 9, 12, 16, 30]

fn smudged(patch: Patch, hundredths: Int) -> Patch {
  Patch { ..patch, density: patch.density + DensityUnits.units(100 * hundredths) }
}

// The limit on solids is wide, since rule 5 would come first.
test "however the sheets were inked, a smudge on one of two solids is as if it weren't measured" (
  run: DrawnRun,
  others_have_two: Bool,
) {
  for at in 0..run.count {
    var clean = run.sheets()
    for other, edit sheet in clean {
      if others_have_two and other != at { sheet.patches.push(sheet.patches[run.spacing.steps]) }
    }

    without = outcome_of(linear(20), clean, max_solid_spread: 1)
    expect without.verdict is :corrected(_) and without.left_out.is_empty()
    for size in smudge_sizes {
      var sheets = copy clean
      sheets[at].patches.push(smudged(clean[at].patches[run.spacing.steps], size))
      outcome = outcome_of(linear(20), sheets, max_solid_spread: 1)
      expect named_in(outcome) == [(sheets[at].name, 20)] and outcome.verdict == without.verdict
    }
  }
}

test "a solid patch that's no darker than the paper is named, and never measured against" {
  var sheets = Press { dot_gain: 2.0 }.print(linear(20))
  clean = outcome_of(linear(20), sheets)
  sheets[0].patches.push(sheets[0].patches[20])
  sheets[0].patches.push(Patch { level: 20, density: each(Density(-1), 0.22, 0.2201) })
  outcome = outcome_of(linear(20), sheets)
  expect named_in(outcome) == [("1", 20)] and outcome.verdict == clean.verdict
}

type ExcessHundredths = Int where 1 <= it <= 15

test "a sheet that's inked too lightly or heavily is refused, whatever its second solid reads" (
  run: DrawnRun,
  excess: ExcessHundredths,
  is_heavy: Bool,
) {
  var press = run.press()
  beyond = 0.1 + F64(excess) / 100.0
  press.solids[0] = if is_heavy { press.solids[1] + beyond } else { press.solids[1] - beyond }
  clean = press.print(linear(20), run.spacing.steps)
  without = outcome_of(linear(20), clean)
  expect without.verdict is :refused(:solid_varies(_, _))
  for size in smudge_sizes {
    var sheets = copy clean
    sheets[0].patches.push(smudged(clean[0].patches[run.spacing.steps], size))

    // If the medians are already too far apart, the refusal speaks of those.
    _ = solids.steady_medians(sheets, 20, 0.1) catch refusal {
      expect outcome_of(linear(20), sheets).verdict == :refused(refusal)
      continue
    }

    expect outcome_of(linear(20), sheets) == without
  }
}

type HalfGap = Int where 0 <= it <= 15

test "solids that differ in the same way on every sheet pass, though the tints are noisy" (
  run: DrawnRun,
  half_gap: HalfGap,
) {
  var sheets = Press { ..run.press(), noise: 0.008 }.print(linear(20), run.spacing.steps)
  for at, sheet in run.sheets() {
    patch = sheet.patches[run.spacing.steps]
    sheets[at].patches[run.spacing.steps] = smudged(patch, -half_gap)
    sheets[at].patches.push(smudged(patch, half_gap))
  }

  expect outcome_of(linear(20), sheets).verdict is :corrected(_)
}

// Whether one patch, and no other, is beyond the tolerance when each sheet has its own solid.
fn is_only_smudge(sheets: [Sheet], at: Int, level: Int) -> Bool {
  own = solids.steady_medians(sheets, 20, 1)
  against = References { ..choose(sheets, own, 20, 5.0), solids: own }
  left_out = smudges.screen(responses.samples(sheets, against, 20), 5.0).left_out
  left_out.map(sample => (sample.sheet, sample.level)) == [(sheets[at].name, level)]
}

// With some noise, the clean tints speak less clearly for their solid.
test "however the sheets were inked, a smudged tint is as if it weren't measured" (
  run: DrawnRun,
  sheet: u8,
) {
  at = Int(sheet) % run.count
  var press = Press { ..run.press(), noise: 0.008 }
  press.solids[at] = each(1.0, 1.05, 1.1, 1.15, 1.2)
  clean = press.print(linear(20), run.spacing.steps)
  for step in 1..run.spacing.steps {
    var sheets = copy clean
    patch = sheets[at].patches.remove(step)
    without = outcome_of(linear(20), sheets, max_solid_spread: 1)

    // Rule 6 is about a single smudge, and noise can already have got a patch named.
    if not without.left_out.is_empty() { continue }
    sheets[at].patches.insert(step, patch)
    for size in smudge_sizes {
      sheets[at].patches[step] = smudged(patch, size)
      if not is_only_smudge(sheets, at, patch.level) { continue }
      outcome = outcome_of(linear(20), sheets, max_solid_spread: 1)
      expect named_in(outcome) == [(sheets[at].name, patch.level)]
      expect outcome.verdict == without.verdict
    }
  }
}

test "a smudged tint that's measured again is still just one odd tint" {
  usual = "0.22 0.35 0.51 0.7 0.92 1.1"
  var sheets = measured("k", linear(20), [usual, usual, "0.22 0.35 0.49 0.67 0.96 1"]).sheets
  sheets[2].patches.grow_by(2, Patch { level: 16, density: 0.96 })
  expect named_in(outcome_of(linear(20), sheets)) == [("3", 16), ("3", 16), ("3", 16)]
}

test "one other tint isn't enough to take away an odd tint's say" {
  // The highlight happens to fit the scuffed solid a little better.
  usual = "0.22 0.35 - 0.7 - 1.1"
  sheets = measured("k", linear(20), [usual, usual, "0.22 0.345 - 0.72 - 1"]).sheets
  expect named_in(outcome_of(linear(20), sheets)) == [("3", 20)]
}
