// Tests of screening: that a smudge on paper or a tint doesn't bend the curve (rule 6), what the
// tolerance decides, and that ties are fair (rule 8). For smudged solids, see references.tests.
import server/scenarios { CommandResult }
import ./corrections { Ink }
import ./densities { DensityUnits, Patch, Sheet }
import ./inks {
  SheetCount, correction_for, dark_strip, expect_alike, named_in, outcome_of, repeated, varied,
}
import ./press { Press, identical_sheets, linear }
import ./references
import ./runs { plates_of, run_with, with_inks, write_inks }

fn samples_at(level: Int, areas: [F64]) -> List<Sample> {
  List.filled_by(areas.size, at => Sample {
    sheet: "{at + 1}",
    level,
    tone: Tone { area: areas[at], depth: 50.0 },
  })
}

test "a dark smudge and a light scuff are left out of the average" {
  screened = screen(samples_at(40, [66.0, 90.0, 67.0, 65.0, 30.0]), 5.0)
  expect screened.averages == [Average { level: 40, area: 66.0, count: 3 }]
  expect screened.left_out.map(sample => sample.sheet) == ["2", "5"]
}

test "a smudge in the shadows is found by its depth" {
  var samples = samples_at(90, [98.0, 101.0, 98.0])
  samples[1].tone.depth += 17.0
  expect screen(samples, 5.0).averages == [Average { level: 90, area: 98.0, count: 2 }]
}

test "a sample that's exactly at the tolerance is kept" {
  expect screen(samples_at(40, [60.0, 65.0, 70.0]), 5.0).left_out.is_empty()
}

test "a level with no clean majority is left out whole" {
  areas: List<F64> = each([66.0], [60.0, 80.0], [40.0, 60.0, 80.0], [30.0, 60.0, 61.0, 90.0])
  screened = screen(samples_at(40, areas), 5.0)
  expect screened.averages.is_empty()
  expect screened.left_out.size == areas.size
}

test "levels are screened apart, in whatever order they come" {
  shadows = samples_at(80, [94.0, 96.0])
  samples = [shadows[0]] + samples_at(40, [66.0, 68.0]) + [shadows[1]]
  expect screen(samples, 5.0).averages
    == [Average { level: 40, area: 67.0, count: 2 }, Average { level: 80, area: 95.0, count: 2 }]
}

test "one wild sample does not move the average" (area: i16) {
  screened = screen(samples_at(40, [65.0, F64(area), 67.0]), 5.0)
  expect screened.averages.size == 1
  if 60 <= area <= 72 { return }  // That's near enough to be noise.
  expect screened.averages[0].area == 66.0
}

test "a smudge doesn't take a clean reading with it" {
  screened = screen(samples_at(40, [62.0, each(20.0, 55.0, 75.0, 99.0), 68.0]), 5.0)
  expect screened.averages == [Average { level: 40, area: 65.0, count: 2 }]
  expect screened.left_out.map(sample => sample.sheet) == ["2"]
}

test "nor do two smudges, on one side or on both" {
  screened = screen(samples_at(40, [60.0, 90.0, 65.0, each(40.0, 50.0, 90.0, 95.0), 70.0]), 5.0)
  expect screened.averages == [Average { level: 40, area: 65.0, count: 3 }]
  expect screened.left_out.map(sample => sample.sheet) == ["2", "4"]
}

test "when two readings are equally odd, neither is preferred" {
  expect screen(samples_at(40, [60.0, 66.0, 72.0]), 5.0).averages.is_empty()
}

test "smudges are still left out when there are more of them than rounds" {
  areas = List.filled(30, 66.0) + List.filled_by(20, at => 80.0 + F64(at))
  screened = screen(samples_at(40, areas), 5.0)
  expect screened.averages == [Average { level: 40, area: 66.0, count: 30 }]
  expect screened.left_out.size == 20
}

test "taking the median again doesn't lose a level that's only noisy" {
  smudges: List<F64> = each([], [20.0], [99.0])
  screened = screen(samples_at(40, [60.0, 60.0, 66.0, 69.0] + smudges), 5.0)
  expect screened.averages == [Average { level: 40, area: 62.0, count: 3 }]
  expect screened.left_out.map(sample => sample.tone.area) == [69.0] + smudges
}

test "the order of the readings can't change even the last digit of an average" {
  expect screen(samples_at(10, [0.1, 0.2, 0.3]), 5.0)
    == screen(samples_at(10, [0.3, 0.2, 0.1]), 5.0)
}

test "eight smudges on one side cost no clean reading" {
  clean = List.filled(4, 60.0) + [64.0] + List.filled(4, 68.0)
  screened = screen(samples_at(40, clean + List.filled_by(8, at => 80.0 + F64(at))), 5.0)
  expect screened.averages == [Average { level: 40, area: 64.0, count: 9 }]
}

test "a smudge on any one paper or tint patch moves no entry by more than 1" {
  var sheets = Press { dot_gain: 2.8 }.print(linear(255), steps: 10)
  clean = correction_for(linear(255), sheets).curve
  sheets[each(0, 4)].patches[each(0..10)].density += each(DensityUnits.units(1500), 0.6)
  smudged = correction_for(linear(255), sheets).curve
  for level, entry in smudged.entries { expect (entry - clean.entries[level]).abs() <= 1 }
}

test "a smudge on one of three paper patches doesn't cost a clean one" {
  var sheets = identical_sheets()
  sheets[0].patches[0].density = 0.21
  sheets[2].patches[0].density = 0.23
  sheets[1].patches[0].density = 0.4
  smudged = outcome_of(linear(255), sheets)
  expect named_in(smudged) == [("2", 0)]
  _ = sheets[1].patches.remove(0)
  expect smudged.verdict == :corrected(correction_for(linear(255), sheets))
}

type PaperOrTint = Int where 0 <= it <= 9
type Repeats = Int where 0 <= it <= 9

// With this much noise, two clean highlights can be further apart than the tolerance.
test "on noisy sheets, a smudged or scuffed paper or tint patch is as if it weren't measured" (
  seed: u64,
  count: SheetCount,
  sheet: u8,
  step: PaperOrTint,
  extra: u8,
  is_dark: Bool,
) {
  var sheets = Press { dot_gain: 2.8, noise: 0.016, seed }.print(linear(100), steps: 10)
  sheets.truncate(count)
  at = Int(sheet) % count
  var patch = sheets[at].patches.remove(step)
  without = outcome_of(linear(100), sheets)

  // Noise and inking put clean readings up to 0.072 apart, so this is further than that from all.
  shift = DensityUnits.units(1500 + 40 * Int(extra))
  patch.density = if is_dark { patch.density + shift } else { patch.density - shift }
  sheets[at].patches.insert(step, patch)
  smudged = outcome_of(linear(100), sheets)

  // Where noise has already cost the level a reading, the smudge can cost it its majority. It's
  // still named, and how bad it is makes no difference.
  clean = count - 1 - without.left_out.count(sample => sample.level == patch.level)
  if 2 * clean <= count {
    expect named_in(smudged).has(("{at + 1}", patch.level))
    sheets[at].patches[step].density = if is_dark { 5 } else { -1 }
    worse = outcome_of(linear(100), sheets)
    expect worse.verdict == smudged.verdict and named_in(worse) == named_in(smudged)
    return
  }

  expect smudged.verdict is :corrected(_)
  expect smudged.verdict == without.verdict
  expect named_in(smudged).sorted() == (named_in(without) + [("{at + 1}", patch.level)]).sorted()
}

test "a smudge that's measured again doesn't outvote the clean sheets" {
  step = each(0, 4)
  times = each(2, 3)
  var sheets = identical_sheets()
  clean = correction_for(linear(255), sheets)
  sheets[1].patches[step].density += 0.07
  smudge = sheets[1].patches[step]
  sheets[1].patches.grow_by(times - 1, smudge)
  smudged = outcome_of(linear(255), sheets)
  expect named_in(smudged) == List.filled(times, (sheets[1].name, smudge.level))
  expect smudged.verdict == :corrected(clean)
}

test "a smudge doesn't confirm itself at a level that no other sheet has" {
  var sheets = identical_sheets()
  clean = correction_for(linear(255), sheets)
  sheets[1].patches.grow_by(2, Patch { level: 38, density: 0.39 })
  smudged = outcome_of(linear(255), sheets)
  expect named_in(smudged) == [("2", 38), ("2", 38)]
  expect smudged.verdict == :corrected(clean)
}

test "uneven inking isn't named, but each smudge is, however often it was measured" with scenarios {
  var cyan = repeated("cyan", 100, "0.22 0.31 0.41 0.51 0.62 0.73 0.84 0.94 1.02 1.08 1.07")
  for edit sheet in cyan.sheets { sheet.patches.push(Patch { level: 100, density: 1.13 }) }

  var magenta = repeated("magenta", 100, dark_strip)
  magenta.sheets[0].patches.push(Patch { level: 25, density: 0.47 })
  magenta.sheets[1].patches[0].density = 0.3
  magenta.sheets[2].patches[4].density = 0.72
  magenta.sheets[2].patches.grow_by(2, Patch { level: 40, density: 0.72 })

  stdout = """
    cyan: new curve from 3 sheets
      tint  level  prints  gain  target     plate  error
       10%     10    21.6  11.6    21.0  10 -> 10    0.6
       20%     20    40.8  20.8    39.0  20 -> 19    0.1
       30%     30    56.1  26.1    54.0  30 -> 28   -0.7
       40%     40    69.3  29.3    66.0  40 -> 37   -0.3
       50%     50    79.6  29.6    76.0  50 -> 46   -0.2
       60%     60    87.6  27.6    84.0  60 -> 55   -0.1
       70%     70    93.2  23.2    90.0  70 -> 65    0.7
       80%     80    96.9  16.9    94.0  80 -> 75    1.3
       90%     90    99.3   9.3    98.0  90 -> 85    0.3
      error now: 2.2 points on average, 3.6 at worst (level 54)
      expected remaining error: 0.4 points on average, 1.3 at worst (level 79)
      the step held back 28 entries, so print and measure again with the new curve

    magenta: new curve from 3 sheets
      tint  level  prints  gain  target     plate  error
       10%     10    23.7  13.7    21.0   10 -> 9    0.6
       20%     20    42.5  22.5    39.0  20 -> 18    0.1
       30%     30    57.5  27.5    54.0  30 -> 27   -0.7
       40%     40    69.3  29.3    66.0  40 -> 37    0.1
       50%     50    78.8  28.8    76.0  50 -> 47    0.2
       60%     60    86.3  26.3    84.0  60 -> 57    0.2
       70%     70    91.7  21.7    90.0  70 -> 66   -0.3
       80%     80    95.6  15.6    94.0  80 -> 76    0.2
       90%     90    98.5   8.5    98.0  90 -> 88    0.1
      error now: 2.2 points on average, 3.5 at worst (level 23)
      expected remaining error: 0.3 points on average, 1.1 at worst (level 4)
      left out: sheet 2, level 0, which read 19.4%
      left out: sheet 1, level 25, which read 50.4%
      left out: sheet 3, level 40, which read 78.8%
      left out: sheet 3, level 40, which read 78.8%
      left out: sheet 3, level 40, which read 78.8%

    """

  with_inks([cyan, magenta], () => { expect run_with("") == CommandResult { stdout } })
}

// In hundredths of density.
type Blemish = Int where -15 <= it <= 15

test "however often a sheet's patches are measured, it has no more say than another sheet" (
  seed: u64,
  count: SheetCount,
  repeated: List<(u8, u8, Blemish, Repeats)>,
) {
  var once = Press { dot_gain: 1.5, noise: 0.005, seed }.print(linear(100), steps: 4)
  once.truncate(count)
  for (sheet, step, blemish, _) in repeated.first_items(1) {
    once[Int(sheet) % count].patches[Int(step) % 5].density += DensityUnits.units(100 * blemish)
  }

  var again = copy once
  for (sheet, step, _, times) in repeated {
    at = Int(sheet) % count
    again[at].patches.grow_by(times, once[at].patches[Int(step) % 5])
  }

  expected = outcome_of(linear(100), once)
  outcome = outcome_of(linear(100), again)
  expect Set.of(named_in(outcome)) == Set.of(named_in(expected))
  (:corrected(first), :corrected(second)) = (expected.verdict, outcome.verdict) else {
    expect outcome.verdict == expected.verdict
    return
  }

  // The mean of equal floats can differ from them in its last digit.
  expect second.curve == first.curve
  for level, forecast in first.forecasts {
    expect (second.forecasts[level].before - forecast.before).abs() < 1e-9
  }
}

test "a smudge counts against its level's majority" {
  var sheets = identical_sheets()
  sheets.push(Sheet { ..sheets[0], name: "4" })
  sheets[0].patches[0].density = 0.24
  expect named_in(outcome_of(linear(255), sheets)) == [("1", 0)]
  sheets[1].patches[0].density = 0.07
  expect outcome_of(linear(255), sheets).verdict == :refused(:no_paper)
}

// On these sheets the tolerance is 0.044 in density, and less in the highlights.
test "whatever one patch of three sheets reads, it's refused, named and ignored, or only noise" {
  step = each(0..=10)
  clean = correction_for(linear(255), identical_sheets())
  beyond = [-1200, -300, -101, -100, -70, 70, 100, 101, 300, 3900]
  for thousandths in List.filled_by(101, at => at - 50) + beyond {
    var sheets = identical_sheets()
    sheets[1].patches[step].density += DensityUnits.units(10 * thousandths)
    outcome = outcome_of(linear(255), sheets)
    if step == 10 and thousandths.abs() > 100 {
      expect outcome.verdict is :refused(:solid_varies(_, _))
      continue
    }

    :corrected(correction) = outcome.verdict else panic("it was refused")
    patch = (sheets[1].name, sheets[1].patches[step].level)
    if named_in(outcome).has(patch) {
      expect outcome.left_out.size == 1 and correction.curve == clean.curve
    } else {
      expect thousandths.abs() <= 44
      expect named_in(outcome).all(named => step == 10 and named == ("2", 230))
      expect_alike(clean, correction, 5.0 / 3.0)  // A third of the tolerance.
    }
  }
}

test "a refusal still lists the readings that were left out" {
  var sheets = Press { dot_gain: 2.8 }.print(linear(100), steps: 2)
  for at in 0..5 {
    sheets[at].patches[1].density = 0.3 + DensityUnits.units(1000 * at)
  }

  outcome = outcome_of(linear(100), sheets)
  expect outcome.verdict == :refused(:gap(0, 100))
  expect outcome.left_out.size == 5
}

fn identical_ink() -> Ink {
  Ink { name: "k", in_use: linear(255), sheets: identical_sheets() }
}

// Runs the identical sheets with one of sheet 2's patches changed. Returns the lines on what was
// left out, and whether the curve is the same as without the change.
fn run_with_patch(step: Int, density: Density, option: Str) -> (List<Text>, Bool) {
  var ink = identical_ink()
  write_inks([ink])
  expect run_with("").exit_code == 0
  clean = plates_of("k")

  ink.sheets[1].patches[step].density = density
  write_inks([ink])
  result = run_with(option)
  expect result.exit_code == 0
  left_out = result.stdout.lines().filter_map(line => line.strip_prefix("  left out: "))
  (left_out.map(line => copy line), plates_of("k") == clean)
}

test "the tolerance decides which readings count, and is 5 points by default" with scenarios {
  with_inks([identical_ink()], () => {
    // These are 4.9 and 5.1 points darker than the other sheets' 0.713.
    expect run_with_patch(5, 0.756, "") == ([], false)
    expect run_with_patch(5, 0.756, "--tolerance 4.8")
      == (["sheet 2, level 128, which read 81.7%"], true)
    expect run_with_patch(5, 0.758, "") == (["sheet 2, level 128, which read 81.8%"], true)
    expect run_with_patch(5, 0.758, "--tolerance 5.2") == ([], false)
  })
}

test "the tolerance applies to paper and solid too" with scenarios {
  with_inks([identical_ink()], () => {
    expect run_with_patch(0, 0.25, "") == (["sheet 2, level 0, which read 7.7%"], true)
    expect run_with_patch(0, 0.25, "--tolerance 8") == ([], false)
    expect run_with_patch(10, 1.19, "") == (["sheet 2, level 255, which read 102.8%"], true)
    expect run_with_patch(10, 1.19, "--tolerance 11") == ([], false)
    expect run_with_patch(10, 1.14, "") == ([], false)
    expect run_with_patch(10, 1.14, "--tolerance 4")
      == (["sheet 2, level 255, which read 101.3%"], true)
  })
}

test "readings that tie for worst go together, and their level is left out" with scenarios {
  (readings, areas) = each(
    ("0.713 0.783 0.853", [78.2, 83.7, 88.4]),
    ("0.69 0.76 0.83", [76.2, 82.0, 86.9]),
    ("0.7 0.77 0.84", [77.0, 82.7, 87.6]),
  )

  with_inks([varied("black", dark_strip, "0.72", readings.words().list())], () => {
    expected = """
      black: new curve from 3 sheets
        tint  level  prints  gain  target   plate  error
         10%      1    23.7  13.7    21.0  1 -> 1    2.7
         20%      2    42.5  22.5    39.0  2 -> 2    3.5
         30%      3    57.5  27.5    54.0  3 -> 3    3.5
         40%      4    69.3  29.3    66.0  4 -> 4    3.3
         50%      5    78.7  28.7    76.0  5 -> 5    2.7
         60%      6    86.3  26.3    84.0  6 -> 6    2.3
         70%      7    91.7  21.7    90.0  7 -> 7    1.7
         80%      8    95.6  15.6    94.0  8 -> 8    1.6
         90%      9    98.5   8.5    98.0  9 -> 9    0.5
        error now: 2.0 points on average, 3.5 at worst (level 2)
        expected remaining error: 2.0 points on average, 3.5 at worst (level 2)
        left out: sheet 1, level 5, which read {areas[0].to_fixed(1)}%
        left out: sheet 2, level 5, which read {areas[1].to_fixed(1)}%
        left out: sheet 3, level 5, which read {areas[2].to_fixed(1)}%

      """
    expect run_with("") == CommandResult { stdout: expected }
  })
}

test "a reading that's exactly at the tolerance is kept" with scenarios {
  pale_strip = "0.25 0.32 0.4 0.48 0.55 0.62 0.68 0.74 0.79 0.83 0.85"
  with_inks([varied("yellow", pale_strip, "0.62", ["0.62", "0.62", "0.65"])], () => {
    expected = """
      yellow: new curve from 3 sheets
        tint  level  prints  gain  target   plate  error
         10%      1    19.9   9.9    21.0  1 -> 1   -1.1
         20%      2    39.0  19.0    39.0  2 -> 2    0.0
         30%      3    54.9  24.9    54.0  3 -> 3    0.9
         40%      4    66.6  26.6    66.0  4 -> 4    0.6
         50%      5    77.8  27.8    76.0  5 -> 5    1.8
         60%      6    83.9  23.9    84.0  6 -> 6   -0.1
         70%      7    90.3  20.3    90.0  7 -> 7    0.3
         80%      8    95.0  15.0    94.0  8 -> 8    1.0
         90%      9    98.4   8.4    98.0  9 -> 9    0.4
        error now: 0.6 points on average, 1.8 at worst (level 5)
        expected remaining error: 0.6 points on average, 1.8 at worst (level 5)

      """
    expect run_with("") == CommandResult { stdout: expected }
  })
}

// These are in ten-thousandths of density, so that the test's own arithmetic is exact.
type PaperUnits = Int where 0 <= it <= 3000
type ExcessUnits = Int where -2 <= it <= 400

type ContrastTenths = Int where 4 <= it <= 15
type ToleranceTenths = Int where 10 <= it <= 80

// In the darker half of the scale, density decides how far out a reading is, and not dot area.
test "on any ink, shadows or solids that are equally far out are kept or named together" (
  paper: PaperUnits,
  contrast: ContrastTenths,
  tolerance: ToleranceTenths,
  drawn_excess: ExcessUnits,
  has_highlight: Bool,
) {
  strip = [(0, 0), (10, 100 * contrast), (50, 750 * contrast), (100, 1000 * contrast)].filter(
    ((level, _)) => has_highlight or level != 10
  )

  points = F64(tolerance) / 10.0
  inner_offsets: List<List<Int>> = [[0], [0, 0], [0, 1], [0, 0, 0], [0, 0, 1, 1]]
  for odd_level in [50, 100] {
    for inner in inner_offsets {
      for excess in [-1, 0, 1, drawn_excess] {
        // The outer two are `excess` beyond the tolerance, or half a unit more if the rest differ.
        split = inner[inner.size - 1]
        apart = tolerance * contrast + excess
        offsets = [-apart] + inner + [split + apart]
        sheets = List.filled_by(offsets.size, at => Sheet {
          name: "{at}",
          patches: strip.map(((level, units)) => {
            offset = if level == odd_level { offsets[at] } else { 0 }
            Patch { level, density: DensityUnits.units(paper + units + offset) }
          }),
        })

        outcome = outcome_of(linear(100), sheets, 5, max_solid_spread: 5, tolerance: points)
        named = named_in(outcome).filter(((_, level)) => level == odd_level)

        whole_level = sheets.map(sheet => (sheet.name, odd_level))
        if 2 * excess + split <= 0 {
          expect named.is_empty()
        } else if inner.size > 2 {
          expect named == [whole_level[0], whole_level[sheets.size - 1]]
        } else {
          expect named == whole_level
        }
      }
    }
  }
}

// On paper, dot area decides, so the readings that tie are those on each side of an even split.
test "when the sheets split evenly on the paper, tints are measured from halfway between" (
  first: PaperUnits,
  second: PaperUnits,
  contrast: ContrastTenths,
) {
  papers = [first, 2 * second, first, 2 * second]
  sheets = List.filled_by(4, at => Sheet {
    name: "{at}",
    patches: [Patch { level: 0, density: DensityUnits.units(papers[at]) }],
  })

  solid = Solid { density: DensityUnits.units(6000 + 1000 * contrast) }
  expect references.clean_paper(sheets, List.filled(4, solid), 5.0)
    == DensityUnits.units((first + 2 * second) / 2)
}
