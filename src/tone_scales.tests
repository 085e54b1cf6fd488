// Tests of flat strips (rule 9), and of the warning about a gap between patches.
import random
import server/scenarios { CommandResult }
import ./corrections { Ink, InkResult }
import ./densities { Density, DensityUnits, Patch, Sheet }
import ./inks { dark_strip, outcome_of, repeated, varied }
import ./outputs
import ./runs { errors_of, has_old_entries, run_with, with_inks }

// Strips from a press that never falls. `areas` has what each plate value prints, and `usable` the
// levels that are on all three sheets. The other levels are on one, so screening leaves them out.
data DrawnStrips { plates: List<Int>, areas: List<F64>, usable: List<Int> }

fn DrawnStrips.new(edit rng: random.Rng) -> DrawnStrips {
  solid_level = 1 + rng.below(21)
  plates = [0]
    + List.filled_by(solid_level - 1, _ => Int(rng.below(solid_level + 1))).sorted()
    + [solid_level]

  // In steps of 0.7, no rise is so near to 5 points that rounding a density could tip it.
  width = 1 + rng.below(30)
  lightest = rng.below(144 - width)
  steps = List.filled_by(solid_level - 1, _ => lightest + rng.below(width)).sorted()
  areas = [0.0] + steps.map(step => 0.7 * F64(step)) + [100.0]

  levels = List.filled_by(solid_level + 1, level => Int(level))
  usable = levels.filter(level => level == 0 or level == solid_level or rng.below(3) > 0)
  DrawnStrips { plates, areas, usable }
}

fn DrawnStrips.solid_level(self) -> Int { @plates.size - 1 }

fn density_of(area: F64) -> Density {
  density = 0.2 - (1.0 - 0.009 * area).log10()
  DensityUnits.from_float(density, :half_even) else panic("a reading is a number")
}

fn DrawnStrips.report(self, tolerance: F64) -> Text {
  all = List.filled_by(@plates.size, level => {
    Patch { level, density: density_of(@areas[@plates[level]]) }
  })

  common = all.filter(patch => @usable.has(patch.level))
  sheets =
    [Sheet { name: "1", patches: all }] + ["2", "3"].map(name => Sheet { name, patches: common })

  ink = Ink { name: "k", in_use: Curve(@plates), sheets }
  outcome = outcome_of(ink.in_use, sheets, max_step: 1, tolerance: tolerance)
  outputs.report([InkResult { ink, outcome }])
}

// A slow model, which tries every pair of levels.
fn DrawnStrips.refusal(self) -> Text? {
  for at in 1..@usable.size {
    (low, high) = (@plates[@usable[at - 1]], @plates[@usable[at]])
    if 2 * (high - low) > @solid_level() + 1 {
      return "it has no usable patch between plate values {low} and {high}"
    }
  }

  for first in @usable {
    for second in reverse @usable {
      (low, high) = (@plates[first], @plates[second])
      if first < second
          and 2 * (high - low) + 1 >= @solid_level()
          and @areas[high] - @areas[low] < 5.0 {
        return "its tints barely change from level {first} to level {second}"
      }
    }
  }

  none
}

test "on any scale and curve in use, just the strips with a tone scale get a curve" (seed: u64) {
  var rng = random.new(seed)
  for _ in 0..20 {
    strips = DrawnStrips(edit rng)
    expected = match strips.refusal() {
      some(reason) => "k: NO NEW CURVE, because {reason}"
      none => "k: new curve from 3 sheets"
    }

    expect strips.report(tolerance: F64(1 + rng.below(49))).lines()[0] == expected
  }
}

test "a rise of exactly 5 points is enough" {
  tenths = 7 * each(0..=135)
  low = UsableLevel { level: 1, plate: 1, area: F64(tenths) / 10.0 }
  high = UsableLevel { level: 3, plate: 3, area: F64(tenths + 50) / 10.0 }
  expect check_for_flat_half([low, high], 4) succeeds
  lighter = UsableLevel { ..high, area: high.area - 1e-6 }
  expect check_for_flat_half([low, lighter], 4) fails :flat(1, 3)
}

test "the highest flat level is named, even past a darker one or below the first" {
  areas = [(1, 50.0), (6, 56.0), (7, 54.0), (8, 56.0), (9, 49.0)]
  levels = areas.map(((level, area)) => UsableLevel { level, plate: level, area })
  expect check_for_flat_half(levels, 10) fails :flat(1, 9)
}

test "on any scale and curve in use, the warning names the widest gap in levels" (seed: u64) {
  var rng = random.new(seed)
  for _ in 0..60 {
    strips = DrawnStrips(edit rng)
    usable = strips.usable
    gaps = List.filled_by(usable.size - 1, at => (usable[at], usable[at + 1]))
    (low, high) = gaps.sorted_by(((from, to)) => (from - to, from))[0]
    report = strips.report(tolerance: 5.0)
    warnings = report.lines().filter(line => line.contains("may be larger"))
    if strips.refusal() is none and 5 * (high - low - 1) >= strips.solid_level() {
      expect warnings
        == ["  no usable patch between levels {low} and {high}, so the error there may be larger"]
    } else {
      expect warnings.is_empty()
    }
  }
}

fn flat_strip(tint: Str) -> Text { "0.22 " + "{tint} ".repeat(9) + "1.1" }

test "an ink with no tone scale keeps its curve, and the others are corrected" with scenarios {
  flat_inks = [("cyan", "0.22"), ("magenta", "1.1"), ("yellow", "0.6")].map(
    ((name, tint)) => repeated(name, 10, flat_strip(tint))
  )

  with_inks(flat_inks + [repeated("black", 10, dark_strip)], () => {
    expected = """
      cyan: NO NEW CURVE, because its tints barely change from level 0 to level 9

      magenta: NO NEW CURVE, because its tints barely change from level 1 to level 10

      yellow: NO NEW CURVE, because its tints barely change from level 1 to level 9

      black: new curve from 3 sheets
        tint  level  prints  gain  target   plate  error
         10%      1    23.7  13.7    21.0  1 -> 1    2.7
         20%      2    42.5  22.5    39.0  2 -> 2    3.5
         30%      3    57.5  27.5    54.0  3 -> 3    3.5
         40%      4    69.3  29.3    66.0  4 -> 4    3.3
         50%      5    78.8  28.8    76.0  5 -> 5    2.8
         60%      6    86.3  26.3    84.0  6 -> 6    2.3
         70%      7    91.7  21.7    90.0  7 -> 7    1.7
         80%      8    95.6  15.6    94.0  8 -> 8    1.6
         90%      9    98.5   8.5    98.0  9 -> 9    0.5
        error now: 2.0 points on average, 3.5 at worst (level 2)
        expected remaining error: 2.0 points on average, 3.5 at worst (level 2)

      """
    expect run_with("") == CommandResult { exit_code: 1, stdout: expected }
    for ink in flat_inks {
      expect has_old_entries(ink) and errors_of(ink.name).is_blank()
    }
  })
}

// Their only tints are 4.8 and 5.3 points short of solid.
fn nearly_solid_midtones() -> List<Ink> {
  [repeated("cyan", 10, "0.22 0.98 1.1"), repeated("black", 10, "0.22 0.97 1.1")]
}

test "half of the scale has to rise by 5 points, whatever the tolerance" with scenarios {
  with_inks(nearly_solid_midtones(), () => {
    for option in ["", "--tolerance 1", "--tolerance 20"] {
      result = run_with(option)
      expect result.exit_code == 1
      expect result.stdout.lines()[..3] == [
        "cyan: NO NEW CURVE, because its tints barely change from level 5 to level 10",
        "",
        "black: new curve from 3 sheets",
      ]
    }
  })
}

test "solid counts as 100% even when its patches are left out" with scenarios {
  strip = "0.22 0.5 0.7 0.8 0.85 1 1 1 1 1 1.1"
  with_inks([varied("k", strip, "1.1", ["1.05", "1.1", "1.15"])], () => {
    expect run_with("").stdout.lines() == [
      "k: NO NEW CURVE, because its tints barely change from level 5 to level 10",
      "  left out: sheet 1, level 10, which read 98.1%",
      "  left out: sheet 2, level 10, which read 100.0%",
      "  left out: sheet 3, level 10, which read 101.7%",
    ]
  })
}

test "a rise from paper is measured from the mean of its patches" with scenarios {
  // The midtone is 5.2 points above their median, and 4.4 above their mean.
  with_inks([varied("k", "0.22 0.24 1.1", "0.22", ["0.22", "0.22", "0.23"])], () => {
    expect run_with("").stdout
      == "k: NO NEW CURVE, because its tints barely change from level 0 to level 5\n"
  })
}

test "patches a quarter of the scale apart get a warning, and a fifth apart don't" with scenarios {
  inks = [
    repeated("black", 20, "0.22 0.47 0.72 0.95 1.1"),
    repeated("cyan", 20, "0.22 0.42 0.62 0.82 0.99 1.1"),
  ]

  with_inks(inks, () => {
    expected = """
      black: new curve from 3 sheets
        tint  level  prints  gain  target     plate  error
         10%      2    23.1  13.1    21.0    2 -> 2    2.1
         20%      4    42.5  22.5    39.0    4 -> 4    3.5
         30%      6    57.4  27.4    54.0    6 -> 6    3.4
         40%      8    69.4  29.4    66.0    8 -> 7   -2.3
         50%     10    78.8  28.8    76.0   10 -> 9   -1.5
         60%     12    86.0  26.0    84.0  12 -> 11   -1.5
         70%     14    91.7  21.7    90.0  14 -> 13   -0.9
         80%     16    95.5  15.5    94.0  16 -> 15   -0.3
         90%     18    98.4   8.4    98.0  18 -> 18    0.4
        error now: 2.0 points on average, 3.5 at worst (level 5)
        expected remaining error: 1.5 points on average, 3.5 at worst (level 5)
        no usable patch between levels 0 and 5, so the error there may be larger

      cyan: new curve from 3 sheets
        tint  level  prints  gain  target     plate  error
         10%      2    23.4  13.4    21.0    2 -> 2    2.4
         20%      4    42.5  22.5    39.0    4 -> 4    3.5
         30%      6    57.4  27.4    54.0    6 -> 6    3.4
         40%      8    69.3  29.3    66.0    8 -> 7   -2.2
         50%     10    78.9  28.9    76.0   10 -> 9   -1.7
         60%     12    86.3  26.3    84.0  12 -> 11   -1.1
         70%     14    91.7  21.7    90.0  14 -> 13   -0.9
         80%     16    95.6  15.6    94.0  16 -> 15   -0.1
         90%     18    98.3   8.3    98.0  18 -> 18    0.3
        error now: 2.1 points on average, 3.5 at worst (level 4)
        expected remaining error: 1.5 points on average, 3.5 at worst (level 4)

      """
    expect run_with("") == CommandResult { stdout: expected }
  })
}

test "the warning comes before the line on the step, and a refused ink has none" with scenarios {
  with_inks(nearly_solid_midtones(), () => {
    expected = """
      cyan: NO NEW CURVE, because its tints barely change from level 5 to level 10

      black: new curve from 3 sheets
        tint  level  prints  gain  target   plate  error
         10%      1    27.4  17.4    21.0  1 -> 1    6.4
         20%      2    52.4  32.4    39.0  2 -> 1  -11.6
         30%      3    73.3  43.3    54.0  3 -> 2   -1.6
         40%      4    88.0  48.0    66.0  4 -> 3    7.3
         50%      5    94.7  44.7    76.0  5 -> 4   12.0
         60%      6    96.5  36.5    84.0  6 -> 5   10.7
         70%      7    98.0  28.0    90.0  7 -> 6    6.5
         80%      8    99.1  19.1    94.0  8 -> 7    4.0
         90%      9    99.8   9.8    98.0  9 -> 8    1.1
        error now: 9.8 points on average, 22.0 at worst (level 4)
        expected remaining error: 5.6 points on average, 12.0 at worst (level 5)
        no usable patch between levels 0 and 5, so the error there may be larger
        the step held back 5 entries, so print and measure again with the new curve

      """
    expect run_with("") == CommandResult { exit_code: 1, stdout: expected }
  })
}
