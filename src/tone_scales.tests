import random
import ./corrections { Ink, InkResult }
import ./densities { Density, DensityUnits, Patch, Sheet }
import ./inks { outcome_of }
import ./outputs

// Strips from a press that never falls. `areas` has what each plate value prints, and `usable` the
// levels that are on all three sheets. The other levels are on one, so screening leaves them out.
data DrawnStrips { plates: List<Int>, areas: List<F64>, usable: List<Int> }

fn DrawnStrips.new(edit rng: random.Rng) -> DrawnStrips {
  solid = 1 + rng.below(21)
  plates = [0] + List.filled_by(solid - 1, _ => Int(rng.below(solid + 1))).sorted() + [solid]

  // In steps of 0.7, no rise is so near to 5 points that rounding a density could tip it.
  width = 1 + rng.below(30)
  lightest = rng.below(144 - width)
  steps = List.filled_by(solid - 1, _ => lightest + rng.below(width)).sorted()
  areas = [0.0] + steps.map(step => 0.7 * F64(step)) + [100.0]

  levels = List.filled_by(solid + 1, level => Int(level))
  usable = levels.filter(level => level == 0 or level == solid or rng.below(3) > 0)
  DrawnStrips { plates, areas, usable }
}

fn DrawnStrips.solid(self) -> Int { @plates.size - 1 }

fn density_of(area: F64) -> Density {
  density = 0.2 - (1.0 - 0.009 * area).log10()
  DensityUnits.from_float(density, :half_even) else panic("a reading is a number")
}

fn DrawnStrips.report(self, tolerance: F64) -> Text {
  all = List.filled_by(@plates.size, level => {
    Patch { level, density: density_of(@areas[@plates[level]]) }
  })

  common = all.filter(patch => @usable.has(patch.level))
  sheets =
    [Sheet { name: "1", patches: all }] + ["2", "3"].map(name => Sheet { name, patches: common })

  ink = Ink { name: "k", in_use: Curve(@plates), sheets }
  outcome = outcome_of(ink.in_use, sheets, max_step: 1, tolerance: tolerance)
  outputs.report([InkResult { ink, outcome }])
}

// A slow model, which tries every pair of levels.
fn DrawnStrips.refusal(self) -> Text? {
  for at in 1..@usable.size {
    (low, high) = (@plates[@usable[at - 1]], @plates[@usable[at]])
    if 2 * (high - low) > @solid() + 1 {
      return "it has no usable patch between plate values {low} and {high}"
    }
  }

  for first in @usable {
    for second in reverse @usable {
      (low, high) = (@plates[first], @plates[second])
      if first < second and 2 * (high - low) + 1 >= @solid() and @areas[high] - @areas[low] < 5.0 {
        return "its tints barely change from level {first} to level {second}"
      }
    }
  }

  none
}

test "on any scale and curve in use, just the strips with a tone scale get a curve" (seed: u64) {
  var rng = random.new(seed)
  for _ in 0..20 {
    strips = DrawnStrips(edit rng)
    expected = match strips.refusal() {
      some(reason) => "k: NO NEW CURVE, because {reason}"
      none => "k: new curve from 3 sheets"
    }

    expect strips.report(tolerance: F64(1 + rng.below(49))).lines()[0] == expected
  }
}

test "a rise of exactly 5 points is enough" {
  tenths = 7 * each(0..=135)
  low = UsableLevel { level: 1, plate: 1, area: F64(tenths) / 10.0 }
  high = UsableLevel { level: 3, plate: 3, area: F64(tenths + 50) / 10.0 }
  expect check_for_flat_half([low, high], 4) succeeds
  lighter = UsableLevel { ..high, area: high.area - 1e-6 }
  expect check_for_flat_half([low, lighter], 4) fails :flat(1, 3)
}

test "the highest flat level is named, even past a darker one or below the first" {
  areas = [(1, 50.0), (6, 56.0), (7, 54.0), (8, 56.0), (9, 49.0)]
  levels = areas.map(((level, area)) => UsableLevel { level, plate: level, area })
  expect check_for_flat_half(levels, 10) fails :flat(1, 9)
}

test "on any scale and curve in use, the warning names the widest gap in levels" (seed: u64) {
  var rng = random.new(seed)
  for _ in 0..60 {
    strips = DrawnStrips(edit rng)
    usable = strips.usable
    gaps = List.filled_by(usable.size - 1, at => (usable[at], usable[at + 1]))
    (low, high) = gaps.sorted_by(((from, to)) => (from - to, from))[0]
    report = strips.report(tolerance: 5.0)
    warnings = report.lines().filter(line => line.contains("may be larger"))
    if strips.refusal() is none and 5 * (high - low - 1) >= strips.solid() {
      expect warnings
        == ["  no usable patch between levels {low} and {high}, so the error there may be larger"]
    } else {
      expect warnings.is_empty()
    }
  }
}
