// Judges whether an ink's strips show enough of a tone scale to build a curve on.
import ./curves { Curve }
import ./refusals { Refusal }
import ./rounding { exceeds }
import ./smudges { Average }

// How many points darker a level has to print than one that's half of the scale below it.
const min_rise = 5.0

// Levels that are more than a fifth of the scale apart get a warning.
const gap_divisor = 5

pub data UsableLevel { level: Int, plate: Int, area: F64 }

// Paper, the tints among `averages`, and solid, in that order. The ends are 0% and 100% by
// definition, so solid counts even if its patches were left out.
pub fn usable_levels(averages: [Average], in_use: Curve) -> List<UsableLevel> {
  solid_level = in_use.solid_level()
  tints = averages.filter(average => 0 < average.level < solid_level).map(tint => {
    UsableLevel { level: tint.level, plate: in_use.entries[tint.level], area: tint.area }
  })

  paper = UsableLevel { level: 0, plate: 0, area: 0.0 }
  [paper] + tints + [UsableLevel { level: solid_level, plate: solid_level, area: 100.0 }]
}

// Two levels are half of the plate scale apart, and the higher prints under 5 points darker. As in
// `rounding.is_not_over`, a billionth of a point is allowed for a float's error.
pub spec fn has_flat_half(levels: [UsableLevel], solid_level: Int) -> Bool {
  any low in levels {
    any high in levels {
      high.plate > low.plate
        and high.plate - low.plate >= solid_level / 2
        and high.area < low.area + 5.0 - 1e-9
    }
  }
}

// Of the pairs that barely change, the refusal names the one with the lowest first level, and then
// the highest second.
pub fn check_for_flat_half(levels: [UsableLevel], solid_level: Int) {
  claim fails == has_flat_half(levels, solid_level)

  half = max(solid_level / 2, 1)  // On a scale of 0 to 1, a level mustn't pair with itself.
  lightest = lightest_from_each_plate(levels, solid_level)
  for low in levels {
    far = low.plate + half
    needed = low.area + min_rise
    if far <= solid_level and exceeds(needed, lightest[far]) {
      high = levels.last_where(other => other.plate >= far and exceeds(needed, other.area))
        else panic("some level is the lightest")

      fail Refusal.flat(low.level, high.level)
    }
  }
}

// The lightest area at or above each plate value. It saves trying every pair of 65,536 levels.
fn lightest_from_each_plate(levels: [UsableLevel], solid_level: Int) -> List<F64> {
  require levels.all(usable => 0 <= usable.plate <= solid_level)
  claim result.size == solid_level + 1 and every area in result { not area.is_nan() }
  claim every usable in levels {
    every plate in 0..=usable.plate { not (usable.area < result[plate]) }
  }

  var lightest = List.filled(solid_level + 1, F64.infinity())
  for usable in levels {
    if usable.area < lightest[usable.plate] { lightest[usable.plate] = usable.area }
  }

  for plate in reverse 0..solid_level {
    invariant every area in lightest { not area.is_nan() }
    invariant every usable in levels {
      not (usable.area < lightest[usable.plate])
        and every done in plate..=usable.plate { not (usable.area < lightest[done]) }
    }

    if lightest[plate + 1] < lightest[plate] { lightest[plate] = lightest[plate + 1] }
  }

  lightest
}

// Two neighboring usable levels.
pub data Gap { low: Int, high: Int }

// The widest gap and the lowest of equals, if it's more than a fifth of the scale, rounded up.
pub fn wide_gap(levels: [UsableLevel], solid_level: Int) -> Gap? {
  var widest: Gap? = none, width = solid_level.ceil_div(gap_divisor)
  for at in 1..levels.size {
    (low, high) = (levels[at - 1].level, levels[at].level)
    if high - low > width {
      widest = Gap { low, high }
      width = high - low
    }
  }

  widest
}
