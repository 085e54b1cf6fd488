// Measures how far apart the gray inks print.
import ./rounding { are_equal, exceeds }

// The darkest ink's area minus the lightest's, at one level.
pub data GraySpread { points: F64, level: Int, darkest: Text, lightest: Text }

pub fn GraySpread.is_within(self, limit: F64) -> Bool { not exceeds(@points, limit) }

// Each of `levels` has an area for each of `names`. Ties go to the lowest level, and to the ink
// that's named first.
pub fn worst(levels: [List<F64>], names: [Text]) -> GraySpread {
  // No level's spread is wider, and some level's is that wide.
  claim every areas in levels { not (width_of(areas) > result.points) }
  claim any areas in levels { identical(width_of(areas), result.points) }

  widths = levels.map(areas => highest(areas) - lowest(areas))
  points = highest(widths)
  level = first_equal(widths, points)
  areas = levels[level]
  darkest = names[first_equal(areas, highest(areas))]
  lightest = names[first_equal(areas, lowest(areas))]
  GraySpread { points, level, darkest, lightest }
}

spec fn width_of(areas: [F64]) -> F64 {
  if areas.max() is some(darkest) and areas.min() is some(lightest) {
    darkest - lightest
  } else {
    0.0
  }
}

pub fn highest(amounts: [F64]) -> F64 { amounts.max() else panic("there are inks and levels") }
pub fn lowest(amounts: [F64]) -> F64 { amounts.min() else panic("there are inks and levels") }

fn first_equal(amounts: [F64], wanted: F64) -> Int {
  amounts.find_where(amount => are_equal(amount, wanted)) else panic("it's one of the amounts")
}

test "the worst spread is the widest at any level" {
  expect worst([[0.0, 0.0, 0.0], [32.0, 30.0, 37.0], [66.0, 60.0, 61.0]], ["c", "m", "y"])
    == GraySpread { points: 7.0, level: 1, darkest: "y", lightest: "m" }
}

test "spreads within a billionth of a point tie, and the lowest level is named" {
  (extra, level) = each((0.0, 0), (5e-10, 0), (2e-9, 1))
  expect worst([[30.0, 34.0], [64.0 + extra, 60.0]], ["c", "m"]).level == level
}

test "areas within a billionth of a point tie, and the first ink is named" {
  (extra, named) = each((0.0, "b over a"), (5e-10, "b over a"), (2e-9, "d over c"))
  spread = worst([[30.0, 34.0, 30.0 - extra, 34.0 + extra]], ["a", "b", "c", "d"])
  expect "{spread.darkest} over {spread.lightest}" == named
}
