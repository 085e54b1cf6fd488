// The dot area that each tint is meant to print.
import ./splines { Knot, Spline }

// Both of the spline's axes are in percent.
pub type Target { area_by_tint: Spline }

// The usual aim for newsprint, at every tenth percent. It has 26 points of gain in the midtones.
const newsprint_areas = [0, 21, 39, 54, 66, 76, 84, 90, 94, 98, 100]

pub fn Target.newsprint() -> Target {
  knots = List.filled_by(newsprint_areas.size, at => {
    Knot { x: F64(10 * at), y: F64(newsprint_areas[at]) }
  })

  Target { area_by_tint: Spline(knots) }
}

// A tint, and the area that it should print, both in percent.
pub data TargetPoint { tint: F64, area: F64 }

// Returns none unless the points, in order of tint, rise from 0% to 100% and name no tint twice.
// Those two ends may be left out.
pub fn Target.through(points: [TargetPoint]) -> Target? {
  paper_end = Knot { x: 0.0, y: 0.0 }
  solid_end = Knot { x: 100.0, y: 100.0 }
  given = points.map(point => Knot { x: point.tint, y: point.area }).sorted_by(knot => knot.x)
  knots = [paper_end] + given.filter(knot => knot != paper_end and knot != solid_end) + [solid_end]
  if not splines.is_rising(knots) { return none }
  Target { area_by_tint: Spline(knots) }
}

// The area for each level from 0 to `solid_level`.
pub fn Target.areas(self, solid_level: Int) -> List<F64> {
  require solid_level >= 1

  List.filled_by(solid_level + 1, level => @area_by_tint.at(F64(100 * level) / F64(solid_level)))
}

test "the newsprint target prints 40% as 66%, on any scale" {
  expect Target.newsprint().areas(5) == [0.0, 39.0, 66.0, 84.0, 94.0, 100.0]
  expect Target.newsprint().areas(255)[102] == 66.0
}

test "a target passes through its points, in whatever order they come" {
  points = [
    TargetPoint { tint: 75.0, area: 90.0 },
    TargetPoint { tint: 0.0, area: 0.0 },
    TargetPoint { tint: 25.0, area: 40.0 },
  ]
  areas = (Target.through(points) else panic("they rise")).areas(4)
  expect [areas[0], areas[1], areas[3], areas[4]] == [0.0, 40.0, 90.0, 100.0]
}

test "a target can't fall, repeat a tint, leave the scale or move its ends" {
  (tint, area) =
    each((60.0, 69.0), (50.0, 70.0), (101.0, 100.0), (90.0, 101.0), (0.0, 3.0), (100.0, 99.0))
  expect Target.through([TargetPoint { tint: 50.0, area: 70.0 }, TargetPoint { tint, area }])
    is none
}
