// The dot area that each tint is meant to print.
import ./splines { Knot, Spline }

// Both of the spline's axes are in percent.
pub type Target { area_by_tint: Spline }

// The usual aim for newsprint, at every tenth percent. It has 26 points of gain in the midtones.
const newsprint_areas = [0, 21, 39, 54, 66, 76, 84, 90, 94, 98, 100]

pub fn Target.newsprint() -> Target {
  knots = List.filled_by(newsprint_areas.size, at => {
    Knot { x: F64(10 * at), y: F64(newsprint_areas[at]) }
  })

  Target { area_by_tint: Spline(knots) }
}

// The area for each level from 0 to `solid_level`.
pub fn Target.areas(self, solid_level: Int) -> List<F64> {
  require solid_level >= 1

  List.filled_by(solid_level + 1, level => @area_by_tint.at(F64(100 * level) / F64(solid_level)))
}

test "the newsprint target prints 40% as 66%, on any scale" {
  expect Target.newsprint().areas(5) == [0.0, 39.0, 66.0, 84.0, 94.0, 100.0]
  expect Target.newsprint().areas(255)[102] == 66.0
}
