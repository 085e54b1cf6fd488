// Works out an ink's response on the press: the dot area that each plate value prints.
import ./curves { Curve }
import ./densities { Patch, Sheet }
import ./isotonic { Point }
import ./references { References }
import ./refusals { Refusal }
import ./rounding { exceeds }
import ./smudges { Average, Sample, Tolerance, Tone }
import ./splines { Knot, Spline }

// Converts each patch to dot area, against the paper and its sheet's solid in `against`.
pub fn samples(sheets: [Sheet], against: References, solid_level: Int) -> List<Sample> {
  require against.solids.size == sheets.size

  // Each patch becomes one sample, with the same sheet and level.
  claim labels_of(result) == sheets.flat_map(sheet => labels_on(sheet, sheet.patches))

  var found = List<Sample>()
  for at, sheet in sheets {
    spec earlier = labels_of(found)
    for next, patch in sheet.patches {
      invariant labels_of(found) == earlier + labels_on(sheet, sheet.patches[..next])

      tone = if patch.level == solid_level {
        Tone.of_solid(patch.density, against.paper, against.solids[at])
      } else {
        Tone.of(patch.density, against.paper, against.solids[at])
      }

      found.push(Sample { sheet: sheet.name, level: patch.level, tone })
    }
  }

  found
}

spec fn labels_of(found: [Sample]) -> [(Text, Int)] {
  found.map(sample => (sample.sheet, sample.level))
}

spec fn labels_on(sheet: Sheet, patches: [Patch]) -> [(Text, Int)] {
  patches.map(patch => (sheet.name, patch.level))
}

// Fits dot area to plate value. The strips were printed through `in_use`, so a patch's plate value
// is that curve's entry for its level. Refuses a fit that misses a level by more than `tolerance`.
// `averages` come from `zeroed_on_paper`.
pub fn fit(averages: [Average], in_use: Curve, tolerance: Tolerance) -> Spline {
  solid_level = in_use.solid_level()
  plates = averages.map(average => in_use.entries[average.level])
  check_coverage(plates, solid_level)

  // The ends are 0% and 100% by definition, so only the tints are fitted.
  var tints = List<Point>()
  for at, average in averages {
    if 0 < plates[at] < solid_level {
      tints.push(Point { x: F64(plates[at]), y: average.area, weight: average.count })
    }
  }

  response = rising_curve(tints.sorted_by(tint => tint.x), solid_level)
  for at, average in averages {
    miss = (response.at(F64(plates[at])) - average.area).abs()
    if exceeds(miss, tolerance) { fail Refusal.not_rising(average.level, miss) }
  }

  response
}

// A curve through the pools' centers alone would round off the ends of a flat stretch, such as
// plugged shadows. So at each tint it's held between the darkest reading up to there and the
// lightest from there on. `tints` are in order of x.
fn rising_curve(tints: [Point], solid_level: Int) -> Spline {
  pools = isotonic.fit(tints)
  centered = paper_to_solid(pools.map(pool => Knot { x: pool.x, y: pool.y }), solid_level)

  var ceilings = tints.map(tint => tint.y), floors = tints.map(tint => tint.y)
  for at in 1..tints.size { ceilings[at] = max(ceilings[at], ceilings[at - 1]) }
  for at in reverse 1..tints.size { floors[at - 1] = min(floors[at - 1], floors[at]) }

  // Rounding merges a center with a tint that it only misses by a float's error.
  var plates = (tints + pools).map(point => point.x.round_to(6)).sorted_by(x => x)
  plates.dedup()

  var knots = List<Knot>(), y = 0.0
  for x in plates {
    ceiling = ceilings[tints.partition_point(tint => tint.x <= x) - 1]
    floor = floors[tints.partition_point(tint => tint.x < x)]
    held = max(floor, min(centered.at(x), ceiling))
    y = max(y, held)  // Where the cubic is nearly flat, its last digit can fall.
    knots.push(Knot { x, y })
  }

  paper_to_solid(knots, solid_level)
}

// The curve from 0% to 100% through `tints`. Noise can put one past an end, so it's held there.
fn paper_to_solid(tints: [Knot], solid_level: Int) -> Spline {
  inner = tints.map(tint => Knot { ..tint, y: tint.y.clamp(0.0, 100.0) })
  Spline([Knot { x: 0.0, y: 0.0 }] + inner + [Knot { x: F64(solid_level), y: 100.0 }])
}

// The median was a safe first guess at the paper, but any error in it goes into every highlight.
// Now that the smudges are out, the mean of the paper patches is a closer one.
pub fn zeroed_on_paper(averages: [Average], tolerance: Tolerance) -> List<Average> {
  paper = averages.first_where(average => average.level == 0) else fail Refusal.no_paper
  if exceeds(paper.area.abs(), tolerance) { fail Refusal.no_paper }
  averages.map(average => {
    Average { ..average, area: 100.0 * (average.area - paper.area) / (100.0 - paper.area) }
  })
}

// Across more than half of the scale with no patch, a curve would be a guess.
fn check_coverage(plates: [Int], solid_level: Int) {
  var previous = 0
  for plate in plates.sorted() + [solid_level] {
    if plate - previous > solid_level.ceil_div(2) { fail Refusal.gap(previous, plate) }
    previous = plate
  }
}
