// Screens out smudges, by comparing the readings of each level with one another.
import ./densities { Density, Solid }
import ./rounding { exceeds }
import ./votes

// A reading, on two scales that each run from 0 for paper to 100 for solid. `area` is its apparent
// dot area, and `depth` is linear in density. A smudge in the shadows hardly changes the area, and
// one in the highlights hardly changes the depth.
pub data Tone { area: F64, depth: F64 }

pub fn Tone.of(density: Density, paper: Density, solid: Solid) -> Tone {
  require paper < solid.density

  Tone {
    area: densities.dot_area(density, paper, solid.density),
    depth: 100.0 * F64((density - paper).units) / F64((solid.density - paper).units),
  }
}

// A solid patch's depth is taken from the exact median. Rounding that down would favor a light
// patch over a dark one that's just as far out.
pub fn Tone.of_solid(density: Density, paper: Density, solid: Solid) -> Tone {
  require paper < solid.density

  contrast = F64((solid.density - paper).units) + if solid.is_rounded_down { 0.5 } else { 0.0 }
  Tone {
    area: densities.dot_area(density, paper, solid.density),
    depth: 100.0 * F64((density - paper).units) / contrast,
  }
}

// In points, on the scale where the two are further apart.
pub fn Tone.distance(self, other: Tone) -> F64 {
  max((@area - other.area).abs(), (@depth - other.depth).abs())
}

// One patch of one sheet.
pub data Sample { sheet: Text, level: Int, tone: Tone }

// How far a sample may be from its level's median, in points. At half the scale, nothing is odd.
pub type Tolerance = F64 where 0.0 < it < 50.0, "has to be above 0 and below 50"

// The mean area of the `count` clean patches of one level, with each sheet counting the same.
pub data Average { level: Int, area: F64, count: Size }

// Both lists are in order of level.
pub data Screened { averages: List<Average> = [], left_out: List<Sample> = [] }

// How many times a level's median is taken again. The limit keeps a huge level from taking
// quadratic time, and among that many readings, one more smudge hardly moves the median.
pub const max_rounds = 8

// A sample is a smudge if it's further than `tolerance` from its level's clean median. Unless a
// level's clean samples are from two sheets or more, and have most of its votes, it's left out
// whole.
pub fn screen(samples: [Sample], tolerance: Tolerance) -> Screened {
  // No reading is dropped without a word, and no level rests on just one.
  claim result.averages.sum(average => average.count) + result.left_out.size == samples.size
  claim every average in result.averages { average.count >= 2 }

  // A sheet can't vouch for itself, however often it was measured.
  claim every average in result.averages { is_on_two_sheets(samples, average.level) }

  var screened = Screened {}
  by_level = samples.sorted_by(sample => sample.level)
  groups = by_level.chunks_by(sample => sample.level)
  for at, group in groups {
    invariant screened.averages.sum(average => average.count) + screened.left_out.size
      == groups[..at].sum(done => done.size)

    middle = clean_middle(group, tolerance)
    clean = group.filter(sample => sample.is_near(middle, tolerance))
    has_two_sheets = clean.any(sample => sample.sheet != clean[0].sheet)
    if not (has_two_sheets and has_majority(group, shares_of(group), middle, tolerance)) {
      screened.left_out.extend(group)
      continue
    }

    area = votes.mean(clean.map(sample => sample.tone.area), shares_of(clean))
    screened.averages.push(Average { level: group[0].level, area, count: clean.size })
    screened.left_out.extend(group.filter(sample => not sample.is_near(middle, tolerance)))
  }

  screened
}

spec fn is_on_two_sheets(samples: [Sample], level: Int) -> Bool {
  any first in samples {
    any second in samples {
      first.level == level and second.level == level and first.sheet != second.sheet
    }
  }
}

// A smudge pulls the median toward itself, which can put a clean reading on the other side beyond
// the tolerance. So the worst reading is set aside first, and the median is taken again.
pub fn clean_middle(samples: [Sample], tolerance: Tolerance) -> Tone {
  var middle = middle_of(samples)

  // Most levels are clean.
  if samples.all(sample => sample.is_near(middle, tolerance)) { return middle }

  shares = shares_of(samples)
  var remaining = copy samples
  for _ in 0..max_rounds {
    remaining = without_worst(remaining, tolerance, sample => sample) else break
    next = middle_of(remaining)

    // In heavy noise, the median can drift to one end of the readings, where too few agree with it.
    if has_majority(samples, shares, next, tolerance) { middle = next }
  }

  middle
}

// Whether the samples that are near `middle` have most of the votes. `shares` are the samples' own.
fn has_majority(samples: [Sample], shares: [F64], middle: Tone, tolerance: Tolerance) -> Bool {
  var near = 0.0
  for at, sample in samples {
    if sample.is_near(middle, tolerance) { near += shares[at] }
  }

  votes.is_majority(near, shares.sum())
}

// Drops the reading that's furthest from the median, with any that tie, so their order can't
// matter. Returns none if they're all within the tolerance, or all tie.
pub fn without_worst<T: Copy + Owned>(
  readings: [T],
  tolerance: Tolerance,
  sample_of: fn(T) -> Sample,
) -> List<T>? {
  samples = readings.map(sample_of)
  middle = middle_of(samples)
  worst = try samples.map(sample => sample.tone.distance(middle)).max()
  if not exceeds(worst, tolerance) { return none }
  others = readings.filter(reading => exceeds(worst, sample_of(reading).tone.distance(middle)))
  if others.is_empty() { none } else { others }
}

fn Sample.is_near(self, middle: Tone, tolerance: Tolerance) -> Bool {
  not exceeds(@tone.distance(middle), tolerance)
}

fn middle_of(samples: [Sample]) -> Tone {
  shares = shares_of(samples)
  Tone {
    area: votes.median(samples.map(sample => sample.tone.area), shares),
    depth: votes.median(samples.map(sample => sample.tone.depth), shares),
  }
}

fn shares_of(samples: [Sample]) -> List<F64> {
  votes.shares(samples.map(sample => sample.sheet[..]))
}
