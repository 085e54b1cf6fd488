// Screens out smudges, by comparing the readings of each level with one another.
import sorted
import ./densities { Density }

// A reading, on two scales that each run from 0 for paper to 100 for solid. `area` is its apparent
// dot area, and `depth` is linear in density. A smudge in the shadows hardly changes the area, and
// one in the highlights hardly changes the depth.
pub data Tone { area: F64, depth: F64 }

pub fn Tone.of(density: Density, paper: Density, solid: Density) -> Tone {
  require paper < solid

  Tone {
    area: densities.dot_area(density, paper, solid),
    depth: 100.0 * F64((density - paper).units) / F64((solid - paper).units),
  }
}

// In points, on the scale where the two are further apart.
pub fn Tone.distance(self, other: Tone) -> F64 {
  max((@area - other.area).abs(), (@depth - other.depth).abs())
}

// One patch of one sheet.
pub data Sample { sheet: Text, level: Int, tone: Tone }

// How far a sample may be from its level's median, in points. At half the scale, nothing is odd.
pub type Tolerance = F64 where 0.0 < it < 50.0, "has to be above 0 and below 50"

// The mean area of the `count` clean patches of one level.
pub data Average { level: Int, area: F64, count: Size }

// Both lists are in order of level.
pub data Screened { averages: List<Average> = [], left_out: List<Sample> = [] }

// How many times a level's median is taken again. The limit keeps a huge level from taking
// quadratic time, and among that many readings, one more smudge hardly moves the median.
pub const max_rounds = 8

// A sample is a smudge if it's further than `tolerance` from its level's clean median. Unless at
// least two samples of a level are clean, and they're a majority, the whole level is left out.
pub fn screen(samples: [Sample], tolerance: Tolerance) -> Screened {
  // No reading is dropped without a word, and no level rests on just one.
  claim result.averages.sum(average => average.count) + result.left_out.size == samples.size
  claim every average in result.averages { average.count >= 2 }

  // A sheet can't vouch for itself, however often it was measured.
  claim every average in result.averages { is_on_two_sheets(samples, average.level) }

  var screened = Screened {}
  by_level = samples.sorted_by(sample => sample.level)
  groups = by_level.chunks_by(sample => sample.level)
  for at, group in groups {
    invariant screened.averages.sum(average => average.count) + screened.left_out.size
      == groups[..at].sum(done => done.size)

    tones = group.map(sample => sample.tone)
    middle = clean_middle(tones, tolerance)
    clean = tones.filter(tone => is_near(tone, middle, tolerance))
    if not is_enough(clean.size, group.size) {
      screened.left_out.extend(group)
      continue
    }

    // They're added in order of size, so that the order of a file's rows can't tip a rounding.
    area = clean.map(tone => tone.area).sorted_by(each => each).sum() / F64(clean.size)
    screened.averages.push(Average { level: group[0].level, area, count: clean.size })
    screened.left_out.extend(group.filter(sample => not is_near(sample.tone, middle, tolerance)))
  }

  screened
}

spec fn is_on_two_sheets(samples: [Sample], level: Int) -> Bool {
  any first in samples {
    any second in samples {
      first.level == level and second.level == level and first.sheet != second.sheet
    }
  }
}

// A smudge pulls the median toward itself, which can put a clean reading on the other side beyond
// the tolerance. So the worst reading is set aside first, and the median is taken again.
pub fn clean_middle(tones: [Tone], tolerance: Tolerance) -> Tone {
  var middle = middle_of(tones)

  // Most levels are clean.
  if tones.all(tone => is_near(tone, middle, tolerance)) { return middle }

  var kept = copy tones
  for _ in 0..max_rounds {
    kept = without_worst(kept, tolerance, tone => tone) else break
    next = middle_of(kept)

    // In heavy noise, the median can drift to one end of the readings, where too few agree with it.
    if is_enough(tones.count(tone => is_near(tone, next, tolerance)), tones.size) { middle = next }
  }

  middle
}

fn is_enough(clean: Size, all: Size) -> Bool { clean >= 2 and 2 * clean > all }

// Drops the reading that's furthest from the median, with any that tie, so their order can't
// matter. Returns none if they're all within the tolerance, or all tie.
pub fn without_worst<T: Plain>(
  readings: [T],
  tolerance: Tolerance,
  tone_of: fn(T) -> Tone,
) -> List<T>? {
  middle = middle_of(readings.map(tone_of))
  worst = try readings.map(reading => tone_of(reading).distance(middle)).max()
  if worst <= tolerance { return none }
  others = readings.filter(reading => tone_of(reading).distance(middle) < worst)
  if others.is_empty() { none } else { others }
}

fn is_near(tone: Tone, middle: Tone, tolerance: Tolerance) -> Bool {
  tone.distance(middle) <= tolerance
}

fn middle_of(tones: [Tone]) -> Tone {
  Tone { area: median(tones.map(tone => tone.area)), depth: median(tones.map(tone => tone.depth)) }
}

fn median(values: [F64]) -> F64 {
  quantiles = sorted.quantiles(values, [0.5]) else panic("a level has a sample, which is a number")
  quantiles[0]
}
