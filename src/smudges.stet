// Screens out smudges, by comparing the readings of each level with one another.
import sorted

// One patch, on two scales that each run from 0 for paper to 100 for solid. `area` is its apparent
// dot area, and `depth` is linear in density. A smudge in the shadows hardly changes the area, and
// one in the highlights hardly changes the depth.
pub data Sample { sheet: Text, level: Int, area: F64, depth: F64 }

// How far a sample may be from its level's median, in points. At half the scale, nothing is odd.
pub type Tolerance = F64 where 0.0 < it < 50.0, "has to be above 0 and below 50"

// The mean area of the `count` clean patches of one level.
pub data Average { level: Int, area: F64, count: Size }

// Both lists are in order of level.
pub data Screened { averages: List<Average> = [], left_out: List<Sample> = [] }

// A sample is a smudge if it's further than `tolerance` from the median on either scale. Unless at
// least two samples of a level are clean, and they're a majority, the whole level is left out.
pub fn screen(samples: [Sample], tolerance: Tolerance) -> Screened {
  var screened = Screened {}
  by_level = samples.sorted_by(sample => sample.level)
  for group in by_level.chunks_by(sample => sample.level) {
    middle = Middle {
      area: median(group.map(sample => sample.area)),
      depth: median(group.map(sample => sample.depth)),
    }

    clean = group.filter(sample => is_near(sample, middle, tolerance))
    if clean.size < 2 or 2 * clean.size <= group.size {
      screened.left_out.extend(group)
      continue
    }

    area = clean.sum(sample => sample.area) / F64(clean.size)
    screened.averages.push(Average { level: group[0].level, area, count: clean.size })
    screened.left_out.extend(group.filter(sample => not is_near(sample, middle, tolerance)))
  }

  screened
}

type Middle { area: F64, depth: F64 }

fn is_near(sample: Sample, middle: Middle, tolerance: Tolerance) -> Bool {
  (sample.area - middle.area).abs() <= tolerance
    and (sample.depth - middle.depth).abs() <= tolerance
}

fn median(values: [F64]) -> F64 {
  quantiles = sorted.quantiles(values, [0.5]) else panic("a level has a sample, which is a number")
  quantiles[0]
}
