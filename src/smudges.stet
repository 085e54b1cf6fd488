// Screens out smudges, by comparing the readings of each level with one another.
import sorted

// One patch's apparent dot area, in percent.
pub data Sample { sheet: Text, level: Int, area: F64 }

// The mean area of the `count` clean patches of one level.
pub data Average { level: Int, area: F64, count: Size }

// Both lists are in order of level.
pub data Screened { averages: List<Average> = [], left_out: List<Sample> = [] }

// A sample is a smudge if it's more than `tolerance` points from its level's median. Unless at
// least two samples of a level are clean, and they're a majority, the whole level is left out.
pub fn screen(samples: [Sample], tolerance: F64) -> Screened {
  var screened = Screened {}
  by_level = samples.sorted_by(sample => sample.level)
  for group in by_level.chunks_by(sample => sample.level) {
    middle = median_area(group)
    clean = group.filter(sample => is_near(sample, middle, tolerance))
    if clean.size < 2 or 2 * clean.size <= group.size {
      screened.left_out.extend(group)
      continue
    }

    area = clean.sum(sample => sample.area) / F64(clean.size)
    screened.averages.push(Average { level: group[0].level, area, count: clean.size })
    screened.left_out.extend(group.filter(sample => not is_near(sample, middle, tolerance)))
  }

  screened
}

fn is_near(sample: Sample, area: F64, tolerance: F64) -> Bool {
  (sample.area - area).abs() <= tolerance
}

fn median_area(samples: [Sample]) -> F64 {
  quantiles = sorted.quantiles(samples.map(sample => sample.area), [0.5])
    else panic("a level has a sample, and areas are numbers")
  quantiles[0]
}
