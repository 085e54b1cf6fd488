// Decides whether the press held an ink steady (rule 5). If it didn't, a curve would correct for
// the inking of the moment, and not for dot gain.
import ./densities { DensityUnits, Sheet, Solid }
import ./references { References }
import ./refusals { Refusal }
import ./smudges { Tolerance }

// With fewer, there's no majority to tell a smudge from a clean patch.
const min_sheets = 3

// Returns the paper and the solids to measure the sheets against, unless the ink is unsteady.
//
// The sheets are compared twice, since each way misses something. Their own medians come first,
// because replacing an odd solid as a smudge could hide the variation that this looks for. But a
// smudge can also pull a thin or heavy sheet's median within the limit, and that only shows once
// the sheet's tints have chosen its clean patch.
pub fn steady_references(
  sheets: [Sheet],
  solid_level: Int,
  max_solid_spread: DensityUnits,
  tolerance: Tolerance,
) -> References {
  claim if succeeds { are_within(result.solids, max_solid_spread) }

  medians = steady_medians(sheets, solid_level, max_solid_spread)
  chosen = references.choose(sheets, medians, solid_level, tolerance)
  check_spread(chosen.solids, max_solid_spread)
  chosen
}

// Returns the median of each sheet's solid patches, unless those show that the ink is unsteady.
pub fn steady_medians(
  sheets: [Sheet],
  solid_level: Int,
  max_solid_spread: DensityUnits,
) -> List<Solid> {
  claim succeeds
    == (sheets.size >= 3
      and is_steady(sheets, solid_level, max_solid_spread)
      and has_no_split_solid(sheets, solid_level, max_solid_spread))
  claim if succeeds { have_close_solids(sheets, solid_level, max_solid_spread) }
  claim if succeeds { result.size == sheets.size }
  claim if succeeds {
    every at, sheet in sheets { sheet.has_median(solid_level, result[at].density) }
  }

  if sheets.size < min_sheets { fail Refusal.too_few_sheets(sheets.size, min_sheets) }
  var solids = List<Solid>()
  for sheet in sheets {
    density = sheet.density_at(solid_level) else fail Refusal.no_solid(sheet.name)
    solids.push(Solid { density })
  }

  check_spread(solids, max_solid_spread)
  check_for_split_solid(sheets, solid_level, max_solid_spread)
  solids
}

// `solids` has one for each sheet.
fn check_spread(solids: [Solid], max_solid_spread: DensityUnits) {
  all = solids.map(solid => solid.density)
  (some(lightest), some(darkest)) = (all.min(), all.max()) else panic("there are sheets")
  if darkest - lightest > max_solid_spread { fail Refusal.solid_varies(lightest, darkest) }
}

// Halfway between a thin solid and a smudged one, a sheet's median can match another sheet's,
// though both patches are more than `max_solid_spread` from it, and so over twice that from each
// other. A gap that every sheet has is uneven inking across the press, and doesn't count toward
// that.
fn check_for_split_solid(sheets: [Sheet], solid_level: Int, max_solid_spread: DensityUnits) {
  claim succeeds == has_no_split_solid(sheets, solid_level, max_solid_spread)

  pairs = sheets.map(sheet => sheet.middle_pair(solid_level) else panic("each sheet has a solid"))
  smallest_gap = pairs.map(pair => pair.gap()).min() else panic("there are sheets")
  for at, pair in pairs {
    if pair.gap() - smallest_gap > max_solid_spread + max_solid_spread {
      fail Refusal.split_solid(sheets[at].name, pair.lighter, pair.darker)
    }
  }
}

// None of `solids` is more than `max_solid_spread` darker than another.
pub spec fn are_within(solids: [Solid], max_solid_spread: DensityUnits) -> Bool {
  every first in solids {
    every second in solids { first.density - second.density <= max_solid_spread }
  }
}

// Every sheet has a solid, and none is more than `max_solid_spread` darker than another's.
pub spec fn is_steady(sheets: [Sheet], solid_level: Int, max_solid_spread: DensityUnits) -> Bool {
  every first in sheets {
    every second in sheets {
      first.density_at(solid_level) is some(a)
        and second.density_at(solid_level) is some(b)
        and a - b <= max_solid_spread
    }
  }
}

// No sheet's two middle solid patches are further apart than another's by over twice
// `max_solid_spread`.
spec fn has_no_split_solid(
  sheets: [Sheet],
  solid_level: Int,
  max_solid_spread: DensityUnits,
) -> Bool {
  every first in sheets {
    every second in sheets {
      first.middle_pair(solid_level) is some(a)
        and second.middle_pair(solid_level) is some(b)
        and a.gap().units - b.gap().units <= 2 * max_solid_spread.units
    }
  }
}

// This and `do_all_agree` speak only of the patches as they were read. Here, some sheet's solid
// patches are all more than `max_solid_spread` darker than all of another's, or a sheet has none.
spec fn has_odd_sheet(sheets: [Sheet], solid_level: Int, max_solid_spread: DensityUnits) -> Bool {
  any dark in sheets {
    any light in sheets {
      every a in dark.patches {
        every b in light.patches {
          if a.level == solid_level and b.level == solid_level {
            a.density - b.density > max_solid_spread
          }
        }
      }
    }
  }
}

// Every sheet has a solid patch, and no two solid patches are more than `max_solid_spread` apart.
spec fn do_all_agree(sheets: [Sheet], solid_level: Int, max_solid_spread: DensityUnits) -> Bool {
  (every sheet in sheets {
    any patch in sheet.patches { patch.level == solid_level }
  })
    and every first in sheets {
      every second in sheets {
        every a in first.patches {
          every b in second.patches {
            if a.level == solid_level and b.level == solid_level {
              a.density - b.density <= max_solid_spread
            }
          }
        }
      }
    }
}

// Any two sheets have solid patches that really read within `max_solid_spread` of each other.
pub spec fn have_close_solids(
  sheets: [Sheet],
  solid_level: Int,
  max_solid_spread: DensityUnits,
) -> Bool {
  every first in sheets {
    every second in sheets {
      any a in first.patches {
        any b in second.patches {
          a.level == solid_level
            and b.level == solid_level
            and a.density - b.density <= max_solid_spread
            and b.density - a.density <= max_solid_spread
        }
      }
    }
  }
}

// A sheet that's plainly odd is never called steady, and patches that all agree always are.
pub proof fn steadiness_follows_the_patches(
  sheets: [Sheet],
  solid_level: Int,
  max_solid_spread: DensityUnits,
) {
  claim if has_odd_sheet(sheets, solid_level, max_solid_spread) {
    not is_steady(sheets, solid_level, max_solid_spread)
  }

  claim if do_all_agree(sheets, solid_level, max_solid_spread) {
    is_steady(sheets, solid_level, max_solid_spread)
      and has_no_split_solid(sheets, solid_level, max_solid_spread)
  }
}
