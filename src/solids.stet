// Decides whether the press held an ink steady. If it didn't, a curve would correct for the inking
// of the moment, and not for dot gain.
import ./densities { Density, DensityUnits, Sheet }
import ./refusals { Refusal }

// With fewer, there's no majority to tell a smudge from a clean patch.
const min_sheets = 3

// Every sheet has a solid, and none is more than `max_spread` darker than another's.
pub spec fn is_steady(sheets: [Sheet], solid_level: Int, max_spread: DensityUnits) -> Bool {
  every first in sheets {
    every second in sheets {
      first.density_at(solid_level) is some(a)
        and second.density_at(solid_level) is some(b)
        and a - b <= max_spread
    }
  }
}

// Returns each sheet's solid density. An odd sheet is never dropped as a smudge here, since that
// would hide the variation that this looks for.
pub fn steady_solids(sheets: [Sheet], solid_level: Int, max_spread: DensityUnits) -> List<Density> {
  claim succeeds == (sheets.size >= 3 and is_steady(sheets, solid_level, max_spread))
  claim if succeeds { result.size == sheets.size }

  if sheets.size < min_sheets { fail Refusal.too_few_sheets(sheets.size, min_sheets) }
  var solids = List<Density>()
  for sheet in sheets {
    solids.push(sheet.density_at(solid_level) else fail Refusal.no_solid(sheet.name))
  }

  (some(lightest), some(darkest)) = (solids.min(), solids.max()) else panic("there are sheets")
  if darkest - lightest > max_spread { fail Refusal.solid_varies(lightest, darkest) }
  solids
}
