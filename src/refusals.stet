// The reasons that an ink can get no new curve.
import ./densities { Density }

pub type Refusal =
  | too_few_sheets(found: Int, needed: Int)
  | no_solid(sheet: Text)
  | solid_varies(lightest: Density, darkest: Density)
  | split_solid(sheet: Text, lighter: Density, darker: Density)
  | no_paper
  | faint_solid(sheet: Text)
  | gap(low_plate: Int, high_plate: Int)
  | not_rising(level: Int, miss: F64)
  | flat(low_level: Int, high_level: Int)
  | gray_with(refused_ink: Text)
