// Chooses the densities that stand for 0% and 100%. A smudge in one of those would shift every tint
// that's measured against it, so it has to be found before the tints are screened.
import ./densities { Density, Sheet }
import ./smudges { Tolerance, Tone }

// A paper patch, and the solid of its sheet.
data PaperPatch { density: Density, solid: Density }

// The median of all the sheets' paper patches, without the smudged ones, or none if there are no
// such patches. `solids` has each sheet's solid.
pub fn clean_paper(sheets: [Sheet], solids: [Density], tolerance: Tolerance) -> Density? {
  var patches = List<PaperPatch>()
  for at, sheet in sheets {
    for density in sheet.densities_at(0) { patches.push(PaperPatch { density, solid: solids[at] }) }
  }

  var paper = try densities.median(patches.map(patch => patch.density))
  for _ in 0..smudges.max_rounds {
    if solids.any(solid => solid <= paper) { break }  // There's no scale to judge them on.
    patches = smudges.without_worst(patches, tolerance, patch => {
      Tone.of(patch.density, paper, patch.solid)
    }) else break

    paper = densities.median(patches.map(patch => patch.density)) else panic("some are kept")
  }

  paper
}
