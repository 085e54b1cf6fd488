// Chooses the densities that stand for 0% and 100%. A smudge in one of those would shift every tint
// that's measured against it, so it has to be found before the tints are screened.
import ./densities { Density, DensityUnits, Sheet, Solid }
import ./refusals { Refusal }
import ./rounding { are_equal, exceeds }
import ./smudges { Sample, Tolerance, Tone }
import ./votes

// The paper is the same for all the sheets, so one dirty patch can't shift a whole sheet. Each
// sheet has a solid of its own.
pub data References { paper: Density, solids: List<Solid> }

// A solid that's nearer than this to the paper would give dot areas that are mostly noise.
const min_contrast: Density = 0.1

// `solids` has the median of each sheet's solid patches.
pub fn choose(
  sheets: [Sheet],
  solids: [Solid],
  solid_level: Int,
  tolerance: Tolerance,
) -> References {
  require solids.size == sheets.size

  paper = clean_paper(sheets, solids, tolerance) else fail Refusal.no_paper
  if solids.find_where(solid => solid.density - paper < min_contrast) is some(at) {
    fail Refusal.faint_solid(sheets[at].name)
  }

  judge = Judge { sheets, solid_level, paper, tolerance }
  References { paper, solids: judge.clean_solids(solids) }
}

// A paper patch, and the solid of its sheet.
data PaperPatch { sheet: Text, density: Density, solid: Solid }

// The median of all the sheets' paper patches, without the smudged ones, or none if there are no
// such patches. `solids` has each sheet's solid.
pub fn clean_paper(sheets: [Sheet], solids: [Solid], tolerance: Tolerance) -> Density? {
  var patches = List<PaperPatch>()
  for at, sheet in sheets {
    for density in sheet.densities_at(0) {
      patches.push(PaperPatch { sheet: sheet.name, density, solid: solids[at] })
    }
  }

  if patches.is_empty() { return none }
  var paper = median_paper(patches)
  for _ in 0..smudges.max_rounds {
    if solids.any(solid => solid.density <= paper) { break }  // No area can be worked out.
    patches = smudges.without_worst(patches, tolerance, patch => {
      Sample { sheet: patch.sheet, level: 0, tone: Tone.of(patch.density, paper, patch.solid) }
    }) else break

    paper = median_paper(patches)
  }

  paper
}

fn median_paper(patches: [PaperPatch]) -> Density {
  shares = votes.shares(patches.map(patch => patch.sheet[..]))
  units = votes.median(patches.map(patch => F64(patch.density.units)), shares)
  DensityUnits.units(units.floor().to_int() else panic("it's between two densities"))
}

// Tells smudged solids from inking, on one ink's sheets. A solid that's unlike the other sheets'
// may be either, but inking shifts the tints along with it and a smudge doesn't, so the tints
// decide.
type Judge { sheets: [Sheet], solid_level: Int, paper: Density, tolerance: Tolerance }

// The sheet at `at` may have a smudged solid, and these could take its place.
type Doubt { at: Int, stand_ins: List<Solid> }

// Each sheet's solid, and the doubts that the tints couldn't settle.
type Ruling { solids: List<Solid>, ties: List<Doubt> = [] }

// Returns the solid to measure each sheet's tints against. That's its own, unless it's smudged.
fn Judge.clean_solids(self, own: [Solid]) -> List<Solid> {
  require own.size == @sheets.size and own.all(solid => solid.density > @paper)

  first = @settle(@doubts(own), own)

  // One smudged solid can get its sheet's tints set aside, and leave their median halfway between
  // a second one's and a clean sheet's. So a sheet that ties is judged again without the first.
  @settle(first.ties, first.solids).solids
}

fn Judge.doubts(self, own: [Solid]) -> List<Doubt> {
  usual = @usual_solid(own)
  patches = @sheets.map(sheet => sheet.densities_at(@solid_level))
  smallest_range = patches.map(range_of).min() else panic("there are sheets")

  var doubts = List<Doubt>()
  for at, solid in own {
    stand_ins =
      @stand_ins(patches[at], usual, smallest_range).filter(other => other.density != solid.density)

    if not stand_ins.is_empty() { doubts.push(Doubt { at, stand_ins }) }
  }

  doubts
}

// Gives each sheet that's in doubt the stand-in that fits its tints best, if that fits them better
// than the one it has in `solids`.
fn Judge.settle(self, doubts: [Doubt], solids: [Solid]) -> Ruling {
  var ruling = Ruling { solids }
  if doubts.is_empty() { return ruling }

  tints = @usual_tints(solids)
  for doubt in doubts {
    at = doubt.at
    gains = doubt.stand_ins.map(other => @improvement(@sheets[at], tints, other, solids[at]))
    best = gains.find_max_by(gained => gained) else panic("it has a stand-in")
    if exceeds(gains[best], 0.0) { ruling.solids[at] = doubt.stand_ins[best] }
    if are_equal(gains[best], 0.0) { ruling.ties.push(doubt) }
  }

  ruling
}

// The median of the sheets' solids that agree.
fn Judge.usual_solid(self, own: [Solid]) -> Solid {
  medians = own.map(solid => solid.density)
  @median_near(medians, Solid.median_of(medians) else panic("there are sheets"))
}

fn Judge.is_near(self, reading: Density, solid: Solid) -> Bool {
  distance = Tone.of_solid(reading, @paper, solid).distance(Tone { area: 100.0, depth: 100.0 })
  not exceeds(distance, @tolerance)
}

// The median of the readings that are near `solid`, or `solid` itself if none are.
fn Judge.median_near(self, readings: [Density], solid: Solid) -> Solid {
  Solid.median_of(readings.filter(reading => @is_near(reading, solid))) else solid
}

// What a sheet's solid might really be, if some of its solid patches are smudged. `smallest_range`
// is the least `range_of` of any sheet's.
fn Judge.stand_ins(
  self,
  patches: [Density],
  usual: Solid,
  smallest_range: DensityUnits,
) -> List<Solid> {
  (some(lightest), some(darkest)) = (patches.min(), patches.max()) else return []
  ends = [lightest, darkest]
    .filter(end => end - @paper >= min_contrast)
    .map(density => Solid { density })

  // The clean patch needn't be the one that's like the other sheets'.
  disagree = ends.any(end => not patches.all(patch => @is_near(patch, end)))
  if disagree and not is_uneven_inking(darkest - lightest, smallest_range) {
    return ([usual] + ends).map(solid => @median_near(patches, solid))
  }

  if patches.any(patch => @is_near(patch, usual)) { [] } else { [usual] }
}

// From the lightest patch to the darkest.
fn range_of(patches: [Density]) -> DensityUnits {
  (some(lightest), some(darkest)) = (patches.min(), patches.max()) else return 0
  darkest - lightest
}

// Uneven inking across the press sets the solid patches about as far apart on every sheet, and a
// smudge only on its own. The tints mustn't choose among uneven patches: noise would send one sheet
// to its light patch and another to its dark one, and get a steady ink refused. Noise also keeps
// the ranges from being equal, so a range only points to a smudge if it's over twice the smallest,
// where more of it is the sheet's own than is common to them all.
fn is_uneven_inking(range: DensityUnits, smallest_range: DensityUnits) -> Bool {
  range <= smallest_range + smallest_range
}

// The clean median of each tint level, with each sheet measured against its one of `solids`.
fn Judge.usual_tints(self, solids: [Solid]) -> Map<Int, Tone> {
  var by_level = Map<Int, List<Sample>>()
  for at, sheet in @sheets {
    for patch in sheet.patches {
      if 0 < patch.level < @solid_level {
        tone = Tone.of(patch.density, @paper, solids[at])
        sample = Sample { sheet: sheet.name, level: patch.level, tone }
        by_level.get_or_insert(patch.level, []).push(sample)
      }
    }
  }

  Map.of_pairs(by_level.map((level, group) => (level, smudges.clean_middle(group, @tolerance))))
}

// How many points nearer one reading is to its level's usual area, against another solid. `is_odd`
// is whether it's beyond the tolerance against the sheet's own.
type Say { level: Int, gained: F64, is_odd: Bool }

// How much nearer a sheet's dot areas are to `tints` in all against `other` than against `own`. A
// tint that's odd either way is a smudge itself, and has no say. A level's readings share its say.
fn Judge.improvement(self, sheet: Sheet, tints: Map<Int, Tone>, other: Solid, own: Solid) -> F64 {
  var says = List<Say>()
  for patch in sheet.patches {
    usual = tints.get(patch.level) else continue
    before = Tone.of(patch.density, @paper, own)
    after = Tone.of(patch.density, @paper, other)
    if not exceeds(min(before.distance(usual), after.distance(usual)), @tolerance) {
      gained = (before.area - usual.area).abs() - (after.area - usual.area).abs()
      is_odd = exceeds(before.distance(usual), @tolerance)
      says.push(Say { level: patch.level, gained, is_odd })
    }
  }

  // A lone odd tint is as likely to be the smudge as the solid is, so if it's outnumbered, the
  // others decide.
  clean = says.filter(say => not say.is_odd)
  odd = says.filter(say => say.is_odd)
  is_outnumbered = readings_by_level(odd).size == 1 and readings_by_level(clean).size > 1
  total_gain(if is_outnumbered { clean } else { says })
}

fn total_gain(says: [Say]) -> F64 {
  readings = readings_by_level(says)
  says.map(say => say.gained / F64(readings.get(say.level) else panic("it was counted"))).sum()
}

fn readings_by_level(says: [Say]) -> Map<Int, Int> {
  var readings = Map<Int, Int>()
  for say in says { readings.increment(say.level) }
  readings
}
