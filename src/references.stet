// Chooses the densities that stand for 0% and 100%. A smudge in one of those would shift every tint
// that's measured against it, so it has to be found before the tints are screened.
import ./densities { Density, DensityUnits, Sheet, Solid }
import ./refusals { Refusal }
import ./rounding { exceeds }
import ./smudges { Sample, Tolerance, Tone }
import ./votes

// The paper is the same for all the sheets, so one dirty patch can't shift a whole sheet. Each
// sheet has a solid of its own.
pub data References { paper: Density, solids: List<Solid> }

// No sheet is measured against a solid that's more than `max_spread` darker than another's.
pub spec fn References.are_within(self, max_spread: DensityUnits) -> Bool {
  every first in @solids {
    every second in @solids { first.density - second.density <= max_spread }
  }
}

// A solid that's nearer than this to the paper would give dot areas that are mostly noise.
const min_contrast: Density = 0.1

// `solids` has the median of each sheet's solid patches.
pub fn choose(
  sheets: [Sheet],
  solids: [Solid],
  solid_level: Int,
  tolerance: Tolerance,
) -> References {
  require solids.size == sheets.size

  paper = clean_paper(sheets, solids, tolerance) else fail Refusal.no_paper
  if solids.find_where(solid => solid.density - paper < min_contrast) is some(at) {
    fail Refusal.faint_solid(sheets[at].name)
  }

  References { paper, solids: clean_solids(sheets, solids, solid_level, paper, tolerance) }
}

// A paper patch, and the solid of its sheet.
data PaperPatch { sheet: Text, density: Density, solid: Solid }

// The median of all the sheets' paper patches, without the smudged ones, or none if there are no
// such patches. `solids` has each sheet's solid.
pub fn clean_paper(sheets: [Sheet], solids: [Solid], tolerance: Tolerance) -> Density? {
  var patches = List<PaperPatch>()
  for at, sheet in sheets {
    for density in sheet.densities_at(0) {
      patches.push(PaperPatch { sheet: sheet.name, density, solid: solids[at] })
    }
  }

  if patches.is_empty() { return none }
  var paper = median_paper(patches)
  for _ in 0..smudges.max_rounds {
    if solids.any(solid => solid.density <= paper) { break }  // There's no scale to judge them on.
    patches = smudges.without_worst(patches, tolerance, patch => {
      Sample { sheet: patch.sheet, level: 0, tone: Tone.of(patch.density, paper, patch.solid) }
    }) else break

    paper = median_paper(patches)
  }

  paper
}

fn median_paper(patches: [PaperPatch]) -> Density {
  shares = votes.shares(patches.map(patch => patch.sheet[..]))
  units = votes.median(patches.map(patch => F64(patch.density.units)), shares)
  DensityUnits.units(units.floor().to_int() else panic("it's between two densities"))
}

// Returns the solid to measure each sheet's tints against. That's its own, from `solids`, unless
// it's smudged. A solid that's unlike the other sheets' may also be heavier or lighter inking, but
// inking shifts the tints along with it and a smudge doesn't, so the sheet's tints decide.
fn clean_solids(
  sheets: [Sheet],
  solids: [Solid],
  solid_level: Int,
  paper: Density,
  tolerance: Tolerance,
) -> List<Solid> {
  require solids.size == sheets.size and solids.all(solid => solid.density > paper)

  scale = Scale { paper, tolerance }
  medians = solids.map(solid => solid.density)
  middle = Solid.median_of(medians) else return []
  usual = scale.median_near(medians, middle)
  patches = sheets.map(sheet => sheet.densities_at(solid_level))
  narrowest = patches.map(own => width_of(own)).min() else panic("there are sheets")
  var chosen = copy solids
  var undecided = List<(Int, List<Solid>)>()
  for at, own in patches {
    others = scale.stand_ins(own, usual, narrowest).filter(other => other.density != medians[at])
    if not others.is_empty() { undecided.push((at, others)) }
  }

  // One smudged solid can get its sheet's tints set aside, and leave their median halfway between
  // a second one's and a clean sheet's. So a sheet that ties is judged again without the first.
  for _ in 0..2 {
    if undecided.is_empty() { break }
    tints = scale.usual_tints(sheets, chosen, solid_level)
    for (at, others) in replace(edit undecided, []) {
      gains = others.map(other => scale.improvement(sheets[at], tints, other, solids[at]))
      best = gains.find_max_by(gained => gained) else panic("it has a stand-in")
      if exceeds(gains[best], 0.0) { chosen[at] = others[best] }
      if not exceeds(gains[best].abs(), 0.0) { undecided.push((at, others)) }
    }
  }

  chosen
}

fn width_of(patches: [Density]) -> DensityUnits {
  (some(lightest), some(darkest)) = (patches.min(), patches.max()) else return 0
  darkest - lightest
}

// What it takes to tell whether two readings agree, given a solid.
type Scale { paper: Density, tolerance: Tolerance }

fn Scale.is_near(self, reading: Density, solid: Solid) -> Bool {
  distance = Tone.of_solid(reading, @paper, solid).distance(Tone { area: 100.0, depth: 100.0 })
  not exceeds(distance, @tolerance)
}

// The median of the readings that are near `solid`, or `solid` itself if none are.
fn Scale.median_near(self, readings: [Density], solid: Solid) -> Solid {
  Solid.median_of(readings.filter(reading => @is_near(reading, solid))) else solid
}

// What a sheet's solid might really be, if some of its solid patches are smudged. `narrowest` is
// the smallest distance from lightest patch to darkest on any sheet.
fn Scale.stand_ins(self, patches: [Density], usual: Solid, narrowest: DensityUnits) -> List<Solid> {
  (some(lightest), some(darkest)) = (patches.min(), patches.max()) else return []
  ends = [lightest, darkest]
    .filter(end => end - @paper >= min_contrast)
    .map(density => Solid { density })
  disagree = ends.any(end => not patches.all(patch => @is_near(patch, end)))

  // The clean patch needn't be the one that's like the other sheets'. But patches that differ about
  // as much on every sheet are uneven inking across the press, and noise mustn't choose among them.
  if disagree and darkest - lightest > narrowest + narrowest {
    return ([usual] + ends).map(solid => @median_near(patches, solid))
  }

  if patches.any(patch => @is_near(patch, usual)) { [] } else { [usual] }
}

// The clean median of each tint level, with each sheet measured against its own solid.
fn Scale.usual_tints(self, sheets: [Sheet], solids: [Solid], solid_level: Int) -> Map<Int, Tone> {
  var by_level = Map<Int, List<Sample>>()
  for at, sheet in sheets {
    for patch in sheet.patches {
      if 0 < patch.level < solid_level {
        tone = Tone.of(patch.density, @paper, solids[at])
        sample = Sample { sheet: sheet.name, level: patch.level, tone }
        by_level.get_or_insert(patch.level, []).push(sample)
      }
    }
  }

  Map.of_pairs(by_level.map((level, group) => (level, smudges.clean_middle(group, @tolerance))))
}

// How many points nearer one reading is to its level's usual area, against another solid. `is_odd`
// is whether it's beyond the tolerance against the sheet's own.
type Say { level: Int, gained: F64, is_odd: Bool }

// How much nearer a sheet's dot areas are to `tints` in all against `other` than against `own`. A
// tint that's odd either way is a smudge itself, and has no say. A level's readings share its say.
fn Scale.improvement(self, sheet: Sheet, tints: Map<Int, Tone>, other: Solid, own: Solid) -> F64 {
  var says = List<Say>()
  for patch in sheet.patches {
    usual = tints.get(patch.level) else continue
    before = Tone.of(patch.density, @paper, own)
    after = Tone.of(patch.density, @paper, other)
    if not exceeds(min(before.distance(usual), after.distance(usual)), @tolerance) {
      gained = (before.area - usual.area).abs() - (after.area - usual.area).abs()
      is_odd = exceeds(before.distance(usual), @tolerance)
      says.push(Say { level: patch.level, gained, is_odd })
    }
  }

  // A lone odd tint is as likely to be the smudge as the solid is, so if it's outnumbered, the
  // others decide.
  clean = says.filter(say => not say.is_odd)
  odd = says.filter(say => say.is_odd)
  is_outnumbered = readings_by_level(odd).size == 1 and readings_by_level(clean).size > 1
  total_gain(if is_outnumbered { clean } else { says })
}

fn total_gain(says: [Say]) -> F64 {
  readings = readings_by_level(says)
  says.map(say => say.gained / F64(readings.get(say.level) else panic("it was counted"))).sum()
}

fn readings_by_level(says: [Say]) -> Map<Int, Int> {
  var readings = Map<Int, Int>()
  for say in says { readings.increment(say.level) }
  readings
}
