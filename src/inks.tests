// Helpers for tests that make up inks, and correct one without running the command.
import random
import ./corrections { Correction, Ink, Limits, Outcome }
import ./curves { Curve }
import ./densities { Density, DensityUnits, Patch, Sheet }
import ./press { Press, linear }
import ./smudges { Tolerance }
import ./targets { Target }

pub type SheetCount = Int where 3 <= it <= 5
pub type MaxStep = Int where 0 <= it <= 10

// Each of `strips` has one sheet's densities, at even steps from paper to solid. A dash is a step
// that wasn't measured.
pub fn measured(name: Str, in_use: Curve, strips: [Str]) -> Ink {
  sheets = List.filled_by(strips.size, at => {
    readings = strips[at].words().list()
    steps = List.filled_by(readings.size, step => step).filter(step => readings[step] != "-")
    patches = steps.map(step => Patch {
      level: step * in_use.solid_level() / (readings.size - 1),
      density: DensityUnits.read(readings[step]) else panic("a reading is a number"),
    })

    Sheet { name: "{at + 1}", patches }
  })

  Ink { name, in_use, sheets }
}

// An ink on a straight curve, whose sheets all read `strip`.
pub fn repeated(name: Str, solid_level: Int, strip: Str, sheets: Size = 3) -> Ink {
  measured(name, linear(solid_level), List.filled(sheets, strip))
}

// An ink on a straight curve of 0 to 10, with a sheet for each of `readings`, which takes the place
// of `usual` in its `strip`.
pub fn varied(name: Str, strip: Str, usual: Str, readings: [Str]) -> Ink {
  strips = readings.map(reading => strip.replace(usual, reading))
  measured(name, linear(10), strips.map(own => own[..]))
}

// It prints up to 3.5 points darker than the target.
pub const dark_strip = "0.22 0.32 0.42 0.52 0.62 0.72 0.82 0.91 0.99 1.06 1.1"

// With paper at 0.2 and solid at 1.2, plate values 1 to 5 print 39%, 54%, 66%, 76% and 84%. Those
// are the targets for levels 2 to 6, so its tables can be worked out by hand.
pub fn one_level_dark(name: Str, solids: [Str] = ["1.2", "1.2", "1.2"]) -> Ink {
  varied(name, "0.2 0.388 0.489 0.591 0.7 0.813 0.921 1.013 1.128 1.16 1.2", "1.2", solids)
}

// An ink on a scale of 0 to 2, whose one tint reads `density`. Its paper is 0.2, and its solid 1.2.
pub fn one_tint(name: Str, density: Density) -> Ink {
  readings: List<Density> = [0.2, density, 1.2]
  patches = List.filled_by(3, level => Patch { level, density: readings[level] })
  Ink { name, in_use: linear(2), sheets: List.filled_by(3, at => Sheet { name: "{at}", patches }) }
}

// An ink from a clean run of the simulated press.
pub fn printed(name: Str, dot_gain: F64, solid_level: Int = 20) -> Ink {
  Ink {
    name,
    in_use: linear(solid_level),
    sheets: Press { dot_gain }.print(linear(solid_level), steps: 10),
  }
}

// These are drawn from `rng`, since most generated inks would be alike. One in eight is unsteady.
fn random_ink(name: Str, solid_level: Int, edit rng: random.Rng) -> Ink {
  bend = rng.below(7) - 3
  in_use = Curve(
    List.filled_by(solid_level + 1, at => at + bend * at * (solid_level - at) / (12 * solid_level))
  )
  dropout = if rng.below(4) == 0 { 0.12 } else { 0.0 }
  seed = u64(rng.below(1000))
  var sheets = Press { dot_gain: 1.5 + 1.5 * rng.float(), dropout, noise: 0.005, seed }.print(
    in_use,
    steps: 10,
  )
  if rng.below(3) == 0 { sheets[1].patches[4].density += 0.3 }
  if rng.below(8) == 0 { sheets[2].patches[10].density += 0.3 }
  Ink { name, in_use, sheets }
}

// Returns four inks, and the names of two or more of them in any order.
pub fn random_run(seed: u64) -> (List<Ink>, List<Text>) {
  var rng = random.new(seed), names: List<Text> = ["c", "m", "y", "C"]
  solid_level = [10, 20, 41, 100][rng.below(4)]
  inks = names.map(name => random_ink(name, solid_level, edit rng))
  rng.shuffle(edit names)
  names.truncate(2 + rng.below(3))
  (inks, names)
}

// Corrects an ink toward the newsprint target. The defaults are the command's, except for the step,
// which holds nothing back on a scale of up to 255.
pub fn outcome_of(
  in_use: Curve,
  sheets: [Sheet],
  max_step: Size = 255,
  max_solid_spread: Density = 0.1,
  tolerance: Tolerance = 5.0,
) -> Outcome {
  limits = Limits { max_step, max_solid_spread, tolerance }
  corrections.correct(Ink { name: "k", in_use, sheets }, Target.newsprint(), limits)
}

pub fn correction_for(in_use: Curve, sheets: [Sheet], max_step: Size = 255) -> Correction {
  :corrected(correction) = outcome_of(in_use, sheets, max_step).verdict else panic("it was refused")
  correction
}

// The sheet and the level of each reading that was left out.
pub fn named_in(outcome: Outcome) -> List<(Text, Int)> {
  outcome.left_out.map(sample => (sample.sheet, sample.level))
}

// Checks that two corrections of a straight curve have fits that are within `points` of each other.
// So are their prints, but for rounding: on the identical sheets, a plate value is up to 0.85
// points.
pub fn expect_alike(clean: Correction, other: Correction, points: F64) {
  for level, forecast in clean.forecasts {
    expect (other.forecasts[level].before - forecast.before).abs() < points
    printed = clean.forecasts[other.curve.entries[level]].before
    expect (printed - forecast.after).abs() < points + 0.85
  }
}
