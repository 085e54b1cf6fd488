// Keeps the inks that print gray together in balance. Throughout, `names` lists those inks in the
// order of --gray, and `alone` has every ink's result as it would be without that option
// or --good-enough.
import ./corrections { Correction, Forecast, InkResult }
import ./curves { Curve, is_within_step }
import ./rounding { exceeds, is_not_over }
import ./spreads { GraySpread, highest, lowest }

pub data Balance {
  names: List<Text>,
  now: GraySpread,  // The worst spread with the curves in use.
  verdict: GrayVerdict,
  is_within_limit: Bool,  // With the curves that are written.
}

// `expected` is the worst spread with the new curves, and `changed` is how many of their entries
// differ from those that the inks would get alone.
pub type GrayVerdict = kept | corrected(expected: GraySpread, changed: Size)

// A gray ink that gets a new curve.
data GrayInk { in_use: Curve, correction: Correction }

// The lightest and darkest areas that the step lets an ink print at one level.
data Reach { light: F64, dark: F64 }

// In percent. An ink that drops its dots may reach nothing but blank paper. If it were aimed there,
// it would never move toward the plate values that print.
const lightest_aim = 2.0

// Returns the result to write for each ink, unless it's then found to be good enough.
pub fn together(alone: [InkResult], names: [Text]) -> List<InkResult> {
  claim is_all_or_none(result, names)  // Rule 11.

  // Rules 4 and 13: a gray ink stays within its step, and any other ink is left as it was.
  claim result.size == alone.size and every at, own in alone {
    if names.has(own.ink.name) {
      stays_within_step(own, result[at])
    } else {
      identical(result[at], own)
    }
  }

  claim every at, own in alone { has_same_errors_now(own, result[at]) }

  // The gray inks are only refused if one of them would be alone.
  spec are_sound = every own in alone {
    if names.has(own.ink.name) { is_corrected(own) }
  }

  claim every own in result {
    if names.has(own.ink.name) { is_corrected(own) == are_sound }
  }

  // Rule 12: the worst spread is no wider than it would be alone.
  claim if names.size > 0 and are_sound {
    is_not_over(expected_spread(result, names).points, expected_spread(alone, names).points)
  }

  if names.is_empty() { return alone }
  if names.first_where(name => is_refused(alone, name)) is some(cause) {
    return alone.map(own => if names.has(own.ink.name) { refused_with(own, cause) } else { own })
  }

  aims = shared_aims(gray_inks(alone, names))
  balanced = alone.map(own => if names.has(own.ink.name) { aimed_at(own, aims) } else { own })

  // Smoothing and rounding can leave the inks further apart than they would be alone.
  is_wider = exceeds(expected_spread(balanced, names).points, expected_spread(alone, names).points)
  if is_wider { alone } else { balanced }
}

pub spec fn is_all_or_none(results: [InkResult], names: [Text]) -> Bool {
  every one in results {
    every other in results {
      if names.has(one.ink.name) and names.has(other.ink.name) {
        is_corrected(one) == is_corrected(other)
      }
    }
  }
}

// It's the same ink, and it only has a new curve if it would alone, and within the same step.
spec fn stays_within_step(alone: InkResult, written: InkResult) -> Bool {
  written.ink == alone.ink
    and if written.outcome.verdict is :corrected(correction) {
      alone.outcome.verdict is :corrected(own)
        and correction.max_step == own.max_step
        and (correction.curve == own.curve
          or is_within_step(alone.ink.in_use, correction.curve, own.max_step))
    }
}

// Balancing doesn't say that an ink is good enough, or change the figures that decide it.
spec fn has_same_errors_now(alone: InkResult, written: InkResult) -> Bool {
  match written.outcome.verdict {
    :corrected(correction) => {
      alone.outcome.verdict is :corrected(own)
        and correction.forecasts.size == own.forecasts.size
        and every level, forecast in own.forecasts {
          identical(correction.forecasts[level].before, forecast.before)
            and identical(correction.forecasts[level].target, forecast.target)
        }
    }
    :kept(_) => alone.outcome.verdict is :kept(_)
    :refused(_) => true
  }
}

spec fn is_corrected(own: InkResult) -> Bool { own.outcome.verdict is :corrected(_) }

fn is_refused(results: [InkResult], name: Text) -> Bool {
  results.any(result => result.ink.name == name and result.outcome.verdict is :refused(_))
}

// An ink that has a reason of its own keeps it.
fn refused_with(own: InkResult, cause: Text) -> InkResult {
  if own.outcome.verdict is :refused(_) { return own }
  own.with_verdict(:refused(:gray_with(cause)))
}

fn aimed_at(own: InkResult, aims: [F64]) -> InkResult {
  :corrected(correction) = own.outcome.verdict else panic("the gray inks have new curves")
  own.with_verdict(:corrected(correction.aimed_at(aims, own.ink.in_use)))
}

// Where the step keeps one ink from the target, the others go to meet it.
fn shared_aims(inks: [GrayInk]) -> List<F64> {
  // Rule 16: no tint is aimed at blank paper when the target asks for ink.
  claim every level, forecast in inks[0].correction.forecasts {
    if forecast.target > 0.0 { result[level] > 0.0 }
  }

  forecasts = inks[0].correction.forecasts
  List.filled_by(forecasts.size, level => {
    reaches = inks.map(ink => ink.reach(level))
    darkest_light_end = highest(reaches.map(reach => reach.light))
    lightest_dark_end = lowest(reaches.map(reach => reach.dark))
    target = forecasts[level].target
    max(median(target, darkest_light_end, lightest_dark_end), min(target, lightest_aim))
  })
}

fn GrayInk.reach(self, level: Int) -> Reach {
  plate = @in_use.entries[level]
  step = @correction.max_step
  Reach {
    light: @correction.response.at(F64(max(plate - step, 0))),
    dark: @correction.response.at(F64(min(plate + step, @in_use.solid_level()))),
  }
}

fn median(a: F64, b: F64, c: F64) -> F64 { a.clamp(min(b, c), max(b, c)) }

// Returns none if there are no gray inks, or if they were refused.
pub fn balance_of(
  alone: [InkResult],
  results: [InkResult],
  names: [Text],
  max_gray_spread: F64,
) -> Balance? {
  if names.is_empty() or names.any(name => is_refused(results, name)) { return none }
  now = spread_now(results, names)
  if names.all(name => named(results, name).outcome.verdict is :kept(_)) {
    return Balance { names, now, verdict: :kept, is_within_limit: now.is_within(max_gray_spread) }
  }

  expected = expected_spread(results, names)
  changed = changed_entries(gray_inks(alone, names), gray_inks(results, names))
  verdict = GrayVerdict.corrected(expected, changed)
  Balance { names, now, verdict, is_within_limit: expected.is_within(max_gray_spread) }
}

fn changed_entries(alone: [GrayInk], written: [GrayInk]) -> Size {
  var changed = 0
  for at, ink in written {
    for level, plate in ink.correction.curve.entries {
      if plate != alone[at].correction.curve.entries[level] { changed += 1 }
    }
  }

  changed
}

pub fn spread_now(results: [InkResult], names: [Text]) -> GraySpread {
  worst_spread(results, names, forecast => forecast.before)
}

fn expected_spread(results: [InkResult], names: [Text]) -> GraySpread {
  worst_spread(results, names, forecast => forecast.after)
}

fn worst_spread(results: [InkResult], names: [Text], area_of: fn(Forecast) -> F64) -> GraySpread {
  inks = names.map(name => correction_of(named(results, name)).forecasts[..])
  levels = List.filled_by(inks[0].size, level => inks.map(forecasts => area_of(forecasts[level])))
  spreads.worst(levels, names)
}

fn gray_inks(results: [InkResult], names: [Text]) -> List<GrayInk> {
  names.map(name => {
    own = named(results, name)
    GrayInk { in_use: own.ink.in_use, correction: correction_of(own) }
  })
}

fn named(results: [InkResult], name: Text) -> read InkResult {
  results.first_where(result => result.ink.name == name) else panic("it has a curve in use")
}

fn correction_of(own: InkResult) -> read Correction {
  own.outcome.correction() else panic("no gray ink was refused")
}
