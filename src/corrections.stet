// Decides each ink's new curve.
import ./curves { Curve }
import ./densities { Density, DensityUnits, Sheet }
import ./references { References }
import ./refusals { Refusal }
import ./responses
import ./rounding { are_equal }
import ./smudges { Average, Sample, Tolerance }
import ./solids
import ./splines { Spline }
import ./targets { Target }
import ./tone_scales { Gap }

pub data Ink { name: Text, in_use: Curve, sheets: List<Sheet> = [] }

// `max_step` is in plate values.
pub data Limits { max_step: Size, max_solid_spread: Density, tolerance: Tolerance }

// What one level is meant to print, and what the fit says it prints with the old curve and the new.
pub data Forecast { target: F64, before: F64, after: F64 }

// An error is positive if the level prints too dark.
pub fn Forecast.error_before(self) -> F64 { @before - @target }
pub fn Forecast.error_after(self) -> F64 { @after - @target }

// The curve to write for an ink, and what's expected of it.
pub data Correction {
  curve: Curve,
  response: Spline,  // The fitted area at each plate value.
  max_step: Size,
  forecasts: List<Forecast>,  // There's one for each level.
  held_back: Size,            // How many entries the step kept from the target.
  wide_gap: Gap?,             // Where the patches are too far apart to trust the forecasts.
}

// A kept ink is good enough as it is, so its correction has the curve in use.
pub type Verdict = corrected(Correction) | kept(Correction) | refused(Refusal)

pub data Outcome { verdict: Verdict, left_out: List<Sample> = [] }
pub data InkResult { ink: Ink, outcome: Outcome }

// Each entry is averaged with those up to a twentieth of the scale away.
const smoothing_divisor = 20

// A refused ink has none.
pub fn Outcome.correction(self) -> read Correction? {
  match @verdict {
    :corrected(correction) | :kept(correction) => correction
    :refused(_) => none
  }
}

pub fn InkResult.with_verdict(self, take verdict: Verdict) -> InkResult {
  InkResult { ink: @ink, outcome: Outcome { verdict, left_out: @outcome.left_out } }
}

pub fn correct(ink: Ink, target: Target, limits: Limits) -> Outcome {
  // Rule 4. Rules 1 to 3 hold for every Curve.
  claim if result.verdict is :corrected(new) { obeys_step(new, ink.in_use, limits.max_step) }

  // Rule 5, for the sheets' own solids, and for those that they're measured against.
  claim if result.verdict is :corrected(_) { has_steady_solids(ink, limits.max_solid_spread) }
  claim if result.verdict is not :refused(_) { has_steady_references(ink, limits) }

  // Rule 9.
  claim if result.verdict is :corrected(_) { has_tone_scale(ink, limits) }

  // For rule 15: whether an ink is good enough is decided later, from these forecasts.
  claim result.verdict is not :kept(_)
  claim if result.verdict is :corrected(new) { has_errors_now(new, ink.in_use, target) }

  samples = steady_samples(ink, limits) catch refusal {
    return Outcome { verdict: :refused(refusal) }
  }

  screened = smudges.screen(samples, limits.tolerance)
  correction = correction_from(screened.averages, ink.in_use, target, limits) catch refusal {
    return Outcome { verdict: :refused(refusal), left_out: screened.left_out }
  }

  Outcome { verdict: :corrected(correction), left_out: screened.left_out }
}

pub spec fn obeys_step(correction: Correction, in_use: Curve, max_step: Int) -> Bool {
  curves.is_within_step(in_use, correction.curve, max_step) and correction.max_step == max_step
}

// The sheets' median solids are within the limit, and so are patches that were really read.
pub spec fn has_steady_solids(ink: Ink, max_solid_spread: DensityUnits) -> Bool {
  solid_level = ink.in_use.entries.size - 1
  solids.is_steady(ink.sheets, solid_level, max_solid_spread)
    and solids.have_close_solids(ink.sheets, solid_level, max_solid_spread)
}

spec fn has_steady_references(ink: Ink, limits: Limits) -> Bool fails Refusal {
  solids.are_within(ink.references(limits).solids, limits.max_solid_spread)
}

// The levels that survive screening aren't flat.
spec fn has_tone_scale(ink: Ink, limits: Limits) -> Bool fails Refusal {
  averages = smudges.screen(steady_samples(ink, limits), limits.tolerance).averages
  zeroed = responses.zeroed_on_paper(averages, limits.tolerance)
  levels = tone_scales.usable_levels(zeroed, ink.in_use)
  not tone_scales.has_flat_half(levels, ink.in_use.entries.size - 1)
}

// Each level has a forecast, which starts from the target and the fitted area at its entry in use.
spec fn has_errors_now(correction: Correction, in_use: Curve, target: Target) -> Bool {
  correction.forecasts.size == in_use.entries.size and every level, plate in in_use.entries {
    forecast = correction.forecasts[level]
    identical(forecast.before, correction.response.at(F64(plate)))
      and identical(forecast.target, target.areas(in_use.solid_level())[level])
  }
}

// The paper and the solids that the ink's sheets are measured against.
pub fn Ink.references(self, limits: Limits) -> References {
  solids.steady_references(
    @sheets,
    @in_use.solid_level(),
    limits.max_solid_spread,
    limits.tolerance,
  )
}

fn steady_samples(ink: Ink, limits: Limits) -> List<Sample> {
  responses.samples(ink.sheets, ink.references(limits), ink.in_use.solid_level())
}

fn correction_from(
  averages: [Average],
  in_use: Curve,
  target: Target,
  limits: Limits,
) -> Correction {
  claim if succeeds { obeys_step(result, in_use, limits.max_step) }

  zeroed = responses.zeroed_on_paper(averages, limits.tolerance)
  response = responses.fit(zeroed, in_use, limits.tolerance)  // Its refusals come before flatness.
  levels = tone_scales.usable_levels(zeroed, in_use)
  tone_scales.check_for_flat_half(levels, in_use.solid_level())
  wide_gap = tone_scales.wide_gap(levels, in_use.solid_level())
  invert(response, in_use, target, limits.max_step, wide_gap)
}

// Finds the plate values at which `response` prints the target, and moves `in_use` toward them.
fn invert(
  response: Spline,
  in_use: Curve,
  target: Target,
  max_step: Size,
  wide_gap: Gap? = none,
) -> Correction {
  claim obeys_step(result, in_use, max_step)

  areas = target.areas(in_use.solid_level())
  wanted = plates_for(response, areas)
  forecasts = List.filled_by(areas.size, level => {
    now = response.at(F64(in_use.entries[level]))
    Forecast { target: areas[level], before: now, after: now }
  })

  var held_back = 0
  for level in 1..in_use.solid_level() {
    if (wanted[level] - in_use.entries[level]).abs() > max_step { held_back += 1 }
  }

  start = Correction { curve: in_use, response, max_step, forecasts, held_back, wide_gap }
  start.with_curve(in_use.moved_toward(wanted, max_step))
}

// Corrects `in_use` toward `aims` instead, which has an area for each level. The forecasts' targets
// and the count of entries held back still refer to the real target.
pub fn Correction.aimed_at(self, aims: [F64], in_use: Curve) -> Correction {
  claim curves.is_within_step(in_use, result.curve, @max_step)

  // An aim that isn't the target is a fitted area, so it may be the height of a flat stretch. If it
  // were a float's error above that, it would be inverted to the far end.
  areas = List.filled_by(aims.size, level => {
    target = @forecasts[level].target
    if are_equal(aims[level], target) { target } else { @response.snapped_to_knot(aims[level]) }
  })

  @with_curve(in_use.moved_toward(plates_for(@response, areas), @max_step))
}

// Leaves `in_use` as it is instead, so there's nothing for the step to hold back.
pub fn Correction.unmoved(self, in_use: Curve) -> Correction {
  Correction { ..@with_curve(in_use), held_back: 0 }
}

// Puts `curve` in place of this correction's, and forecasts what it will print.
fn Correction.with_curve(take self, take curve: Curve) -> Correction {
  forecasts = List.filled_by(@forecasts.size, level => {
    Forecast { ..@forecasts[level], after: @response.at(F64(curve.entries[level])) }
  })

  Correction { ..self, curve, forecasts }
}

// The plate value that each level needs to print its area, smoothed and rounded.
fn plates_for(response: Spline, areas: [F64]) -> List<Int> {
  solid_level = areas.size - 1

  // Paper and solid stay out of the smoothing. Where a press drops its smallest dots or plugs its
  // largest, they'd pull the nearest tints into plate values that print no tint.
  exact = areas[1..solid_level].map(area => response.inverse(area))
  ideal = smoothed(exact, solid_level / smoothing_divisor)
  [0] + ideal.map(plate => nearest_printing(response, plate, solid_level)) + [solid_level]
}

// Rounds `plate` up or down, whichever prints closer to it. Where the response bends, that isn't
// always the nearer number.
fn nearest_printing(response: Spline, plate: F64, solid_level: Int) -> Int {
  below = plate.to_int(0, solid_level) else panic("a plate value is on the scale")
  if below == solid_level { return solid_level }
  midway = (response.at(F64(below)) + response.at(F64(below + 1))) / 2.0
  if response.at(plate) > midway { below + 1 } else { below }
}

// A moving average, which takes out the wiggles that noise leaves between close patches. Its window
// narrows toward each end and stays centered, so rising values still rise and a line stays put.
fn smoothed(values: [F64], radius: Int) -> List<F64> {
  var totals: List<F64> = [0.0]
  for at, value in values { totals.push(totals[at] + value) }

  List.filled_by(values.size, at => {
    reach = min(radius, min(at, values.size - 1 - at))
    (totals[at + reach + 1] - totals[at - reach]) / F64(2 * reach + 1)
  })
}
