// Keeps the inks that print gray together in balance. Throughout, `names` lists those inks in the
// order of --gray, and `alone` has every ink's result as it would be without that option.
import ./corrections { Correction, Forecast, InkResult, Outcome }
import ./rounding { exceeds }
import ./spreads { Spread }

// The worst spreads with the curves in use and with the new ones.
pub data Balance { names: List<Text>, now: Spread, expected: Spread, is_within_limit: Bool }

// Returns the result to write for each ink.
pub fn together(alone: [InkResult], names: [Text]) -> List<InkResult> {
  cause = names.first_where(name => is_refused(alone, name)) else return alone
  alone.map(own => if names.has(own.ink.name) { refused_with(own, cause) } else { own })
}

fn is_refused(results: [InkResult], name: Text) -> Bool {
  results.any(result => result.ink.name == name and result.outcome.verdict is :refused(_))
}

// An ink that has a reason of its own keeps it.
fn refused_with(own: InkResult, cause: Text) -> InkResult {
  if own.outcome.verdict is :refused(_) { return own }
  InkResult { ..own, outcome: Outcome { ..own.outcome, verdict: :refused(:gray_with(cause)) } }
}

// Returns none if there are no gray inks, or if they were refused.
pub fn balance_of(results: [InkResult], names: [Text], max_spread: F64) -> Balance? {
  if names.is_empty() or names.any(name => is_refused(results, name)) { return none }
  now = worst_spread(results, names, forecast => forecast.before)
  expected = expected_spread(results, names)
  Balance { names, now, expected, is_within_limit: not exceeds(expected.points, max_spread) }
}

fn expected_spread(results: [InkResult], names: [Text]) -> Spread {
  worst_spread(results, names, forecast => forecast.after)
}

fn worst_spread(results: [InkResult], names: [Text], area_of: fn(Forecast) -> F64) -> Spread {
  inks = names.map(name => correction_of(results, name))
  levels = List.filled_by(inks[0].forecasts.size, level => {
    inks.map(ink => area_of(ink.forecasts[level]))
  })

  spreads.worst(levels, names)
}

fn correction_of(results: [InkResult], name: Text) -> Correction {
  found = results.first_where(result => result.ink.name == name) else panic("it has a curve in use")
  :corrected(correction) = found.outcome.verdict else panic("no gray ink was refused")
  correction
}
