// Keeps the inks that print gray together in balance. Throughout, `names` lists those inks in the
// order of --gray, and `alone` has every ink's result as it would be without that option.
import ./corrections { InkResult, Outcome }

// Returns the result to write for each ink.
pub fn together(alone: [InkResult], names: [Text]) -> List<InkResult> {
  cause = names.first_where(name => is_refused(alone, name)) else return alone
  alone.map(own => if names.has(own.ink.name) { refused_with(own, cause) } else { own })
}

fn is_refused(results: [InkResult], name: Text) -> Bool {
  results.any(result => result.ink.name == name and result.outcome.verdict is :refused(_))
}

// An ink that has a reason of its own keeps it.
fn refused_with(own: InkResult, cause: Text) -> InkResult {
  if own.outcome.verdict is :refused(_) { return own }
  InkResult { ..own, outcome: Outcome { ..own.outcome, verdict: :refused(:gray_with(cause)) } }
}
