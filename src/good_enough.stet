// Leaves an ink's curve alone when it's good enough, since a new one would only chase noise.
import ./corrections { InkResult }
import ./grays
import ./rounding { exceeds, is_not_over }

// `proposed` has the results that would be written without --good-enough, so every refusal stands.
// `limit` and `max_gray_spread` are in points.
pub fn keep_curves(
  proposed: [InkResult],
  gray_names: [Text],
  limit: F64,
  max_gray_spread: F64,
) -> List<InkResult> {
  // Rules 15 and 17: just the inks that are good enough are kept, and gray ones only in balance.
  claim result.size == proposed.size and every at, own in proposed {
    keeps = may_keep(own, proposed, gray_names, limit)
      and if gray_names.has(own.ink.name) {
        is_not_over(grays.spread_now(proposed, gray_names).points, max_gray_spread)
      }

    if keeps {
      result[at].ink == own.ink and result[at].outcome.verdict is :kept(_)
    } else {
      identical(result[at], own)
    }
  }

  // Rule 11.
  claim if grays.is_all_or_none(proposed, gray_names) { grays.is_all_or_none(result, gray_names) }

  // The gray inks all get new curves or all keep their old ones, so one can't keep its curve alone.
  // They can each be good enough, and still be far enough apart to show a color cast.
  grays_keep = not gray_names.is_empty()
    and proposed.all(own => not gray_names.has(own.ink.name) or is_good_enough(own, limit))
    and grays.spread_now(proposed, gray_names).is_within(max_gray_spread)

  proposed.map(own => {
    keeps = if gray_names.has(own.ink.name) { grays_keep } else { is_good_enough(own, limit) }
    if keeps { kept(own) } else { own }
  })
}

spec fn may_keep(own: InkResult, proposed: [InkResult], gray_names: [Text], limit: F64) -> Bool {
  prints_within(own, limit)
    and if gray_names.has(own.ink.name) {
      every other in proposed {
        if gray_names.has(other.ink.name) { prints_within(other, limit) }
      }
    }
}

// The ink wasn't refused, and with its curve in use, no level is more than `limit` from the target.
pub spec fn prints_within(own: InkResult, limit: F64) -> Bool {
  own.outcome.verdict is :corrected(correction) and every forecast in correction.forecasts {
    is_not_over((forecast.before - forecast.target).abs(), limit)
  }
}

fn is_good_enough(own: InkResult, limit: F64) -> Bool {
  own.outcome.verdict is :corrected(correction)
    and correction.forecasts.all(forecast => not exceeds(forecast.error_before().abs(), limit))
}

fn kept(own: InkResult) -> InkResult {
  :corrected(correction) = own.outcome.verdict else panic("a refused ink isn't good enough")
  own.with_verdict(:kept(correction.unmoved(own.ink.in_use)))
}
