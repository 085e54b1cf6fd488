// Compares amounts in points. Two that are really equal can come out of float arithmetic with
// different last digits, and that mustn't break a tie or tip a reading over a limit.

// It's far more than a float's error, and far less than the last place of a density is worth.
const slack = 1e-9

pub fn exceeds(points: F64, limit: F64) -> Bool { points - slack > limit }
pub fn are_equal(a: F64, b: F64) -> Bool { not exceeds(a, b) and not exceeds(b, a) }

// What the claims mean by being within a limit: no more than a billionth of a point over it. The
// number is written out again, so that a slip in `slack` or `exceeds` can't change the claims too.
// "Not over" only differs from "at most" for NaN, which no proof rules out of the fitted areas.
pub spec fn is_not_over(points: F64, limit: F64) -> Bool { not (points - 1e-9 > limit) }

test "a float's error isn't an excess, but a millionth of a point is" {
  expect not exceeds(0.1 + 0.2, 0.3)
  expect exceeds(5.000001, 5.0)
}
