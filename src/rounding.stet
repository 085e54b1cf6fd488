// Compares amounts in points. Two that are really equal can come out of float arithmetic with
// different last digits, and that mustn't break a tie or tip a reading over a limit.

// It's far more than a float's error, and far less than the last place of a density is worth.
const slack = 1e-9

pub fn exceeds(points: F64, limit: F64) -> Bool { points - slack > limit }
pub fn are_equal(a: F64, b: F64) -> Bool { not exceeds(a, b) and not exceeds(b, a) }

test "a float's error isn't an excess, but a millionth of a point is" {
  expect not exceeds(0.1 + 0.2, 0.3)
  expect exceeds(5.000001, 5.0)
}
