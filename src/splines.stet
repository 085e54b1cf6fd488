// A smooth curve through points that never fall. It's a monotone cubic (PCHIP), so it doesn't
// overshoot between them.
import ./rounding { are_equal, exceeds }

pub data Knot { x: F64, y: F64 }

pub type Spline { knots: List<Knot>, slopes: List<F64> }

// Halving a scale this many times pins a position far more finely than any plate can show.
const bisection_steps = 40

pub fn is_rising(knots: [Knot]) -> Bool {
  every at in 1..knots.size {
    knots[at - 1].x < knots[at].x and knots[at - 1].y <= knots[at].y
  }
}

pub fn Spline.new(take knots: List<Knot>) -> Spline {
  require knots.size >= 2 and is_rising(knots)

  spans = List.filled_by(knots.size - 1, at => span_between(knots[at], knots[at + 1]))
  slopes = List.filled_by(knots.size, at => slope_at_knot(spans, at))
  Spline { knots, slopes }
}

// The height at `x`, which has to be between the first knot and the last.
pub fn Spline.at(self, x: F64) -> F64 {
  require @knots[0].x <= x <= @knots[@knots.size - 1].x

  right = @knots.partition_point(knot => knot.x <= x)
  left = right - 1
  if right == @knots.size { return @knots[left].y }

  span = span_between(@knots[left], @knots[right])
  t = (x - @knots[left].x) / span.width
  bend = (1.0 - t) * (@slopes[left] - span.slope) - t * (@slopes[right] - span.slope)
  @knots[left].y + span.width * t * (span.slope + (1.0 - t) * bend)
}

// The first x at which the curve reaches `y`, or its last x if it never does.
pub fn Spline.inverse(self, y: F64) -> F64 {
  var low = @knots[0].x, high = @knots[@knots.size - 1].x
  for _ in 0..bisection_steps {
    middle = (low + high) / 2.0
    if @at(middle) < y { low = middle } else { high = middle }
  }

  high
}

// The height of the first knot that's at `y` but for a float's error, or else `y` itself.
pub fn Spline.snapped_to_knot(self, y: F64) -> F64 {
  first = @knots.partition_point(knot => exceeds(y, knot.y))
  if @knots.get(first) is some(knot) and are_equal(knot.y, y) { knot.y } else { y }
}

// The straight line between two neighboring knots.
type Span { width: F64, slope: F64 }

fn span_between(left: Knot, right: Knot) -> Span {
  width = right.x - left.x
  Span { width, slope: (right.y - left.y) / width }
}

fn slope_at_knot(spans: [Span], at: Int) -> F64 {
  if spans.size == 1 { return spans[0].slope }
  if at == 0 { return end_slope(spans[0], spans[1]) }
  if at == spans.size { return end_slope(spans[at - 1], spans[at - 2]) }
  inner_slope(spans[at - 1], spans[at])
}

// Fritsch and Butland's weighted harmonic mean, which is never steep enough to overshoot.
fn inner_slope(before: Span, after: Span) -> F64 {
  if before.slope == 0.0 or after.slope == 0.0 { return 0.0 }
  before_weight = before.width + 2.0 * after.width
  after_weight = 2.0 * before.width + after.width
  (before_weight + after_weight) / (before_weight / before.slope + after_weight / after.slope)
}

// The slope of the parabola through the three knots at an end, unless that falls.
fn end_slope(outer: Span, inner: Span) -> F64 {
  max(0.0, outer.slope + (outer.slope - inner.slope) * outer.width / (outer.width + inner.width))
}
