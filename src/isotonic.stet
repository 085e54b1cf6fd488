// Isotonic regression: the closest fit, by weighted least squares, that never falls.

// The mean of `weight` observations.
pub data Point { x: F64, y: F64, weight: Int }

// Pools neighbors that fall, and returns one point for each pool, in order of x. Putting it at the
// pool's center, as centered isotonic regression does, avoids the flat steps of the plain method,
// which would become jumps when the curve is inverted.
pub fn fit(points: [Point]) -> List<Point> {
  claim every at in 1..result.size { not (result[at].y < result[at - 1].y) }

  // Every observation is in one pool.
  claim weight_of(result) == weight_of(points)

  var pools = List<Point>()
  by_x = points.sorted_by(point => point.x)
  groups = by_x.chunks_by(point => point.x)
  for at, ties in groups {
    invariant weight_of(pools) == groups[..at].sum(group => weight_of(group))

    var pool = ties[0]
    for next in 1..ties.size {
      invariant pool.weight == weight_of(ties[..next])

      pool = pooled(pool, ties[next])
    }

    spec total = weight_of(pools) + pool.weight
    while pools.last() is some(previous) and pool.y < previous.y {
      invariant weight_of(pools) + pool.weight == total

      pool = pooled(previous, pool)
      _ = pools.pop()
    }

    pools.push(pool)
  }

  proof sum_by_pieces(by_x, groups, point => point.weight)
  pools
}

spec fn weight_of(points: [Point]) -> Int { points.sum(point => point.weight) }

fn pooled(first: Point, second: Point) -> Point {
  weight = first.weight + second.weight
  share = F64(second.weight) / F64(weight)
  Point {
    x: first.x + (second.x - first.x) * share,
    y: first.y + (second.y - first.y) * share,
    weight,
  }
}
