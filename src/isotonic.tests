fn point(x: F64, y: F64, weight: Int = 1) -> Point { Point { x, y, weight } }

test "points that don't fall are only put in order" {
  expect fit([]).is_empty()
  expect fit([point(3.0, 5.0), point(1.0, 2.0), point(2.0, 5.0)])
    == [point(1.0, 2.0), point(2.0, 5.0), point(3.0, 5.0)]
}

test "a fall is pooled at its weighted center" {
  expect fit([point(0.0, 1.0), point(4.0, 9.0), point(8.0, 5.0, 3)])
    == [point(0.0, 1.0), point(7.0, 6.0, 4)]
}

test "points with the same x are averaged before they're compared with others" {
  expect fit([point(1.0, 5.0), point(2.0, 2.0), point(2.0, 10.0)])
    == [point(1.0, 5.0), point(2.0, 6.0, 2)]
}

type Weight = Int where 1 <= it <= 5

// The textbook formula: the fit at a position is the largest, over the starts up to it, of the
// smallest mean of a run from that start that covers it.
fn model_fit(observations: [(u8, Weight)], at: Int) -> F64 {
  var largest = 0.0
  for start in 0..=at {
    var smallest = F64.infinity()
    for end in at..observations.size {
      run = observations[start..end + 1]
      total = run.sum(((y, weight)) => Int(y) * weight)
      smallest = min(smallest, F64(total) / F64(run.sum(((_, weight)) => Int(weight))))
    }

    largest = max(largest, smallest)
  }

  largest
}

test "the fit agrees with the textbook formula" (observations: List<(u8, Weight)>) {
  pools = fit(List.filled_by(observations.size, at => {
    point(F64(at), F64(observations[at].0), observations[at].1)
  }))

  var at = 0
  for pool in pools {
    var weight = 0
    while weight < pool.weight {
      expect (pool.y - model_fit(observations, at)).abs() < 1e-9
      weight += observations[at].1
      at += 1
    }
  }

  expect at == observations.size
}
