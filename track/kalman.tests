fn fix_at(second: Int, east: F64, accuracy: F64 = 5.0) -> Fix {
  Fix { time: second * 1000, position: Vector { east, north: 0.0 }, accuracy }
}

test "no fixes give no motion, and a lone fix stays where it is" {
  expect smooth([], 30_000).is_empty()
  expect smooth([fix_at(0, 7.0)], 30_000)[0].position == Vector { east: 7.0, north: 0.0 }
}

test "a steady ride keeps its positions and shows its speed" {
  fixes = List.filled_by(60, second => fix_at(second, 10.0 * F64(second)))
  for i, motion in smooth(fixes, 30_000) {
    expect motion.position.distance_to(fixes[i].position) < 0.5
    expect motion.velocity.east.is_near(10.0, 0.25)
  }
}

test "a less accurate fix pulls less" {
  var fixes = List.filled_by(21, second => fix_at(second, 0.0))
  fixes[10] = fix_at(10, 10.0, accuracy: 5.0)
  expect smooth(fixes, 30_000)[10].position.east > 2.0
  fixes[10] = fix_at(10, 10.0, accuracy: 40.0)
  expect smooth(fixes, 30_000)[10].position.east < 0.1
}

test "the two sides of a gap are smoothed separately" {
  before = List.filled_by(5, second => fix_at(second, 10.0 * F64(second)))
  after = List.filled_by(5, second => fix_at(35 + second, -3.0 * F64(second)))
  separately = smooth(before, 30_999) + smooth(after, 30_999)
  expect smooth(before + after, 30_999) == separately
  expect smooth(before + after, 31_000) != separately
}

// Solves a positive definite system by Gauss-Jordan elimination. Each row ends in its right side.
fn solve(take rows: List<List<F64>>) -> List<F64> {
  size = rows.size
  for pivot in 0..size {
    for row in 0..size {
      if row == pivot { continue }
      factor = rows[row][pivot] / rows[pivot][pivot]
      for column in 0..=size { rows[row][column] -= factor * rows[pivot][column] }
    }
  }

  List.filled_by(size, row => rows[row][size] / rows[row][row])
}

// The covariance of the positions at two fixes, when only the first fix has been seen.
fn prior_covariance(first: Fix, a: Fix, b: Fix) -> F64 {
  early = F64(min(a.time, b.time) - first.time) / 1000.0
  late = F64(max(a.time, b.time) - first.time) / 1000.0
  first.accuracy.powi(2)
    + unknown_velocity_variance * early * late
    + agility * early * early * (3.0 * late - early) / 6.0
}

// The same model with no passes at all, as one regression on all the fixes.
fn regress(fixes: [Fix], axis: fn(Fix) -> F64) -> List<F64> {
  (first, rest) = (fixes[0], fixes[1..])
  var rows = List<List<F64>>()
  for i, fix in rest {
    var row = rest.map(other => prior_covariance(first, fix, other))
    row[i] += fix.accuracy.powi(2)
    row.push(axis(fix) - axis(first))
    rows.push(row)
  }

  weights = solve(rows)
  fixes.map(fix => {
    var position = axis(first)
    for i, other in rest { position += weights[i] * prior_covariance(first, fix, other) }
    position
  })
}

type Wait = Int where 1 <= it <= 30_000
type Accuracy = Int where 2 <= it <= 50
data Sample { wait_ms: Wait, east: i8, north: i8, accuracy: Accuracy }
type Samples = List<Sample> where 1 <= it.size <= 12

test "the two passes agree with one regression on all the fixes" (samples: Samples) {
  var fixes = List<Fix>(), time = 0
  for sample in samples {
    time += sample.wait_ms
    position = Vector { east: F64(sample.east), north: F64(sample.north) }
    fixes.push(Fix { time, position, accuracy: F64(sample.accuracy) })
  }

  east = regress(fixes, fix => fix.position.east)
  north = regress(fixes, fix => fix.position.north)
  for i, motion in smooth(fixes, 30_000) {
    expect motion.position.distance_to(Vector { east: east[i], north: north[i] }) < 0.001
  }
}

test "an accuracy better than 2 m is weighed as 2 m" {
  zigzag = List.filled_by(9, second => fix_at(second, F64(second % 2), accuracy: 2.0))
  smoothed = smooth(zigzag, 30_000)
  expect smooth(zigzag.map(fix => Fix { ..fix, accuracy: 0.1 }), 30_000) == smoothed
  expect smooth(zigzag.map(fix => Fix { ..fix, accuracy: 2.1 }), 30_000) != smoothed
}
