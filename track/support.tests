import ./doubt { grade_steps }
import ./fix { Fix, Vector, Waypoint }

fn reading(second: Int, east: F64, north: F64, accuracy: F64 = 5.0) -> Fix {
  Fix { time: second * 1000, position: Vector { east, north }, accuracy }
}

// Three firm steps of 40 m. A poor way around a corner parts the first two, and a sparse step and a
// gap part the last two. The straight lines across those are 50 m and 130 m. A wait at the end
// makes the last run long enough to be firm.
const ride: List<Fix> = [
  reading(0, 0.0, 0.0),
  reading(4, 40.0, 0.0),
  reading(7, 70.0, 0.0, accuracy: 20.0),
  reading(11, 70.0, 40.0),
  reading(15, 70.0, 80.0),
  reading(25, 70.0, 130.0),
  reading(65, 190.0, 130.0),
  reading(69, 230.0, 130.0),
  reading(75, 230.0, 130.0),
]

// Returns the firm, poor and sparse milliseconds of a leg of that ride, and then its millimeters.
fn figures(start: Time, end: Time) -> (Int, Int, Int, Int) {
  path = ride.map(fix => Waypoint { time: fix.time, position: fix.position, is_stationary: false })
  steps = grade_steps(odometer.steps_along(path, 30_000), ride, path, 10.0, 6000)
  support = support_for(steps, start, end)
  (support.firm_ms, support.poor_ms, support.sparse_ms, support.millimeters)
}

test "doubt between two firm runs adds one straight line, whatever its kinds" {
  expect figures(-1000, 76_000) == (18_000, 7000, 10_000, 300_000)
}

test "a boundary divides a firm step by time" {
  expect figures(1000, 2000) == (1000, 0, 0, 10_000)
  expect figures(3000, 12_000) == (2000, 7000, 0, 70_000)
  expect figures(2000, 2000) == (0, 0, 0, 0)
}

test "doubt at either end of a leg adds nothing" {
  expect figures(5000, 20_000) == (4000, 6000, 5000, 40_000)
}

test "touching a firm step isn't firm time, but a millisecond of one is" {
  expect figures(4000, 65_000) == (4000, 7000, 10_000, 40_000)
  expect figures(3999, 65_001) == (4002, 7000, 10_000, 220_020)
}
