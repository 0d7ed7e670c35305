import /tests/helpers { distance }
import ./fix { Vector }

fn moving(second: Int, east: F64, north: F64 = 0.0) -> Waypoint {
  Waypoint { time: second * 1000, position: Vector { east, north }, is_stationary: false }
}

fn tally_path(path: [Waypoint], boundaries: [Time], max_gap_ms: Int) -> Tally {
  tally(steps_along(path, max_gap_ms), boundaries)
}

test "a path is as long as the straight lines between its points" {
  path = [moving(0, 0.0), moving(10, 30.0, 40.0), moving(20, 0.0, 80.0)]
  expect tally_path(path, [0, 20_000], 30_000).total == distance(100, 0, 0)
}

test "a wait is a gap only once it's over the limit" {
  path = [moving(0, 0.0), moving(30, 300.0)]
  expect tally_path(path, [0, 30_000], 30_000).total == distance(300, 0, 0)
  expect tally_path(path, [0, 30_000], 29_999).total == distance(0, 300, 30_000)
}

test "a boundary inside a step or a gap divides it by time" {
  path = [moving(0, 0.0), moving(10, 100.0), moving(110, 600.0)]
  expect tally_path(path, [0, 4000, 30_000, 110_000], 30_000).legs
    == [distance(40, 0, 0), distance(60, 100, 20_000), distance(0, 400, 80_000)]
}

test "time outside the path is unobserved, and path outside the trip isn't counted" {
  path = [moving(10, 0.0), moving(20, 100.0)]
  expect tally_path(path, [0, 25_000], 30_000).total == distance(100, 0, 15_000)
  expect tally_path(path, [12_000, 15_000], 30_000).total == distance(30, 0, 0)
  expect tally_path([], [0, 5000], 30_000).total == distance(0, 0, 5000)
}

test "fractions of a meter are carried from leg to leg" {
  path = List.filled_by(6, second => moving(second, 10.4 * F64(second)))
  counted = tally_path(path, path.map(point => point.time), 30_000)
  expect counted.legs.map(leg => leg.measured_m) == [10, 11, 10, 11, 10]
  expect counted.total.measured_m == 52
}

test "a leg that takes no time has no distance" {
  path = [moving(0, 0.0), moving(10, 100.0)]
  expect tally_path(path, [5000, 5000], 30_000).legs == [distance(0, 0, 0)]
}

type Seconds = Int where 1 <= it <= 40
data Move { seconds: Seconds, decimeters: u8 }

test "legs agree with adding up each second" (moves: List<Move>, lengths: List<Seconds>) {
  var path: List<Waypoint> = [moving(0, 0.0)], east = 0.0
  var seconds = List<(F64, Bool)>()
  for move in moves {
    meters = F64(move.decimeters) / 10.0
    east += meters
    seconds.grow_by(move.seconds, (meters / F64(move.seconds), move.seconds > 30))
    path.push(moving(seconds.size, east))
  }

  var boundaries: List<Time> = [0, 0]
  for length in lengths {
    boundaries.push(boundaries[boundaries.size - 1] + length * 1000)
  }

  for leg, counted in tally_path(path, boundaries, 30_000).legs {
    var measured = 0.0, unobserved = 0.0, unobserved_ms = 0
    for second in boundaries[leg] / 1000..boundaries[leg + 1] / 1000 {
      (meters, is_gap) = seconds.get(second) else (0.0, true)
      if is_gap { unobserved += meters } else { measured += meters }
      if is_gap { unobserved_ms += 1000 }
    }

    expect (F64(counted.measured_m) - measured).abs() < 1.001
    expect (F64(counted.unobserved_m) - unobserved).abs() < 1.001
    expect counted.unobserved_ms == unobserved_ms
  }
}
