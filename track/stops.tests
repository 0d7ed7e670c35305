import ./fix { Time, zero }
import ./kalman

// The path of a rider who goes due east at the given speed in each second.
fn path_at_speeds(speeds: [F64]) -> List<Waypoint> {
  var fixes = List<Fix>(), east = 0.0
  for second, speed in speeds {
    east += speed
    fixes.push(Fix { time: second * 1000, position: Vector { east, north: 0.0 }, accuracy: 5.0 })
  }

  freeze(fixes, kalman.smooth(fixes, 30_000), 30_000)
}

fn stop_count(path: [Waypoint]) -> Int {
  path.chunks_by(point => point.is_stationary).count(run => run[0].is_stationary)
}

test "a wait at a light is frozen at one point" {
  path = path_at_speeds(List.filled(20, 8.0) + List.filled(30, 0.0) + List.filled(20, 8.0))
  expect stop_count(path) == 1
  expect path[22..47].all(point => point.is_stationary and point.position == path[22].position)
  expect path[22].position.east.is_near(160.0, 0.5)
  expect not path[18].is_stationary and not path[50].is_stationary
}

test "a burst of drift doesn't split a stop" {
  still = List.filled(30, 0.0)
  path = path_at_speeds(still + List.filled(4, 2.0) + List.filled(4, -2.0) + still)
  expect path.all(point => point.is_stationary)
}

test "a short ride between two stops keeps them apart" {
  still = List.filled(30, 0.0)
  expect stop_count(path_at_speeds(still + List.filled(6, 5.0) + still)) == 2
}

test "neither a walk nor a U-turn is a stop" {
  expect stop_count(path_at_speeds(List.filled(120, 1.3))) == 0
  expect stop_count(path_at_speeds(List.filled(20, 5.0) + List.filled(20, -5.0))) == 0
}

test "a crawl through a jam still gets somewhere" {
  path = path_at_speeds(List.filled(600, 0.5))
  for second, point in path {
    expect point.position.east.is_near(0.5 * F64(second + 1), 16.0)
  }
}

// Says whether three smoothed readings are one stop. The middle one has the given offset and speed.
fn is_one_stop(duration_ms: Time, accuracy: F64, offset: F64, speed: F64) -> Bool {
  fixes = [0, 1000, duration_ms].map(time => Fix { time, position: zero, accuracy })
  still = Motion { position: zero, velocity: zero }
  middle = Motion {
    position: Vector { ..zero, east: offset },
    velocity: Vector { ..zero, east: speed },
  }

  freeze(fixes, [still, middle, still], 30_000).all(point => point.is_stationary)
}

test is_one_stop {
  4000, 5.0, 0.0, 0.0  => true
  3999, 5.0, 0.0, 0.0  => false
  4000, 5.0, 0.0, 3.0  => true
  4000, 5.0, 0.0, 3.1  => false
  4000, 5.0, 15.0, 0.0 => true
  4000, 5.0, 15.1, 0.0 => false
  4000, 1.0, 10.0, 0.0 => true
  4000, 1.0, 10.1, 0.0 => false
}
