// A stale position that an app repeats at the start of its log adds nothing.

import /track/fix { Label }
import /track/odometer { Distance }
import ./rides { Recording, each_second, measure }

// Five minutes at 10 m/s due east, of which the first seconds are at a position to the north.
fn ride_after(held: Int, north: F64) -> Recording {
  each_second(300, second => {
    if second < held { (0.0, north, 5.0) } else { (10.0 * F64(second), 0.0, 5.0) }
  })
}

fn total_of(take log: Recording) -> Distance { measure(edit log, [0, 300_000]).total }

fn after_unobserved(seconds: Int, measured_m: Int) -> Distance {
  Distance { measured_m, unobserved_m: 0, unobserved_ms: seconds * 1000 }
}

test "a stale first position is wild, and the ride is measured from the next" {
  var log = ride_after(20, 500.0)
  report = measure(edit log, [0, 300_000])
  expect report.total == after_unobserved(20, 2800)
  expect report.labels
    == [Label.wild] + List.filled(19, Label.stuck) + List.filled(281, Label.moving)
}

test "a stale first position adds nothing for a courier who never moved" {
  log = each_second(300, second => {
    if second < 20 { (0.0, 300.0, 5.0) } else { (F64(second).sin(), F64(second).cos(), 5.0) }
  })

  expect total_of(log) == after_unobserved(20, 0)
}

test "a stale first position adds no unobserved distance either, if it outlasts the gap limit" {
  expect total_of(ride_after(45, 500.0)) == after_unobserved(45, 2550)
}

test "a first position is trusted for up to twice the interval that follows" {
  expect total_of(ride_after(2, 0.0)) == after_unobserved(0, 3000)
  expect total_of(ride_after(3, 0.0)) == after_unobserved(3, 2970)
}
