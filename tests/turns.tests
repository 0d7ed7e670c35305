// Ordinary bends and corners cost no readings.

import math { pi }
import random
import /track/fix { is_kept }
import ./helpers { check_pay, each_second, measure }
import ./rides { Phone, Ride, Turn, turning_ride }

test "a winding ride with a reading each 5 seconds is kept whole" {
  log = each_second(600, second => {
    angle = F64(second) / 5.0
    bends = (angle / pi).floor()
    (60.0 * (2.0 * bends + 1.0 - (pi * bends).cos() * angle.cos()), 60.0 * angle.sin(), 5.0)
  }).only(second => second % 5 == 0)

  checked = check_pay(log, [0, 600_000], [5400])
  total = checked.report.total
  expect checked.report.labels.all(label => is_kept(label))
  expect 6400 <= total.measured_m <= 7200 and total.unobserved_ms == 0
  expect checked.check.legs[0].verdict is :underpaid
}

test "so are city blocks with a reading each 10 seconds" {
  var log = each_second(600, second => {
    (done, into) = (second / 40 * 20, second % 40)
    (14.0 * F64(done + min(into, 20)), 14.0 * F64(done + max(into - 20, 0)), 5.0)
  }).only(second => second % 10 == 0)

  report = measure(edit log, [0, 600_000])
  expect report.labels.all(label => is_kept(label))
  expect 8000 <= report.total.measured_m <= 8500 and report.total.unobserved_ms == 0
}

type Turns = List<Turn> where 1 <= it.size <= 4
type Interval = Int where 1 <= it <= 15
type Slower = Int where 0 <= it <= 20
type Accuracy = Int where 2 <= it <= 10

// These are README.md's limits.
table top_kmh(interval: Interval) -> Int {
  1..=5  => 60
  6..=10 => 50
  else   => 25
}

// Says whether any step between readings turns by over 135° from the one before, which is beyond
// those limits too. A corner that leads straight into a tight bend can do that.
fn doubles_back(ride: Ride, interval: Interval) -> Bool {
  ticks = 10 * interval
  for at in 2 * ticks..ride.positions.size by ticks {
    middle = ride.positions[at - ticks]
    (a, b) = (middle.minus(ride.positions[at - 2 * ticks]), ride.positions[at].minus(middle))
    if a.east * b.east + a.north * b.north < -0.707 * a.length() * b.length() { return true }
  }

  false
}

test "turning costs no readings, at any speed up to the limit" (
  kinds: Turns,
  interval: Interval,
  slower: Slower,
  accuracy: Accuracy,
  seed: u16,
) {
  var rng = random.new(seed)
  ride = turning_ride(edit rng, F64(top_kmh(interval) - slower) / 3.6, kinds)
  if doubles_back(ride, interval) { return }

  phone = Phone {
    interval_ms: interval * 1000,
    true_accuracy: F64(accuracy),
    reported_accuracy: F64(accuracy),
  }

  var log = phone.record(ride, edit rng)
  expect measure(edit log, [0, 0]).labels.count(label => not is_kept(label)) == 0
}
