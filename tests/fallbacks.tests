// A phone that keeps falling back on an old position doesn't turn a ride into a stop.

import random
import /track/fix { Label, Vector, is_kept, zero }
import ./helpers { Recording, check_pay, distance, each_second, measure }

fn expect_6_km_to_count(log: Recording) {
  checked = check_pay(log, [0, 600_000], [0])
  expect 5700 <= checked.report.total.measured_m <= 6100
  expect checked.check.legs[0].supported_m <= 6100 and checked.check.legs[0].verdict is :underpaid
}

test "a ride is measured, though the phone is back at its start for six seconds in ten" {
  expect_6_km_to_count(
    each_second(600, s => (if s % 10 < 4 { F64(10 * s) } else { 0.0 }, 0.0, 5.0))
  )
}

test "so is a ride out and back" {
  expect_6_km_to_count(each_second(600, s => {
    (if s % 6 < 3 { F64(10 * min(s, 600 - s)) } else { 0.0 }, 0.0, 5.0)
  }))
}

test "minus zero is the same position as zero" {
  var log = each_second(600, s => {
    origin = if s % 20 < 10 { -0.0 } else { 0.0 }
    if s % 10 < 4 { (F64(10 * s), 0.0, 5.0) } else { (origin, origin, 5.0) }
  })

  expect log.east[4].bits() != log.east[14].bits()
  report = measure(edit log, [0, 600_000])
  for s, label in report.labels {
    expect if s % 10 < 4 {
      is_kept(label)
    } else {
      label == if s % 10 == 4 { :wild } else { :stuck }
    }
  }

  expect report.total == distance(6000, 0, 0)
}

type Route = straight | out_and_back | circle

// Where a route is after some of its meters.
fn Route.at(self, meters: F64, length: F64) -> Vector {
  match self {
    :straight => Vector { east: meters, north: 0.0 }
    :out_and_back => Vector { east: min(meters, length - meters), north: 0.0 }
    :circle =>
      Vector { east: (meters / 1000.0).sin(), north: 1.0 - (meters / 1000.0).cos() }.times(1000.0)
  }
}

type Speed = Int where 4 <= it <= 20
type Interval = Int where 1 <= it <= 5
type Seconds = Int where 1 <= it <= 15
type Wait = Int where 0 <= it <= 300

// The phone gives real positions for some seconds, and then the old one for some more. That's where
// the ride began, or else somewhere off its route.
data Flicker { real: Seconds, fallen: Seconds, is_at_start: Bool }

fn expect_ride_to_count(
  route: Route,
  speed: Speed,
  interval: Interval,
  flicker: Flicker,
  waits: (Wait, Wait),
  seed: u8,
) {
  var rng = random.new(seed), log = Recording {}
  (start, end, length) = (waits.0, waits.0 + 600, F64(600 * speed))
  old_position = if flicker.is_at_start { zero } else { Vector { east: -300.0, north: -400.0 } }
  (real, fallen) = (flicker.real.round_up(interval), flicker.fallen.round_up(interval))
  for second in 0..=end + waits.1 by interval {
    error = Vector { east: rng.float(), north: rng.float() }
    position = if second <= start {
      zero
    } else if second % (real + fallen) < real {
      route.at(F64(speed * (min(second, end) - start)), length).plus(error)
    } else {
      old_position
    }

    log.add(second * 1000, position, 5.0)
  }

  // The way can be lost for as long as the old position is given, at each end and at a U-turn.
  checked = check_pay(log, [0, (end + waits.1) * 1000], [0])
  (total, leg) = (checked.report.total, checked.check.legs[0])
  expect total.measured_m + total.unobserved_m >= 600 * speed - 4 * (real + fallen) * speed - 100
  expect leg.supported_m <= 600 * speed + 50 and leg.verdict is not :fair
}

test "a steady ride counts, however the phone flickers between it and an old position" (
  route: Route,
  speed: Speed,
  interval: Interval,
  flicker: Flicker,
  waits: (Wait, Wait),
  seed: u8,
) {
  expect_ride_to_count(route, speed, interval, flicker, waits, seed)
}

// A courier waits for five minutes at the start, and then rides at 10 m/s for some seconds and
// waits there. From then on, the phone is back at the start for three seconds in five.
fn labels_after_riding(seconds: Int) -> List<Label> {
  var log = each_second(599, s => {
    is_real = s >= 300 and s % 5 < 2
    (if is_real { F64(100 + 10 * min(s - 300, seconds)) + F64(s).sin() } else { 0.0 }, 0.0, 5.0)
  })

  measure(edit log, [0, 0]).labels
}

test "five strides of five seconds are a steady ride, and its stops count as part of it" {
  for s, label in labels_after_riding(25) {
    if s >= 300 { expect is_kept(label) == (s % 5 < 2) }
  }

  expect labels_after_riding(20)[300..].count(label => is_kept(label)) == 180
}

test "a phone that falls back at every other reading keeps its ride" {
  expect_6_km_to_count(each_second(600, s => {
    if s % 2 == 0 { (F64(10 * s), 0.0, 5.0) } else { (0.0, 5000.0, 5.0) }
  }))
}

test "laps that really come back to the very same positions lose no readings" {
  var log = each_second(600, s => {
    angle = F64(s % 60 * 6).to_radians()
    (100.0 * angle.sin(), 100.0 * angle.cos(), 5.0)
  }).only(s => s % 5 == 0)

  expect measure(edit log, [0, 0]).labels.all(label => label is :moving)
}

test "a ride that passes the old position and then stops is still a ride" {
  expect_ride_to_count(
    :circle,
    11,
    4,
    Flicker { real: 5, fallen: 1, is_at_start: true },
    (86, 86),
    0,
  )
}
