// Jumps add nothing to a wait whose phone holds its position, however close together they are.

import math { tau }
import random
import /track/fix { is_kept, zero }
import ./helpers { Recording, check_pay, each_second, measure, nothing, toward }
import ./rides { wait_among_jumps }

test "one jump from a held position doesn't turn the wait before it into lost signal" {
  (at, east) = (each(2, 20, 300, 580, 598), each(100.0, 200.0, 5000.0))
  var log = each_second(599, second => (if second == at { east } else { 0.0 }, 0.0, 5.0))
  report = measure(edit log, [0, 599_000])
  for i, label in report.labels {
    expect label == if i == at { :wild } else { :stationary }
  }

  expect report.total == nothing
}

test "two jumps close together don't end a stop" {
  log = each_second(600, s => match s {
    300..=304 => (150.0 + F64(s).sin(), F64(s).cos(), 5.0)
    308..=317 => (F64(s).sin(), 300.0 + F64(s).cos(), 5.0)
    else => (0.0, 0.0, 5.0)
  })

  checked = check_pay(log, [0, 600_000], [0])
  for s, label in checked.report.labels {
    expect label == if s is 300..=304 | 308..=317 { :wild } else { :stationary }
  }

  expect checked.report.total == nothing and checked.check.legs[0].verdict is :fair
}

type Interval = Int where 1 <= it <= 5
type Accuracy = Int where 2 <= it <= 20
type Readings = Int where 0 <= it <= 6
type Seconds = Int where 1 <= it <= 10
type Meters = Int where 1 <= it <= 1000
type Speed = Int where 3 <= it <= 15

// It follows some readings at the held position, and goes some meters farther than it has to.
data Jump { after: Readings, seconds: Seconds, farther: Meters, wobbles: Bool }
type Jumps = List<Jump> where 1 <= it.size <= 8

// The speed is that of the way there and the way on, if the log has them.
data Wait { interval: Interval, accuracy: Accuracy, repeats: Bool, jumps: Jumps, speed: Speed? }

fn Wait.record(self, edit rng: random.Rng) -> Recording {
  // A jump that runs into another is only sure to be a leap if it's too far for any ride.
  run_together = @jumps.any(jump => jump.after == 0)
  position_seconds = if @jumps.all(jump => jump.wobbles) {
    @interval
  } else {
    10.round_up(@interval)
  }

  far = 2 * max(3 * @accuracy, 10) + 6 + if run_together { 40 * position_seconds } else { 0 }
  var offsets = List.filled(60 / @interval, zero)
  for jump in @jumps {
    offsets.grow_by(jump.after, zero)
    offset = toward(tau * rng.float()).times(F64(far + jump.farther))
    for _ in 0..jump.seconds by @interval {
      offsets.push(if jump.wobbles { offset.plus(toward(tau * rng.float())) } else { offset })
    }
  }

  offsets.grow_by(60 / @interval, zero)
  way = if @speed is none { 0 } else { 60 / @interval }
  log = wait_among_jumps(offsets, way, @speed else 0, @interval, @accuracy)
  if @repeats { log.with_repeats(log.end_ms()) } else { log }
}

fn expect_jumps_add_nothing(wait: Wait, seed: u8) {
  var rng = random.new(seed)
  log = wait.record(edit rng)
  calm = log.only(i => not log.is_jump[i])
  trip = [0, log.end_ms()]
  (checked, without) = (check_pay(log, trip, [0]), check_pay(calm, trip, [0]))
  for i, label in checked.report.labels {
    if log.is_jump[i] { expect not is_kept(label) }
  }

  expect checked.report.total == without.report.total and checked.check == without.check
  if wait.speed is none { expect checked.check.legs[0].supported_m == 0 }
}

test "a held wait with jumps comes out just as it does without them" (wait: Wait, seed: u8) {
  expect_jumps_add_nothing(wait, seed)
}

// A phone holds its position for 20 minutes, but is at these offsets to the east from the fifth.
fn kept_among(offsets: [F64], interval: Int) -> Int {
  var log = each_second(1200, s => {
    (if s < 300 { 0.0 } else { offsets.get((s - 300) / interval) else 0.0 }, 0.0, 5.0)
  }).only(s => s % interval == 0)

  away = log.east.map(east => east != 0.0)
  labels = measure(edit log, [0, 0]).labels
  List.filled_by(labels.size, i => away[i] and is_kept(labels[i])).count(is_so => is_so)
}

test "a real errand is kept, though it comes back to the very position that was held" {
  expect kept_among([5.0, 20.0, 45.0, 70.0, 90.0, 100.0, 90.0, 70.0, 45.0, 20.0, 5.0], 5) == 11
  expect kept_among([150.0, 300.0, 450.0, 600.0, 450.0, 300.0, 150.0], 15) == 7
}

test "a jump is away for at most two minutes" {
  expect kept_among(List.filled_by(7, i => 100.0 + F64(i)), 15) == 0
  expect kept_among(List.filled_by(8, i => 100.0 + F64(i)), 15) == 8
}

test "jumps that each stand still aren't a ride, though they make a row" {
  offsets =
    List.filled_by(80, s => if s % 8 < 5 { F64(100 + s / 8 * 60) + F64(s).sin() } else { 0.0 })
  expect kept_among(offsets, 1) == 0
}

test "the ride after a wait doesn't carry on from the wait's last jump" {
  var log = each_second(600, s => match s {
    250..=252 => (100.0 + F64(s).sin(), 0.0, 5.0)
    300..=600 => (F64(5 * (s - 300)), 0.0, 5.0)
    else => (0.0, 0.0, 5.0)
  })

  total = measure(edit log, [0, 600_000]).total
  expect (total.measured_m - 1500).abs() <= 10 and total.unobserved_ms == 0
}

test "good readings between two jumps to a tower's position aren't a jump from it" {
  var log = each_second(600, s => {
    if s is 300..=309 | 320..=329 { (900.0, 0.0, 5.0) } else { (F64(s).sin(), F64(s).cos(), 5.0) }
  })

  expect measure(edit log, [0, 0]).labels.count(label => not is_kept(label)) == 20
}

test "a wait is kept, though the chain would rather keep its jumps" {
  jump = Jump { after: 0, seconds: 9, farther: 1, wobbles: true }
  jumps: Jumps = [
    Jump { ..jump, seconds: 1, wobbles: false },
    Jump { ..jump, after: 1, seconds: 10 },
    Jump { ..jump, after: 5, wobbles: false },
    Jump { ..jump, seconds: 7 },
    jump,
    Jump { ..jump, wobbles: false },
  ]

  expect_jumps_add_nothing(
    Wait { interval: 1, accuracy: 2, repeats: false, jumps, speed: none },
    145,
  )
}

type BounceSeconds = Int where 1 <= it <= 15
type BounceMeters = Int where 60 <= it <= 5000
type HoldSeconds = Int where 16 <= it <= 200

// A jump to the east, and how long the phone then holds its position again.
data Bounce { seconds: BounceSeconds, meters: BounceMeters, wanders: Bool, then_held: HoldSeconds }
type Bounces = List<Bounce> where it.size <= 8

fn expect_one_stop(first_held: HoldSeconds, jumps: [Bounce]) {
  var east = List.filled(first_held, 0.0)
  for jump in jumps {
    for second in 0..jump.seconds {
      east.push(F64(jump.meters + if jump.wanders { second } else { 0 }))
    }

    east.grow_by(jump.then_held, 0.0)
  }

  var log = each_second(east.size - 1, second => (east[second], 0.0, 5.0))
  report = measure(edit log, [0, (east.size - 1) * 1000])
  for i, label in report.labels { expect (label is :stationary) == (east[i] == 0.0) }
  expect report.total == nothing
}

test "a parked phone that jumps away and back, again and again, is at one stop" (
  first_held: HoldSeconds,
  jumps: Bounces,
) {
  expect_one_stop(first_held, jumps)
}

test "a jump that's nearly as long as the holds on each side of it doesn't outvote them" {
  expect_one_stop(16, [Bounce { seconds: 15, meters: 60, wanders: true, then_held: 16 }])
}

test "jumps that are most of three minutes don't make a wait inside the real one" {
  jump = Bounce { seconds: 15, meters: 60, wanders: false, then_held: 16 }
  expect_one_stop(16, [
    Bounce { ..jump, seconds: 7 },
    jump,
    jump,
    jump,
    jump,
    Bounce { ..jump, wanders: true },
    jump,
  ])
}
