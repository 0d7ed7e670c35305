// An app that repeats a position until the next one comes doesn't turn a ride into lost signal.

import random
import /track/fix { Vector }
import /track/odometer { Distance }
import ./helpers { Recording, each_second, measure, nothing }
import ./rides { Phone, city_ride, standing_still }

test "a steady ride is measured, though each position is repeated until the next" {
  (speed, interval) = each((10, 5), (15, 3))
  var log = each_second(600, second => (F64(speed * (second - second % interval)), 0.0, 5.0))
  report = measure(edit log, [0, 600_000])
  expect (report.total.measured_m - 600 * speed).abs() <= 6 * speed
  expect report.total.unobserved_m == 0 and report.total.unobserved_ms == 0
  expect not report.labels.any(label => label is :wild | :stationary)
}

test "a phone that sticks for longer than the limit and then catches up is a gap" {
  var log = each_second(
    300,
    second => (if 120 <= second <= 219 { 1190.0 } else { 10.0 * F64(second) }, 0.0, 5.0),
  )
  expect measure(edit log, [0, 300_000]).total
    == Distance { measured_m: 1990, unobserved_m: 1010, unobserved_ms: 101_000 }
}

test "a phone that sticks, and then falls silent before it catches up, is a gap" {
  // The rider takes two minutes over 480 m, and the log has no lines for the last 20 seconds.
  whole = each_second(320, second => {
    (F64(if second < 220 { 10 * min(second, 100) } else { 1480 + 10 * (second - 220) }), 0.0, 5.0)
  })

  var log = whole.only(second => not 200 < second < 220)
  expect measure(edit log, [0, 320_000]).total
    == Distance { measured_m: 2000, unobserved_m: 480, unobserved_ms: 120_000 }
}

// Expects a log to come out much the same when each of its positions is repeated until the next.
fn expect_repeats_are_harmless(original: Recording, end_ms: Int, percent: Int) {
  // A first position that's held for over twice the next interval is taken for a stale one.
  lost = if original.times[1] > 2 * (original.times[2] - original.times[1]) { 1 } else { 0 }
  var plain = original.only(i => i >= lost), repeating = original.with_repeats(end_ms)
  trip = [0, repeating.end_ms()]
  (without, report) = (measure(edit plain, trip), measure(edit repeating, trip))
  difference = report.total.measured_m - without.total.measured_m
  expect difference.abs() * 100 <= without.total.measured_m * percent
  expect report.total.unobserved_m == 0 and report.total.unobserved_ms == original.times[lost]
  expect report.labels.count(label => label is :wild)
    == without.labels.count(label => label is :wild) + lost
}

// With a poor signal, anything slower can stay within the reach of a long wait.
type Speed = Int where 3 <= it <= 40
type Accuracy = Int where 1 <= it <= 50
type Seconds = Int where 1 <= it <= 30

// New positions come after each of the intervals in turn, so they needn't be regular.
test "a steady ride measures the same with repeats" (
  speed: Speed,
  accuracy: Accuracy,
  intervals: [Seconds; 4],
) {
  var log = Recording {}, second = 0
  while second < 900 {
    log.add(second * 1000, Vector { east: F64(speed * second), north: 0.0 }, F64(accuracy))
    second += intervals[log.times.size % 4]
  }

  expect_repeats_are_harmless(log, end_ms: (second - 1) * 1000, percent: 1)
}

test "a city ride measures about the same with repeats" {
  var rng = random.new(each(0..40))
  ride = city_ride(edit rng, blocks: 20)
  phone = Phone {
    interval_ms: each(2000, 5000, 15_000),
    true_accuracy: 4.0,
    reported_accuracy: 4.0,
  }

  expect_repeats_are_harmless(phone.record(ride, edit rng), ride.duration_ms(), percent: 2)
}

type RidingSpeed = Int where 3 <= it <= 15
type Interval = Int where 1 <= it <= 5
type Delay = Int where 35 <= it <= 400

test "among repeats, a long hold is a gap if the rider went on, and a stop if not" (
  speed: RidingSpeed,
  interval: Interval,
  delay: Delay,
) {
  (start, end) = (120, 120 + delay.round_up(interval))
  updated_at = each_second(end + 120, second => (F64(second - second % interval), 0.0, 5.0))
  hold = [start * 1000, end * 1000]

  var stuck = copy updated_at, parked = copy updated_at
  for second, time in updated_at.east {
    stuck.east[second] = F64(speed) * if start <= second < end { F64(start) } else { time }
    parked.east[second] = F64(speed) * (time - (time - F64(start)).clamp(0.0, F64(end - start)))
  }

  gap = measure(edit stuck, hold).total
  expect gap.measured_m == 0 and gap.unobserved_ms == (end - start) * 1000
  expect (gap.unobserved_m - speed * (end - start)).abs() <= 1

  report = measure(edit parked, [0, (start + 10) * 1000, (end - 10) * 1000, (end + 120) * 1000])
  expect report.labels[start + 10..end - 10].all(label => label is :stationary)
  expect report.legs[1].measured_m == 0 and report.total.unobserved_ms == 0
  expect (report.total.measured_m - 240 * speed).abs() <= 10
}

// What a phone does with the last position that it had, while it has no signal.
type Silence = writes_nothing | turns_vague | grows_doubtful
type Percent = Int where 0 <= it <= 100

// Under 120 m, a parked rider could have covered it since the line before.
type Way = Int where 120 <= it <= 1000

data Outage { seconds: Delay, meters: Way, repeated_for: Percent, then: Silence }

test "the way through a long loss of signal is unobserved, however much of it has repeats" (
  speed: RidingSpeed,
  interval: Interval,
  outage: Outage,
) {
  (start, end) = (120, 120 + outage.seconds.round_up(interval))
  last_repeat = start + (end - 1 - start) * outage.repeated_for / 100
  whole = each_second(end + 120, second => {
    time = second - second % interval
    if second <= start {
      (F64(speed * time), 0.0, 5.0)
    } else if second >= end {
      (F64(speed * (start + time - end) + outage.meters), 0.0, 5.0)
    } else if outage.then is :grows_doubtful {
      (F64(speed * start), 0.0, 5.0 + 45.0 * F64(second - start) / F64(last_repeat + 1 - start))
    } else {
      (F64(speed * start), 0.0, if second <= last_repeat { 5.0 } else { 600.0 })
    }
  })

  var log =
    whole.only(second => not (outage.then is :writes_nothing and last_repeat < second < end))
  total = measure(edit log, [0, (end + 120) * 1000]).total

  // Repeats that end in a gap may be kept as a stop. The smoother then overshoots that sudden halt,
  // by as much as their accuracy allows.
  overshoot = if outage.then is :grows_doubtful { 50 } else { 20 }
  expect (total.measured_m - 240 * speed).abs() <= overshoot
  expect (total.unobserved_m - outage.meters).abs() <= overshoot
}

test "a phone that holds its position at a red light is at a stop, even at the end of the log" {
  interval = each(1, 5)
  var log = each_second(each(120, 200), second => {
    time = second - second % interval
    (10.0 * F64(time - (time - 100).clamp(0, 20)), 0.0, 5.0)
  })

  report = measure(edit log, [105_000, 115_000])
  expect report.labels[105..=115].all(label => label is :stationary)
  expect report.total == nothing
}

test "an app that writes less often while it's parked still shows the stop" {
  whole = each_second(500, second => (10.0 * F64(second - (second - 100).clamp(0, 305)), 0.0, 5.0))
  var log = whole.only(second => not 100 < second < 420 or second % 20 == 0)
  report = measure(edit log, [120_000, 380_000])
  expect report.total == nothing
}

test "a long wait with a poor signal adds nothing, however seldom new positions come" {
  var rng = random.new(each(0..10))
  phone = Phone {
    interval_ms: each(5000, 20_000, 60_000),
    true_accuracy: 30.0,
    reported_accuracy: 30.0,
  }

  var log = phone.record(standing_still(seconds: 1800), edit rng).with_repeats(1_800_000)
  total = measure(edit log, [0, 1_800_000]).total
  expect total.measured_m == 0 and total.unobserved_m == 0
}

test "a phone that sticks, twitches and then catches up adds no distance" {
  var log = each_second(200, second => match second {
    100..=119 => (1000.0, 0.0, 5.0)
    120 => (1002.0, 0.0, 5.0)
    else => (10.0 * F64(second), 0.0, 5.0)
  })

  total = measure(edit log, [0, 200_000]).total
  expect (total.measured_m - 2000).abs() <= 20 and total.unobserved_ms == 0
}

test "a stuck phone isn't taken for a parked one when it flashes back to its old position" {
  flash = each(221, 222, 225)
  var log = each_second(300, second => {
    (if 120 <= second <= 219 or second == flash { 1190.0 } else { 10.0 * F64(second) }, 0.0, 5.0)
  })

  expect measure(edit log, [0, 300_000]).total
    == Distance { measured_m: 1990, unobserved_m: 1010, unobserved_ms: 101_000 }
}

test "a long hold is a stop, however sudden the halt, and however little was seen before it" {
  (speed, interval) = (each(10, 15, 22, 35), each(1, 2, 5))
  (approach, follows_gap) = (each(1, 5, 17, 50, 100), each(false, true))
  whole = each_second(700, second => {
    is_crawling = follows_gap and second < 40 and approach < 60
    (F64(if is_crawling { speed * 40 + second } else { speed * min(second, 100) }), 0.0, 2.0)
  })

  var log = whole.only(second => {
    second % interval == 0 and (second >= 100 - approach or (follows_gap and second < 40))
  })

  report = measure(edit log, [120_000, 700_000])
  expect report.total == nothing
}

// Counts the stuck readings of a log that has a line each second, and holds each position in turn.
// A hold is its first second, its last, and its position.
fn stuck_count(accuracy: F64, holds: [(Int, Int, F64)]) -> Int {
  var log = Recording {}
  for (first, last, east) in holds {
    for second in first..=last {
      log.add(second * 1000, Vector { east, north: 0.0 }, accuracy)
    }
  }

  measure(edit log, [0, 0]).labels.count(label => label is :stuck)
}

test "the last repeats are a stop if they outlast twice the interval, or came by drift" {
  expect stuck_count(5.0, [(0, 0, 0.0), (5, 15, 50.0)]) == 9  // The last line is always kept.
  expect stuck_count(5.0, [(0, 0, 0.0), (5, 16, 50.0)]) == 0
  expect stuck_count(5.0, [(0, 0, 0.0), (5, 15, 4.0)]) == 0
}

test "repeats before a gap are judged as the log's last ones are" {
  expect stuck_count(5.0, [(0, 0, 0.0), (5, 15, 50.0), (60, 60, 600.0)]) == 10
  expect stuck_count(5.0, [(0, 0, 0.0), (5, 16, 50.0), (60, 60, 600.0)]) == 0
}

test "a hold that outlasts the gap limit is a stop if the next position is within drift of it" {
  expect stuck_count(30.0, [(0, 39, 0.0), (40, 40, 90.0)]) == 0
  expect stuck_count(30.0, [(0, 39, 0.0), (40, 40, 91.0)]) == 39
}
