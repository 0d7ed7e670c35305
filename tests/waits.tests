// A long wait in one place adds nothing, even where the signal is poor.

import math { tau }
import random { Rng }
import /track/fix { Vector, is_kept }
import ./helpers { Recording, each_second, measure, nothing, toward }
import ./rides { Phone, standing_still }

fn under_a_roof(second: Int, east: F64) -> (F64, F64, F64) {
  (east + 21.0 * (F64(second) / 7.0).sin(), 21.0 * (F64(second) / 11.0).cos(), 30.0)
}

test "half an hour under a roof adds nothing" {
  var log = each_second(1800, second => under_a_roof(second, east: 0.0))
  report = measure(edit log, [0, 1_800_000])
  expect report.total == nothing
  expect report.labels.all(label => label is :stationary)
}

test "the way to and from a wait under a roof still counts" {
  var log = each_second(1400, second => match second {
    0..=100 => (10.0 * F64(second), 0.0, 5.0)
    101..=1299 => under_a_roof(second, east: 1000.0)
    else => (1000.0 + 10.0 * F64(second - 1300), 0.0, 5.0)
  })

  report = measure(edit log, [0, 160_000, 1_240_000, 1_400_000])
  expect report.legs[1] == nothing
  expect 1900 <= report.total.measured_m <= 2100 and report.total.unobserved_m == 0
}

test "an errand of 200 m and back between two waits is measured" {
  var log = each_second(680, second => (5.0 * F64(max(0, 40 - (second - 340).abs())), 0.0, 30.0))
  expect 340 <= measure(edit log, [0, 680_000]).total.measured_m <= 420
}

test "pushing the motorcycle with a poor signal is measured" {
  var log = each_second(600, second => (1.3 * F64(second), 0.0, 30.0))
  expect 740 <= measure(edit log, [0, 600_000]).total.measured_m <= 800
}

test "half an hour of random drift adds nothing, at any accuracy" {
  accuracy = each(3.0, 6.0, 15.0, 30.0, 45.0, 50.0)
  var rng = random.new(each(0..20))
  phone = Phone { true_accuracy: accuracy, reported_accuracy: accuracy }
  var log = phone.record(standing_still(seconds: 1800), edit rng)
  expect measure(edit log, [0, 1_800_000]).total == nothing
}

type Wander = circling | scattered | lurching | flickering
type Accuracy = Int where 1 <= it <= 50
type Period = Int where 2 <= it <= 200
type WaitSeconds = Int where 180 <= it <= 900

// With a poor signal, a slower way can be a wait itself, and take a part of the one beside it.
type Speed = Int where 3 <= it <= 15

table Interval | seconds: Int {
  dense        | 1
  thin         | 4
  sparse       | 15
}

data Visit {
  wander: Wander,
  accuracy: Accuracy,
  period: Period,
  seconds: WaitSeconds,
  interval: Interval,
  // These are for the way there and the way on.
  speed: Speed,
  way_accuracy: Accuracy,
  seed: u8,
}

// Returns a reading's error, which is never more than its accuracy, and then that accuracy.
fn Visit.error_at(self, second: Int, edit rng: Rng) -> (Vector, F64) {
  radius = F64(@accuracy)
  spell = second / @period
  anywhere = toward(tau * rng.float()).times(rng.float().sqrt())
  to_one_side = toward(2.4 * F64(spell)).times(0.9).plus(anywhere.times(0.1))
  match @wander {
    :circling => (toward(tau * F64(second) / (F64(@period) + 0.1)).times(radius), radius)
    :scattered => (anywhere.times(radius), radius)
    :lurching => (to_one_side.times(radius), radius)
    :flickering if spell % 3 == 2 => (anywhere.times(radius / 8.0), radius / 8.0)
    :flickering => (to_one_side.times(radius), radius)
  }
}

fn expect_one_stop(visit: Visit) {
  var rng = random.new(visit.seed), log = Recording {}
  step = visit.interval.seconds
  arrival = (1000 / visit.speed).round_up(step)
  departure = arrival + visit.seconds.round_up(step)
  (way_in, way_out) = (toward(tau * rng.float()), toward(tau * rng.float()))
  for second in 0..=departure + arrival by step {
    (position, accuracy) = if second < arrival {
      (way_in.times(F64(visit.speed * (arrival - second))), F64(visit.way_accuracy))
    } else if second > departure {
      (way_out.times(F64(visit.speed * (second - departure))), F64(visit.way_accuracy))
    } else {
      visit.error_at(second, edit rng)
    }

    log.add(second * 1000, position, accuracy)
  }

  report = measure(edit log, log.times)
  kept = List
    .filled_by((departure - arrival) / step + 1, i => arrival / step + i)
    .filter(i => is_kept(report.labels[i]))
  expect kept.all(i => report.labels[i] is :stationary)
  expect report.legs[kept[0]..kept[kept.size - 1]].all(leg => leg == nothing)

  // The stop may be twice the accuracy from the place, since the ends of the ways pull on it too.
  for way in [report.legs[..kept[0]], report.legs[kept[0]..]] {
    expect (way.sum(leg => leg.measured_m) - visit.speed * arrival).abs() <= 2 * visit.accuracy + 10
  }
}

test "three minutes or more within the accuracy of one place are one stop" (visit: Visit) {
  expect_one_stop(visit)
}

test "a wait stays whole beside good readings, and up to a sudden start" {
  visit = Visit {
    wander: :flickering,
    accuracy: 4,
    period: 185,
    seconds: 180,
    interval: :thin,
    speed: 15,
    way_accuracy: 1,
    seed: 1,
  }

  expect_one_stop(visit)
  expect_one_stop(Visit { ..visit, accuracy: 27, period: 189, seconds: 649, speed: 10, seed: 53 })
  expect_one_stop(Visit {
    ..visit,
    accuracy: 30,
    period: 133,
    interval: :sparse,
    speed: 3,
    seed: 0,
  })
}

test "two waits that are near each other are parted on the way between them" {
  apart = each(80, 100, 130)
  var log =
    each_second(1500, second => under_a_roof(second, F64((2 * (second - 900)).clamp(0, apart))))
  report = measure(edit log, [0, 900_000, 970_000, 1_500_000])
  expect report.legs[0] == nothing and report.legs[2] == nothing
  expect report.legs[1].measured_m >= apart - 30
}

test "a short stop on the way to a long wait is still found" {
  var log = each_second(600, second => match second {
    0..=99 => (10.0 * F64(second.clamp(0, 30) + (second - 60).clamp(0, 40)), 0.0, 5.0)
    else => under_a_roof(second, east: 700.0)
  })

  expect measure(edit log, [35_000, 55_000]).total == nothing
}

test "a long gap with its ends near each other is unobserved, and isn't taken for a wait" {
  (apart, wait) = (each(80, 120, 170), each(0, 300))
  whole = each_second(wait + 400, second => {
    east = 10 * min(second, 100)
      + if second >= wait + 300 { apart + 10 * (second - wait - 300) } else { 0 }
    (F64(east), 0.0, 30.0)
  })

  var log = whole.only(second => not wait + 100 < second < wait + 300)
  total = measure(edit log, [0, (wait + 400) * 1000]).total
  expect (total.unobserved_m - apart).abs() <= 5 and (total.measured_m - 2000).abs() <= 5
}

test "a wait adds nothing though its signal comes and goes" {
  var rng = random.new(each(0..20))
  phone = Phone { true_accuracy: 45.0, reported_accuracy: 45.0 }
  (heard, period) = each((1, 60), (20, 120), (100, 600))
  var log =
    phone.record(standing_still(seconds: 1800), edit rng).only(second => second % period < heard)
  total = measure(edit log, [0, 1_800_000]).total
  expect total.measured_m == 0 and total.unobserved_m == 0
}

test "a gap on the way to or from a wait is unobserved, though the log begins or ends in the wait" {
  is_arriving = each(false, true)
  whole = each_second(600, second => {
    since = if is_arriving { 600 - second } else { second }
    (if since <= 400 { F64(since % 2) } else { F64(80 + 10 * (since - 500)) }, 0.0, 30.0)
  })

  var log = whole.only(second => not 400 < (if is_arriving { 600 - second } else { second }) < 500)
  total = measure(edit log, [0, 600_000]).total
  expect (total.unobserved_m - 80).abs() <= 5 and (total.measured_m - 1000).abs() <= 5
}
