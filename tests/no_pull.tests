// A rejected reading has no pull, and that includes which of the others are kept.

import random
import /track/fix { Vector }
import /track/odometer { Distance }
import ./helpers { Recording, each_second, measure, nothing }
import ./rides { Phone, city_ride }

test "one jump from a held position doesn't turn the wait before it into lost signal" {
  (at, east) = (each(2, 20, 300, 580, 598), each(100.0, 200.0, 5000.0))
  var log = each_second(599, second => (if second == at { east } else { 0.0 }, 0.0, 5.0))
  report = measure(edit log, [0, 599_000])
  for i, label in report.labels {
    expect label == if i == at { :wild } else { :stationary }
  }

  expect report.total == nothing
}

test "a wild position isn't let back in by being repeated for minutes" {
  var log = Recording {}
  for i in 0..10 {
    log.add(i * 5000, Vector { east: 25.0 * F64(i), north: 0.0 }, 5.0)
  }

  for i in 10..70 { log.add(i * 5000, Vector { east: 250.0, north: 200.0 }, 5.0) }
  report = measure(edit log, [0, 345_000])
  expect report.labels[..10].all(label => label is :moving) and report.labels[10] is :wild
  expect report.labels[11..].all(label => label is :stuck)
  expect report.total == Distance { measured_m: 225, unobserved_m: 0, unobserved_ms: 300_000 }
  expect log.north.all(north => north == 0.0)
}

test "deleting the wild positions from a log with repeats changes nothing" {
  var rng = random.new(each(0..20))
  ride = city_ride(edit rng, blocks: 20)
  phone = Phone { interval_ms: each(2000, 5000), repeats: true, jump_chance: 0.01 }
  original = phone.record(ride, edit rng)
  boundaries = [0, ride.duration_ms() / 2, ride.duration_ms()]
  var whole = copy original
  report = measure(edit whole, boundaries)

  var wild = Set<u64>()
  for i, label in report.labels {
    if label is :wild { wild.add(original.east[i].bits()) }
  }

  expect wild.size > 0
  var cleaned = original.only(i => not wild.has(original.east[i].bits()))
  expect measure(edit cleaned, boundaries).legs == report.legs
  expect cleaned == whole.only(i => not wild.has(original.east[i].bits()))
}

type JumpSeconds = Int where 1 <= it <= 15
type JumpMeters = Int where 60 <= it <= 5000
type HoldSeconds = Int where 16 <= it <= 200
data Jump { seconds: JumpSeconds, meters: JumpMeters, wanders: Bool, then_held: HoldSeconds }
type Jumps = List<Jump> where it.size <= 8

fn expect_one_stop(first_held: HoldSeconds, jumps: [Jump]) {
  var east = List.filled(first_held, 0.0)
  for jump in jumps {
    for second in 0..jump.seconds {
      east.push(F64(jump.meters + if jump.wanders { second } else { 0 }))
    }

    east.grow_by(jump.then_held, 0.0)
  }

  var log = each_second(east.size - 1, second => (east[second], 0.0, 5.0))
  report = measure(edit log, [0, (east.size - 1) * 1000])
  for i, label in report.labels { expect (label is :stationary) == (east[i] == 0.0) }
  expect report.total == nothing
}

test "a parked phone that jumps away and back, again and again, is at one stop" (
  first_held: HoldSeconds,
  jumps: Jumps,
) {
  expect_one_stop(first_held, jumps)
}

test "a jump that's nearly as long as the holds on each side of it doesn't outvote them" {
  expect_one_stop(16, [Jump { seconds: 15, meters: 60, wanders: true, then_held: 16 }])
}

test "jumps that are most of three minutes don't make a wait inside the real one" {
  jump = Jump { seconds: 15, meters: 60, wanders: false, then_held: 16 }
  expect_one_stop(16, [
    Jump { ..jump, seconds: 7 },
    jump,
    jump,
    jump,
    jump,
    Jump { ..jump, wanders: true },
    jump,
  ])
}
