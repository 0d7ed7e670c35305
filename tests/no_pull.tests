// A rejected reading has no pull, and that includes which of the others are kept.

import random
import /track/fix { Vector }
import /track/odometer { Distance }
import ./helpers { Recording, measure }
import ./rides { Phone, city_ride }

test "a wild position isn't let back in by being repeated for minutes" {
  var log = Recording {}
  for i in 0..10 {
    log.add(i * 5000, Vector { east: 25.0 * F64(i), north: 0.0 }, 5.0)
  }

  for i in 10..70 { log.add(i * 5000, Vector { east: 250.0, north: 200.0 }, 5.0) }
  report = measure(edit log, [0, 345_000])
  expect report.labels[..10].all(label => label is :moving) and report.labels[10] is :wild
  expect report.labels[11..].all(label => label is :stuck)
  expect report.total == Distance { measured_m: 225, unobserved_m: 0, unobserved_ms: 300_000 }
  expect log.north.all(north => north == 0.0)
}

test "deleting the wild positions from a log with repeats changes nothing" {
  var rng = random.new(each(0..20))
  ride = city_ride(edit rng, blocks: 20)
  phone = Phone { interval_ms: each(2000, 5000), repeats: true, jump_chance: 0.01 }
  original = phone.record(ride, edit rng)
  boundaries = [0, ride.duration_ms() / 2, ride.duration_ms()]
  var whole = copy original
  report = measure(edit whole, boundaries)

  var wild = Set<u64>()
  for i, label in report.labels {
    if label is :wild { wild.add(original.east[i].bits()) }
  }

  expect wild.size > 0
  var cleaned = original.only(i => not wild.has(original.east[i].bits()))
  expect measure(edit cleaned, boundaries).legs == report.legs
  expect cleaned == whole.only(i => not wild.has(original.east[i].bits()))
}
