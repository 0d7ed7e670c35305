// Sets the library's answers beside the truth of simulated rides, which are about 6 km long.

import random
import /track/fix { is_kept }
import ./rides { Phone, Recording, Ride, city_ride, measure }

const jumpy = Phone { jump_chance: 0.01 }

fn simulate_ride(phone: Phone, seed: Int, wait_seconds: Int = 0) -> (Ride, Recording) {
  var rng = random.new(seed)
  ride = city_ride(edit rng, blocks: 20, wait_seconds: wait_seconds)
  (ride, phone.record(ride, edit rng))
}

fn percent_error(meters: Int, truth: F64) -> F64 { 100.0 * (F64(meters) / truth - 1.0) }

// Returns the lowest and the highest error of 100 rides, as percentages rounded away from the
// truth. The library's settings were chosen on other seeds than these.
fn error_range(phone: Phone, wait_seconds: Int = 0) -> (Int, Int) {
  var lowest = 0.0, highest = 0.0
  for seed in 1000..1100 {
    var (ride, log) = simulate_ride(phone, seed, wait_seconds)
    total = measure(edit log, [0, ride.duration_ms()]).total
    error = percent_error(total.measured_m + total.unobserved_m, ride.meters_by(ride.duration_ms()))
    (lowest, highest) = (min(lowest, error), max(highest, error))
  }

  (lowest.floor().to_int() else panic("NaN"), highest.ceil().to_int() else panic("NaN"))
}

// README.md quotes these figures.
test error_range {
  Phone {}                             => (-1, 2)
  jumpy                                => (-1, 2)
  Phone { ..jumpy, true_accuracy: 15.0, reported_accuracy: 15.0 } => (0, 6)
  Phone { true_accuracy: 30.0, reported_accuracy: 30.0 } => (0, 12)
  Phone { true_accuracy: 12.0, reported_accuracy: 6.0 } => (0, 5)
  Phone { ..jumpy, interval_ms: 5000 } => (-3, 3)
  Phone { interval_ms: 15_000 }        => (-5, 0)
  Phone { true_accuracy: 30.0, reported_accuracy: 30.0 }, 1800 => (-1, 14)
  Phone { true_accuracy: 45.0, reported_accuracy: 45.0 }, 1800 => (-8, 20)
  Phone { interval_ms: 5000, repeats: true, true_accuracy: 4.0, reported_accuracy: 4.0 } => (-2, 1)
  Phone { ..jumpy, interval_ms: 5000, repeats: true } => (-3, 3)
}

test "each third of a jumpy ride is within 4% of the truth" {
  var (ride, log) = simulate_ride(jumpy, each(0..20))
  boundaries = List.filled_by(4, third => ride.duration_ms() * third / 3)
  for i, leg in measure(edit log, boundaries).legs {
    truth = ride.meters_by(boundaries[i + 1]) - ride.meters_by(boundaries[i])
    expect percent_error(leg.measured_m, truth).abs() < 4.0
  }
}

test "over 99% of jumps are rejected, and under 0.1% of good readings" {
  var jumps = 0, missed = 0, good = 0, lost = 0
  for seed in 0..50 {
    var (_, log) = simulate_ride(jumpy, seed)
    for i, label in measure(edit log, [0, 0]).labels {
      if log.is_jump[i] { jumps += 1 } else { good += 1 }
      if log.is_jump[i] and is_kept(label) { missed += 1 }
      if not log.is_jump[i] and not is_kept(label) { lost += 1 }
    }
  }

  expect missed * 100 < jumps and lost * 1000 < good
}

test "deleting the rejected readings from the log changes nothing" {
  (ride, original) = simulate_ride(jumpy, each(0..20))
  boundaries = [0, ride.duration_ms() / 2, ride.duration_ms()]
  var whole = copy original
  report = measure(edit whole, boundaries)
  expect report.labels.has(:wild)

  var cleaned = original.only(i => is_kept(report.labels[i]))
  expect measure(edit cleaned, boundaries).legs == report.legs
  expect cleaned == whole.only(i => is_kept(report.labels[i]))
}

test "three minutes in a tunnel measure nothing, and overstate nothing" {
  (ride, original) = simulate_ride(Phone {}, each(0..20))
  var log = original.only(i => not 300_000 < original.times[i] < 480_000)
  tunnel = measure(edit log, [300_000, 480_000]).total
  expect tunnel.measured_m == 0 and tunnel.unobserved_ms == 180_000

  // Each end is uncertain by the phone's own error.
  expect F64(tunnel.unobserved_m) < ride.meters_by(480_000) - ride.meters_by(300_000) + 20.0
}
