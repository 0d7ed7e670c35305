// Sets the library's answers beside the truth of simulated rides, which are about 6 km long.

import random
import /track/fix { is_kept }
import /track/pay { Verdict }
import ./helpers { Recording, check_pay, measure }
import ./rides { Phone, Ride, alley_ride, city_ride, standing_still, turning_ride }

const jumpy = Phone { jump_chance: 0.01 }

fn honest(accuracy: F64) -> Phone {
  Phone { true_accuracy: accuracy, reported_accuracy: accuracy }
}

type Route = city | city_with_wait | blocks | zigzag_alleys | random_alleys

fn simulate_ride(phone: Phone, seed: Int, route: Route = :city) -> (Ride, Recording) {
  var rng = random.new(seed)
  ride = match route {
    :city => city_ride(edit rng, blocks: 20)
    :city_with_wait => city_ride(edit rng, blocks: 20, wait_seconds: 1800)
    :blocks => turning_ride(edit rng, speed: 50.0 / 3.6, kinds: [:slow_corner])
    :zigzag_alleys => alley_ride(edit rng, turns: 120, zigzags: true)
    :random_alleys => alley_ride(edit rng, turns: 120, zigzags: false)
  }

  (ride, phone.record(ride, edit rng))
}

fn percent_error(meters: Int, truth: F64) -> F64 { 100.0 * (F64(meters) / truth - 1.0) }

fn whole(number: F64) -> Int { number.to_int() else panic("NaN") }

// The lowest, the median and the highest error of some rides, as percentages. The lowest is rounded
// down and the highest up.
type Errors = (Int, Int, Int)

fn errors(rides: [(Ride, Recording)]) -> Errors {
  var percents = List<F64>()
  for (ride, log) in rides {
    var corrected = copy log
    total = measure(edit corrected, [0, ride.duration_ms()]).total
    truth = ride.meters_by(ride.duration_ms())
    percents.push(percent_error(total.measured_m + total.unobserved_m, truth))
  }

  percents.sort_by(percent => percent)
  (lowest, median, highest) = (percents[0], percents[rides.size / 2], percents[rides.size - 1])
  (whole(lowest.floor()), whole(median.round()), whole(highest.ceil()))
}

// Each ride is divided into three legs. This is how many are called underpaid when they're paid
// their true distance. Then it's how many have a distance to pay 10% short, and how many of those
// are called underpaid and fair when they are.
type Verdicts = (Int, Int, Int, Int)

fn verdicts(rides: [(Ride, Recording)]) -> Verdicts {
  var accused = 0, short = List<Verdict>()
  for (ride, log) in rides {
    boundaries = List.filled_by(4, third => ride.duration_ms() * third / 3)
    truths =
      List.filled_by(3, i => ride.meters_by(boundaries[i + 1]) - ride.meters_by(boundaries[i]))
    in_full = truths.map(truth => whole(truth.round()))
    accused += check_pay(log, boundaries, in_full).check.legs
      .count(leg => leg.verdict is :underpaid)

    paid = truths.map(truth => whole((0.9 * truth).round()))
    for i, leg in check_pay(log, boundaries, paid).check.legs {
      if paid[i] < in_full[i] { short.push(leg.verdict) }
    }
  }

  (
    accused,
    short.size,
    short.count(verdict => verdict is :underpaid),
    short.count(verdict => verdict is :fair),
  )
}

// Simulates 100 rides. The library's settings were chosen on other seeds than these.
fn ride_figures(route: Route, phone: Phone) -> (Errors, Verdicts) {
  rides = List.filled_by(100, i => simulate_ride(phone, 1000 + i, route))
  (errors(rides), verdicts(rides))
}

// README.md quotes these figures.
test ride_figures {
  :city, Phone {}                                    => ((-1, 1, 2), (0, 300, 300, 0))
  :city, jumpy                                       => ((-1, 0, 2), (0, 300, 300, 0))
  :city, Phone { ..honest(15.0), jump_chance: 0.01 } => ((0, 2, 7), (0, 300, 0, 0))
  :city, honest(30.0)                                => ((0, 6, 12), (0, 300, 0, 0))
  :city, Phone { true_accuracy: 12.0, reported_accuracy: 6.0 } => ((0, 3, 5), (9, 300, 300, 0))
  :city, Phone { ..jumpy, interval_ms: 5000 }        => ((-3, -1, 3), (1, 300, 287, 0))
  :city, Phone { interval_ms: 15_000 }               => ((-5, -2, 0), (0, 300, 0, 0))
  :city, Phone { ..jumpy, interval_ms: 15_000 }      => ((-7, 3, 22), (0, 300, 0, 0))
  :city, Phone { ..jumpy, interval_ms: 30_000 }      => ((-8, 25, 56), (0, 300, 0, 0))
  :city, Phone { ..honest(4.0), interval_ms: 5000, repeats: true } => ((-2, 0, 1), (0, 300, 300, 0))
  :city, Phone { ..jumpy, interval_ms: 5000, repeats: true } => ((-3, 0, 3), (1, 300, 287, 1))
  :city_with_wait, honest(30.0)                      => ((-1, 5, 14), (0, 200, 0, 0))
  :city_with_wait, honest(45.0)                      => ((-8, 8, 20), (0, 200, 0, 0))
  :city_with_wait, Phone { ..jumpy, holds: true }    => ((-2, 0, 5), (3, 200, 199, 0))
  :city_with_wait, Phone { ..jumpy, holds: true, interval_ms: 5000 } => ((-4, -1, 24), (4, 200, 196, 0))
  :blocks, Phone { interval_ms: 5000 }               => ((-4, -3, -1), (0, 300, 272, 27))
  :blocks, Phone { interval_ms: 10_000 }             => ((-9, -7, -5), (0, 300, 0, 0))
  :blocks, Phone { interval_ms: 15_000 }             => ((-24, -14, -8), (0, 300, 0, 0))
  :zigzag_alleys, honest(6.0)                        => ((-9, -7, -5), (0, 300, 0, 300))
  :zigzag_alleys, honest(30.0)                       => ((-20, -16, -13), (0, 300, 0, 0))
  :zigzag_alleys, honest(45.0)                       => ((-20, -15, -10), (0, 300, 0, 0))
  :random_alleys, honest(15.0)                       => ((-16, -11, -8), (0, 300, 0, 0))
  :random_alleys, honest(30.0)                       => ((-64, -41, -16), (0, 300, 0, 0))
  :random_alleys, honest(45.0)                       => ((-88, -67, -41), (0, 300, 0, 0))
}

// Simulates 20 waits of half an hour. Returns the median and the highest distance, in meters. Then
// returns how many are called underpaid when they're paid nothing, and the highest shortfall.
fn wait_figures(phone: Phone) -> ((Int, Int), (Int, Int)) {
  var meters = List<Int>(), shortfalls = List<Int>()
  for seed in 1000..1020 {
    var rng = random.new(seed)
    var log = phone.record(standing_still(seconds: 1800), edit rng)
    shortfalls.push(check_pay(log, [0, 1_800_000], [0]).check.shortfall_m)
    total = measure(edit log, [0, 1_800_000]).total
    meters.push(total.measured_m + total.unobserved_m)
  }

  meters.sort()
  shortfalls.sort()
  ((meters[10], meters[19]), (shortfalls.count(shortfall => shortfall > 0), shortfalls[19]))
}

// README.md quotes these too. A distance comes from readings that aren't on a brief trip, and a
// shortfall from firm steps that `measure` takes for movement.
test wait_figures {
  jumpy                                       => ((0, 0), (0, 0))
  Phone { ..honest(15.0), jump_chance: 0.01 } => ((0, 299), (0, 0))
  Phone { true_accuracy: 12.0, reported_accuracy: 6.0 } => ((117, 289), (18, 244))
  Phone { ..jumpy, interval_ms: 5000 }        => ((0, 0), (0, 0))
  Phone { ..jumpy, interval_ms: 15_000 }      => ((0, 661), (0, 0))
  Phone { ..jumpy, interval_ms: 30_000 }      => ((77, 1433), (0, 0))
  Phone { ..jumpy, interval_ms: 60_000 }      => ((5995, 9489), (0, 0))
  Phone { ..jumpy, holds: true }              => ((0, 0), (0, 0))
  Phone { ..jumpy, holds: true, interval_ms: 5000 } => ((0, 235), (0, 0))
}

test "each third of a jumpy ride is within 4% of the truth" {
  var (ride, log) = simulate_ride(jumpy, each(0..20))
  boundaries = List.filled_by(4, third => ride.duration_ms() * third / 3)
  for i, leg in measure(edit log, boundaries).legs {
    truth = ride.meters_by(boundaries[i + 1]) - ride.meters_by(boundaries[i])
    expect percent_error(leg.measured_m, truth).abs() < 4.0
  }
}

test "over 99% of jumps are rejected, and under 0.1% of good readings" {
  var jumps = 0, missed = 0, good = 0, lost = 0
  for seed in 0..50 {
    var (_, log) = simulate_ride(jumpy, seed)
    for i, label in measure(edit log, [0, 0]).labels {
      if log.is_jump[i] { jumps += 1 } else { good += 1 }
      if log.is_jump[i] and is_kept(label) { missed += 1 }
      if not log.is_jump[i] and not is_kept(label) { lost += 1 }
    }
  }

  expect missed * 100 < jumps and lost * 1000 < good
}

test "deleting the rejected readings from the log changes nothing" {
  (ride, original) = simulate_ride(jumpy, each(0..20))
  boundaries = [0, ride.duration_ms() / 2, ride.duration_ms()]
  var whole = copy original
  report = measure(edit whole, boundaries)
  expect report.labels.has(:wild)

  var cleaned = original.only(i => is_kept(report.labels[i]))
  expect measure(edit cleaned, boundaries).legs == report.legs
  expect cleaned == whole.only(i => is_kept(report.labels[i]))
}

test "three minutes in a tunnel measure nothing, and overstate nothing" {
  (ride, original) = simulate_ride(Phone {}, each(0..20))
  var log = original.only(i => not 300_000 < original.times[i] < 480_000)
  tunnel = measure(edit log, [300_000, 480_000]).total
  expect tunnel.measured_m == 0 and tunnel.unobserved_ms == 180_000

  // Each end is uncertain by the phone's own error.
  expect F64(tunnel.unobserved_m) < ride.meters_by(480_000) - ride.meters_by(300_000) + 20.0
}
