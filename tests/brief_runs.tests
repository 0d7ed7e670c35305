// A few seconds of signal between gaps support no claim.

import random
import /track/fix { is_kept }
import /track/pay { Verdict }
import ./helpers { Recording, check_pay, distance, each_second, figures, steady_ride, stretch }
import ./rides { Phone, city_ride }

// A ride of 4 km due east loses its signal halfway. From second 200 to some other, in the middle of
// that gap, the phone has jumped 3 km to the north.
fn jumped_until(last: Int) -> Recording {
  whole = each_second(400, s => (F64(10 * s), if 100 < s < 300 { 3000.0 } else { 0.0 }, 5.0))
  whole.only(s => not 100 < s < 300 or 200 <= s <= last)
}

test "two jumped readings in the middle of a gap don't support a detour" {
  checked = check_pay(jumped_until(201), [0, 400_000], [4000])
  (total, leg) = (checked.report.total, checked.check.legs[0])
  expect total.measured_m == 2009 and total.unobserved_m == 6322
  expect checked.check.stretches == [
    stretch(:unobserved, 100_000, 200_000),
    stretch(:sparse, 200_000, 201_000),
    stretch(:unobserved, 201_000, 300_000),
  ]
  expect leg.supported_m == 4000 and leg.at_least_m == 3770 and leg.verdict is :unsure
}

type Burst = Int where 1 <= it <= 10
type Silence = Int where 31 <= it <= 120

test "an app that logs in brief bursts supports nothing, whatever its jumps" (
  burst: Burst,
  silence: Silence,
  seed: u16,
) {
  var rng = random.new(seed)
  ride = city_ride(edit rng, blocks: 20)
  log = Phone { jump_chance: 0.01 }.record(ride, edit rng).only(s => s % (burst + silence) < burst)
  expect check_pay(log, [0, ride.duration_ms()], [0]).check.legs[0].supported_m == 0
}

// Returns the leg's sparse time, its supported distance, its verdict and its shortfall.
fn figures_until(last: Int) -> (Int, Int, Verdict, Int) {
  leg = check_pay(jumped_until(last), [0, 400_000], [4000]).check.legs[0]
  (leg.sparse_ms, leg.supported_m, leg.verdict, leg.shortfall_m)
}

test figures_until {
  209 => (9000, 4000, :unsure, 0)
  210 => (0, 8394, :underpaid, 3944)
}

test "legs and the trip's ends don't cut a run" {
  expect check_pay(jumped_until(210), [202_000, 205_000, 207_000], [0, 0]).check.stretches == []
}

test "a brief run at an end of the log is sparse too, but only if the log has a gap" {
  log = steady_ride(100)
  expect check_pay(log.only(s => s <= 5), [0, 5000], [0]).check.stretches == []
  expect check_pay(log.only(s => s <= 5 or s == 100), [0, 5000], [0]).check.stretches
    == [stretch(:sparse, 0, 5000)]
  expect check_pay(log.only(s => s == 0 or s >= 95), [95_000, 100_000], [0]).check.stretches
    == [stretch(:sparse, 95_000, 100_000)]
}

test "a poor step in a brief run is poor" {
  var log = steady_ride(400)
  log.accuracy[202] = 20.0
  checked = check_pay(log.only(s => s is 0..=100 | 200..=205 | 300..=400), [0, 400_000], [3000])
  expect checked.report.labels.all(label => is_kept(label))
  expect checked.report.total == distance(2050, 1950, 195_000)
  expect checked.check.stretches == [
    stretch(:unobserved, 100_000, 200_000),
    stretch(:sparse, 200_000, 201_000),
    stretch(:poor, 201_000, 203_000),
    stretch(:sparse, 203_000, 205_000),
    stretch(:unobserved, 205_000, 300_000),
  ]
  expect figures(checked.check) == [(4000, 3770, :underpaid, 770)]
}
