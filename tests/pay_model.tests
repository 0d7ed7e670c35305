// Sets `check_pay` beside a slow model, which goes through a trip a tick at a time. The model only
// has the log and what `measure` made of it.

import random
import /fairtrack { Options }
import /track/doubt { Grade, Stretch }
import /track/fix { Vector }
import /track/pay { Terms, Verdict }
import ./helpers { Recording, check_pay, measure }
import ./rides { Phone, city_ride }

// Each reading and each boundary is at a multiple of this.
const tick_ms = 500

// Where the corrected path is as a tick begins and ends. It's only given for a firm one.
data Tick { time: Int, grade: Grade, from: (F64, F64) = (0.0, 0.0), to: (F64, F64) = (0.0, 0.0) }

fn tick_at(time: Int, kept: Recording, terms: Terms, options: Options) -> Tick {
  a = kept.times.find_last_where(at => at <= time) else return Tick { time, grade: :unobserved }
  b = kept.times.find_where(at => at > time) else return Tick { time, grade: :unobserved }
  wait = kept.times[b] - kept.times[a]
  if wait > options.max_gap_ms { return Tick { time, grade: :unobserved } }
  if max(kept.accuracy[a], kept.accuracy[b]) > terms.good_accuracy_m {
    return Tick { time, grade: :poor }
  }

  if wait > terms.max_firm_step_ms { return Tick { time, grade: :sparse } }

  // The run goes each way as far as a gap, or else an end of the kept readings.
  var first = a, last = b
  while first > 0 and kept.times[first] - kept.times[first - 1] <= options.max_gap_ms { first -= 1 }
  while last + 1 < kept.times.size
      and kept.times[last + 1] - kept.times[last] <= options.max_gap_ms {
    last += 1
  }

  has_gap = first > 0 or last + 1 < kept.times.size
  if has_gap and kept.times[last] - kept.times[first] < 10_000 {
    return Tick { time, grade: :sparse }
  }

  ends = [time, time + tick_ms].map(at => {
    part = F64(at - kept.times[a]) / F64(wait)
    (
      kept.east[a] + part * (kept.east[b] - kept.east[a]),
      kept.north[a] + part * (kept.north[b] - kept.north[a]),
    )
  })

  Tick { time, grade: :firm, from: ends[0], to: ends[1] }
}

// Returns the length of a line through both ends of every firm tick.
fn firm_meters(ticks: [Tick]) -> F64 {
  var points = List<(F64, F64)>(), meters = 0.0
  for tick in ticks {
    if tick.grade is :firm { points.extend([tick.from, tick.to]) }
  }

  for i in 1..points.size {
    meters += (points[i].0 - points[i - 1].0).hypot(points[i].1 - points[i - 1].1)
  }

  meters
}

fn ms_of(grade: Grade, ticks: [Tick]) -> Int { tick_ms * ticks.count(tick => tick.grade == grade) }

fn less_margin(meters: Int, terms: Terms) -> Int {
  max(meters * (100 - terms.margin_percent) / 100 - terms.margin_m, 0)
}

// Adds a unit at a time, for as long as more is owed and the log supports the whole unit.
fn shortfall(paid_m: Int, at_least_m: Int, supported_m: Int, unit_m: Int) -> Int {
  var asked_m = paid_m
  while asked_m < at_least_m and asked_m + unit_m <= supported_m { asked_m += unit_m }
  asked_m - paid_m
}

fn expect_as_modeled(
  log: Recording,
  boundaries: [Int],
  paid: [Int],
  terms: Terms,
  options: Options,
) {
  var corrected = copy log
  report = measure(edit corrected, boundaries, options)
  kept = corrected.only(i => report.labels[i] is :moving | :stationary)
  checked = check_pay(log, boundaries, paid, terms, options)
  check = checked.check
  expect checked.report == report and check.legs.size == paid.size

  trip = List.filled_by(
    (boundaries[paid.size] - boundaries[0]) / tick_ms,
    i => tick_at(boundaries[0] + i * tick_ms, kept, terms, options),
  )
  var stretches = List<Stretch>()
  for run in trip.chunks_by(tick => tick.grade) {
    Tick { time, grade, .. } = run[0]
    if grade is not :firm {
      stretches.push(Stretch { start_ms: time, end_ms: time + run.size * tick_ms, kind: grade })
    }
  }

  expect check.stretches == stretches
  expect check.poor_ms == ms_of(:poor, trip) and check.sparse_ms == ms_of(:sparse, trip)
  expect report.total.unobserved_ms == ms_of(:unobserved, trip)
  expect check.shortfall_m == check.legs.sum(leg => leg.shortfall_m)

  for i, leg in check.legs {
    ticks = trip.filter(tick => boundaries[i] <= tick.time < boundaries[i + 1])
    expect leg.poor_ms == ms_of(:poor, ticks) and leg.sparse_ms == ms_of(:sparse, ticks)

    // The library rounds each step to a millimeter, so a sum that's close to a half can go either
    // way.
    whole_m = report.legs[i].measured_m + report.legs[i].unobserved_m
    slack = 0.001 * F64(2 + kept.times.count(time => boundaries[i] <= time <= boundaries[i + 1]))
    expect (F64(leg.supported_m) - min(firm_meters(ticks), F64(whole_m))).abs() <= 0.5 + slack

    at_least_m = less_margin(leg.supported_m, terms)
    is_mostly_firm = 10 * ticks.count(tick => tick.grade is not :firm) <= ticks.size
    expected: (Verdict, Int) = if paid[i] == -1 {
      (:unchecked, 0)
    } else if paid[i] < at_least_m {
      (:underpaid, shortfall(paid[i], at_least_m, leg.supported_m, terms.claim_unit_m))
    } else if is_mostly_firm and paid[i] >= less_margin(whole_m, terms) {
      (:fair, 0)
    } else {
      (:unsure, 0)
    }

    expect leg.at_least_m == at_least_m and (leg.verdict, leg.shortfall_m) == expected
  }
}

test "a city ride with a patchy signal is checked as the model says" {
  var rng = random.new(each(0..40))
  ride = city_ride(edit rng, blocks: 10)
  var log = Phone { jump_chance: 0.01 }.record(ride, edit rng), accuracy = 6.0
  for edit reported in log.accuracy {
    if rng.chance(0.05) { accuracy = [6.0, 6.0, 10.0, 20.0, 900.0][rng.below(5)] }
    reported = accuracy
  }

  var boundaries: List<Int> = [tick_ms * rng.between(-20, 60)], paid = List<Int>()
  while boundaries[paid.size] < ride.duration_ms() {
    boundaries.push(boundaries[paid.size] + tick_ms * rng.below(300))
    paid.push(if rng.chance(0.1) { -1 } else { rng.below(600) })
  }

  for claim_unit_m in [1, [7, 50, 100, 250][rng.below(4)]] {
    expect_as_modeled(log, boundaries, paid, Terms { claim_unit_m }, Options {})
  }
}

table Wait | ms: Int {
  no_time  | 0
  tick     | 500
  second   | 1000
  firm     | 6000
  sparse   | 6500
  gap      | 30_500
}

table Signal | accuracy: F64 {
  strong     | 4.0
  good       | 10.0
  poor       | 10.5
  vague      | 60.0
  invalid    | -1.0
}

data Entry { wait: Wait, east: i8, north: i8, signal: Signal }
data Leg { wait: Wait, more_ticks: u8, paid: u8? }
type Entries = List<Entry> where it.size <= 60
type Legs = List<Leg> where 1 <= it.size <= 8
type Percent = Int where 0 <= it <= 100

test "so is any log" (entries: Entries, start: i8, legs: Legs, margin_percent: Percent, unit: u8) {
  var log = Recording {}, time = 0, here = Vector { east: 700_000.0, north: 9_300_000.0 }
  for entry in entries {
    time += entry.wait.ms
    here = here.plus(Vector { east: F64(entry.east), north: F64(entry.north) }.times(0.25))
    log.add(time, here, entry.signal.accuracy)
  }

  var boundaries: List<Int> = [tick_ms * Int(start)]
  for i, leg in legs {
    boundaries.push(boundaries[i] + leg.wait.ms + tick_ms * Int(leg.more_ticks))
  }

  paid = legs.map(leg => leg.paid.map(meters => Int(meters)) else -1)
  lenient = Terms { good_accuracy_m: 100.0, max_firm_step_ms: 60_000, margin_percent, margin_m: 0 }
  rounded = Terms { ..lenient, claim_unit_m: 1 + Int(unit) }
  options = each(Options {}, Options { max_gap_ms: 5000, max_accuracy_m: 100.0 })
  expect_as_modeled(log, boundaries, paid, each(Terms {}, lenient, rounded), options)
}
