// A brief trip away from a long wait is a jump, and adds nothing.

import math { tau }
import random
import /track/fix { Vector, zero }
import /track/odometer { Distance }
import ./helpers { Recording, distance, each_second, measure, nothing, rejections, toward }
import ./rides { wait_among_jumps }

// A reading's second, and how far it is to the east and the north of where the courier waits.
type Offset = (Int, F64, F64)

// The log of a courier who waits from second 0 to `end`, at 6 m accuracy.
fn parked(end: Int, interval: Int, offsets: [Offset]) -> Recording {
  var log = Recording {}
  for second in 0..=end by interval {
    var position = Vector { east: F64(second).sin(), north: F64(second).cos() }.times(2.0)
    for (at, east, north) in offsets {
      if at == second { position = position.plus(Vector { east, north }) }
    }

    log.add(second * 1000, position, 6.0)
  }

  log
}

// Returns a whole log's distance, and the seconds of its wild readings.
fn outcome(take log: Recording) -> (Distance, List<Int>) {
  report = measure(edit log, [0, log.end_ms()])
  wild = log.only(i => report.labels[i] is :wild)
  (report.total, wild.times.map(time => time / 1000))
}

test "six lone jumps in half an hour's wait add nothing" {
  seconds: List<Int> = [150, 450, 750, 1050, 1350, 1650]
  expect outcome(parked(1800, 15, seconds.map(at => (at, 100.0, 0.0)))) == (nothing, seconds)
}

test "three jumps in a row add nothing, and don't shorten the gap that they leave" {
  log = parked(1800, 30, [(900, 200.0, 0.0), (930, 0.0, 250.0), (960, -150.0, 0.0)])
  expect outcome(log) == (Distance { ..nothing, unobserved_ms: 120_000 }, [900, 930, 960])
}

test "an errand of five positions is measured" {
  (total, wild) = outcome(parked(1800, 30, [
    (900, 150.0, 0.0),
    (930, 300.0, 0.0),
    (960, 450.0, 0.0),
    (990, 300.0, 0.0),
    (1020, 150.0, 0.0),
  ]))

  expect 850 <= total.measured_m <= 930 and total.unobserved_m == 0 and total.unobserved_ms == 0
  expect wild == []
}

test "a jump that the app repeats until the next position adds nothing" {
  var log = parked(1800, 15, [(900, 100.0, 0.0)]).with_repeats(1_800_000)
  expect outcome(log) == (nothing, [900])
  expect measure(edit log, [0, 0]).labels[901..915].all(label => label is :stuck)
}

test "a vague line within a brief trip keeps its label" {
  var log = each_second(1800, s => match s {
    900 => (100.0, 0.0, 5.0)
    915 => (0.0, 700.0, 900.0)
    930 => (0.0, 120.0, 5.0)
    else => (F64(s).sin(), F64(s).cos(), 5.0)
  }).only(s => s % 15 == 0)

  report = measure(edit log, [0, 1_800_000])
  expect rejections(log, report.labels)
    == [(:wild, 900, 900), (:vague, 915, 915), (:wild, 930, 930)]
  expect report.total == distance(0, 0, 60_000)
}

table Interval | seconds: Int {
  dense        | 1
  thin         | 5
  sparse       | 15
  at_limit     | 30
  rare         | 60
}

type Accuracy = Int where 1 <= it <= 50
type Speed = Int where 3 <= it <= 15
type Readings = Int where 1 <= it <= 20
type Positions = Int where 1 <= it <= 3
type Meters = Int where 1 <= it <= 2000

// As a percentage of the accuracy. Up to half the reach, no reading can be beyond it.
type Drift = Int where 0 <= it <= 150

// It follows some readings at the place, and goes some meters farther than it has to.
data Trip { after: Readings, positions: Positions, farther: Meters, scatters: Bool }
type Trips = List<Trip> where 1 <= it.size <= 8

data Wait {
  interval: Interval,
  accuracy: Accuracy,
  // At 0, the phone holds its position.
  drift: Drift,
  repeats: Bool,
  trips: Trips,
  // Whether the trips are at the end of the wait, or else at its start.
  are_late: Bool,
  // The speed of the way there and the way on, if the log has them.
  speed: Speed?,
  seed: u8,
}

// Returns the wait's log. It's only as long as it has to be for its trips to be jumps.
fn Wait.record(self) -> Recording {
  var rng = random.new(@seed)
  step = @interval.seconds
  reach = F64(max(3 * @accuracy, 10))
  drift = F64(@accuracy * @drift) / 100.0

  // The drift and the ends of the ways move the wait's center.
  far = 2.0 * reach + drift + if @speed is none { 0.0 } else { reach / 2.0 }
  var offsets = List<Vector>()
  for trip in @trips {
    offsets.grow_by(trip.after, zero)
    for _ in 0..min(trip.positions, 120 / step - 1) {
      bearing = if trip.scatters { tau * rng.float() } else { 0.0 }
      offsets.push(toward(bearing).times(far + F64(trip.farther) + rng.float()))
    }
  }

  // The last reading isn't repeated, so most are at the place even without it.
  offsets.push(zero)
  away = offsets.count(offset => offset != zero)
  offsets.grow_to(max(180 / step + 1, 2 * away + 2), zero)
  if @are_late { offsets.reverse() }

  way = if @speed is some(speed) { 600 / (speed * step) + 1 } else { 0 }
  var log = wait_among_jumps(offsets, way, @speed else 0, step, @accuracy)
  for i in 0..log.times.size {
    // It's drawn for a jump too, since the tests that pin a seed depend on the order of the draws.
    error = toward(tau * rng.float()).times(drift * rng.float().sqrt())
    if not log.is_jump[i] {
      log.east[i] += error.east
      log.north[i] += error.north
    }
  }

  if @repeats { log.with_repeats(log.end_ms()) } else { log }
}

fn expect_trips_add_nothing(wait: Wait) {
  original = wait.record()
  var log = copy original, calm = original.only(i => not original.is_jump[i])
  boundaries = copy calm.times
  (report, without) = (measure(edit log, boundaries), measure(edit calm, boundaries))
  for i, label in report.labels {
    if log.is_jump[i] {
      expect label == if original.east[i] == original.east[i - 1] { :stuck } else { :wild }
    }
  }

  if wait.speed is none {
    expect report.total.measured_m == 0 and report.total.unobserved_m == 0
  }

  // Without a trip that's its second position, the log can seem to have a stale start.
  if without.labels[0] is :wild and wait.repeats { return }

  // A trip that lands on the way there or on can make a wait with it, by the very same rule. Then a
  // good reading between them is a trip too.
  if wait.speed is not none and wait.trips.any(trip => trip.scatters) { return }

  expect report.legs == without.legs
  expect log.only(i => not log.is_jump[i]) == calm
}

test "a wait with brief trips comes out just as it does without them" (wait: Wait) {
  expect_trips_add_nothing(wait)
}

test "a wait's trips are found though the way there is at the edge of its reach" {
  long = Trip { after: 8, positions: 3, farther: 1, scatters: false }
  scattered = Trip { ..long, scatters: true }
  expect_trips_add_nothing(Wait {
    interval: :sparse,
    accuracy: 45,
    drift: 140,
    repeats: false,
    trips: [
      Trip { ..long, farther: 14 },
      long,
      Trip { ..long, farther: 13 },
      Trip { ..scattered, after: 4 },
      Trip { ..scattered, after: 1, farther: 5 },
      Trip { ..scattered, after: 13 },
      Trip { ..long, after: 2, farther: 44 },
      Trip { ..long, after: 3 },
    ],
    are_late: false,
    speed: 3,
    seed: 215,
  })
}

test "a trip is rejected though it lands on the way there, and makes a wait with it" {
  expect_trips_add_nothing(Wait {
    interval: :rare,
    accuracy: 36,
    drift: 0,
    repeats: false,
    trips: [Trip { after: 1, positions: 1, farther: 1, scatters: true }],
    are_late: false,
    speed: 3,
    seed: 44,
  })
}

test "the way to a wait isn't taken for a part of it" {
  trip = Trip { after: 3, positions: 1, farther: 1, scatters: false }
  expect_trips_add_nothing(Wait {
    interval: :dense,
    accuracy: 10,
    drift: 116,
    repeats: false,
    trips: [trip, Trip { ..trip, after: 1 }],
    are_late: false,
    speed: 6,
    seed: 115,
  })
}

test "a trip is found though the wait has just one reading before it" {
  trip = Trip { after: 1, positions: 1, farther: 1, scatters: false }
  expect_trips_add_nothing(Wait {
    interval: :rare,
    accuracy: 46,
    drift: 120,
    repeats: false,
    trips: [trip, trip, trip],
    are_late: false,
    speed: 4,
    seed: 68,
  })
}

test "trips are rejected though they'd otherwise be kept in place of a held position" {
  trip = Trip { after: 1, positions: 3, farther: 3, scatters: false }
  expect_trips_add_nothing(Wait {
    interval: :dense,
    accuracy: 1,
    drift: 0,
    repeats: false,
    trips: [trip, Trip { after: 1, positions: 2, farther: 1, scatters: true }],
    are_late: false,
    speed: none,
    seed: 1,
  })
}

test "trips are found though a slow way there pulls on the wait's center" {
  trip = Trip { after: 1, positions: 1, farther: 1, scatters: false }
  expect_trips_add_nothing(Wait {
    interval: :sparse,
    accuracy: 45,
    drift: 143,
    repeats: false,
    trips: [
      trip,
      Trip { ..trip, after: 2, positions: 2 },
      Trip { ..trip, after: 2 },
      Trip { ..trip, scatters: true },
    ],
    are_late: true,
    speed: 3,
    seed: 0,
  })
}

test "a trip is found though the first guess at the center is between the wait and the way" {
  expect_trips_add_nothing(Wait {
    interval: :rare,
    accuracy: 36,
    drift: 80,
    repeats: false,
    trips: [Trip { after: 1, positions: 1, farther: 1, scatters: true }],
    are_late: true,
    speed: 4,
    seed: 157,
  })
}

// The rest try the rule's edges, by the seconds of the wild readings. Here the phone is 100 m or
// more off for some readings in a row.
fn wild_in_a_row(count: Size) -> List<Int> {
  outcome(parked(1800, 15, List.filled_by(count, i => (900 + 15 * i, 100.0 + F64(i), 0.0)))).1
}

test wild_in_a_row {
  3 => [900, 915, 930]
  4 => []
}

test "a position that a trip comes back to doesn't count twice" {
  var log = parked(1800, 15, [])
  for i in 60..66 {
    (log.east[i], log.north[i]) = (if i % 2 == 0 { 100.0 } else { 110.0 }, 0.0)
  }

  expect outcome(log)
    == (Distance { ..nothing, unobserved_ms: 105_000 }, [900, 915, 930, 945, 960, 975])
}

// A trip has two positions, of which the second is some way off and has some accuracy.
fn wild_at(meters: F64, accuracy: F64) -> List<Int> {
  var log = parked(1800, 30, [(900, 100.0, 0.0)])
  (log.east[31], log.north[31], log.accuracy[31]) = (meters, 0.0, accuracy)
  outcome(log).1
}

test wild_at {
  36.5, 6.0   => [900, 930]
  35.5, 6.0   => []
  120.5, 20.0 => [900, 930]
  119.5, 20.0 => []
  24.5, 1.0   => [900, 930]
  23.5, 1.0   => []
}

// The lines around a jump are lost, so that the readings at the place are some time apart.
fn wild_when_away_for(ms: Int) -> List<Int> {
  var log = parked(1800, 30, [(900, 100.0, 0.0)]).only(i => i != 31 and i != 32)
  log.times[31] = log.times[29] + ms
  outcome(log).1
}

test wild_when_away_for {
  120_000 => [900]
  120_001 => []
}

fn wild_in_a_wait_of(ms: Int) -> List<Int> {
  var log = parked(180, 15, [(90, 100.0, 0.0)])
  log.times[12] = ms
  outcome(log).1
}

test wild_in_a_wait_of {
  180_000 => [90]
  179_999 => []
}

// Four of a wait's readings are away, and some of the others may be too vague to count.
fn wild_among(usable: Size) -> List<Int> {
  var log =
    parked(300, 30, [(30, 90.0, 0.0), (60, 0.0, 90.0), (120, -90.0, 0.0), (150, 0.0, -90.0)])
  for i in usable..11 { log.accuracy[i] = 500.0 }
  outcome(log).1
}

test wild_among {
  9 => [30, 60, 120, 150]
  8 => []
}

test "a jump isn't a trip unless the phone is at the place both before and after it" {
  expect outcome(parked(1800, 30, [(each(0, 1800), 100.0, 0.0)])).1 == []
}

// A wait of five minutes has a jump, and some other readings in its middle.
fn wild_beside(others: Size, meters: F64) -> List<Int> {
  middle = List.filled_by(others, i => (135 + 15 * i, 0.0, meters))
  outcome(parked(300, 15, [(60, 100.0, 0.0)] + middle)).1
}

test "what breaks a wait leaves it too short, but a jump that's rejected anyway doesn't" {
  expect wild_beside(4, 100.0) == [] and wild_beside(1, 30.0) == []
  expect wild_beside(4, 9000.0) == [60, 135, 150, 165, 180]
}

test "a stray reading that smoothing brings back in doesn't break the wait either" {
  var log = parked(240, 15, [(60, 300.0, 0.0), (120, 0.0, 125.0)])
  log.accuracy = List.filled(17, 40.0)
  expect outcome(log) == (nothing, [60])
}

test "jumps that keep going to one place don't make a wait of their own" {
  seconds: List<Int> = [900, 930, 960, 1020, 1050, 1080]
  expect outcome(parked(1800, 30, seconds.map(at => (at, 100.0, 0.0))))
    == (Distance { ..nothing, unobserved_ms: 240_000 }, seconds)
}

test "a far position that's held for minutes stays a jump, though good readings interrupt it" {
  (interval, good) = (each(1, 5), each(1, 3))
  whole = each_second(600, second => {
    is_at_tower = 200 <= second < 300 or 300 + good * interval <= second < 450
    if is_at_tower { (2300.0, 1500.0, 20.0) } else { (10.0 * F64(second), 0.0, 5.0) }
  })

  var log = whole.only(second => second % interval == 0)
  total = measure(edit log, [0, 600_000]).total
  expect (total.measured_m + total.unobserved_m - 6000).abs() <= 5
  expect log.north.all(north => north == 0.0)
}
