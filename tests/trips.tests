// A brief trip away from a long wait is a jump, and adds nothing.

import math { tau }
import random
import /track/fix { Vector, is_kept, zero }
import /track/odometer { Distance }
import ./rides { Recording, measure }

const nothing = Distance { measured_m: 0, unobserved_m: 0, unobserved_ms: 0 }

// A reading's second, and how far it is to the east and the north of where the courier waits.
type Offset = (Int, F64, F64)

// The log of a courier who waits from second 0 to `end`, at 6 m accuracy.
fn parked(end: Int, interval: Int, offsets: [Offset]) -> Recording {
  var log = Recording {}
  for second in 0..=end by interval {
    var position = Vector { east: F64(second).sin(), north: F64(second).cos() }.times(2.0)
    for (at, east, north) in offsets {
      if at == second { position = position.plus(Vector { east, north }) }
    }

    log.add(second * 1000, position, 6.0)
  }

  log
}

// Returns a whole log's distance, and the seconds of its wild readings.
fn outcome(take log: Recording) -> (Distance, List<Int>) {
  report = measure(edit log, [0, log.times[log.times.size - 1]])
  wild = log.only(i => report.labels[i] is :wild)
  (report.total, wild.times.map(time => time / 1000))
}

test "six lone jumps in half an hour's wait add nothing" {
  seconds: List<Int> = [150, 450, 750, 1050, 1350, 1650]
  expect outcome(parked(1800, 15, seconds.map(at => (at, 100.0, 0.0)))) == (nothing, seconds)
}

test "three jumps in a row add nothing, and don't shorten the gap that they leave" {
  log = parked(1800, 30, [(900, 200.0, 0.0), (930, 0.0, 250.0), (960, -150.0, 0.0)])
  expect outcome(log) == (Distance { ..nothing, unobserved_ms: 120_000 }, [900, 930, 960])
}

test "an errand of five positions is measured" {
  (total, wild) = outcome(parked(1800, 30, [
    (900, 150.0, 0.0),
    (930, 300.0, 0.0),
    (960, 450.0, 0.0),
    (990, 300.0, 0.0),
    (1020, 150.0, 0.0),
  ]))

  expect 850 <= total.measured_m <= 930 and total.unobserved_m == 0 and total.unobserved_ms == 0
  expect wild == []
}

test "a jump that the app repeats until the next position adds nothing" {
  var log = parked(1800, 15, [(900, 100.0, 0.0)]).with_repeats(1_800_000)
  expect outcome(log) == (nothing, [900])
  expect measure(edit log, [0, 0]).labels[901..915].all(label => label is :stuck)
}

table Interval | seconds: Int {
  dense        | 1
  thin         | 5
  sparse       | 15
  at_limit     | 30
  rare         | 60
}

type Accuracy = Int where 1 <= it <= 50
type Percent = Int where 0 <= it <= 100
type Speed = Int where 3 <= it <= 15
type Readings = Int where 1 <= it <= 20
type Positions = Int where 1 <= it <= 3
type Meters = Int where 1 <= it <= 2000

// It follows some readings at the place, and goes some meters farther than it has to.
data Trip { after: Readings, positions: Positions, farther: Meters, scatters: Bool }
type Trips = List<Trip> where 1 <= it.size <= 8

data Wait {
  interval: Interval,
  accuracy: Accuracy,
  // This is of twice the accuracy. At 0, the phone holds its position.
  drift: Percent,
  repeats: Bool,
  trips: Trips,
  // Whether the trips are at the end of the wait, or else at its start.
  are_late: Bool,
  // The speed of the way there and the way on, if the log has them.
  speed: Speed?,
  seed: u8,
}

fn toward(angle: F64) -> Vector { Vector { east: angle.cos(), north: angle.sin() } }

// Returns the wait's log. It's only as long as it has to be for its trips to be jumps.
fn Wait.record(self) -> Recording {
  var rng = random.new(@seed)
  step = @interval.seconds
  reach = F64(max(3 * @accuracy, 10))
  drift = F64(2 * @accuracy * @drift) / 100.0

  // The drift and the ends of the ways move the wait's center.
  far = 2.0 * reach + drift + if @speed is none { 0.0 } else { reach / 2.0 }
  var offsets = List<Vector>()
  for trip in @trips {
    offsets.grow_by(trip.after, zero)
    for _ in 0..min(trip.positions, 120 / step - 1) {
      bearing = if trip.scatters { tau * rng.float() } else { 0.0 }
      offsets.push(toward(bearing).times(far + F64(trip.farther) + rng.float()))
    }
  }

  // The last reading isn't repeated, so most are at the place even without it.
  offsets.push(zero)
  away = offsets.count(offset => offset != zero)
  offsets.grow_to(max(180 / step + 1, 2 * away + 2), zero)
  if @are_late { offsets.reverse() }

  var log = Recording {}
  way = if @speed is some(speed) { 600 / (speed * step) + 1 } else { 0 }
  for i in -way..offsets.size + way {
    ridden = (@speed else 0) * step * (i - i.clamp(0, offsets.size - 1))
    offset = offsets.get(i) else zero
    error = toward(tau * rng.float()).times(drift * rng.float().sqrt())
    position = Vector { east: 0.0, north: F64(ridden) }.plus(offset).plus(error)
    log.add((way + i) * step * 1000, position, F64(@accuracy), is_jump: offset != zero)
  }

  if @repeats { log.with_repeats(log.times[log.times.size - 1]) } else { log }
}

fn expect_trips_add_nothing(wait: Wait) {
  original = wait.record()
  var log = copy original, calm = original.only(i => not original.is_jump[i])
  boundaries = copy calm.times
  (report, without) = (measure(edit log, boundaries), measure(edit calm, boundaries))
  for i, label in report.labels {
    if log.is_jump[i] {
      expect label == if original.east[i] == original.east[i - 1] { :stuck } else { :wild }
    }
  }

  expect report.legs == without.legs
  expect log.only(i => not log.is_jump[i]) == calm
  if wait.speed is none {
    expect report.total.measured_m == 0 and report.total.unobserved_m == 0
  }
}

test "a wait with brief trips comes out just as it does without them" (wait: Wait) {
  expect_trips_add_nothing(wait)
}
