// What the tests share: a phone's log, the two calls on it, and short ways to write their answers.

import /fairtrack { Options, PayReport, Report }
import /track/doubt { Grade, Stretch }
import /track/fix { Label, Vector, is_kept }
import /track/odometer { Distance }
import /track/pay { Terms, TripCheck, Verdict }

// A phone's log, and which of its readings a test made false.
pub data Recording {
  times: List<Int> = [],
  east: List<F64> = [],
  north: List<F64> = [],
  accuracy: List<F64> = [],
  is_jump: List<Bool> = [],
}

pub fn Recording.add(edit self, time: Int, position: Vector, accuracy: F64, is_jump: Bool = false) {
  @times.push(time)
  @east.push(position.east)
  @north.push(position.north)
  @accuracy.push(accuracy)
  @is_jump.push(is_jump)
}

pub fn Recording.end_ms(self) -> Int { @times[@times.size - 1] }

// Returns the readings whose indexes pass the test.
pub fn Recording.only(self, passes: fn(Int) -> Bool) -> Recording {
  indexes = List.filled_by(@times.size, i => i).filter(passes)
  Recording {
    times: indexes.map(i => @times[i]),
    east: indexes.map(i => @east[i]),
    north: indexes.map(i => @north[i]),
    accuracy: indexes.map(i => @accuracy[i]),
    is_jump: indexes.map(i => @is_jump[i]),
  }
}

// Returns the log of an app that writes each second, and repeats a position until the next comes.
pub fn Recording.with_repeats(self, end_ms: Int) -> Recording {
  var log = Recording {}
  for i, time in @times {
    position = Vector { east: @east[i], north: @north[i] }
    for written in time..(@times.get(i + 1) else end_ms + 1) by 1000 {
      log.add(written, position, @accuracy[i], @is_jump[i])
    }
  }

  log
}

// A log with a reading at each second up to `end`, which is given as east, north and accuracy.
pub fn each_second(end: Int, reading_at: fn(Int) -> (F64, F64, F64)) -> Recording {
  var log = Recording {}
  for second in 0..=end {
    (east, north, accuracy) = reading_at(second)
    log.add(second * 1000, Vector { east, north }, accuracy)
  }

  log
}

// A reading each second, from a courier who rides due east at 10 m/s.
pub fn steady_ride(seconds: Int) -> Recording {
  each_second(seconds, second => (10.0 * F64(second), 0.0, 5.0))
}

// Returns a vector of length 1, at some radians to the left of east.
pub fn toward(angle: F64) -> Vector { Vector { east: angle.cos(), north: angle.sin() } }

pub fn measure(edit log: Recording, boundaries: [Int], options: Options = Options {}) -> Report {
  fairtrack.measure(log.times, edit log.east, edit log.north, log.accuracy, boundaries, options)
}

// Measures a log as one leg, from time 0 to its last reading.
pub fn total_of(take log: Recording) -> Distance { measure(edit log, [0, log.end_ms()]).total }

pub fn check_pay(
  log: Recording,
  boundaries: [Int],
  paid: [Int],
  terms: Terms = Terms {},
  options: Options = Options {},
) -> PayReport {
  fairtrack.check_pay(
    log.times, log.east, log.north, log.accuracy, boundaries, paid, options, terms,
  )
}

// Returns each run of rejected readings that have one label, with its first and its last second.
pub fn rejections(log: Recording, labels: [Label]) -> List<(Label, Int, Int)> {
  var found = List<(Label, Int, Int)>()
  for run in List.filled_by(labels.size, i => i).chunks_by(i => labels[i]) {
    (first, last) = (run[0], run[run.size - 1])
    if not is_kept(labels[first]) {
      found.push((labels[first], log.times[first] / 1000, log.times[last] / 1000))
    }
  }

  found
}

// Returns each leg's supported distance, its "at least" figure, its verdict and its shortfall.
pub fn figures(check: TripCheck) -> List<(Int, Int, Verdict, Int)> {
  check.legs.map(leg => (leg.supported_m, leg.at_least_m, leg.verdict, leg.shortfall_m))
}

pub fn distance(measured_m: Int, unobserved_m: Int, unobserved_ms: Int) -> Distance {
  Distance { measured_m, unobserved_m, unobserved_ms }
}

pub const nothing = distance(0, 0, 0)

pub fn stretch(kind: Grade, start_ms: Int, end_ms: Int) -> Stretch {
  Stretch { start_ms, end_ms, kind }
}
