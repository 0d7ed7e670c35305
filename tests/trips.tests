// A brief trip away from a long wait is a jump, and adds nothing.

import /track/fix { Vector, zero }
import /track/odometer { Distance }
import ./rides { Recording, measure }

const nothing = Distance { measured_m: 0, unobserved_m: 0, unobserved_ms: 0 }

// A reading's second, and how far it is to the east and the north of where the courier waits.
type Offset = (Int, F64, F64)

// The log of a courier who waits from second 0 to `end`, at 6 m accuracy.
fn parked(end: Int, interval: Int, offsets: [Offset]) -> Recording {
  var log = Recording {}
  for second in 0..=end by interval {
    var position = Vector { east: F64(second).sin(), north: F64(second).cos() }.times(2.0)
    for (at, east, north) in offsets {
      if at == second { position = position.plus(Vector { east, north }) }
    }

    log.add(second * 1000, position, 6.0)
  }

  log
}

// Returns a whole log's distance, and the seconds of its wild readings.
fn outcome(take log: Recording) -> (Distance, List<Int>) {
  report = measure(edit log, [0, log.times[log.times.size - 1]])
  wild = log.only(i => report.labels[i] is :wild)
  (report.total, wild.times.map(time => time / 1000))
}

test "six lone jumps in half an hour's wait add nothing" {
  seconds: List<Int> = [150, 450, 750, 1050, 1350, 1650]
  expect outcome(parked(1800, 15, seconds.map(at => (at, 100.0, 0.0)))) == (nothing, seconds)
}

test "three jumps in a row add nothing, and don't shorten the gap that they leave" {
  log = parked(1800, 30, [(900, 200.0, 0.0), (930, 0.0, 250.0), (960, -150.0, 0.0)])
  expect outcome(log) == (Distance { ..nothing, unobserved_ms: 120_000 }, [900, 930, 960])
}

test "an errand of five positions is measured" {
  (total, wild) = outcome(parked(1800, 30, [
    (900, 150.0, 0.0),
    (930, 300.0, 0.0),
    (960, 450.0, 0.0),
    (990, 300.0, 0.0),
    (1020, 150.0, 0.0),
  ]))

  expect 850 <= total.measured_m <= 930 and total.unobserved_m == 0 and total.unobserved_ms == 0
  expect wild == []
}

test "a jump that the app repeats until the next position adds nothing" {
  var log = parked(1800, 15, [(900, 100.0, 0.0)]).with_repeats(1_800_000)
  expect outcome(log) == (nothing, [900])
  expect measure(edit log, [0, 0]).labels[901..915].all(label => label is :stuck)
}
