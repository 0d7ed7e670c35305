// An old position that an app repeats after a gap doesn't make the way across the gap measured.

import /track/fix { Label, Vector }
import /track/odometer { Distance }
import ./helpers { Recording, distance, each_second, measure, total_of }

test "an old position after a gap is wild, and the gap runs on to the next real one" {
  has_vague_lines = each(false, true)
  var log = each_second(600, s => {
    (
      if 180 <= s < 210 { 1010.0 } else { F64(10 * s) },
      0.0,
      if 100 < s < 180 { 900.0 } else { 5.0 },
    )
  }).only(s => has_vague_lines or not 100 < s < 180)

  report = measure(edit log, [0, 180_000, 600_000])
  expect report.legs == [distance(1000, 800, 80_000), distance(3900, 300, 30_000)]
  expect report.labels.last_items(421)
    == [Label.wild] + List.filled(29, Label.stuck) + List.filled(391, Label.moving)
}

type Speed = Int where 0 <= it <= 15
type Interval = Int where 1 <= it <= 10
type Seconds = Int where 1 <= it <= 200
type Meters = Int where 1 <= it <= 3000
type Percent = Int where 0 <= it <= 100

// The signal is lost, and the app then repeats a position from some of the way through the gap.
// Each time is some seconds longer than it has to be, and the position some meters farther.
data Outage { silent: Seconds, held: Seconds, along: Percent, farther: Meters, is_vague: Bool }
type Outages = List<Outage> where 1 <= it.size <= 4

fn expect_old_positions_add_nothing(
  outages: [Outage],
  speed: Speed,
  interval: Interval,
  repeats: Bool,
) {
  var log = Recording {}, start = 0
  for leg in 0..=outages.size {
    for second in 0..=100.round_up(interval) by if repeats { 1 } else { interval } {
      time = start + second - second % interval
      log.add(
        (start + second) * 1000,
        Vector { east: F64(speed * time), north: F64(time).sin() },
        5.0,
      )
    }

    outage = outages.get(leg) else break
    lost = start + 100.round_up(interval)
    back = lost + 30 + outage.silent
    start = back + 2 * interval + outage.held

    // A rider who was parked could have covered any less than this since the last line. And a phone
    // that comes back to the very same position can be judged to have been parked, so each differs.
    old_position = Vector {
      east: F64(speed * (lost + (back - lost) * outage.along / 100)),
      north: F64(max(speed * interval, 40) + 32 + outage.farther) + F64(leg) / 8.0,
    }

    for second in lost + 1..start {
      if second >= back {
        log.add(second * 1000, old_position, 5.0, is_jump: true)
      } else if outage.is_vague {
        log.add(second * 1000, old_position, 900.0)
      }
    }
  }

  var real = log.only(i => not log.is_jump[i])
  boundaries = copy log.times
  (report, without) = (measure(edit log, boundaries), measure(edit real, boundaries))
  for i, label in report.labels {
    if log.is_jump[i] {
      expect label == if log.is_jump[i - 1] { :stuck } else { :wild }
    }
  }

  expect report.legs == without.legs
}

test "a log with old positions after its gaps comes out just as it does without them" (
  outages: Outages,
  speed: Speed,
  interval: Interval,
  repeats: Bool,
) {
  expect_old_positions_add_nothing(outages, speed, interval, repeats)
}

// A ride due east, with no lines between seconds 100 and 180.
fn with_gap(east_at: fn(Int) -> Int) -> Recording {
  each_second(600, s => (F64(east_at(s)), 0.0, 5.0)).only(s => not 100 < s < 180)
}

// The first position after the gap is a real one, and is held until some second.
fn held_until(end: Int) -> Distance {
  total_of(with_gap(s => if 180 <= s < end { 1800 } else { 10 * s }))
}

test held_until {
  182 => distance(5200, 800, 80_000)
  183 => distance(5170, 830, 83_000)
}

test "a position after a gap is trusted if the phone was parked there" {
  expect total_of(with_gap(s => 10 * (s - (s - 180).clamp(0, 60)))) == distance(4600, 800, 80_000)
}

// The label of a position that follows some time with no lines, and is repeated for ten seconds.
fn label_after(silent_ms: Int) -> Label {
  var log = each_second(300, s => (if 130 <= s < 140 { 1300.0 } else { F64(10 * s) }, 0.0, 5.0))
    .only(s => not 100 < s < 130)
  log.times[101] = 100_000 + silent_ms
  measure(edit log, [0, 0]).labels[101]
}

test label_after {
  30_000 => :moving
  30_001 => :wild
}
