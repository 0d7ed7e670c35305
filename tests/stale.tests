// A stale position adds nothing, whether an app repeats it at the start of its log or after a gap.
// Nor does it make the way across that gap measured.

import /fairtrack { Options }
import /track/fix { Label, Vector, is_kept }
import /track/odometer { Distance }
import ./helpers {
  Recording, check_pay, distance, each_second, figures, measure, nothing, rejections, stretch,
  total_of,
}

// Five minutes at 10 m/s due east, of which the first seconds are at a position to the north.
fn ride_after(held: Int, north: F64) -> Recording {
  each_second(300, second => {
    if second < held { (0.0, north, 5.0) } else { (10.0 * F64(second), 0.0, 5.0) }
  })
}

test "a stale first position is wild, and the ride is measured from the next" {
  var log = ride_after(20, 500.0)
  report = measure(edit log, [0, 300_000])
  expect report.total == distance(2800, 0, 20_000)
  expect report.labels
    == [Label.wild] + List.filled(19, Label.stuck) + List.filled(281, Label.moving)
}

test "a stale first position adds nothing for a courier who never moved" {
  log = each_second(300, second => {
    if second < 20 { (0.0, 300.0, 5.0) } else { (F64(second).sin(), F64(second).cos(), 5.0) }
  })

  expect total_of(log) == distance(0, 0, 20_000)
}

test "a stale first position adds no unobserved distance either, if it outlasts the gap limit" {
  expect total_of(ride_after(45, 500.0)) == distance(2550, 0, 45_000)
}

test "a first position is trusted for up to twice the interval that follows" {
  expect total_of(ride_after(2, 0.0)) == distance(3000, 0, 0)
  expect total_of(ride_after(3, 0.0)) == distance(2970, 0, 3000)
}

type Speed = Int where 0 <= it <= 15
type Interval = Int where 1 <= it <= 30
type Seconds = Int where 1 <= it <= 600
type Meters = Int where 1 <= it <= 5000
type Along = Int where -1000 <= it <= 1000

// What else the app writes before the first real position.
type Clutter = nothing | vague_first_line | jump_in_the_hold

// It's held for some seconds longer, and is some meters farther from the route, than it has to be.
// A ride that came right by it could have left from there, or have been on a brief trip.
data Stale { longer: Seconds, farther: Meters, east: Along, clutter: Clutter }

test "a log with a stale start comes out just as it does without it" (
  stale: Stale,
  speed: Speed,
  interval: Interval,
  repeats: Bool,
) {
  // A rider who was parked could have covered any less than this since the last line.
  meters = F64(max(speed * interval, 40) + 32 + stale.farther)
  old_position = Vector { east: F64(stale.east), north: meters }
  start = 2 * interval + stale.longer

  var log = Recording {}
  if stale.clutter is :vague_first_line { log.add(-1000, old_position.times(2.0), 900.0) }
  for second in 0..start {
    is_jump = stale.clutter is :jump_in_the_hold and second == start / 2
    log.add(second * 1000, old_position.times(if is_jump { 1000.0 } else { 1.0 }), 5.0)
  }

  for second in 0..=300 by if repeats { 1 } else { interval } {
    time = second - second % interval
    log.add(
      (start + second) * 1000,
      Vector { east: F64(speed * time), north: F64(time).sin() },
      5.0,
    )
  }

  var real = log.only(i => log.times[i] >= start * 1000)
  boundaries = [0] + real.times
  (report, without) = (measure(edit log, boundaries), measure(edit real, boundaries))

  // A phone that comes back to its position can be judged to have been parked there.
  kept_in_hold = report.labels[..start].count(label => is_kept(label))
  if stale.clutter is :jump_in_the_hold and kept_in_hold > 1 { return }

  expect report.legs[0] == distance(0, 0, start * 1000)
  expect report.legs == without.legs
  expect log.only(i => log.times[i] >= start * 1000) == real
}

// The labels of the first four lines, of a log with a line at each of these seconds and positions.
fn first_labels(lines: [(Int, F64)]) -> List<Label> {
  var log = Recording {}
  for (second, east) in lines { log.add(second * 1000, Vector { east, north: 0.0 }, 5.0) }
  copy measure(edit log, [0, 0]).labels[..4]
}

test "a stale position doesn't cost the first real ones, though it's wild anyway" {
  lines: List<(Int, F64)> = [(0, 73.0), (1, 73_000.0), (2, 73.0)]
  expect first_labels(lines + List.filled_by(20, i => (3 + i, F64(i).sin())))
    == [:wild, :wild, :wild, :stationary]

  var log = each_second(300, second => {
    if second < 6 {
      (63.2, -36.5, 5.0)
    } else {
      (14.0 * F64(second - 6), F64(second - 6).sin(), 5.0)
    }
  }).only(second => second < 6 or second % 2 == 0)

  expect measure(edit log, [0, 300_000]).total.unobserved_ms == 6000
}

test "a first position is trusted if it isn't repeated, or if there's no third" {
  expect first_labels([(0, 0.0), (20, 200.0), (21, 210.0), (22, 220.0)])
    .all(label => label is :moving)
  expect first_labels([(0, 0.0), (10, 0.0), (19, 0.0), (20, 200.0)])
    == [:moving, :stuck, :stuck, :moving]
}

test "a first position is trusted if the phone was parked there" {
  var log = each_second(300, second => (5.0 * F64(max(second - 20, 0)), 0.0, 5.0))
  report = measure(edit log, [0, 300_000])
  expect report.labels[0] is :stationary and report.total.unobserved_ms == 0

  // Its only repeat is from when the rider may have been leaving.
  expect first_labels([(0, 0.0), (28, 0.0), (30, 50.0), (35, 100.0)])
    == [:moving, :stuck, :moving, :moving]
}

test "only the first position is distrusted, though the second is held in the same way" {
  expect first_labels([(0, 0.0), (19, 0.0), (20, 200.0), (24, 200.0), (25, 250.0), (26, 260.0)])
    == [:wild, :stuck, :moving, :stuck]
}

test "a jump in the middle of a stale position doesn't let the rest of it in" {
  var log = ride_after(20, 500.0)
  log.north[10] = each(900.0, 9000.0)
  expect total_of(log) == distance(2800, 0, 20_000)
}

test "a good first position doesn't give way to a jump that follows it" {
  var log = each_second(300, second => {
    time = second - second % 5
    (10.0 * F64(time), if 5 <= time < 15 { 110.0 + 8.0 * F64(15 - time) } else { 0.0 }, 5.0)
  })

  report = measure(edit log, [0, 300_000])
  expect report.labels[5] is :wild and report.labels[10] is :wild
  expect report.total.measured_m <= 3000
}

test "nor does a jump cost the start by passing for a quick third position" {
  var log = each_second(300, second => (10.0 * F64(second - second % 5), 0.0, 5.0))
  log.north[6] = 5000.0
  expect total_of(log) == distance(3000, 0, 0)
}

// The rest are about the same rule after a gap.
test "an old position after a gap is wild, and the gap runs on to the next real one" {
  has_vague_lines = each(false, true)
  var log = each_second(600, s => {
    (
      if 180 <= s < 210 { 1010.0 } else { F64(10 * s) },
      0.0,
      if 100 < s < 180 { 900.0 } else { 5.0 },
    )
  }).only(s => has_vague_lines or not 100 < s < 180)

  report = measure(edit log, [0, 180_000, 600_000])
  expect report.legs == [distance(1000, 800, 80_000), distance(3900, 300, 30_000)]
  expect report.labels.last_items(421)
    == [Label.wild] + List.filled(29, Label.stuck) + List.filled(391, Label.moving)
}

type BriefInterval = Int where 1 <= it <= 10
type OutageSeconds = Int where 1 <= it <= 200
type OutageMeters = Int where 1 <= it <= 3000
type Percent = Int where 0 <= it <= 100

// The signal is lost, and the app then repeats a position from some of the way through the gap.
// Each time is some seconds longer than it has to be, and the position some meters farther.
data Outage {
  silent: OutageSeconds,
  held: OutageSeconds,
  along: Percent,
  farther: OutageMeters,
  is_vague: Bool,
}

type Outages = List<Outage> where 1 <= it.size <= 4

fn expect_old_positions_add_nothing(
  outages: [Outage],
  speed: Speed,
  interval: BriefInterval,
  repeats: Bool,
) {
  var log = Recording {}, start = 0
  for leg in 0..=outages.size {
    for second in 0..=100.round_up(interval) by if repeats { 1 } else { interval } {
      time = start + second - second % interval
      log.add(
        (start + second) * 1000,
        Vector { east: F64(speed * time), north: F64(time).sin() },
        5.0,
      )
    }

    outage = outages.get(leg) else break
    lost = start + 100.round_up(interval)
    back = lost + 30 + outage.silent
    start = back + 2 * interval + outage.held

    // A rider who was parked could have covered any less than this since the last line. And a phone
    // that comes back to the very same position can be judged to have been parked, so each differs.
    old_position = Vector {
      east: F64(speed * (lost + (back - lost) * outage.along / 100)),
      north: F64(max(speed * interval, 40) + 32 + outage.farther) + F64(leg) / 8.0,
    }

    for second in lost + 1..start {
      if second >= back {
        log.add(second * 1000, old_position, 5.0, is_jump: true)
      } else if outage.is_vague {
        log.add(second * 1000, old_position, 900.0)
      }
    }
  }

  var real = log.only(i => not log.is_jump[i])
  boundaries = copy log.times
  (report, without) = (measure(edit log, boundaries), measure(edit real, boundaries))
  for i, label in report.labels {
    if log.is_jump[i] {
      expect label == if log.is_jump[i - 1] { :stuck } else { :wild }
    }
  }

  expect report.legs == without.legs
}

test "a log with old positions after its gaps comes out just as it does without them" (
  outages: Outages,
  speed: Speed,
  interval: BriefInterval,
  repeats: Bool,
) {
  expect_old_positions_add_nothing(outages, speed, interval, repeats)
}

// A ride due east, with no lines between seconds 100 and 180.
fn with_gap(east_at: fn(Int) -> Int) -> Recording {
  each_second(600, s => (F64(east_at(s)), 0.0, 5.0)).only(s => not 100 < s < 180)
}

// The first position after the gap is a real one, and is held until some second.
fn held_until(end: Int) -> Distance {
  total_of(with_gap(s => if 180 <= s < end { 1800 } else { 10 * s }))
}

test held_until {
  182 => distance(5200, 800, 80_000)
  183 => distance(5170, 830, 83_000)
}

test "a position after a gap is trusted if the phone was parked there" {
  expect total_of(with_gap(s => 10 * (s - (s - 180).clamp(0, 60)))) == distance(4600, 800, 80_000)
}

// The label of a position that follows some time with no lines, and is repeated for ten seconds.
fn label_after(silent_ms: Int) -> Label {
  var log = each_second(300, s => (if 130 <= s < 140 { 1300.0 } else { F64(10 * s) }, 0.0, 5.0))
    .only(s => not 100 < s < 130)
  log.times[101] = 100_000 + silent_ms
  measure(edit log, [0, 0]).labels[101]
}

test label_after {
  30_000 => :moving
  30_001 => :wild
}

test "one log can have two stale positions, on any clock and any grid" {
  plain = each_second(600, s => match s {
    0..=19 => (0.0, 500.0, 5.0)
    180..=209 => (1010.0, 0.0, 5.0)
    else => (F64(10 * s), 0.0, 5.0)
  }).only(s => not 100 < s < 180)

  (start, east, north) = each((0, 0.0, 0.0), (1_800_000_000_000, 700_000.0, 9_300_000.0))
  log = Recording {
    ..plain,
    times: plain.times.map(time => start + time),
    east: plain.east.map(meters => east + meters),
    north: plain.north.map(meters => north + meters),
  }

  checked = check_pay(log, [start, start + 600_000], [5000])
  expect rejections(plain, checked.report.labels)
    == [(:wild, 0, 0), (:stuck, 1, 19), (:wild, 180, 180), (:stuck, 181, 209)]
  expect checked.report.total == distance(4700, 1100, 130_000)
  expect checked.check.stretches == [
    stretch(:unobserved, start, start + 20_000),
    stretch(:unobserved, start + 100_000, start + 210_000),
  ]
  expect figures(checked.check) == [(5800, 5480, :underpaid, 480)]
}

test "the rule follows the gap limit" {
  var log = each_second(600, s => (if 115 <= s < 125 { 1010.0 } else { F64(10 * s) }, 0.0, 5.0))
    .only(s => not 100 < s < 115)
  report = measure(edit log, [0, 600_000], Options { max_gap_ms: 10_000 })
  expect rejections(log, report.labels) == [(:wild, 115, 115), (:stuck, 116, 124)]
  expect report.total == distance(5750, 250, 25_000)
}
