// A stale position that an app repeats at the start of its log adds nothing.

import /track/fix { Label, Vector, is_kept }
import ./helpers { Recording, distance, each_second, measure, nothing, total_of }

// Five minutes at 10 m/s due east, of which the first seconds are at a position to the north.
fn ride_after(held: Int, north: F64) -> Recording {
  each_second(300, second => {
    if second < held { (0.0, north, 5.0) } else { (10.0 * F64(second), 0.0, 5.0) }
  })
}

test "a stale first position is wild, and the ride is measured from the next" {
  var log = ride_after(20, 500.0)
  report = measure(edit log, [0, 300_000])
  expect report.total == distance(2800, 0, 20_000)
  expect report.labels
    == [Label.wild] + List.filled(19, Label.stuck) + List.filled(281, Label.moving)
}

test "a stale first position adds nothing for a courier who never moved" {
  log = each_second(300, second => {
    if second < 20 { (0.0, 300.0, 5.0) } else { (F64(second).sin(), F64(second).cos(), 5.0) }
  })

  expect total_of(log) == distance(0, 0, 20_000)
}

test "a stale first position adds no unobserved distance either, if it outlasts the gap limit" {
  expect total_of(ride_after(45, 500.0)) == distance(2550, 0, 45_000)
}

test "a first position is trusted for up to twice the interval that follows" {
  expect total_of(ride_after(2, 0.0)) == distance(3000, 0, 0)
  expect total_of(ride_after(3, 0.0)) == distance(2970, 0, 3000)
}

type Speed = Int where 0 <= it <= 15
type Interval = Int where 1 <= it <= 30
type Seconds = Int where 1 <= it <= 600
type Meters = Int where 1 <= it <= 5000
type Along = Int where -1000 <= it <= 1000

// What else the app writes before the first real position.
type Clutter = nothing | vague_first_line | jump_in_the_hold

// It's held for some seconds longer, and is some meters farther from the route, than it has to be.
// A ride that came right by it could have left from there, or have been on a brief trip.
data Stale { longer: Seconds, farther: Meters, east: Along, clutter: Clutter }

test "a log with a stale start comes out just as it does without it" (
  stale: Stale,
  speed: Speed,
  interval: Interval,
  repeats: Bool,
) {
  // A rider who was parked could have covered any less than this since the last line.
  meters = F64(max(speed * interval, 40) + 32 + stale.farther)
  old_position = Vector { east: F64(stale.east), north: meters }
  start = 2 * interval + stale.longer

  var log = Recording {}
  if stale.clutter is :vague_first_line { log.add(-1000, old_position.times(2.0), 900.0) }
  for second in 0..start {
    is_jump = stale.clutter is :jump_in_the_hold and second == start / 2
    log.add(second * 1000, old_position.times(if is_jump { 1000.0 } else { 1.0 }), 5.0)
  }

  for second in 0..=300 by if repeats { 1 } else { interval } {
    time = second - second % interval
    log.add(
      (start + second) * 1000,
      Vector { east: F64(speed * time), north: F64(time).sin() },
      5.0,
    )
  }

  var real = log.only(i => log.times[i] >= start * 1000)
  boundaries = [0] + real.times
  (report, without) = (measure(edit log, boundaries), measure(edit real, boundaries))

  // A phone that comes back to its position can be judged to have been parked there.
  kept_in_hold = report.labels[..start].count(label => is_kept(label))
  if stale.clutter is :jump_in_the_hold and kept_in_hold > 1 { return }

  expect report.legs[0] == distance(0, 0, start * 1000)
  expect report.legs == without.legs
  expect log.only(i => log.times[i] >= start * 1000) == real
}

// The labels of the first four lines, of a log with a line at each of these seconds and positions.
fn first_labels(lines: [(Int, F64)]) -> List<Label> {
  var log = Recording {}
  for (second, east) in lines { log.add(second * 1000, Vector { east, north: 0.0 }, 5.0) }
  copy measure(edit log, [0, 0]).labels[..4]
}

test "a stale position doesn't cost the first real ones, though it's wild anyway" {
  lines: List<(Int, F64)> = [(0, 73.0), (1, 73_000.0), (2, 73.0)]
  expect first_labels(lines + List.filled_by(20, i => (3 + i, F64(i).sin())))
    == [:wild, :wild, :wild, :stationary]

  var log = each_second(300, second => {
    if second < 6 {
      (63.2, -36.5, 5.0)
    } else {
      (14.0 * F64(second - 6), F64(second - 6).sin(), 5.0)
    }
  }).only(second => second < 6 or second % 2 == 0)

  expect measure(edit log, [0, 300_000]).total.unobserved_ms == 6000
}

test "a first position is trusted if it isn't repeated, or if there's no third" {
  expect first_labels([(0, 0.0), (20, 200.0), (21, 210.0), (22, 220.0)])
    .all(label => label is :moving)
  expect first_labels([(0, 0.0), (10, 0.0), (19, 0.0), (20, 200.0)])
    == [:moving, :stuck, :stuck, :moving]
}

test "a first position is trusted if the phone was parked there" {
  var log = each_second(300, second => (5.0 * F64(max(second - 20, 0)), 0.0, 5.0))
  report = measure(edit log, [0, 300_000])
  expect report.labels[0] is :stationary and report.total.unobserved_ms == 0

  // Its only repeat is from when the rider may have been leaving.
  expect first_labels([(0, 0.0), (28, 0.0), (30, 50.0), (35, 100.0)])
    == [:moving, :stuck, :moving, :moving]
}

test "only the first position is distrusted, though the second is held in the same way" {
  expect first_labels([(0, 0.0), (19, 0.0), (20, 200.0), (24, 200.0), (25, 250.0), (26, 260.0)])
    == [:wild, :stuck, :moving, :stuck]
}

test "a jump in the middle of a stale position doesn't let the rest of it in" {
  var log = ride_after(20, 500.0)
  log.north[10] = each(900.0, 9000.0)
  expect total_of(log) == distance(2800, 0, 20_000)
}

test "a good first position doesn't give way to a jump that follows it" {
  var log = each_second(300, second => {
    time = second - second % 5
    (10.0 * F64(time), if 5 <= time < 15 { 110.0 + 8.0 * F64(15 - time) } else { 0.0 }, 5.0)
  })

  report = measure(edit log, [0, 300_000])
  expect report.labels[5] is :wild and report.labels[10] is :wild
  expect report.total.measured_m <= 3000
}

test "nor does a jump cost the start by passing for a quick third position" {
  var log = each_second(300, second => (10.0 * F64(second - second % 5), 0.0, 5.0))
  log.north[6] = 5000.0
  expect total_of(log) == distance(3000, 0, 0)
}
