// The rules have to hold for whatever a phone writes, and not only for a real ride.

import /fairtrack { Options }
import /track/fix { Vector, is_kept }
import ./helpers { Recording, measure }

table Wait | ms: Int {
  no_time  | 0
  instant  | 1
  second   | 1000
  pause    | 5000
  at_limit | 30_000
  too_long | 30_001
  hour     | 3_600_000
  century  | 3_000_000_000_000
}

// A reading is either near the courier's last one, or is any floats at all.
type Place = near(i8, i8, u8) | same | anywhere(F64, F64, F64)
data Entry { wait: Wait, place: Place }

const loosest = Options { max_gap_ms: 3_600_000, max_accuracy_m: 10_000.0 }

type Entries = List<Entry> where 2 <= it.size <= 60

test "any log gives a finite path, and a leg for each step obeys the rules" (entries: Entries) {
  var times = List<Int>(), east = List<F64>(), north = List<F64>(), accuracy = List<F64>()
  var time = 0, here = Vector { east: 700_000.0, north: 9_300_000.0 }
  for entry in entries {
    time += entry.wait.ms
    if entry.place is :near(x, y, _) { here = here.plus(Vector { east: F64(x), north: F64(y) }) }
    (x, y, radius) = match entry.place {
      :near(_, _, radius) => (here.east, here.north, F64(radius) / 4.0)
      :same => (here.east, here.north, 5.0)
      :anywhere(x, y, radius) => (x, y, radius)
    }

    times.push(time)
    east.push(x)
    north.push(y)
    accuracy.push(radius)
  }

  options = each(Options {}, loosest)
  report = fairtrack.measure(times, edit east, edit north, accuracy, times, options)
  expect report.legs.sum(leg => leg.measured_m) == report.total.measured_m
  expect report.legs.sum(leg => leg.unobserved_m) == report.total.unobserved_m

  // A repeat isn't a jump.
  for i in 1..times.size {
    if entries[i].place is :same
        and entries[i - 1].place is :same
        and report.labels[i - 1] is not :repeated {
      expect report.labels[i] is not :wild
    }
  }

  kept = List.filled_by(times.size, i => i).filter(i => is_kept(report.labels[i]))

  // Rejecting every reading would keep the other rules.
  expect not kept.is_empty() or not report.labels.any(label => label is :wild | :stuck)

  for run in kept.chunks_by(i => report.labels[i]) {
    if report.labels[run[0]] is :stationary {
      expect times[run[run.size - 1]] - times[run[0]] >= 4000
    }
  }

  if not kept.is_empty() { expect (east + north).all(meters => meters.is_finite()) }
  for next in 1..kept.size {
    (from, to) = (kept[next - 1], kept[next])
    measured = report.legs[from..to].sum(leg => leg.measured_m)
    unobserved = report.legs[from..to].sum(leg => leg.unobserved_m)
    if times[to] - times[from] > options.max_gap_ms {
      expect measured == 0
    } else {
      expect unobserved == 0
    }

    if report.labels[from] is :stationary and report.labels[to] is :stationary {
      expect measured == 0 and unobserved == 0
      expect east[from] == east[to] and north[from] == north[to]
    }

    // Anyone can check a distance from the corrected positions.
    straight = (east[to] - east[from]).hypot(north[to] - north[from])
    expect (F64(measured + unobserved) - straight).abs() < 1.001
  }
}

table Radius | meters: F64 {
  tiny       | 1e-300
  good       | 5.0
  poor       | 500.0
  worst      | 10_000.0
}

type Count = Int where 1 <= it <= 40
data Stretch { wait: Wait, radius: Radius, count: Count, swings: Bool, pace: i8 }
type Stretches = List<Stretch> where 1 <= it.size <= 12

// The smoother's floats aren't proved to stay in range, and a step of 7e13 m would abort the call.
// So this moves as far as is allowed, with times and accuracies that are many powers of ten apart,
// and expects a wide margin. Such a log has no right answer, so the path needn't be near it.
fn expect_far_from_aborting(stretches: [Stretch], start: i8) {
  var log = Recording {}, time = 0, east = 1e8 * F64(start) / 128.0
  for stretch in stretches {
    wait_ms = min(stretch.wait.ms, 86_400_000)
    reach = 0.04 * F64(wait_ms) + 6.0 * stretch.radius.meters
    for i in 0..stretch.count {
      direction = if stretch.swings and i % 2 == 1 { -1.0 } else { 1.0 }
      time += wait_ms
      east += direction * reach * F64(stretch.pace) / 180.0
      log.add(time, Vector { east, north: -east }, stretch.radius.meters)
    }
  }

  _ = measure(edit log, [0, time], loosest)
  expect (log.east + log.north).all(meters => meters.abs() < 1e11)
}

test "the harshest logs are far from aborting the call" (stretches: Stretches, start: i8) {
  expect_far_from_aborting(stretches, start)
}

test "so is a leap by very poor readings, whose repeats claim to be exact" {
  exact = Stretch { wait: :instant, radius: :tiny, count: 25, swings: false, pace: 0 }
  leap = Stretch { ..exact, radius: :worst, count: each(2, 40), pace: each(8, 127) }
  later = Stretch { ..exact, wait: :hour, radius: :worst, count: 2 }
  expect_far_from_aborting([Stretch { ..exact, pace: 1 }, leap, exact, later], 0)
}
