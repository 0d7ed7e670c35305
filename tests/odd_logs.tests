// The rules have to hold for whatever a phone writes, and not only for a real ride.

import /fairtrack { Options }
import /track/fix { Vector, is_kept }

table Wait | ms: Int {
  no_time  | 0
  instant  | 1
  second   | 1000
  pause    | 5000
  at_limit | 30_000
  too_long | 30_001
  hour     | 3_600_000
  century  | 3_000_000_000_000
}

// A reading is either near the courier's last one, or is any floats at all.
type Place = near(i8, i8, u8) | same | anywhere(F64, F64, F64)
data Entry { wait: Wait, place: Place }

const loosest = Options { max_gap_ms: 3_600_000, max_accuracy_m: 10_000.0 }

type Entries = List<Entry> where 2 <= it.size <= 60

test "any log gives a finite path, and a leg for each step obeys the rules" (entries: Entries) {
  var times = List<Int>(), east = List<F64>(), north = List<F64>(), accuracy = List<F64>()
  var time = 0, here = Vector { east: 700_000.0, north: 9_300_000.0 }
  for entry in entries {
    time += entry.wait.ms
    if entry.place is :near(x, y, _) { here = here.plus(Vector { east: F64(x), north: F64(y) }) }
    (x, y, radius) = match entry.place {
      :near(_, _, radius) => (here.east, here.north, F64(radius) / 4.0)
      :same => (here.east, here.north, 5.0)
      :anywhere(x, y, radius) => (x, y, radius)
    }

    times.push(time)
    east.push(x)
    north.push(y)
    accuracy.push(radius)
  }

  options = each(Options {}, loosest)
  report = fairtrack.measure(times, edit east, edit north, accuracy, times, options)
  expect report.legs.sum(leg => leg.measured_m) == report.total.measured_m
  expect report.legs.sum(leg => leg.unobserved_m) == report.total.unobserved_m

  // A repeat isn't a jump.
  for i in 1..times.size {
    if entries[i].place is :same
        and entries[i - 1].place is :same
        and report.labels[i - 1] is not :repeated {
      expect report.labels[i] is not :wild
    }
  }

  kept = List.filled_by(times.size, i => i).filter(i => is_kept(report.labels[i]))
  if not kept.is_empty() { expect (east + north).all(meters => meters.is_finite()) }
  for next in 1..kept.size {
    (from, to) = (kept[next - 1], kept[next])
    measured = report.legs[from..to].sum(leg => leg.measured_m)
    unobserved = report.legs[from..to].sum(leg => leg.unobserved_m)
    if times[to] - times[from] > options.max_gap_ms {
      expect measured == 0
    } else {
      expect unobserved == 0
    }

    if report.labels[from] is :stationary and report.labels[to] is :stationary {
      expect measured == 0 and unobserved == 0
      expect east[from] == east[to] and north[from] == north[to]
    }

    // Anyone can check a distance from the corrected positions.
    straight = (east[to] - east[from]).hypot(north[to] - north[from])
    expect (F64(measured + unobserved) - straight).abs() < 1.001
  }
}
