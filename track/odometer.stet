// Turns a path into distances. Each step is rounded once, to millimeters, and from there on the
// arithmetic is exact.

import ./fix { Time, Waypoint }

// What a leg or a whole trip came to.
pub data Distance {
  // The meters that were ridden while the phone was giving good readings.
  measured_m: Int,
  // The meters in a straight line across each long gap. The real route was at least this long.
  unobserved_m: Int,
  // The time that was spent in long gaps, or before the first kept reading or after the last.
  unobserved_ms: Int,
}

// What's added between one waypoint and the next.
data Step { start: Time, end: Time, measured_mm: Size, unobserved_mm: Size, observed_ms: Size }

// What all the steps have added by some time.
data Counts { measured_mm: Int = 0, unobserved_mm: Int = 0, observed_ms: Int = 0 }

fn millimeters_between(from: Waypoint, to: Waypoint) -> Size {
  millimeters = (from.position.distance_to(to.position) * 1000.0).round()
  millimeters.to_int(0, 1 << 56) else panic("a path stays near its readings, which are on Earth")
}

fn step_between(from: Waypoint, to: Waypoint, max_gap_ms: Int) -> Step {
  require from.time < to.time

  length = if from.is_stationary and to.is_stationary { 0 } else { millimeters_between(from, to) }
  (start, end) = (from.time, to.time)
  if end - start > max_gap_ms {
    Step { start, end, measured_mm: 0, unobserved_mm: length, observed_ms: 0 }
  } else {
    Step { start, end, measured_mm: length, unobserved_mm: 0, observed_ms: end - start }
  }
}

// Returns the part of an amount that a step has added by some time, at a steady rate.
fn Step.share(self, amount: Size, time: Time) -> Int {
  if time >= @end { return amount }
  if time <= @start { return 0 }
  amount.mul_div(time - @start, @end - @start, :floor) else never
}

fn Counts.after(self, step: Step, time: Time) -> Counts {
  Counts {
    measured_mm: @measured_mm + step.share(step.measured_mm, time),
    unobserved_mm: @unobserved_mm + step.share(step.unobserved_mm, time),
    observed_ms: @observed_ms + step.share(step.observed_ms, time),
  }
}

// Reads the odometer at each of the times.
fn counts_at(steps: [Step], times: [Time]) -> List<Counts> {
  var counts = List<Counts>(), finished = Counts {}, next = 0
  for time in times {
    while next < steps.size and steps[next].end <= time {
      finished = finished.after(steps[next], time)
      next += 1
    }

    counts.push(if next < steps.size { finished.after(steps[next], time) } else { finished })
  }

  counts
}

fn whole_meters(millimeters: Int) -> Int { (millimeters + 500) / 1000 }

// The odometer is rounded, and not the leg, so that legs add up however the trip is divided.
fn distance_between(start: Counts, end: Counts, duration_ms: Int) -> Distance {
  Distance {
    measured_m: whole_meters(end.measured_mm) - whole_meters(start.measured_mm),
    unobserved_m: whole_meters(end.unobserved_mm) - whole_meters(start.unobserved_mm),
    unobserved_ms: duration_ms - (end.observed_ms - start.observed_ms),
  }
}

pub data Tally { legs: List<Distance>, total: Distance }

// Returns the distance from each boundary to the next, and from the first to the last.
pub fn tally(path: [Waypoint], boundaries: [Time], max_gap_ms: Int) -> Tally {
  require boundaries.size >= 2 and boundaries.is_sorted()

  steps = List.filled_by(max(path.size - 1, 0), i => step_between(path[i], path[i + 1], max_gap_ms))
  counts = counts_at(steps, boundaries)
  last = boundaries.size - 1
  Tally {
    legs: List.filled_by(last, leg => {
      distance_between(counts[leg], counts[leg + 1], boundaries[leg + 1] - boundaries[leg])
    }),
    total: distance_between(counts[0], counts[last], boundaries[last] - boundaries[0]),
  }
}
