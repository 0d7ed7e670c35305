// Turns a path into distances. Each step is rounded once, to millimeters, and from there on the
// arithmetic is exact.

part proofs/odometer

import ./fix { Time, Vector, Waypoint }

// What a leg or a whole trip came to.
pub data Distance {
  // The meters that were ridden while the phone was giving good readings.
  measured_m: Int,
  // The meters in a straight line across each long gap. A winding road is longer than that.
  unobserved_m: Int,
  // The time that was spent in long gaps, or before the first kept reading or after the last.
  unobserved_ms: Int,
}

// What's added between one waypoint and the next.
pub data Step { start: Time, end: Time, measured_mm: Size, unobserved_mm: Size, is_gap: Bool }
  where start < end

// The part of an amount that a step has added by some time, at a steady rate.
pub spec fn exact_share(step: Step, amount: Int, time: Int) -> Int {
  if time >= step.end {
    amount
  } else if time <= step.start {
    0
  } else {
    amount * (time - step.start) / (step.end - step.start)
  }
}

pub spec fn measured_mm_by(steps: [Step], time: Int) -> Int {
  steps.sum(step => exact_share(step, step.measured_mm, time))
}

pub spec fn unobserved_mm_by(steps: [Step], time: Int) -> Int {
  steps.sum(step => exact_share(step, step.unobserved_mm, time))
}

spec fn observed_share(step: Step, time: Int) -> Int {
  if step.is_gap { 0 } else { min(max(time, step.start), step.end) - step.start }
}

// How long has been spent in steps that aren't gaps.
pub spec fn observed_ms_by(steps: [Step], time: Int) -> Int {
  steps.sum(step => observed_share(step, time))
}

pub spec fn are_in_order(steps: [Step]) -> Bool {
  every i in 0..steps.size {
    every j in i + 1..steps.size { steps[i].end <= steps[j].start }
  }
}

pub spec fn times_rise(path: [Waypoint]) -> Bool {
  every i in 0..path.size {
    every j in i + 1..path.size { path[i].time < path[j].time }
  }
}

// Says that whole meters are less than a meter from the millimeters that they stand for.
pub spec fn is_rounding_of(meters: Int, millimeters: Int) -> Bool {
  (meters * 1000 - millimeters).abs() < 1000
}

pub type Millimeters = Int where 0 <= it <= 1 << 62

// What all the steps have added by some time.
data Counts { measured_mm: Millimeters = 0, unobserved_mm: Millimeters = 0, observed_ms: Size = 0 }

// Nothing proves that the smoother's floats stay finite, so that's checked at each step.
pub fn path_left_the_earth() -> never {
  panic("a path stays near its readings, which are on Earth")
}

// This would take over 4 trillion km, and 16,000 years at 144 km/h are only 20 billion.
pub fn odometer_is_full() -> never { panic("a trip's millimeters fit in 62 bits") }

pub fn millimeters_between(from: Vector, to: Vector) -> Size {
  claim line_mm(from, to) is some(line) and result == line

  millimeters = (from.distance_to(to) * 1000.0).round()
  millimeters.to_int(0, 1 << 56) else path_left_the_earth()
}

fn step_between(from: Waypoint, to: Waypoint, max_gap_ms: Int) -> Step {
  require from.time < to.time

  claim is_step_between(result, from, to, max_gap_ms)

  length = if from.is_stationary and to.is_stationary {
    0
  } else {
    millimeters_between(from.position, to.position)
  }

  (start, end) = (from.time, to.time)
  if end - start > max_gap_ms {
    Step { start, end, measured_mm: 0, unobserved_mm: length, is_gap: true }
  } else {
    Step { start, end, measured_mm: length, unobserved_mm: 0, is_gap: false }
  }
}

// The length of a straight line, to the nearest millimeter. It shares no code with what it checks.
pub spec fn line_mm(from: Vector, to: Vector) -> Int? {
  (east, north) = (to.east - from.east, to.north - from.north)
  ((east * east + north * north).sqrt() * 1000.0).round().to_int()
}

// Says that a step adds nothing in a stop, and otherwise the length of its line. That's unobserved
// in a gap, and measured anywhere else.
spec fn is_step_between(step: Step, from: Waypoint, to: Waypoint, max_gap_ms: Int) -> Bool {
  length = step.measured_mm + step.unobserved_mm
  step.start == from.time
    and step.end == to.time
    and step.is_gap == (to.time - from.time > max_gap_ms)
    and (if step.is_gap { step.measured_mm == 0 } else { step.unobserved_mm == 0 })
    and if from.is_stationary and to.is_stationary {
      length == 0
    } else {
      line_mm(from.position, to.position) is some(line) and length == line
    }
}

// Says that a step joins each waypoint to the next.
pub spec fn are_steps_of(steps: [Step], path: [Waypoint], max_gap_ms: Int) -> Bool {
  steps.size == max(path.size - 1, 0)
    and every i, step in steps { is_step_between(step, path[i], path[i + 1], max_gap_ms) }
}

pub fn steps_along(path: [Waypoint], max_gap_ms: Int) -> List<Step> {
  proved require times_rise(path)

  claim are_steps_of(result, path, max_gap_ms) and are_in_order(result)

  List.filled_by(max(path.size - 1, 0), i => step_between(path[i], path[i + 1], max_gap_ms))
}

// Returns the part of an amount that a step has added by some time, at a steady rate.
pub fn Step.share(self, amount: Size, time: Time) -> Int {
  claim result == exact_share(self, amount, time) and 0 <= result <= amount

  if time >= @end { return amount }
  if time <= @start { return 0 }
  amount.mul_div(time - @start, @end - @start, :floor) else never
}

fn Counts.after(self, step: Step, time: Time) -> Counts {
  Counts {
    measured_mm: Millimeters.of(@measured_mm + step.share(step.measured_mm, time))
      else odometer_is_full(),
    unobserved_mm: Millimeters.of(@unobserved_mm + step.share(step.unobserved_mm, time))
      else odometer_is_full(),
    observed_ms: @observed_ms
      + if step.is_gap { 0 } else { time.clamp(step.start, step.end) - step.start },
  }
}

// Reads the odometer at each of the times.
fn counts_at(steps: [Step], times: [Time]) -> List<Counts> {
  proved require are_in_order(steps) and times.is_sorted()

  claim result.size == times.size
  claim every i, time in times {
    result[i].measured_mm == measured_mm_by(steps, time)
      and result[i].unobserved_mm == unobserved_mm_by(steps, time)
      and result[i].observed_ms == observed_ms_by(steps, time)
  }

  var counts = List<Counts>(), finished = Counts {}, next = 0
  for at, time in times {
    invariant 0 <= next <= steps.size and counts.size == at
    invariant finished.observed_ms
      <= if next == 0 { 0 } else { steps[next - 1].end - steps[0].start }
    invariant next == 0 or (at > 0 and steps[next - 1].end <= times[at - 1])

    while next < steps.size and steps[next].end <= time {
      invariant finished.observed_ms
        <= if next == 0 { 0 } else { steps[next - 1].end - steps[0].start }
      invariant finished.measured_mm == steps[..next].sum(step => step.measured_mm)
      invariant finished.unobserved_mm == steps[..next].sum(step => step.unobserved_mm)
      invariant finished.observed_ms == steps[..next].sum(step => observed_share(step, step.end))

      finished = finished.after(steps[next], time)
      next += 1
    }

    proof only_one_step_is_under_way(steps, next, time)
    counts.push(if next < steps.size { finished.after(steps[next], time) } else { finished })
  }

  counts
}

pub fn whole_meters(millimeters: Int) -> Int { (millimeters + 500) / 1000 }

// The odometer is rounded, and not the leg, so that legs add up however the trip is divided.
fn distance_between(start: Counts, end: Counts, duration_ms: Int) -> Distance {
  Distance {
    measured_m: whole_meters(end.measured_mm) - whole_meters(start.measured_mm),
    unobserved_m: whole_meters(end.unobserved_mm) - whole_meters(start.unobserved_mm),
    unobserved_ms: duration_ms - (end.observed_ms - start.observed_ms),
  }
}

pub data Tally { legs: List<Distance>, total: Distance }

// Returns the distance from each boundary to the next, and from the first to the last.
pub fn tally(steps: [Step], boundaries: [Time]) -> Tally {
  proved require are_in_order(steps) and boundaries.size >= 2 and boundaries.is_sorted()

  claim result.legs.size == boundaries.size - 1
  claim result.total.measured_m + result.total.unobserved_m <= 1 << 56
  claim result.legs.sum(leg => leg.measured_m) == result.total.measured_m
  claim result.legs.sum(leg => leg.unobserved_m) == result.total.unobserved_m
  claim result.legs.sum(leg => leg.unobserved_ms) == result.total.unobserved_ms
  claim every i, leg in result.legs { matches_steps(leg, steps, boundaries[i], boundaries[i + 1]) }
  claim matches_steps(result.total, steps, boundaries[0], boundaries[boundaries.size - 1])

  counts = counts_at(steps, boundaries)
  last = boundaries.size - 1
  var legs = List<Distance>()
  for i in 0..last {
    invariant legs.size == i

    // The roundings between legs cancel out.
    invariant legs.sum(leg => leg.measured_m)
      == whole_meters(counts[i].measured_mm) - whole_meters(counts[0].measured_mm)

    legs.push(distance_between(counts[i], counts[i + 1], boundaries[i + 1] - boundaries[i]))
  }

  Tally { legs, total: distance_between(counts[0], counts[last], boundaries[last] - boundaries[0]) }
}

// Says that a leg has what the steps added during it, to within a meter, and that the rest of
// its time is unobserved.
pub spec fn matches_steps(leg: Distance, steps: [Step], start: Int, end: Int) -> Bool {
  is_rounding_of(leg.measured_m, measured_mm_by(steps, end) - measured_mm_by(steps, start))
    and is_rounding_of(
      leg.unobserved_m,
      unobserved_mm_by(steps, end) - unobserved_mm_by(steps, start),
    )
    and leg.unobserved_ms
      == end - start - (observed_ms_by(steps, end) - observed_ms_by(steps, start))
}

// Says that no figure is negative, and that no more time is unobserved than there was.
pub spec fn is_possible(leg: Distance, start: Int, end: Int) -> Bool {
  leg.measured_m >= 0 and leg.unobserved_m >= 0 and 0 <= leg.unobserved_ms <= end - start
}
