part of fairtrack

// Says that the path has a waypoint for each kept reading, with its time and its label.
spec fn follows_labels(times: [Int], labels: [Label], kept: [Int], path: [Waypoint]) -> Bool {
  times.size == labels.size
    and times.is_sorted()
    and kept.size == path.size
    and fix.lists_kept(kept, labels)
    and every i, point in path {
      point.time == times[kept[i]] and (labels[kept[i]] is :stationary) == point.is_stationary
    }
}

proof fn stops_overlap_only_idle_steps(
  times: [Int],
  labels: [Label],
  kept: [Int],
  path: [Waypoint],
  start: Int,
  end: Int,
) {
  require follows_labels(times, labels, kept, path)

  claim if is_within_stop(times, labels, start, end) {
    every i in 0..path.size - 1 {
      path[i + 1].time <= start
        or end <= path[i].time
        or (path[i].is_stationary and path[i + 1].is_stationary)
    }
  }
}

proof fn stops_and_gaps_add_nothing(
  times: [Int],
  labels: [Label],
  kept: [Int],
  path: [Waypoint],
  steps: [odometer.Step],
  boundaries: [Time],
  legs: [Distance],
  max_gap_ms: Int,
) {
  require follows_labels(times, labels, kept, path)
    and odometer.are_steps_of(steps, path, max_gap_ms)
  require boundaries.is_sorted() and legs.size == boundaries.size - 1
  require every i, leg in legs {
    odometer.is_fair(leg, steps, boundaries[i], boundaries[i + 1])
  }

  claim every i, leg in legs {
    if is_within_stop(times, labels, boundaries[i], boundaries[i + 1]) {
      leg.measured_m == 0 and leg.unobserved_m == 0
    }
  } by {
    stops_overlap_only_idle_steps(times, labels, kept, path, boundaries[i], boundaries[i + 1])
    odometer.idle_steps_add_nothing(leg, steps, boundaries[i], boundaries[i + 1])
  }

  claim every i, leg in legs {
    if is_within_gap(times, labels, max_gap_ms, boundaries[i], boundaries[i + 1]) {
      leg.measured_m == 0 and leg.unobserved_ms == boundaries[i + 1] - boundaries[i]
    }
  } by {
    odometer.idle_steps_add_nothing(leg, steps, boundaries[i], boundaries[i + 1])
  }
}

proof fn figures_are_possible(tally: odometer.Tally, steps: [odometer.Step], boundaries: [Time]) {
  require odometer.are_in_order(steps) and boundaries.is_sorted()
  require tally.legs.size == boundaries.size - 1
  require odometer.is_fair(tally.total, steps, boundaries[0], boundaries[boundaries.size - 1])
  require every i, leg in tally.legs {
    odometer.is_fair(leg, steps, boundaries[i], boundaries[i + 1])
  }

  claim odometer.is_possible(tally.total, boundaries[0], boundaries[boundaries.size - 1]) by {
    odometer.fair_legs_are_possible(
      tally.total,
      steps,
      boundaries[0],
      boundaries[boundaries.size - 1],
    )
  }

  claim every i, leg in tally.legs {
    odometer.is_possible(leg, boundaries[i], boundaries[i + 1])
  } by {
    odometer.fair_legs_are_possible(leg, steps, boundaries[i], boundaries[i + 1])
  }
}
