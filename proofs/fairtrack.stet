part of fairtrack

// Says that the path has a waypoint for each kept reading, with its time and its label.
spec fn follows_labels(times: [Int], labels: [Label], kept: [Int], path: [Waypoint]) -> Bool {
  times.size == labels.size
    and times.is_sorted()
    and kept.size == path.size
    and lists_kept(kept, labels)
    and every i, point in path {
      point.time == times[kept[i]] and (labels[kept[i]] is :stationary) == point.is_stationary
    }
}

proof fn stops_overlap_only_idle_steps(
  times: [Int],
  labels: [Label],
  kept: [Int],
  path: [Waypoint],
  start: Int,
  end: Int,
) {
  require follows_labels(times, labels, kept, path)

  claim if is_within_stop(times, labels, start, end) {
    every i in 0..path.size - 1 {
      path[i + 1].time <= start
        or end <= path[i].time
        or (path[i].is_stationary and path[i + 1].is_stationary)
    }
  }
}

proof fn stops_and_gaps_add_nothing(
  times: [Int],
  labels: [Label],
  kept: [Int],
  path: [Waypoint],
  steps: [odometer.Step],
  boundaries: [Time],
  legs: [Distance],
  max_gap_ms: Int,
) {
  require follows_labels(times, labels, kept, path)
    and odometer.are_steps_of(steps, path, max_gap_ms)
  require boundaries.is_sorted() and legs.size == boundaries.size - 1
  require every i, leg in legs {
    odometer.matches_steps(leg, steps, boundaries[i], boundaries[i + 1])
  }

  claim every i, leg in legs {
    if is_within_stop(times, labels, boundaries[i], boundaries[i + 1]) {
      leg.measured_m == 0 and leg.unobserved_m == 0
    }
  } by {
    stops_overlap_only_idle_steps(times, labels, kept, path, boundaries[i], boundaries[i + 1])
    odometer.idle_steps_add_nothing(leg, steps, boundaries[i], boundaries[i + 1])
  }

  claim every i, leg in legs {
    if is_within_gap(times, labels, max_gap_ms, boundaries[i], boundaries[i + 1]) {
      leg.measured_m == 0 and leg.unobserved_ms == boundaries[i + 1] - boundaries[i]
    }
  } by {
    odometer.idle_steps_add_nothing(leg, steps, boundaries[i], boundaries[i + 1])
  }
}

proof fn figures_are_possible(tally: odometer.Tally, steps: [odometer.Step], boundaries: [Time]) {
  require odometer.are_in_order(steps) and boundaries.is_sorted()
  require tally.legs.size == boundaries.size - 1
  require odometer.matches_steps(tally.total, steps, boundaries[0], boundaries[boundaries.size - 1])
  require every i, leg in tally.legs {
    odometer.matches_steps(leg, steps, boundaries[i], boundaries[i + 1])
  }

  claim odometer.is_possible(tally.total, boundaries[0], boundaries[boundaries.size - 1]) by {
    odometer.matching_legs_are_possible(
      tally.total,
      steps,
      boundaries[0],
      boundaries[boundaries.size - 1],
    )
  }

  claim every i, leg in tally.legs { odometer.is_possible(leg, boundaries[i], boundaries[i + 1]) }
}

// A reading between two waypoints of one stop is at the first of them.
proof fn stays_at_stop(position: Vector, path: [Waypoint], time: Int, first: Int, last: Int) {
  require stops.stops_are_frozen(path) and is_on_path(position, path, time)
  require 0 <= first <= last < path.size and path[first].time <= time <= path[last].time
  require every k in first..=last { path[k].is_stationary }

  claim identical(position, path[first].position)

  decreases last - first

  if first < last and path[first + 1].time <= time {
    stays_at_stop(position, path, time, first + 1, last)
  }
}

proof fn stop_is_a_point(
  times: [Int],
  east: [F64],
  north: [F64],
  labels: [Label],
  kept: [Int],
  path: [Waypoint],
  first: Int,
  last: Int,
) {
  require follows_labels(times, labels, kept, path) and stops.stops_are_frozen(path)
  require east.size == times.size and north.size == times.size and 0 <= first <= last < times.size
  require every i, time in times {
    is_on_path(Vector { east: east[i], north: north[i] }, path, time)
  }

  claim if is_stop(labels, first, last) {
    every i in first..=last {
      identical(east[i], east[first]) and identical(north[i], north[first])
    }
  }

  if is_stop(labels, first, last) and kept.find(first) is some(a) and kept.find(last) is some(b) {
    prove every i in first..=last {
      identical(Vector { east: east[i], north: north[i] }, path[a].position)
    } by {
      stays_at_stop(Vector { east: east[i], north: north[i] }, path, times[i], a, b)
    }
  }
}

proof fn stops_are_points(
  times: [Int],
  east: [F64],
  north: [F64],
  labels: [Label],
  kept: [Int],
  path: [Waypoint],
) {
  require follows_labels(times, labels, kept, path) and stops.stops_are_frozen(path)
  require east.size == times.size and north.size == times.size
  require every i, time in times {
    is_on_path(Vector { east: east[i], north: north[i] }, path, time)
  }

  claim every first in 0..times.size {
    every last in first..times.size {
      if is_stop(labels, first, last) {
        every i in first..=last {
          identical(east[i], east[first]) and identical(north[i], north[first])
        }
      }
    }
  } by {
    stop_is_a_point(times, east, north, labels, kept, path, first, last)
  }
}
