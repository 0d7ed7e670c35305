// The terms that the claims on `measure` and `check_pay` are written in. None of this is ever run.

part of fairtrack

// Says that `measure` has no reason to refuse a call.
spec fn is_well_formed(
  times_ms: [Int],
  east_m: [F64],
  north_m: [F64],
  accuracy_m: [F64],
  boundaries_ms: [Int],
  options: Options,
) -> Bool {
  1 <= options.max_gap_ms <= 3_600_000
    and 0.0 < options.max_accuracy_m <= 10_000.0
    and east_m.size == times_ms.size
    and north_m.size == times_ms.size
    and accuracy_m.size == times_ms.size
    and is_timeline(times_ms)
    and is_timeline(boundaries_ms)
    and boundaries_ms.size >= 2
}

spec fn is_timeline(times_ms: [Int]) -> Bool {
  times_ms.is_sorted() and every time in times_ms { -max_time_ms <= time <= max_time_ms }
}

// Says that `log` has each of the caller's readings.
spec fn is_log(log: [Fix], times: [Int], east: [F64], north: [F64], accuracy: [F64]) -> Bool {
  log.size == times.size and every i, fix in log {
    fix.time == times[i]
      and identical(fix.position, Vector { east: east[i], north: north[i] })
      and identical(fix.accuracy, accuracy[i])
  }
}

// The index of each reading that's labeled as kept, in order.
spec fn indexes_labeled_kept(labels: [Label]) -> [Int] {
  range_list(0, labels.size).filter(i => labels[i] is :moving | :stationary)
}

// Says that `readings` are exactly those of the log that are labeled as kept, in order.
spec fn are_kept_readings(
  readings: [Fix],
  times: [Int],
  east: [F64],
  north: [F64],
  accuracy: [F64],
  labels: [Label],
) -> Bool {
  kept = indexes_labeled_kept(labels)
  readings.size == kept.size and every k, i in kept {
    readings[k].time == times[i]
      and identical(readings[k].position, Vector { east: east[i], north: north[i] })
      and identical(readings[k].accuracy, accuracy[i])
  }
}

// Says that the path has a waypoint for each kept reading, and that every reading is on it.
spec fn is_corrected_path(
  path: [Waypoint],
  times: [Int],
  east: [F64],
  north: [F64],
  labels: [Label],
) -> Bool {
  kept = indexes_labeled_kept(labels)
  path.size == kept.size
    and (every k, i in kept {
      path[k].time == times[i] and path[k].is_stationary == (labels[i] is :stationary)
    })
    and every i, time in times {
      is_on_path(Vector { east: east[i], north: north[i] }, path, time)
    }
}

// Says that each leg, and the total, has what the path's steps add in its time.
spec fn measures_path(
  report: Report,
  path: [Waypoint],
  boundaries: [Int],
  max_gap_ms: Int,
) -> Bool {
  any steps: List<odometer.Step> {
    odometer.are_steps_of(steps, path, max_gap_ms)
      and odometer.matches_steps(
        report.total,
        steps,
        boundaries[0],
        boundaries[boundaries.size - 1],
      )
      and every i, leg in report.legs {
        odometer.matches_steps(leg, steps, boundaries[i], boundaries[i + 1])
      }
  }
}

// Says that a check is the right one for the path's steps, as the terms grade them.
spec fn checks_path(
  checked: PayReport,
  readings: [Fix],
  path: [Waypoint],
  boundaries: [Int],
  paid: [Int],
  options: Options,
  terms: Terms,
) -> Bool {
  any steps: List<odometer.Step> {
    any graded: List<doubt.GradedStep> {
      odometer.are_steps_of(steps, path, options.max_gap_ms)
        and doubt.are_graded(
          graded, steps, readings, path, terms.good_accuracy_m, terms.max_firm_step_ms,
        )
        and doubt.are_in_order(graded)
        and pay.is_trip_check(checked.check, graded, boundaries, checked.report.legs, paid, terms)
    }
  }
}

// Says that two readings are stationary, with no moving one between them.
spec fn is_stop(labels: [Label], first: Int, last: Int) -> Bool {
  labels[first] is :stationary
    and labels[last] is :stationary
    and every i in first..last { labels[i] is not :moving }
}

// Says that a period is part of a stop.
spec fn is_within_stop(times: [Int], labels: [Label], start: Int, end: Int) -> Bool {
  any first in 0..labels.size {
    any last in first..labels.size {
      times[first] <= start and end <= times[last] and is_stop(labels, first, last)
    }
  }
}

// Says that a period is part of a long one that has no kept reading inside it.
spec fn is_within_gap(
  times: [Int],
  labels: [Label],
  max_gap_ms: Int,
  start: Int,
  end: Int,
) -> Bool {
  any from: Int {
    any to: Int {
      from <= start and end <= to and to - from > max_gap_ms and every i, label in labels {
        not (label is :moving | :stationary and from < times[i] < to)
      }
    }
  }
}

// This is only for a claim, which can't make a call that edits its arguments.
fn measure_a_copy(
  times_ms: [Int],
  east_m: [F64],
  north_m: [F64],
  accuracy_m: [F64],
  boundaries_ms: [Int],
  options: Options,
) -> Report {
  var east = copy east_m, north = copy north_m
  measure(times_ms, edit east, edit north, accuracy_m, boundaries_ms, options)
}
