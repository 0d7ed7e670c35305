// Takes a log through the stages in track/, and writes the corrected positions back.

part of fairtrack

// A report, and what it was worked out from. The path has a waypoint for each kept fix.
data Measurement {
  report: Report,
  kept_fixes: List<Fix>,
  path: List<Waypoint>,
  steps: List<odometer.Step>,
}

fn measure_fixes(fixes: [Fix], boundaries: [Time], options: Options) -> Measurement {
  require options.is_valid()
  proved require are_in_time_order(fixes) and boundaries.size >= 2 and boundaries.is_sorted()

  spec indexes = indexes_labeled_kept(result.report.labels)

  claim result.report.labels.size == fixes.size and lists_kept(indexes, result.report.labels)
  claim result.kept_fixes.size == indexes.size
    and every k, i in indexes { identical(result.kept_fixes[k], fixes[i]) }
  claim identical(result.path, path_through(result.kept_fixes, options.max_gap_ms))
  claim odometer.times_rise(result.path)

  max_gap_ms = options.max_gap_ms
  var labels = screening.screen(fixes, options.max_accuracy_m, max_gap_ms)
  kept = kept_indexes(labels)
  kept_fixes = pick(fixes, kept)
  path = path_through(kept_fixes, max_gap_ms)
  spec screened = labels
  label_stops(path, kept, edit labels)
  proof label_rules.stops_change_no_rule(fixes, screened, labels, options.max_accuracy_m)
  proof screening.stops_change_no_trust(fixes, screened, labels, max_gap_ms)
  proof filter_same(
    range_list(0, labels.size),
    i => is_kept(screened[i]),
    i => labels[i] is :moving | :stationary,
  )

  steps = odometer.steps_along(path, max_gap_ms)
  tally = odometer.tally(steps, boundaries)
  proof figures_are_possible(tally, steps, boundaries)
  Measurement {
    report: Report { labels, legs: tally.legs, total: tally.total },
    kept_fixes,
    path,
    steps,
  }
}

// The path has a waypoint for each index in `kept`.
fn label_stops(path: [Waypoint], kept: [Int], edit labels: [Label]) {
  proved require kept.size == path.size and lists_kept(kept, labels)

  claim labels.size == (old labels).size and lists_kept(kept, labels)
  claim every i, label in labels { label_rules.is_alike(label, (old labels)[i]) }
  claim every i, point in path { (labels[kept[i]] is :stationary) == point.is_stationary }

  for i, point in path {
    labels[kept[i]] = if point.is_stationary { :stationary } else { :moving }
  }
}

fn correct_positions(path: [Waypoint], fixes: [Fix], edit east_m: [F64], edit north_m: [F64]) {
  require east_m.size == fixes.size and north_m.size == fixes.size

  claim if path.is_empty() {
    identical(east_m, old east_m) and identical(north_m, old north_m)
  }

  claim if odometer.times_rise(path) {
    every i, fix in fixes {
      is_on_path(Vector { east: east_m[i], north: north_m[i] }, path, fix.time)
    }
  }

  claim path.is_empty() or every i, fix in fixes {
    identical(Vector { east: east_m[i], north: north_m[i] }, position_at(path, fix.time))
  }

  if path.is_empty() { return }
  for i, fix in fixes {
    position = position_at(path, fix.time)
    (east_m[i], north_m[i]) = (position.east, position.north)
  }
}
