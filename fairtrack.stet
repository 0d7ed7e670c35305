// Gives a defensible distance for each of a courier's deliveries, from the phone's position log,
// and checks it against the distance that was paid.

part proofs/fairtrack

import ./track/doubt
import ./track/fix {
  Fix, Label, Time, Vector, Waypoint, are_in_time_order, is_kept, kept_indexes, lists_kept,
  max_time_ms, pick,
}
import ./track/label_rules
import ./track/odometer { Distance }
import ./track/path { is_on_path, path_through, position_at }
import ./track/pay { Terms, TripCheck }
import ./track/screening
import ./track/stops

pub data Options {
  // A longer wait between kept readings is a gap, and isn't measured. From 1 ms to an hour.
  max_gap_ms: Int = 30_000,
  // A reading that reports a worse accuracy than this is rejected. Above 0, and at most 10 km.
  max_accuracy_m: F64 = 50.0,
}

export fn default_options() -> Options { Options {} }

// Why a call was refused. A number is an index into the readings or the boundaries.
pub type Problem =
  | bad_options
  | sizes_differ
  | time_out_of_range(Size)
  | time_goes_back(Size)
  | too_few_boundaries
  | boundary_out_of_range(Size)
  | boundary_goes_back(Size)

pub data Report {
  // A label for each reading.
  labels: List<Label>,
  // The distance from each boundary to the next.
  legs: List<Distance>,
  // The distance from the first boundary to the last.
  total: Distance,
}

// Smooths a log, and measures each leg of the trip.
//
// The first four arrays have an item for each reading, in order of time. The boundaries are the
// times, on the same clock, at which the trip begins and then at which each leg ends.
//
// Each position is replaced by where the corrected path is at that time, even if its reading was
// rejected. If no reading is kept, or the call is refused, the positions are left as they were.
export fn measure(
  times_ms: [Int],
  edit east_m: [F64],
  edit north_m: [F64],
  accuracy_m: [F64],
  boundaries_ms: [Int],
  options: Options = Options {},
) -> Report fails Problem {
  // A panic would abort the caller's program, so only these two are allowed.
  claim never panics except [odometer.path_left_the_earth, odometer.odometer_is_full]
  claim terminates

  // Only a malformed call is refused, and then the log is left as it was.
  claim succeeds == is_well_formed(times_ms, east_m, north_m, accuracy_m, boundaries_ms, options)
  claim if fails {
    identical(east_m, old east_m) and identical(north_m, old north_m)
  }

  // There's a label for each reading and a distance for each leg, and the legs add up.
  claim if succeeds {
    result.labels.size == times_ms.size
      and result.legs.size == boundaries_ms.size - 1
      and result.legs.sum(leg => leg.measured_m) == result.total.measured_m
      and result.legs.sum(leg => leg.unobserved_m) == result.total.unobserved_m
      and result.legs.sum(leg => leg.unobserved_ms) == result.total.unobserved_ms
  }

  // No figure is negative, and no more time is unobserved than there was.
  claim if succeeds {
    odometer.is_possible(result.total, boundaries_ms[0], boundaries_ms[boundaries_ms.size - 1])
      and every i, leg in result.legs {
        odometer.is_possible(leg, boundaries_ms[i], boundaries_ms[i + 1])
      }
  }

  // Each reading is rejected for the reason that its label gives. One that's unusable or at a wild
  // position has no say in which of the rest are kept.
  claim if succeeds {
    any log: List<Fix> {
      is_log(log, times_ms, old east_m, old north_m, accuracy_m)
        and label_rules.all_hold(log, result.labels, options.max_accuracy_m)
        and screening.ignores_the_untrusted(log, result.labels, options.max_gap_ms)
    }
  }

  // A leg that's spent at a stop has no distance at all.
  claim if succeeds {
    every i, leg in result.legs {
      if is_within_stop(times_ms, result.labels, boundaries_ms[i], boundaries_ms[i + 1]) {
        leg.measured_m == 0 and leg.unobserved_m == 0
      }
    }
  }

  // Every reading in a stop is put at the same point, even if it was rejected.
  claim if succeeds {
    every first in 0..times_ms.size {
      every last in first..times_ms.size {
        if is_stop(result.labels, first, last) {
          every i in first..=last {
            identical(east_m[i], east_m[first]) and identical(north_m[i], north_m[first])
          }
        }
      }
    }
  }

  // A leg that's spent in a long gap has no measured distance, and all of its time is unobserved.
  claim if succeeds {
    every i, leg in result.legs {
      if is_within_gap(
        times_ms,
        result.labels,
        options.max_gap_ms,
        boundaries_ms[i],
        boundaries_ms[i + 1],
      ) {
        leg.measured_m == 0 and leg.unobserved_ms == boundaries_ms[i + 1] - boundaries_ms[i]
      }
    }
  }

  // Anyone can work out each figure from the labels and the corrected positions. A rejected reading
  // is put on the path through the kept ones, or left alone if there are none.
  claim if succeeds {
    any path: List<Waypoint> {
      is_corrected_path(path, times_ms, east_m, north_m, result.labels)
        and measures_path(result, path, boundaries_ms, options.max_gap_ms)
    }
  }

  claim if succeeds and not result.labels.any(label => is_kept(label)) {
    identical(east_m, old east_m) and identical(north_m, old north_m)
  }

  // The distances and the corrected positions are worked out from the kept readings alone.
  claim if succeeds {
    any readings: List<Fix> {
      are_kept_readings(readings, times_ms, old east_m, old north_m, accuracy_m, result.labels)
        and result.legs
          == odometer.tally(
            odometer.steps_along(path_through(readings, options.max_gap_ms), options.max_gap_ms),
            boundaries_ms,
          ).legs
        and (readings.is_empty() or every i, time in times_ms {
          identical(
            Vector { east: east_m[i], north: north_m[i] },
            position_at(path_through(readings, options.max_gap_ms), time),
          )
        })
    }
  }

  (fixes, boundaries) = read_trip(times_ms, east_m, north_m, accuracy_m, boundaries_ms, options)
  Measurement { report, kept_fixes, path, steps } = measure_fixes(fixes, boundaries, options)
  spec labels = report.labels
  spec kept = indexes_labeled_kept(labels)
  prove are_kept_readings(kept_fixes, times_ms, east_m, north_m, accuracy_m, labels)
  prove report.legs == odometer.tally(steps, boundaries_ms).legs
  prove steps
    == odometer.steps_along(path_through(kept_fixes, options.max_gap_ms), options.max_gap_ms)
  proof stops_and_gaps_add_nothing(
    times_ms, labels, kept, path, steps, boundaries, report.legs, options.max_gap_ms,
  )

  correct_positions(path, fixes, edit east_m, edit north_m)
  prove is_corrected_path(path, times_ms, east_m, north_m, labels)
  proof stops_are_points(times_ms, east_m, north_m, labels, kept, path)
  report
}

export fn default_terms() -> Terms { Terms {} }

// Why a check was refused. It's the first of these that fits.
pub type PayProblem =
  // `measure` would refuse the call too, for this reason.
  | cannot_measure(Problem)
  | bad_terms
  // There isn't exactly one payment for each leg.
  | wrong_payment_count
  // This is the index of the first payment that's below -1.
  | bad_payment(Size)

pub data PayReport {
  // The labels and the distances, just as `measure` gives them.
  report: Report,
  check: TripCheck,
}

// Measures each leg of the trip as `measure` does, and checks it against the whole meters that were
// paid for it. A payment of -1 leaves its leg unchecked. The log is only read.
export fn check_pay(
  times_ms: [Int],
  east_m: [F64],
  north_m: [F64],
  accuracy_m: [F64],
  boundaries_ms: [Int],
  paid_m: [Int],
  options: Options = Options {},
  terms: Terms = Terms {},
) -> PayReport fails PayProblem {
  claim never panics except [odometer.path_left_the_earth, odometer.odometer_is_full]
  claim terminates

  // Only a malformed call is refused.
  claim succeeds
    == (is_well_formed(times_ms, east_m, north_m, accuracy_m, boundaries_ms, options)
      and 0.0 < terms.good_accuracy_m <= 10_000.0
      and 1 <= terms.max_firm_step_ms <= 3_600_000
      and 0 <= terms.margin_percent <= 100
      and 0 <= terms.margin_m <= 10_000
      and 1 <= terms.claim_unit_m <= 10_000
      and paid_m.size == boundaries_ms.size - 1
      and every paid in paid_m { paid >= -1 })

  // Checking pay changes no label and no distance.
  claim if succeeds {
    result.report == measure_a_copy(times_ms, east_m, north_m, accuracy_m, boundaries_ms, options)
  }

  // No shortfall exceeds what the log supports, and the trip's is the sum of its legs'.
  claim if succeeds {
    result.check.legs.size == paid_m.size
      and result.check.shortfall_m == result.check.legs.sum(leg => leg.shortfall_m)
      and every i, leg in result.check.legs {
        pay.asks_no_more_than_supported(leg, result.report.legs[i], paid_m[i])
      }
  }

  // Every shortfall is a whole number of units.
  claim if succeeds { pay.is_in_whole_units(result.check, terms.claim_unit_m) }

  // A leg that's spent at a stop supports nothing.
  claim if succeeds {
    every i, leg in result.check.legs {
      if is_within_stop(times_ms, result.report.labels, boundaries_ms[i], boundaries_ms[i + 1]) {
        leg.supported_m == 0 and leg.shortfall_m == 0
      }
    }
  }

  // Each figure, verdict and stretch follows from the kept readings and the path through them.
  claim if succeeds {
    any readings: List<Fix> {
      are_kept_readings(readings, times_ms, east_m, north_m, accuracy_m, result.report.labels)
        and checks_path(
          result,
          readings,
          path_through(readings, options.max_gap_ms),
          boundaries_ms,
          paid_m,
          options,
          terms,
        )
    }
  }

  (fixes, boundaries) = read_trip(
    times_ms, east_m, north_m, accuracy_m, boundaries_ms, options,
  ) catch problem {
    fail :cannot_measure(problem)
  }

  if not terms.are_valid() { fail :bad_terms }
  if paid_m.size != boundaries.size - 1 { fail :wrong_payment_count }
  if paid_m.find_where(paid => paid < pay.no_payment) is some(i) { fail :bad_payment(i) }

  Measurement { report, kept_fixes, path, steps } = measure_fixes(fixes, boundaries, options)
  graded = doubt.grade_steps(steps, kept_fixes, path, terms.good_accuracy_m, terms.max_firm_step_ms)
  check = pay.check_trip(graded, boundaries, report.legs, paid_m, terms)
  PayReport { report, check }
}

// Checks a trip twice, with terms that differ only in their unit. This is only here for its claim.
pub fn unit_changes_only_shortfalls(
  times_ms: [Int],
  east_m: [F64],
  north_m: [F64],
  accuracy_m: [F64],
  boundaries_ms: [Int],
  paid_m: [Int],
  options: Options,
  terms: Terms,
  claim_unit_m: Int,
) -> ProofOnly<Bool> fails PayProblem {
  claim if succeeds { result }

  other_terms = Terms { ..terms, claim_unit_m }
  a = check_pay(times_ms, east_m, north_m, accuracy_m, boundaries_ms, paid_m, options, terms)
  b = check_pay(times_ms, east_m, north_m, accuracy_m, boundaries_ms, paid_m, options, other_terms)
  proof pay.margins_decide_the_rest(
    a.check, b.check, boundaries_ms, a.report.legs, paid_m, terms, other_terms,
  )
  proof_only(a.report == b.report and pay.differ_only_in_shortfalls(a.check, b.check))
}

// A report, and what it was worked out from. The path has a waypoint for each kept fix.
data Measurement {
  report: Report,
  kept_fixes: List<Fix>,
  path: List<Waypoint>,
  steps: List<odometer.Step>,
}

fn measure_fixes(fixes: [Fix], boundaries: [Time], options: Options) -> Measurement {
  require options.is_valid()
  proved require are_in_time_order(fixes) and boundaries.size >= 2 and boundaries.is_sorted()

  spec indexes = indexes_labeled_kept(result.report.labels)

  claim result.report.labels.size == fixes.size and lists_kept(indexes, result.report.labels)
  claim result.kept_fixes.size == indexes.size
    and every k, i in indexes { identical(result.kept_fixes[k], fixes[i]) }
  claim identical(result.path, path_through(result.kept_fixes, options.max_gap_ms))
  claim odometer.times_rise(result.path)

  max_gap_ms = options.max_gap_ms
  var labels = screening.screen(fixes, options.max_accuracy_m, max_gap_ms)
  kept = kept_indexes(labels)
  kept_fixes = pick(fixes, kept)
  path = path_through(kept_fixes, max_gap_ms)
  spec screened = labels
  label_stops(path, kept, edit labels)
  proof label_rules.stops_change_no_rule(fixes, screened, labels, options.max_accuracy_m)
  proof screening.stops_change_no_trust(fixes, screened, labels, max_gap_ms)
  proof filter_same(
    range_list(0, labels.size),
    i => is_kept(screened[i]),
    i => labels[i] is :moving | :stationary,
  )

  steps = odometer.steps_along(path, max_gap_ms)
  tally = odometer.tally(steps, boundaries)
  proof figures_are_possible(tally, steps, boundaries)
  Measurement {
    report: Report { labels, legs: tally.legs, total: tally.total },
    kept_fixes,
    path,
    steps,
  }
}

// Says that `log` has each of the caller's readings.
spec fn is_log(log: [Fix], times: [Int], east: [F64], north: [F64], accuracy: [F64]) -> Bool {
  log.size == times.size and every i, fix in log {
    fix.time == times[i]
      and identical(fix.position, Vector { east: east[i], north: north[i] })
      and identical(fix.accuracy, accuracy[i])
  }
}

spec fn indexes_labeled_kept(labels: [Label]) -> [Int] {
  range_list(0, labels.size).filter(i => labels[i] is :moving | :stationary)
}

// Says that `readings` are exactly those of the log that are labeled as kept, in order.
spec fn are_kept_readings(
  readings: [Fix],
  times: [Int],
  east: [F64],
  north: [F64],
  accuracy: [F64],
  labels: [Label],
) -> Bool {
  kept = indexes_labeled_kept(labels)
  readings.size == kept.size and every k, i in kept {
    readings[k].time == times[i]
      and identical(readings[k].position, Vector { east: east[i], north: north[i] })
      and identical(readings[k].accuracy, accuracy[i])
  }
}

// Says that the path has a waypoint for each kept reading, and that every reading is on it.
spec fn is_corrected_path(
  path: [Waypoint],
  times: [Int],
  east: [F64],
  north: [F64],
  labels: [Label],
) -> Bool {
  kept = indexes_labeled_kept(labels)
  path.size == kept.size
    and (every k, i in kept {
      path[k].time == times[i] and path[k].is_stationary == (labels[i] is :stationary)
    })
    and every i, time in times {
      is_on_path(Vector { east: east[i], north: north[i] }, path, time)
    }
}

// Says that each leg, and the total, has what the path's steps add in its time.
spec fn measures_path(
  report: Report,
  path: [Waypoint],
  boundaries: [Int],
  max_gap_ms: Int,
) -> Bool {
  any steps: List<odometer.Step> {
    odometer.are_steps_of(steps, path, max_gap_ms)
      and odometer.matches_steps(
        report.total,
        steps,
        boundaries[0],
        boundaries[boundaries.size - 1],
      )
      and every i, leg in report.legs {
        odometer.matches_steps(leg, steps, boundaries[i], boundaries[i + 1])
      }
  }
}

// Says that a check is the right one for the path's steps, as the terms grade them.
spec fn checks_path(
  checked: PayReport,
  readings: [Fix],
  path: [Waypoint],
  boundaries: [Int],
  paid: [Int],
  options: Options,
  terms: Terms,
) -> Bool {
  any steps: List<odometer.Step> {
    any graded: List<doubt.GradedStep> {
      odometer.are_steps_of(steps, path, options.max_gap_ms)
        and doubt.are_graded(
          graded, steps, readings, path, terms.good_accuracy_m, terms.max_firm_step_ms,
        )
        and doubt.are_in_order(graded)
        and pay.is_trip_check(checked.check, graded, boundaries, checked.report.legs, paid, terms)
    }
  }
}

// This is only for a claim, which can't make a call that edits its arguments.
fn measure_a_copy(
  times_ms: [Int],
  east_m: [F64],
  north_m: [F64],
  accuracy_m: [F64],
  boundaries_ms: [Int],
  options: Options,
) -> Report {
  var east = copy east_m, north = copy north_m
  measure(times_ms, edit east, edit north, accuracy_m, boundaries_ms, options)
}

// Says that two readings are stationary, with no moving one between them.
spec fn is_stop(labels: [Label], first: Int, last: Int) -> Bool {
  labels[first] is :stationary
    and labels[last] is :stationary
    and every i in first..last { labels[i] is not :moving }
}

// Says that a period is part of a stop.
spec fn is_within_stop(times: [Int], labels: [Label], start: Int, end: Int) -> Bool {
  any first in 0..labels.size {
    any last in first..labels.size {
      times[first] <= start and end <= times[last] and is_stop(labels, first, last)
    }
  }
}

// Says that a period is part of a long one that has no kept reading inside it.
spec fn is_within_gap(
  times: [Int],
  labels: [Label],
  max_gap_ms: Int,
  start: Int,
  end: Int,
) -> Bool {
  any from: Int {
    any to: Int {
      from <= start and end <= to and to - from > max_gap_ms and every i, label in labels {
        not (label is :moving | :stationary and from < times[i] < to)
      }
    }
  }
}

spec fn is_well_formed(
  times_ms: [Int],
  east_m: [F64],
  north_m: [F64],
  accuracy_m: [F64],
  boundaries_ms: [Int],
  options: Options,
) -> Bool {
  1 <= options.max_gap_ms <= 3_600_000
    and 0.0 < options.max_accuracy_m <= 10_000.0
    and east_m.size == times_ms.size
    and north_m.size == times_ms.size
    and accuracy_m.size == times_ms.size
    and is_timeline(times_ms)
    and is_timeline(boundaries_ms)
    and boundaries_ms.size >= 2
}

spec fn is_timeline(times_ms: [Int]) -> Bool {
  times_ms.is_sorted() and every time in times_ms { -max_time_ms <= time <= max_time_ms }
}

// The upper limits keep the smoother's variances within what a float can resolve.
fn Options.is_valid(self) -> Bool {
  1 <= @max_gap_ms <= 3_600_000 and 0.0 < @max_accuracy_m <= 10_000.0
}

// Returns the log and the boundaries. Both calls begin here, so they refuse for the same reasons.
fn read_trip(
  times_ms: [Int],
  east_m: [F64],
  north_m: [F64],
  accuracy_m: [F64],
  boundaries_ms: [Int],
  options: Options,
) -> (List<Fix>, List<Time>) fails Problem {
  if not options.is_valid() { fail :bad_options }
  (read_fixes(times_ms, east_m, north_m, accuracy_m), read_boundaries(boundaries_ms))
}

fn read_fixes(times_ms: [Int], east_m: [F64], north_m: [F64], accuracy_m: [F64]) -> List<Fix>
    fails Problem {
  claim succeeds
    == (is_timeline(times_ms)
      and east_m.size == times_ms.size
      and north_m.size == times_ms.size
      and accuracy_m.size == times_ms.size)
  claim if succeeds { is_log(result, times_ms, east_m, north_m, accuracy_m) }

  size = times_ms.size
  if east_m.size != size or north_m.size != size or accuracy_m.size != size { fail :sizes_differ }

  var fixes = List<Fix>()
  for i, time_ms in times_ms {
    time = Time.of(time_ms) else fail :time_out_of_range(i)
    if i > 0 and time < times_ms[i - 1] { fail :time_goes_back(i) }
    position = Vector { east: east_m[i], north: north_m[i] }
    fixes.push(Fix { time, position, accuracy: accuracy_m[i] })
  }

  fixes
}

fn read_boundaries(boundaries_ms: [Int]) -> List<Time> fails Problem {
  claim succeeds == (boundaries_ms.size >= 2 and is_timeline(boundaries_ms))
  claim if succeeds { result == boundaries_ms }

  if boundaries_ms.size < 2 { fail :too_few_boundaries }

  var boundaries = List<Time>()
  for i, time_ms in boundaries_ms {
    time = Time.of(time_ms) else fail :boundary_out_of_range(i)
    if i > 0 and time < boundaries_ms[i - 1] { fail :boundary_goes_back(i) }
    boundaries.push(time)
  }

  boundaries
}

// The path has a waypoint for each index in `kept`.
fn label_stops(path: [Waypoint], kept: [Int], edit labels: [Label]) {
  proved require kept.size == path.size and lists_kept(kept, labels)

  claim labels.size == (old labels).size and lists_kept(kept, labels)
  claim every i, label in labels { label_rules.is_alike(label, (old labels)[i]) }
  claim every i, point in path { (labels[kept[i]] is :stationary) == point.is_stationary }

  for i, point in path {
    labels[kept[i]] = if point.is_stationary { :stationary } else { :moving }
  }
}

fn correct_positions(path: [Waypoint], fixes: [Fix], edit east_m: [F64], edit north_m: [F64]) {
  require east_m.size == fixes.size and north_m.size == fixes.size

  claim if path.is_empty() {
    identical(east_m, old east_m) and identical(north_m, old north_m)
  }

  claim if odometer.times_rise(path) {
    every i, fix in fixes {
      is_on_path(Vector { east: east_m[i], north: north_m[i] }, path, fix.time)
    }
  }

  claim path.is_empty() or every i, fix in fixes {
    identical(Vector { east: east_m[i], north: north_m[i] }, position_at(path, fix.time))
  }

  if path.is_empty() { return }
  for i, fix in fixes {
    position = position_at(path, fix.time)
    (east_m[i], north_m[i]) = (position.east, position.north)
  }
}
