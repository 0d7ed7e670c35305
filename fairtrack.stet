// Gives a defensible distance for each of a courier's deliveries, from the phone's position log,
// and checks it against the distance that was paid.
//
// This file has all that C can call. `measure` corrects a log and measures each leg, and
// `check_pay` checks each leg's payment. `default_options` and `default_terms` give their settings.
// The claims at the top of each call are what it promises, and calls/spec.stet defines the words
// that they use.

part calls/input, calls/work, calls/spec, calls/two_units, proofs/fairtrack

import ./track/doubt
import ./track/fix {
  Fix, Label, Time, Vector, Waypoint, are_in_time_order, is_kept, kept_indexes, lists_kept,
  max_time_ms, pick,
}
import ./track/label_rules
import ./track/odometer { Distance }
import ./track/path { is_on_path, path_through, position_at }
import ./track/pay { Terms, TripCheck }
import ./track/screening
import ./track/stops

pub data Options {
  // A longer wait between kept readings is a gap, and isn't measured. From 1 ms to an hour.
  max_gap_ms: Int = 30_000,
  // A reading that reports a worse accuracy than this is rejected. Above 0, and at most 10 km.
  max_accuracy_m: F64 = 50.0,
}

export fn default_options() -> Options { Options {} }

// Why a call was refused. A number is an index into the readings or the boundaries.
pub type Problem =
  | bad_options
  | sizes_differ
  | time_out_of_range(Size)
  | time_goes_back(Size)
  | too_few_boundaries
  | boundary_out_of_range(Size)
  | boundary_goes_back(Size)

pub data Report {
  // A label for each reading.
  labels: List<Label>,
  // The distance from each boundary to the next.
  legs: List<Distance>,
  // The distance from the first boundary to the last.
  total: Distance,
}

// Smooths a log, and measures each leg of the trip.
//
// The first four arrays have an item for each reading, in order of time. The boundaries are the
// times, on the same clock, at which the trip begins and then at which each leg ends.
//
// Each position is replaced by where the corrected path is at that time, even if its reading was
// rejected. If no reading is kept, or the call is refused, the positions are left as they were.
export fn measure(
  times_ms: [Int],
  edit east_m: [F64],
  edit north_m: [F64],
  accuracy_m: [F64],
  boundaries_ms: [Int],
  options: Options = Options {},
) -> Report fails Problem {
  // A panic would abort the caller's program, so only these two are allowed.
  claim never panics except [odometer.path_left_the_earth, odometer.odometer_is_full]
  claim terminates

  // Only a malformed call is refused, and then the log is left as it was.
  claim succeeds == is_well_formed(times_ms, east_m, north_m, accuracy_m, boundaries_ms, options)
  claim if fails {
    identical(east_m, old east_m) and identical(north_m, old north_m)
  }

  // There's a label for each reading and a distance for each leg, and the legs add up.
  claim if succeeds {
    result.labels.size == times_ms.size
      and result.legs.size == boundaries_ms.size - 1
      and result.legs.sum(leg => leg.measured_m) == result.total.measured_m
      and result.legs.sum(leg => leg.unobserved_m) == result.total.unobserved_m
      and result.legs.sum(leg => leg.unobserved_ms) == result.total.unobserved_ms
  }

  // No figure is negative, and no more time is unobserved than there was.
  claim if succeeds {
    odometer.is_possible(result.total, boundaries_ms[0], boundaries_ms[boundaries_ms.size - 1])
      and every i, leg in result.legs {
        odometer.is_possible(leg, boundaries_ms[i], boundaries_ms[i + 1])
      }
  }

  // Each reading is rejected for the reason that its label gives. One that's unusable or at a wild
  // position has no say in which of the rest are kept.
  claim if succeeds {
    any log: List<Fix> {
      is_log(log, times_ms, old east_m, old north_m, accuracy_m)
        and label_rules.all_hold(log, result.labels, options.max_accuracy_m)
        and screening.ignores_the_untrusted(log, result.labels, options.max_gap_ms)
    }
  }

  // A leg that's spent at a stop has no distance at all.
  claim if succeeds {
    every i, leg in result.legs {
      if is_within_stop(times_ms, result.labels, boundaries_ms[i], boundaries_ms[i + 1]) {
        leg.measured_m == 0 and leg.unobserved_m == 0
      }
    }
  }

  // Every reading in a stop is put at the same point, even if it was rejected.
  claim if succeeds {
    every first in 0..times_ms.size {
      every last in first..times_ms.size {
        if is_stop(result.labels, first, last) {
          every i in first..=last {
            identical(east_m[i], east_m[first]) and identical(north_m[i], north_m[first])
          }
        }
      }
    }
  }

  // A leg that's spent in a long gap has no measured distance, and all of its time is unobserved.
  claim if succeeds {
    every i, leg in result.legs {
      if is_within_gap(
        times_ms,
        result.labels,
        options.max_gap_ms,
        boundaries_ms[i],
        boundaries_ms[i + 1],
      ) {
        leg.measured_m == 0 and leg.unobserved_ms == boundaries_ms[i + 1] - boundaries_ms[i]
      }
    }
  }

  // Anyone can work out each figure from the labels and the corrected positions. A rejected reading
  // is put on the path through the kept ones, or left alone if there are none.
  claim if succeeds {
    any path: List<Waypoint> {
      is_corrected_path(path, times_ms, east_m, north_m, result.labels)
        and measures_path(result, path, boundaries_ms, options.max_gap_ms)
    }
  }

  // If no reading is kept, the log is left as it was.
  claim if succeeds and not result.labels.any(label => is_kept(label)) {
    identical(east_m, old east_m) and identical(north_m, old north_m)
  }

  // The distances and the corrected positions are worked out from the kept readings alone.
  claim if succeeds {
    any readings: List<Fix> {
      are_kept_readings(readings, times_ms, old east_m, old north_m, accuracy_m, result.labels)
        and result.legs
          == odometer.tally(
            odometer.steps_along(path_through(readings, options.max_gap_ms), options.max_gap_ms),
            boundaries_ms,
          ).legs
        and (readings.is_empty() or every i, time in times_ms {
          identical(
            Vector { east: east_m[i], north: north_m[i] },
            position_at(path_through(readings, options.max_gap_ms), time),
          )
        })
    }
  }

  (fixes, boundaries) = read_trip(times_ms, east_m, north_m, accuracy_m, boundaries_ms, options)
  Measurement { report, kept_fixes, path, steps } = measure_fixes(fixes, boundaries, options)
  spec labels = report.labels
  spec kept = indexes_labeled_kept(labels)
  prove are_kept_readings(kept_fixes, times_ms, east_m, north_m, accuracy_m, labels)
  prove report.legs == odometer.tally(steps, boundaries_ms).legs
  prove steps
    == odometer.steps_along(path_through(kept_fixes, options.max_gap_ms), options.max_gap_ms)
  proof stops_and_gaps_add_nothing(
    times_ms, labels, kept, path, steps, boundaries, report.legs, options.max_gap_ms,
  )

  correct_positions(path, fixes, edit east_m, edit north_m)
  prove is_corrected_path(path, times_ms, east_m, north_m, labels)
  proof stops_are_points(times_ms, east_m, north_m, labels, kept, path)
  report
}

export fn default_terms() -> Terms { Terms {} }

// Why a check was refused. It's the first of these that fits.
pub type PayProblem =
  // `measure` would refuse the call too, for this reason.
  | cannot_measure(Problem)
  | bad_terms
  // There isn't exactly one payment for each leg.
  | wrong_payment_count
  // This is the index of the first payment that's below -1.
  | bad_payment(Size)

pub data PayReport {
  // The labels and the distances, just as `measure` gives them.
  report: Report,
  check: TripCheck,
}

// Measures each leg of the trip as `measure` does, and checks it against the whole meters that were
// paid for it. A payment of -1 leaves its leg unchecked. The log is only read.
export fn check_pay(
  times_ms: [Int],
  east_m: [F64],
  north_m: [F64],
  accuracy_m: [F64],
  boundaries_ms: [Int],
  paid_m: [Int],
  options: Options = Options {},
  terms: Terms = Terms {},
) -> PayReport fails PayProblem {
  claim never panics except [odometer.path_left_the_earth, odometer.odometer_is_full]
  claim terminates

  // Only a malformed call is refused.
  claim succeeds
    == (is_well_formed(times_ms, east_m, north_m, accuracy_m, boundaries_ms, options)
      and 0.0 < terms.good_accuracy_m <= 10_000.0
      and 1 <= terms.max_firm_step_ms <= 3_600_000
      and 0 <= terms.margin_percent <= 100
      and 0 <= terms.margin_m <= 10_000
      and 1 <= terms.claim_unit_m <= 10_000
      and paid_m.size == boundaries_ms.size - 1
      and every paid in paid_m { paid >= -1 })

  // Checking pay changes no label and no distance.
  claim if succeeds {
    result.report == measure_a_copy(times_ms, east_m, north_m, accuracy_m, boundaries_ms, options)
  }

  // No shortfall exceeds what the log supports, and the trip's is the sum of its legs'.
  claim if succeeds {
    result.check.legs.size == paid_m.size
      and result.check.shortfall_m == result.check.legs.sum(leg => leg.shortfall_m)
      and every i, leg in result.check.legs {
        pay.asks_no_more_than_supported(leg, result.report.legs[i], paid_m[i])
      }
  }

  // Every shortfall is a whole number of units. calls/two_units.stet has the promise that nothing
  // else depends on the unit.
  claim if succeeds { pay.is_in_whole_units(result.check, terms.claim_unit_m) }

  // A leg that's spent at a stop supports nothing.
  claim if succeeds {
    every i, leg in result.check.legs {
      if is_within_stop(times_ms, result.report.labels, boundaries_ms[i], boundaries_ms[i + 1]) {
        leg.supported_m == 0 and leg.shortfall_m == 0
      }
    }
  }

  // Each figure, verdict and stretch follows from the kept readings and the path through them.
  claim if succeeds {
    any readings: List<Fix> {
      are_kept_readings(readings, times_ms, east_m, north_m, accuracy_m, result.report.labels)
        and checks_path(
          result,
          readings,
          path_through(readings, options.max_gap_ms),
          boundaries_ms,
          paid_m,
          options,
          terms,
        )
    }
  }

  (fixes, boundaries) = read_trip(
    times_ms, east_m, north_m, accuracy_m, boundaries_ms, options,
  ) catch problem {
    fail :cannot_measure(problem)
  }

  if not terms.are_valid() { fail :bad_terms }
  if paid_m.size != boundaries.size - 1 { fail :wrong_payment_count }
  if paid_m.find_where(paid => paid < pay.no_payment) is some(i) { fail :bad_payment(i) }

  Measurement { report, kept_fixes, path, steps } = measure_fixes(fixes, boundaries, options)
  graded = doubt.grade_steps(steps, kept_fixes, path, terms.good_accuracy_m, terms.max_firm_step_ms)
  check = pay.check_trip(graded, boundaries, report.legs, paid_m, terms)
  PayReport { report, check }
}
