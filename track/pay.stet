// Sets what the log supports beside what was paid.

import ./doubt { GradedStep, Stretch }
import ./fix { Time }
import ./odometer { Distance, whole_meters }
import ./support { Support, support_for }

// What it takes for a figure to stand up in a dispute.
pub data Terms {
  // A step is poor if either reading reports a worse accuracy than this. Above 0, and at most 10
  // km.
  good_accuracy_m: F64 = 10.0,
  // A longer step than this isn't firm. From 1 ms to an hour.
  max_firm_step_ms: Int = 6000,
  // The margin takes this much of a distance off it, rounded up. From 0 to 100.
  margin_percent: Int = 5,
  // It then takes off these meters too. From 0 to 10,000.
  margin_m: Int = 30,
}

pub fn Terms.are_valid(self) -> Bool {
  0.0 < @good_accuracy_m <= 10_000.0
    and 1 <= @max_firm_step_ms <= 3_600_000
    and 0 <= @margin_percent <= 100
    and 0 <= @margin_m <= 10_000
}

// The payment that leaves a leg unchecked.
pub const no_payment = -1

// A leg gets the first of these that fits.
pub type Verdict =
  // Its payment is -1.
  | unchecked
  // Its `at_least_m` is more than was paid.
  | underpaid
  // Nine tenths of its time is firm, and the payment covers its whole distance, less the margin.
  | fair
  | unsure

pub data LegCheck {
  verdict: Verdict,
  // What its firm steps measure, and a straight line from each run of them to the next. It's never
  // more than the leg's measured plus unobserved meters.
  supported_m: Int,
  // The supported distance, less the margin.
  at_least_m: Int,
  // How much more `at_least_m` is than was paid. It's 0 unless the leg is underpaid.
  shortfall_m: Int,
  poor_ms: Int,
  sparse_ms: Int,
}

pub data TripCheck {
  legs: List<LegCheck>,
  // The sum of the legs' shortfalls. An overpaid leg offsets nothing.
  shortfall_m: Int,
  poor_ms: Int,
  sparse_ms: Int,
  // The stretches in doubt, in order. They're cut at the trip's ends, but not between legs.
  stretches: List<Stretch>,
}

fn Terms.less_margin(self, meters: Size) -> Size {
  require @are_valid()

  max(meters - (meters * @margin_percent).ceil_div(100) - @margin_m, 0)
}

fn check_leg(
  leg: Distance,
  support: Support,
  duration_ms: Size,
  paid_m: Int,
  terms: Terms,
) -> LegCheck {
  whole_m = leg.measured_m + leg.unobserved_m
  supported_m = min(whole_meters(support.millimeters), whole_m)
  at_least_m = terms.less_margin(supported_m)
  verdict: Verdict = if paid_m == no_payment {
    :unchecked
  } else if at_least_m > paid_m {
    :underpaid
  } else if 10 * support.firm_ms >= 9 * duration_ms and terms.less_margin(whole_m) <= paid_m {
    :fair
  } else {
    :unsure
  }

  LegCheck {
    verdict,
    supported_m,
    at_least_m,
    shortfall_m: if verdict is :underpaid { at_least_m - paid_m } else { 0 },
    poor_ms: support.poor_ms,
    sparse_ms: support.sparse_ms,
  }
}

pub fn check_trip(
  steps: [GradedStep],
  boundaries: [Time],
  distances: [Distance],
  paid_m: [Int],
  terms: Terms,
) -> TripCheck {
  require boundaries.size == distances.size + 1 and paid_m.size == distances.size

  var legs = List<LegCheck>(), shortfall_m = 0
  for i, distance in distances {
    (start, end) = (boundaries[i], boundaries[i + 1])
    leg = check_leg(distance, support_for(steps, start, end), end - start, paid_m[i], terms)
    shortfall_m += leg.shortfall_m
    legs.push(leg)
  }

  (start, end) = (boundaries[0], boundaries[distances.size])
  Support { poor_ms, sparse_ms, .. } = support_for(steps, start, end)
  TripCheck {
    legs,
    shortfall_m,
    poor_ms,
    sparse_ms,
    stretches: doubt.stretches_in(steps, start, end),
  }
}
