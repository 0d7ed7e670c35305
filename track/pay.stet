// Sets what the log supports beside what was paid.

part proofs/pay

import ./doubt { GradedStep, Stretch }
import ./fix { Time }
import ./odometer { Distance, whole_meters }
import ./support { Support, ms_of, support_for, supported_mm }

// What it takes for a figure to stand up in a dispute.
pub data Terms {
  // A step is poor if either reading reports a worse accuracy than this. Above 0, and at most 10
  // km.
  good_accuracy_m: F64 = 10.0,
  // A longer step than this isn't firm. From 1 ms to an hour.
  max_firm_step_ms: Int = 6000,
  // The margin takes this much of a distance off it, rounded up. From 0 to 100.
  margin_percent: Int = 5,
  // It then takes off these meters too. From 0 to 10,000.
  margin_m: Int = 30,
  // A shortfall is a whole number of units of this many meters. From 1 to 10,000.
  claim_unit_m: Int = 1,
}

pub fn Terms.are_valid(self) -> Bool {
  0.0 < @good_accuracy_m <= 10_000.0
    and 1 <= @max_firm_step_ms <= 3_600_000
    and 0 <= @margin_percent <= 100
    and 0 <= @margin_m <= 10_000
    and 1 <= @claim_unit_m <= 10_000
}

// The payment that leaves a leg unchecked.
pub const no_payment = -1

// A leg gets the first of these that fits.
pub type Verdict =
  // Its payment is -1.
  | unchecked
  // Its `at_least_m` is more than was paid.
  | underpaid
  // Nine tenths of its time is firm, and the payment covers its whole distance, less the margin.
  | fair
  | unsure

pub data LegCheck {
  verdict: Verdict,
  // What its firm steps measure, and a straight line from each run of them to the next. It's never
  // more than the leg's measured plus unobserved meters.
  supported_m: Int,
  // The supported distance, less the margin.
  at_least_m: Int,
  // How much more `at_least_m` is than an underpaid leg was paid, rounded up to whole claim units.
  // If that and the payment would exceed `supported_m`, it's rounded down instead, even to 0. It's
  // 0 for any other leg.
  shortfall_m: Int,
  poor_ms: Int,
  sparse_ms: Int,
}

pub data TripCheck {
  legs: List<LegCheck>,
  // The sum of the legs' shortfalls. An overpaid leg offsets nothing.
  shortfall_m: Int,
  poor_ms: Int,
  sparse_ms: Int,
  // The stretches in doubt, in order. They're cut at the trip's ends, but not between legs.
  stretches: List<Stretch>,
}

// What's left of a distance once the margin is off it. It shares no code with what it checks.
spec fn remainder_of(meters: Int, terms: Terms) -> Int {
  max(meters * (100 - terms.margin_percent) / 100 - terms.margin_m, 0)
}

// Says that a shortfall is the fewest whole units that bring the payment up to the "at least"
// figure, or else the most that the log supports.
spec fn is_rounded_shortfall(check: LegCheck, paid_m: Int, unit_m: Int) -> Bool {
  asked_m = paid_m + check.shortfall_m
  unit_m > 0
    and check.shortfall_m % unit_m == 0
    and asked_m - unit_m < check.at_least_m
    and asked_m <= check.supported_m
    and (asked_m >= check.at_least_m or asked_m + unit_m > check.supported_m)
}

// Says that a leg has the first verdict that fits it, and the shortfall that goes with that.
spec fn is_judged(
  check: LegCheck,
  whole_m: Int,
  is_mostly_firm: Bool,
  paid_m: Int,
  terms: Terms,
) -> Bool {
  is_covered = is_mostly_firm and remainder_of(whole_m, terms) <= paid_m
  check.at_least_m == remainder_of(check.supported_m, terms)
    and (check.verdict is :underpaid or check.shortfall_m == 0)
    and match check.verdict {
      :unchecked => paid_m == -1
      :underpaid =>
        0 <= paid_m < check.at_least_m and is_rounded_shortfall(check, paid_m, terms.claim_unit_m)
      :fair => check.at_least_m <= paid_m and is_covered
      :unsure => check.at_least_m <= paid_m and not is_covered
    }
}

// Says that each of a leg's figures follows from its steps, its distance and its payment.
spec fn is_leg_check(
  check: LegCheck,
  leg: Distance,
  steps: [GradedStep],
  start: Int,
  end: Int,
  paid_m: Int,
  terms: Terms,
) -> Bool {
  whole_m = leg.measured_m + leg.unobserved_m
  firm_ms = ms_of(:firm, steps, start, end)
  check.poor_ms == ms_of(:poor, steps, start, end)
    and check.sparse_ms == ms_of(:sparse, steps, start, end)
    and check.supported_m
      == min((supported_mm(steps, steps.size, start, end) + 500) / 1000, whole_m)
    and (firm_ms > 0 or check.supported_m == 0)
    and is_judged(check, whole_m, 10 * firm_ms >= 9 * (end - start), paid_m, terms)
}

// Says the same of each leg, and that the trip's time in doubt follows from its steps.
pub spec fn is_trip_check(
  check: TripCheck,
  steps: [GradedStep],
  boundaries: [Int],
  distances: [Distance],
  paid_m: [Int],
  terms: Terms,
) -> Bool {
  (start, end) = (boundaries[0], boundaries[boundaries.size - 1])
  check.poor_ms == ms_of(:poor, steps, start, end)
    and check.sparse_ms == ms_of(:sparse, steps, start, end)
    and doubt.lists_the_doubt(check.stretches, steps, start, end)
    and every i, leg in check.legs {
      is_leg_check(leg, distances[i], steps, boundaries[i], boundaries[i + 1], paid_m[i], terms)
    }
}

// Says that a leg's payment and its shortfall come to no more than the log supports, and that the
// log supports no more than the leg's distance.
pub spec fn asks_no_more_than_supported(check: LegCheck, leg: Distance, paid_m: Int) -> Bool {
  0 <= check.at_least_m <= check.supported_m <= leg.measured_m + leg.unobserved_m
    and 0 <= check.shortfall_m <= check.supported_m
    and (check.shortfall_m == 0 or paid_m + check.shortfall_m <= check.supported_m)
}

pub spec fn is_in_whole_units(check: TripCheck, unit_m: Int) -> Bool {
  unit_m > 0
    and check.shortfall_m % unit_m == 0
    and every leg in check.legs { leg.shortfall_m % unit_m == 0 }
}

pub spec fn differ_only_in_shortfalls(a: TripCheck, b: TripCheck) -> Bool {
  a == TripCheck { ..b, legs: a.legs, shortfall_m: a.shortfall_m }
    and a.legs.size == b.legs.size
    and every i, leg in a.legs {
      leg == LegCheck { ..b.legs[i], shortfall_m: leg.shortfall_m }
    }
}

fn Terms.less_margin(self, meters: Size) -> Size {
  require @are_valid()

  claim result == remainder_of(meters, self) and result <= meters

  max(meters - (meters * @margin_percent).ceil_div(100) - @margin_m, 0)
}

// A unit that's begun counts in full, unless that would ask for more than `most_m`.
fn Terms.in_whole_units(self, meters: Size, most_m: Size) -> Size {
  require @are_valid() and meters <= most_m

  rounded_up = meters.round_up(@claim_unit_m)
  if rounded_up <= most_m { rounded_up } else { meters.round_down(@claim_unit_m) }
}

fn check_leg(
  leg: Distance,
  support: Support,
  duration_ms: Size,
  paid_m: Int,
  terms: Terms,
) -> LegCheck {
  proved require terms.are_valid() and paid_m >= no_payment
  proved require 0 <= leg.measured_m + leg.unobserved_m <= 1 << 56

  claim is_judged(
    result,
    leg.measured_m + leg.unobserved_m,
    10 * support.firm_ms >= 9 * duration_ms,
    paid_m,
    terms,
  )
  claim asks_no_more_than_supported(result, leg, paid_m)

  whole_m = leg.measured_m + leg.unobserved_m
  supported_m = min(whole_meters(support.millimeters), whole_m)
  at_least_m = terms.less_margin(supported_m)
  verdict: Verdict = if paid_m == no_payment {
    :unchecked
  } else if at_least_m > paid_m {
    :underpaid
  } else if 10 * support.firm_ms >= 9 * duration_ms and terms.less_margin(whole_m) <= paid_m {
    :fair
  } else {
    :unsure
  }

  shortfall_m = if verdict is :underpaid {
    terms.in_whole_units(at_least_m - paid_m, most_m: supported_m - paid_m)
  } else {
    0
  }

  LegCheck {
    verdict,
    supported_m,
    at_least_m,
    shortfall_m,
    poor_ms: support.poor_ms,
    sparse_ms: support.sparse_ms,
  }
}

pub fn check_trip(
  steps: [GradedStep],
  boundaries: [Time],
  distances: [Distance],
  paid_m: [Int],
  terms: Terms,
) -> TripCheck {
  require boundaries.size == distances.size + 1 and paid_m.size == distances.size
  proved require doubt.are_in_order(steps) and boundaries.is_sorted()
  proved require terms.are_valid() and every paid in paid_m { paid >= no_payment }
  proved require every leg in distances { leg.measured_m >= 0 and leg.unobserved_m >= 0 }
  proved require distances.sum(leg => leg.measured_m + leg.unobserved_m) <= 1 << 56

  claim result.legs.size == distances.size
  claim result.shortfall_m == result.legs.sum(leg => leg.shortfall_m)
  claim is_trip_check(result, steps, boundaries, distances, paid_m, terms)
  claim every i, leg in result.legs { asks_no_more_than_supported(leg, distances[i], paid_m[i]) }
  claim is_in_whole_units(result, terms.claim_unit_m)
  claim result.stretches == doubt.stretches_in(steps, boundaries[0], boundaries[distances.size])

  var legs = List<LegCheck>(), shortfall_m = 0
  for i, distance in distances {
    invariant 0 <= shortfall_m <= distances[..i].sum(leg => leg.measured_m + leg.unobserved_m)

    (start, end) = (boundaries[i], boundaries[i + 1])
    leg = check_leg(distance, support_for(steps, start, end), end - start, paid_m[i], terms)
    shortfall_m += leg.shortfall_m
    legs.push(leg)
  }

  (start, end) = (boundaries[0], boundaries[distances.size])
  Support { poor_ms, sparse_ms, .. } = support_for(steps, start, end)
  TripCheck {
    legs,
    shortfall_m,
    poor_ms,
    sparse_ms,
    stretches: doubt.stretches_in(steps, start, end),
  }
}
