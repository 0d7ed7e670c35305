// Checks payments against logs whose answers can be worked out by hand.

import /fairtrack { Options }
import /track/pay { Terms, Verdict }
import ./helpers { Recording, check_pay, each_second, figures, steady_ride, stretch }

const five_legs = [0, 100_000, 200_000, 300_000, 400_000, 500_000]

test "each leg is judged by its own payment, and an overpaid one offsets nothing" {
  check = check_pay(steady_ride(500), five_legs, [800, 919, 920, 1500, -1]).check
  expect figures(check) == [
    (1000, 920, :underpaid, 120),
    (1000, 920, :underpaid, 1),
    (1000, 920, :fair, 0),
    (1000, 920, :fair, 0),
    (1000, 920, :unchecked, 0),
  ]
  expect check.shortfall_m == 121
  expect check.stretches.is_empty() and check.poor_ms == 0 and check.sparse_ms == 0
}

test "a gap counts as a straight line only within a leg" {
  log = steady_ride(300).only(s => not 100 < s < 160)
  whole = check_pay(log, [0, 300_000], [2500])
  expect whole.report.total.measured_m == 2400 and whole.report.total.unobserved_m == 600
  expect figures(whole.check) == [(3000, 2820, :underpaid, 320)]

  divided = check_pay(log, [0, 130_000, 300_000], [1000, 1200])
  expect figures(divided.check) == [(1000, 920, :unsure, 0), (1400, 1300, :underpaid, 100)]
  for check in [whole.check, divided.check] {
    expect check.stretches == [stretch(:unobserved, 100_000, 160_000)]
    expect check.poor_ms == 0 and check.sparse_ms == 0
  }
}

test "a corner with a poor signal is cut" {
  log = each_second(
    300,
    s => (
      10.0 * F64(min(s, 150)),
      10.0 * F64(max(s - 150, 0)),
      if 100 < s < 200 { 30.0 } else { 5.0 },
    ),
  )
  checked = check_pay(log, [0, 300_000], [2600])
  check = checked.check
  expect checked.report.total.measured_m == 2979
  expect check.stretches == [stretch(:poor, 100_000, 200_000)]
  expect check.poor_ms == 100_000 and check.legs[0].poor_ms == 100_000 and check.sparse_ms == 0
  expect figures(check) == [(2707, 2541, :unsure, 0)]
}

test "a sparse log supports nothing, unless the terms allow its steps" {
  log = steady_ride(300).only(s => s % 15 == 0)
  strict = check_pay(log, [0, 300_000], [0])
  expect strict.report.total.measured_m == 3000
  expect strict.check.stretches == [stretch(:sparse, 0, 300_000)]
  expect strict.check.sparse_ms == 300_000 and strict.check.legs[0].sparse_ms == 300_000
  expect figures(strict.check) == [(0, 0, :unsure, 0)]

  terms = Terms { max_firm_step_ms: 15_000, margin_percent: 3, margin_m: 0 }
  lenient = check_pay(log, [0, 101_000], [900], terms).check
  expect lenient.stretches.is_empty()
  expect figures(lenient) == [(1010, 979, :underpaid, 79)]
}

test "rejected readings make a step longer, and not poor" {
  log = each_second(
    100,
    s => (10.0 * F64(s), 0.0, if 21 <= s <= 25 or 61 <= s <= 66 { 900.0 } else { 10.0 }),
  )
  check = check_pay(log, [0, 100_000], [1000]).check
  expect check.poor_ms == 0 and check.sparse_ms == 7000
  expect check.stretches == [stretch(:sparse, 60_000, 67_000)]
  expect figures(check) == [(1000, 920, :fair, 0)]
}

test "a fair leg is at least nine tenths firm" {
  (last_poor, verdict) = each((49, Verdict.fair), (50, Verdict.unsure))
  log = each_second(100, s => (10.0 * F64(s), 0.0, if 41 <= s <= last_poor { 10.5 } else { 5.0 }))
  check = check_pay(log, [0, 100_000], [1000]).check
  expect check.stretches == [stretch(:poor, 40_000, (last_poor + 1) * 1000)]
  expect figures(check) == [(1000, 920, verdict, 0)]
}

test "standing still supports nothing, and time outside the log is in doubt" {
  log = each_second(600, s => (F64(s).sin(), F64(s).cos(), 5.0))
  terms = Terms { margin_percent: 0, margin_m: 0 }
  check = check_pay(log, [-20_000, 0, 0, 600_000, 650_000], [0, 0, 0, 0], terms).check
  expect figures(check)
    == [(0, 0, :unsure, 0), (0, 0, :fair, 0), (0, 0, :fair, 0), (0, 0, :unsure, 0)]
  expect check.stretches
    == [stretch(:unobserved, -20_000, 0), stretch(:unobserved, 600_000, 650_000)]
}

test "an empty log is one stretch in doubt" {
  check = check_pay(Recording {}, [0, 60_000], [0]).check
  expect figures(check) == [(0, 0, :unsure, 0)]
  expect check.stretches == [stretch(:unobserved, 0, 60_000)]
}

test "each leg's shortfall is rounded up to whole units, and the trip's is their sum" {
  log = steady_ride(1500)
  boundaries = List.filled_by(6, i => i * 300_000)
  paid = [2500, 2720, 2819, 2820, -1]
  in_hundreds = check_pay(log, boundaries, paid, Terms { claim_unit_m: 100 }).check
  expect figures(in_hundreds) == [
    (3000, 2820, :underpaid, 400),
    (3000, 2820, :underpaid, 100),
    (3000, 2820, :underpaid, 100),
    (3000, 2820, :fair, 0),
    (3000, 2820, :unchecked, 0),
  ]
  expect in_hundreds.shortfall_m == 600

  in_meters = check_pay(log, boundaries, paid).check
  expect in_meters.legs.map(leg => leg.shortfall_m) == [320, 100, 1, 0, 0]
  expect in_meters.shortfall_m == 421
}

// Checks a steady ride as one leg.
fn in_units(seconds: Int, paid_m: Int, claim_unit_m: Int) -> (Int, Int, Verdict, Int) {
  checked = check_pay(steady_ride(seconds), [0, seconds * 1000], [paid_m], Terms { claim_unit_m })
  figures(checked.check)[0]
}

test "a unit that's begun counts in full, even within the margin" {
  expect in_units(1000, 9000, 250) == (10_000, 9470, :underpaid, 500)
  expect in_units(1000, 6500, 1000) == (10_000, 9470, :underpaid, 3000)
  expect in_units(300, 0, 100) == (3000, 2820, :underpaid, 2900)
  expect in_units(300, 2000, 1000) == (3000, 2820, :underpaid, 1000)
  expect in_units(300, 3000, 10_000) == (3000, 2820, :fair, 0)
}

test "a unit that the log doesn't support in full is left out, and the leg is still underpaid" {
  expect in_units(300, 1500, 1000) == (3000, 2820, :underpaid, 1000)
  expect in_units(300, 2001, 1000) == (3000, 2820, :underpaid, 0)
  expect in_units(300, 0, 10_000) == (3000, 2820, :underpaid, 0)
  expect in_units(100, 810, 100) == (1000, 920, :underpaid, 100)
}

test "a unit gives an unsure leg no shortfall" {
  log = steady_ride(300).only(s => not 100 < s < 160)
  check = check_pay(log, [0, 130_000, 300_000], [1000, 1215], Terms { claim_unit_m: 50 }).check
  expect figures(check) == [(1000, 920, :unsure, 0), (1400, 1300, :underpaid, 100)]
  expect check.stretches == [stretch(:unobserved, 100_000, 160_000)]
}

test "a unit that's out of range is refused, before the count of payments" {
  terms = Terms { claim_unit_m: each(0, -100, 10_001) }
  expect check_pay(steady_ride(300), [0, 300_000], [3000], terms) fails :bad_terms
  expect check_pay(steady_ride(300), [0, 300_000], [3000, 3000], terms) fails :bad_terms
}

test "the log is refused first, then the terms, the count of payments and a payment" {
  var log = steady_ride(500)
  paid = [800, -2, 920, -5, 0]
  expect check_pay(log, five_legs, paid) fails :bad_payment(1)
  expect check_pay(log, five_legs, paid[..4]) fails :wrong_payment_count
  expect check_pay(log, five_legs[..5], paid) fails :wrong_payment_count

  terms = each(Terms { margin_percent: 101 }, Terms { good_accuracy_m: F64.nan() })
  expect check_pay(log, five_legs, paid[..4], terms) fails :bad_terms
  expect check_pay(log, [0], paid, terms) fails :cannot_measure(:too_few_boundaries)
  log.times[7] = 0
  expect check_pay(log, five_legs, paid[..4], terms) fails :cannot_measure(:time_goes_back(7))
  expect check_pay(log, [0], paid, terms) fails :cannot_measure(:time_goes_back(7))
  expect check_pay(log, [0], paid, terms, Options { max_gap_ms: 0 }) fails :cannot_measure(
    :bad_options
  )
}

test "each term is allowed up to its limits" {
  terms = Terms {
    good_accuracy_m: each(1e-300, 10_000.0),
    max_firm_step_ms: each(1, 3_600_000),
    margin_percent: each(0, 100),
    margin_m: each(0, 10_000),
    claim_unit_m: each(1, 10_000),
  }

  expect check_pay(steady_ride(10), [0, 10_000], [100], terms).check.shortfall_m == 0
}

test "each term is refused beyond them" {
  terms = each(
    Terms { good_accuracy_m: 0.0 },
    Terms { good_accuracy_m: 10_000.1 },
    Terms { max_firm_step_ms: 0 },
    Terms { max_firm_step_ms: 3_600_001 },
    Terms { margin_percent: -1 },
    Terms { margin_percent: 101 },
    Terms { margin_m: -1 },
    Terms { margin_m: 10_001 },
  )
  expect check_pay(steady_ride(10), [0, 10_000], [100], terms) fails :bad_terms
}
