// A phone that keeps falling back on an old position doesn't turn a ride into a stop.

import ./rides { Recording, check_pay, each_second }

fn expect_6_km_to_count(log: Recording) {
  checked = check_pay(log, [0, 600_000], [0])
  expect 5700 <= checked.report.total.measured_m <= 6100
  expect checked.check.legs[0].supported_m <= 6100 and checked.check.legs[0].verdict is :underpaid
}

test "a ride is measured, though the phone is back at its start for six seconds in ten" {
  expect_6_km_to_count(
    each_second(600, s => (if s % 10 < 4 { F64(10 * s) } else { 0.0 }, 0.0, 5.0))
  )
}

test "so is a ride out and back" {
  expect_6_km_to_count(each_second(600, s => {
    (if s % 6 < 3 { F64(10 * min(s, 600 - s)) } else { 0.0 }, 0.0, 5.0)
  }))
}
