// Ordinary bends and corners cost no readings.

import math { pi }
import /track/fix { is_kept }
import ./rides { check_pay, each_second, measure }

test "a winding ride with a reading each 5 seconds is kept whole" {
  log = each_second(600, second => {
    angle = F64(second) / 5.0
    bends = (angle / pi).floor()
    (60.0 * (2.0 * bends + 1.0 - (pi * bends).cos() * angle.cos()), 60.0 * angle.sin(), 5.0)
  }).only(second => second % 5 == 0)

  checked = check_pay(log, [0, 600_000], [5400])
  total = checked.report.total
  expect checked.report.labels.all(label => is_kept(label))
  expect 6400 <= total.measured_m <= 7200 and total.unobserved_ms == 0
  expect checked.check.legs[0].verdict is :underpaid
}

test "so are city blocks with a reading each 10 seconds" {
  var log = each_second(600, second => {
    (done, into) = (second / 40 * 20, second % 40)
    (14.0 * F64(done + min(into, 20)), 14.0 * F64(done + max(into - 20, 0)), 5.0)
  }).only(second => second % 10 == 0)

  report = measure(edit log, [0, 600_000])
  expect report.labels.all(label => is_kept(label))
  expect 8000 <= report.total.measured_m <= 8500 and report.total.unobserved_ms == 0
}
