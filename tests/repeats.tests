// An app that repeats a position until the next one comes doesn't turn a ride into lost signal.

import /track/odometer { Distance }
import ./rides { each_second, measure }

test "a steady ride is measured, though each position is repeated until the next" {
  (speed, interval) = each((10, 5), (15, 3))
  var log = each_second(600, second => (F64(speed * (second - second % interval)), 0.0, 5.0))
  report = measure(edit log, [0, 600_000])
  expect (report.total.measured_m - 600 * speed).abs() <= 6 * speed
  expect report.total.unobserved_m == 0 and report.total.unobserved_ms == 0
  expect not report.labels.any(label => label is :wild | :stationary)
}

test "a phone that sticks for longer than the limit and then catches up is a gap" {
  var log = each_second(
    300,
    second => (if 120 <= second <= 219 { 1190.0 } else { 10.0 * F64(second) }, 0.0, 5.0),
  )
  expect measure(edit log, [0, 300_000]).total
    == Distance { measured_m: 1990, unobserved_m: 1010, unobserved_ms: 101_000 }
}
