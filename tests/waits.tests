// A long wait in one place adds nothing, even where the signal is poor.

import /track/odometer { Distance }
import ./rides { each_second, measure }

const nothing = Distance { measured_m: 0, unobserved_m: 0, unobserved_ms: 0 }

fn under_a_roof(second: Int, east: F64) -> (F64, F64, F64) {
  (east + 21.0 * (F64(second) / 7.0).sin(), 21.0 * (F64(second) / 11.0).cos(), 30.0)
}

test "half an hour under a roof adds nothing" {
  var log = each_second(1800, second => under_a_roof(second, east: 0.0))
  report = measure(edit log, [0, 1_800_000])
  expect report.total == nothing
  expect report.labels.all(label => label is :stationary)
}

test "the way to and from a wait under a roof still counts" {
  var log = each_second(1400, second => match second {
    0..=100 => (10.0 * F64(second), 0.0, 5.0)
    101..=1299 => under_a_roof(second, east: 1000.0)
    else => (1000.0 + 10.0 * F64(second - 1300), 0.0, 5.0)
  })

  report = measure(edit log, [0, 160_000, 1_240_000, 1_400_000])
  expect report.legs[1] == nothing
  expect 1900 <= report.total.measured_m <= 2100 and report.total.unobserved_m == 0
}

test "an errand of 200 m and back between two waits is measured" {
  var log = each_second(680, second => (5.0 * F64(max(0, 40 - (second - 340).abs())), 0.0, 30.0))
  expect 340 <= measure(edit log, [0, 680_000]).total.measured_m <= 420
}

test "pushing the motorcycle with a poor signal is measured" {
  var log = each_second(600, second => (1.3 * F64(second), 0.0, 30.0))
  expect 740 <= measure(edit log, [0, 600_000]).total.measured_m <= 800
}
