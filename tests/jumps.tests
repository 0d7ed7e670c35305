// A jump adds no distance, wherever it falls in the log.

import /track/odometer { Distance }
import ./rides { each_second, measure }

test "a jump of 40 seconds is rejected just before the log ends" {
  var log = each_second(600, second => {
    (10.0 * F64(second), if 557 <= second < 597 { 1000.0 } else { 0.0 }, 5.0)
  })

  expect measure(edit log, [0, 600_000]).total
    == Distance { measured_m: 5590, unobserved_m: 410, unobserved_ms: 41_000 }
}

test "a jump is rejected though the signal is lost before it comes back" {
  whole = each_second(600, second => {
    (10.0 * F64(second), if 261 <= second <= 300 { 300.0 } else { 0.0 }, 5.0)
  })

  var log = whole.only(second => not 300 < second < 360)
  expect measure(edit log, [0, 600_000]).total
    == Distance { measured_m: 5000, unobserved_m: 1000, unobserved_ms: 100_000 }
}
