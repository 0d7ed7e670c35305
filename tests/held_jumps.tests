// Jumps add nothing to a wait whose phone holds its position, however close together they are.

import /track/odometer { Distance }
import ./rides { check_pay, each_second }

const nothing = Distance { measured_m: 0, unobserved_m: 0, unobserved_ms: 0 }

test "two jumps close together don't end a stop" {
  log = each_second(600, s => match s {
    300..=304 => (150.0 + F64(s).sin(), F64(s).cos(), 5.0)
    308..=317 => (F64(s).sin(), 300.0 + F64(s).cos(), 5.0)
    else => (0.0, 0.0, 5.0)
  })

  checked = check_pay(log, [0, 600_000], [0])
  for s, label in checked.report.labels {
    expect label == if s is 300..=304 | 308..=317 { :wild } else { :stationary }
  }

  expect checked.report.total == nothing and checked.check.legs[0].verdict is :fair
}
