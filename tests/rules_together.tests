// The rules for rejecting readings don't get in each other's way.

import /track/fix { Label }
import ./helpers { check_pay, distance, each_second, nothing, rejections, stretch }

test "one log can have a stale start, a ride with fallbacks, and jumps from a held position" {
  log = each_second(900, s => match s {
    0..=19 => (0.0, 500.0, 5.0)
    100..=199 if s % 10 >= 4 => (1000.0, 0.0, 5.0)
    500..=504 => (3150.0 + F64(s).sin(), F64(s).cos(), 5.0)
    508..=517 => (3000.0 + F64(s).sin(), 300.0 + F64(s).cos(), 5.0)
    else => (F64(10 * min(s, 300)), 0.0, 5.0)
  })

  var rejected: List<(Label, Int, Int)> = [(:wild, 0, 0), (:stuck, 1, 19)]
  for s in 104..200 by 10 { rejected.extend([(:wild, s, s), (:stuck, s + 1, s + 5)]) }
  rejected.extend([(:wild, 500, 504), (:wild, 508, 517)])

  ride = check_pay(log, [50_000, 250_000], [-1]).report
  expect rejections(log, ride.labels) == rejected
  expect ride.total == distance(2000, 0, 0)

  wait = check_pay(log, [330_000, 900_000], [0])
  expect wait.report.total == nothing and wait.check.legs[0].verdict is :fair
  expect wait.check.stretches == [stretch(:sparse, 507_000, 518_000)]
}
