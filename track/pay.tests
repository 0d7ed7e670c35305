fn less(meters: Size, margin_percent: Int, margin_m: Int) -> Int {
  Terms { margin_percent, margin_m }.less_margin(meters)
}

test less {
  1000, 5, 30  => 920
  1001, 5, 30  => 920
  1010, 3, 0   => 979
  33, 5, 30    => 1
  31, 5, 30    => 0
  1000, 0, 0   => 1000
  1000, 100, 0 => 0
}

// Judges a leg of 100 seconds, which has 900 m measured and 100 m unobserved.
fn judged(supported_m: u16, firm_ms: Size, paid_m: Int) -> (Verdict, Int) {
  leg = Distance { measured_m: 900, unobserved_m: 100, unobserved_ms: 10_000 }
  support = Support { firm_ms, millimeters: Int(supported_m) * 1000 }
  check = check_leg(leg, support, 100_000, paid_m, Terms {})
  (check.verdict, check.shortfall_m)
}

test judged {
  1000, 90_000, -1             => (:unchecked, 0)
  1000, 90_000, 0              => (:underpaid, 920)
  1000, 1, 919                 => (:underpaid, 1)
  1000, 90_000, 920            => (:fair, 0)
  1000, 89_999, 920            => (:unsure, 0)
  900, 90_000, 919             => (:unsure, 0)
  900, 90_000, Int.max_value() => (:fair, 0)
}

fn supported(millimeters: odometer.Millimeters, measured_m: Int, unobserved_m: Int) -> Int {
  leg = Distance { measured_m, unobserved_m, unobserved_ms: 0 }
  check_leg(leg, Support { millimeters }, 1000, 0, Terms {}).supported_m
}

test supported {
  10_499, 11, 0 => 10
  10_500, 11, 0 => 11
  10_500, 10, 0 => 10
  10_500, 10, 1 => 11
}
