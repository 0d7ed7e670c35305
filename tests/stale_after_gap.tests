// An old position that an app repeats after a gap doesn't make the way across the gap measured.

import /track/fix { Label }
import /track/odometer { Distance }
import ./rides { each_second, measure }

fn distance(measured_m: Int, unobserved_m: Int, seconds: Int) -> Distance {
  Distance { measured_m, unobserved_m, unobserved_ms: seconds * 1000 }
}

test "an old position after a gap is wild, and the gap runs on to the next real one" {
  has_vague_lines = each(false, true)
  var log = each_second(600, s => {
    (
      if 180 <= s < 210 { 1010.0 } else { F64(10 * s) },
      0.0,
      if 100 < s < 180 { 900.0 } else { 5.0 },
    )
  }).only(s => has_vague_lines or not 100 < s < 180)

  report = measure(edit log, [0, 180_000, 600_000])
  expect report.legs == [distance(1000, 800, 80), distance(3900, 300, 30)]
  expect report.labels.last_items(421)
    == [Label.wild] + List.filled(29, Label.stuck) + List.filled(391, Label.moving)
}
