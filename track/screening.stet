// Decides which readings to keep.

import ./fix { Fix, Label, Time }

// This is over twice the way around the Earth, which leaves room for any projection's offsets.
const max_coordinate_m = 1e8

// A NaN fails each of these comparisons.
fn is_valid(fix: Fix) -> Bool {
  fix.position.east.abs() <= max_coordinate_m
    and fix.position.north.abs() <= max_coordinate_m
    and fix.accuracy > 0.0
}

// Labels each fix as moving, or else with the reason that it's rejected.
pub fn screen(fixes: [Fix], max_accuracy_m: F64) -> List<Label> {
  var labels = List<Label>(), last_time: Time? = none
  for fix in fixes {
    if not is_valid(fix) {
      labels.push(:invalid)
    } else if fix.accuracy > max_accuracy_m {
      labels.push(:vague)
    } else if last_time == fix.time {
      labels.push(:repeated)
    } else {
      labels.push(:moving)
      last_time = fix.time
    }
  }

  labels
}
