// Decides which readings to keep.

import ./chain
import ./fix { Fix, Label }

// This is over twice the way around the Earth, which leaves room for any projection's offsets.
const max_coordinate_m = 1e8

// A NaN fails each of these comparisons.
fn is_valid(fix: Fix) -> Bool {
  fix.position.east.abs() <= max_coordinate_m
    and fix.position.north.abs() <= max_coordinate_m
    and fix.accuracy > 0.0
}

// Labels each fix as moving, or else with the reason that it's rejected.
pub fn screen(fixes: [Fix], max_accuracy_m: F64, max_gap_ms: Int) -> List<Label> {
  var labels = List<Label>(), candidates = List<Fix>(), places = List<Size>()
  for i, fix in fixes {
    if not is_valid(fix) {
      labels.push(:invalid)
    } else if fix.accuracy > max_accuracy_m {
      labels.push(:vague)
    } else if candidates.last()?.time == fix.time {
      labels.push(:repeated)
    } else {
      labels.push(:wild)  // It's wild unless it turns out to be in the chain.
      candidates.push(fix)
      places.push(i)
    }
  }

  for candidate in chain.most_plausible(candidates, max_gap_ms) {
    labels[places[candidate]] = :moving
  }

  labels
}
