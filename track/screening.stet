// Decides which readings to keep.

import ./chain
import ./fix { Fix, Label, are_in_time_order, is_kept }

// This is over twice the way around the Earth, which leaves room for any projection's offsets.
const max_coordinate_m = 1e8

// A NaN fails each of these comparisons.
fn is_valid(fix: Fix) -> Bool {
  fix.position.east.abs() <= max_coordinate_m
    and fix.position.north.abs() <= max_coordinate_m
    and fix.accuracy > 0.0
}

// Labels each fix as moving, or else with the reason that it's rejected.
pub fn screen(fixes: [Fix], max_accuracy_m: F64, max_gap_ms: Int) -> List<Label> {
  proved require are_in_time_order(fixes)

  claim result.size == fixes.size
  claim every i in 0..fixes.size {
    every j in i + 1..fixes.size {
      if is_kept(result[i]) and is_kept(result[j]) { fixes[i].time < fixes[j].time }
    }
  }

  var labels = List<Label>(), candidates = List<Fix>(), places = List<Size>()
  for i, fix in fixes {
    invariant labels.size == i and places.size == candidates.size
    invariant every k, place in places {
      place < i and candidates[k].time == fixes[place].time and labels[place] is :wild
    }

    invariant every a in 0..i {
      if labels[a] is :wild { places.size > 0 and a <= places[places.size - 1] }
    }

    invariant every a in 0..i {
      every b in a + 1..i {
        if labels[a] is :wild and labels[b] is :wild { fixes[a].time < fixes[b].time }
      }
    }

    if not is_valid(fix) {
      labels.push(:invalid)
    } else if fix.accuracy > max_accuracy_m {
      labels.push(:vague)
    } else if candidates.last()?.time == fix.time {
      labels.push(:repeated)
    } else {
      labels.push(:wild)  // It's wild unless it turns out to be in the chain.
      candidates.push(fix)
      places.push(i)
    }
  }

  spec before = labels
  for candidate in chain.most_plausible(candidates, max_gap_ms) {
    invariant every i, label in labels {
      if is_kept(label) { before[i] is :wild }
    }

    labels[places[candidate]] = :moving
  }

  labels
}
