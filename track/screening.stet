// Decides which readings to keep.

import ./chain
import ./fix { Fix, Label, are_in_time_order, is_kept }

// This is over twice the way around the Earth, which leaves room for any projection's offsets.
const max_coordinate_m = 1e8

// A NaN fails each of these comparisons.
fn is_valid(fix: Fix) -> Bool {
  fix.position.east.abs() <= max_coordinate_m
    and fix.position.north.abs() <= max_coordinate_m
    and fix.accuracy > 0.0
}

fn ends_in_repeat(fixes: [Fix]) -> Bool {
  fixes.size >= 2 and fixes[fixes.size - 1].position == fixes[fixes.size - 2].position
}

// Says that each candidate has the time of the fix at its place, and that those times rise.
spec fn are_picked_from(fixes: [Fix], candidates: [Fix], places: [Size]) -> Bool {
  places.size == candidates.size
    and (every k, place in places {
      place < fixes.size and candidates[k].time == fixes[place].time
    })
    and every a in 0..places.size {
      every b in a + 1..places.size { candidates[a].time < candidates[b].time }
    }
}

// Labels each fix as moving, or else with the reason that it's rejected.
pub fn screen(fixes: [Fix], max_accuracy_m: F64, max_gap_ms: Int) -> List<Label> {
  proved require are_in_time_order(fixes)

  claim result.size == fixes.size
  claim every i in 0..fixes.size {
    every j in i + 1..fixes.size {
      if is_kept(result[i]) and is_kept(result[j]) { fixes[i].time < fixes[j].time }
    }
  }

  var labels = List<Label>(), candidates = List<Fix>(), places = List<Size>()
  for i, fix in fixes {
    if not is_valid(fix) {
      labels.push(:invalid)
    } else if fix.accuracy > max_accuracy_m {
      labels.push(:vague)
    } else if candidates.last()?.time == fix.time {
      labels.push(:repeated)
    } else {
      // Some phones repeat their last position while they have no signal, which would hide the gap.
      // Others do so while they're parked, but then the next position is close by.
      if candidates.last() is some(last) and not chain.is_reachable(last, fix) {
        while ends_in_repeat(candidates) {
          invariant labels.size == i and are_picked_from(fixes[..i], candidates, places)

          labels[places[places.size - 1]] = :stuck
          candidates.truncate(candidates.size - 1)
          places.truncate(places.size - 1)
        }
      }

      labels.push(:wild)  // It's wild unless it turns out to be in the chain.
      candidates.push(fix)
      places.push(i)
    }
  }

  for candidate in chain.most_plausible(candidates, max_gap_ms) {
    invariant every i, label in labels {
      if is_kept(label) { places.has(i) }
    }

    labels[places[candidate]] = :moving
  }

  labels
}
