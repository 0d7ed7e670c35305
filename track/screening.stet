// Decides which readings to keep.

import ./chain
import ./fix { Fix, Label, are_in_time_order, is_kept }
import ./repeats

// This is over twice the way around the Earth, which leaves room for any projection's offsets.
const max_coordinate_m = 1e8

// A NaN fails each of these comparisons.
fn is_valid(fix: Fix) -> Bool {
  fix.position.east.abs() <= max_coordinate_m
    and fix.position.north.abs() <= max_coordinate_m
    and fix.accuracy > 0.0
}

// Says that each candidate has the time of the fix at its place, and that those times rise.
spec fn are_picked_from(fixes: [Fix], candidates: [Fix], places: [Size]) -> Bool {
  places.size == candidates.size
    and (every k, place in places {
      place < fixes.size and candidates[k].time == fixes[place].time
    })
    and every a in 0..places.size {
      every b in a + 1..places.size { candidates[a].time < candidates[b].time }
    }
}

// Labels each fix as moving, or else with the reason that it's rejected.
pub fn screen(fixes: [Fix], max_accuracy_m: F64, max_gap_ms: Int) -> List<Label> {
  proved require are_in_time_order(fixes)

  claim result.size == fixes.size
  claim every i in 0..fixes.size {
    every j in i + 1..fixes.size {
      if is_kept(result[i]) and is_kept(result[j]) { fixes[i].time < fixes[j].time }
    }
  }

  var labels = List<Label>(), candidates = List<Fix>(), places = List<Size>()
  for i, fix in fixes {
    invariant labels.size == i and are_picked_from(fixes[..i], candidates, places)

    if not is_valid(fix) {
      labels.push(:invalid)
    } else if fix.accuracy > max_accuracy_m {
      labels.push(:vague)
    } else if candidates.last()?.time == fix.time {
      labels.push(:repeated)
    } else {
      labels.push(:wild)  // It's wild unless it turns out to be a repeat, or in the chain.
      candidates.push(fix)
      places.push(i)
    }
  }

  for k, label in judge(candidates, max_gap_ms) {
    invariant every i, earlier in labels {
      if is_kept(earlier) { places.has(i) }
    }

    labels[places[k]] = label
  }

  labels
}

// Labels each usable fix as moving, wild or stuck.
fn judge(fixes: [Fix], max_gap_ms: Int) -> List<Label> {
  roles = repeats.roles(fixes, max_gap_ms)
  var labels = roles.map(role => if role is :new_position { Label.wild } else { :stuck })

  var weighed = List<Size>()
  for i, role in roles {
    if role is :new_position | :long_stay { weighed.push(i) }
  }

  for k in chain.most_plausible(weighed.map(i => fixes[i]), max_gap_ms) {
    labels[weighed[k]] = :moving
  }

  // An echo may have been judged by a wild position, so the next kept one has to be in reach too.
  var next_kept: Fix? = none
  for i, fix in reverse fixes {
    if roles[i] is :echo(first) and labels[first] is :moving {
      if chain.is_reachable(fix, next_kept else fix) { labels[i] = :moving }
    }

    if labels[i] is :moving { next_kept = fix }
  }

  labels
}
