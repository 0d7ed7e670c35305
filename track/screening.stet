// Decides which readings to keep. Each pass rejects some more, and sees only those that are left.

import ./chain
import ./fix { Fix, Label, are_in_time_order, is_kept, kept_indexes, speed_between }
import ./repeats

// This is over twice the way around the Earth, which leaves room for any projection's offsets.
const max_coordinate_m = 1e8

// A NaN fails each of these comparisons.
fn is_valid(fix: Fix) -> Bool {
  fix.position.east.abs() <= max_coordinate_m
    and fix.position.north.abs() <= max_coordinate_m
    and fix.accuracy > 0.0
}

// Labels each fix as moving, or else with the reason that it's rejected.
pub fn screen(fixes: [Fix], max_accuracy_m: F64, max_gap_ms: Int) -> List<Label> {
  proved require are_in_time_order(fixes)

  claim result.size == fixes.size
  claim every i in 0..fixes.size {
    every j in i + 1..fixes.size {
      if is_kept(result[i]) and is_kept(result[j]) { fixes[i].time < fixes[j].time }
    }
  }

  var labels = label_unusable(fixes, max_accuracy_m)
  reject_jumps(fixes, find_plausible(fixes, labels, max_gap_ms), edit labels)
  reject_stale_repeats(fixes, max_gap_ms, edit labels)
  labels
}

// Labels each fix as invalid, vague or repeated, or else as moving.
fn label_unusable(fixes: [Fix], max_accuracy_m: F64) -> List<Label> {
  var labels = List<Label>(), last_time: Int? = none
  for fix in fixes {
    if not is_valid(fix) {
      labels.push(:invalid)
    } else if fix.accuracy > max_accuracy_m {
      labels.push(:vague)
    } else if last_time == fix.time {
      labels.push(:repeated)
    } else {
      labels.push(:moving)
      last_time = fix.time
    }
  }

  labels
}

// Says of each fix whether it's in the chain that best tells of one ride.
fn find_plausible(fixes: [Fix], labels: [Label], max_gap_ms: Int) -> List<Bool> {
  usable = kept_indexes(labels)
  roles = repeats.roles(usable.map(i => fixes[i]), max_gap_ms)
  var weighed = List<Size>()
  for k, role in roles {
    if role is :new_position | :sure_stay(_) { weighed.push(k) }
  }

  var is_plausible = List.filled(fixes.size, false), last: Fix? = none, before_last: Fix? = none
  for link in reverse chain.most_plausible(weighed.map(k => fixes[usable[k]]), max_gap_ms) {
    k = weighed[link]
    is_plausible[usable[k]] = true
    if roles[k] is :sure_stay(first)
        and is_arrival(fixes[usable[first]], last, before_last, max_gap_ms) {
      is_plausible[usable[first]] = true
    }

    (before_last, last) = (last, fixes[usable[k]])
  }

  is_plausible
}

// A chain may skip the fix that began a stay, to ease a sudden halt, and keep only its repeats.
// This says whether that fix was no jump, given the chain's last two fixes.
fn is_arrival(first: Fix, last: Fix?, before_last: Fix?, max_gap_ms: Int) -> Bool {
  from = last else return true
  if from.time >= first.time { return false }  // The chain is already within the stay.

  earlier = before_last else return true
  first.time - from.time > max_gap_ms
    or chain.is_reachable(from, first, speed_between(earlier, from))
}

// Labels a new position as wild unless it's plausible and within reach, and its repeats as stuck.
//
// The chain may have gone by way of repeats that won't be kept, so reach is checked again here,
// from the fix that first gave the last good position.
fn reject_jumps(fixes: [Fix], is_plausible: [Bool], edit labels: [Label]) {
  var previous: Fix? = none, good: Fix? = none
  for i, fix in fixes {
    if not is_kept(labels[i]) { continue }

    if good?.position == fix.position {
      // It's for the next pass to say whether this repeat is stale.
    } else if previous?.position == fix.position {
      labels[i] = :stuck
    } else if is_plausible[i] and chain.is_reachable(good else fix, fix) {
      good = fix
    } else {
      labels[i] = :wild
    }

    previous = fix
  }
}

// This comes last, since a repeat is judged by the positions around it, and a wild one mustn't be
// among those.
fn reject_stale_repeats(fixes: [Fix], max_gap_ms: Int, edit labels: [Label]) {
  trusted = kept_indexes(labels)
  for k, is_believed in repeats.believed(trusted.map(i => fixes[i]), max_gap_ms) {
    if not is_believed { labels[trusted[k]] = :stuck }
  }
}
