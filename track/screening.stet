// Decides which readings to keep.
//
// To judge a log is to set its unusable fixes aside, reject those that don't fit the most plausible
// ride, and then decide which repeats to believe. But some false positions could pass for a ride,
// and the rules that tell them need that first judgment to go by. Whatever they rule out may have
// pushed good fixes out, so the whole log is then judged again without it.
//
// So a log is judged up to three times: as it is, then without its strays, and then without its
// stale positions too. A fix that one judgment rejects can be kept by the next.

part proofs/screening

import ./chain
import ./fix {
  Fix, GapLimit, Label, are_in_time_order, is_kept, is_unusable, kept_indexes, lists_kept, pick,
  speed_between,
}
import ./label_rules {
  are_neighbors, is_at_wild_position, is_usable, is_within_reach, names_the_unusable,
  neighbors_are_within_reach, no_repeat_is_wild, only_repeats_are_stuck,
}
import ./repeats
import ./returns
import ./spot { Spot, are_in_order, are_within, coverage, spots_of }
import ./stale
import ./trips

// This is over twice the way around the Earth, which leaves room for any projection's offsets.
const max_coordinate_m = 1e8

// A NaN fails each of these comparisons.
fn is_valid(fix: Fix) -> Bool {
  fix.position.east.abs() <= max_coordinate_m
    and fix.position.north.abs() <= max_coordinate_m
    and fix.accuracy > 0.0
}

pub spec fn kept_times_rise(fixes: [Fix], labels: [Label]) -> Bool {
  labels.size <= fixes.size and every i in 0..labels.size {
    every j in i + 1..labels.size {
      if is_kept(labels[i]) and is_kept(labels[j]) { fixes[i].time < fixes[j].time }
    }
  }
}

// Says that a reading is usable, and is neither wild nor a repeat of a wild one.
spec fn is_trusted(fixes: [Fix], labels: [Label], i: Int) -> Bool {
  0 <= i < labels.size and is_usable(labels[i]) and not is_at_wild_position(fixes, labels, i)
}

// Says that which of the trusted readings are kept is worked out from those readings alone.
pub spec fn ignores_the_untrusted(fixes: [Fix], labels: [Label], max_gap_ms: GapLimit) -> Bool {
  opaque
  indexes = range_list(0, labels.size).filter(i => is_trusted(fixes, labels, i))
  labels.size == fixes.size and any trusted: List<Fix> {
    trusted.size == indexes.size
      and (every k, i in indexes { identical(trusted[k], fixes[i]) })
      and are_in_time_order(trusted)
      and repeats.believed(trusted, max_gap_ms) returns _
      and every k, i in indexes {
        is_kept(labels[i]) == repeats.believed(trusted, max_gap_ms)[k]
      }
  }
}

// Labels each fix as moving, or else with the reason that it's rejected.
pub fn screen(fixes: [Fix], max_accuracy_m: F64, max_gap_ms: GapLimit) -> List<Label> {
  proved require are_in_time_order(fixes)

  claim result.size == fixes.size
  claim kept_times_rise(fixes, result) and label_rules.all_hold(fixes, result, max_accuracy_m)
  claim ignores_the_untrusted(fixes, result, max_gap_ms)

  var labels = judge(fixes, ruled_out: [], max_accuracy_m, max_gap_ms)
  spots = spots_of(fixes, i => not is_unusable(labels[i]))

  strays = find_strays(spots, fixes, labels, max_gap_ms)
  if not strays.is_empty() { labels = judge(fixes, strays, max_accuracy_m, max_gap_ms) }

  stale_spots = stale.find(spots, labels, max_gap_ms)
  if not stale_spots.is_empty() {
    labels = judge(fixes, strays + stale_spots, max_accuracy_m, max_gap_ms)
  }

  labels
}

// Returns the spots that are false by the rules for coming back to a position, or are on brief
// trips.
fn find_strays(spots: [Spot], fixes: [Fix], labels: [Label], max_gap_ms: GapLimit) -> List<Spot> {
  from spots

  proved require labels.size == fixes.size and are_within(spots, fixes.size) and are_in_order(spots)

  claim are_within(result, fixes.size)

  false_returns = returns.find(spots, labels)

  // A position that a ride falls back on would pass for a wait, and the ride for trips from it.
  false_returns + trips.find(spots, left_out: false_returns, fixes, labels, max_gap_ms)
}

// Labels each fix. Those at the spots that are ruled out aren't weighed, so they're rejected unless
// they repeat the last good position.
fn judge(
  fixes: [Fix],
  ruled_out: [Spot],
  max_accuracy_m: F64,
  max_gap_ms: GapLimit,
) -> List<Label> {
  proved require are_in_time_order(fixes) and are_within(ruled_out, fixes.size)

  claim result.size == fixes.size
  claim kept_times_rise(fixes, result) and label_rules.all_hold(fixes, result, max_accuracy_m)
  claim ignores_the_untrusted(fixes, result, max_gap_ms)

  var labels = label_unusable(fixes, max_accuracy_m)
  is_ruled_out = coverage(ruled_out, fixes.size)
  var candidates = kept_indexes(labels)
  candidates.retain(i => not is_ruled_out[i])
  reject_jumps(fixes, find_plausible(fixes, candidates, max_gap_ms), edit labels)
  reject_stuck_repeats(fixes, max_gap_ms, edit labels)
  labels
}

// Labels each fix as invalid, vague or repeated, or else as moving.
fn label_unusable(fixes: [Fix], max_accuracy_m: F64) -> List<Label> {
  proved require are_in_time_order(fixes)

  claim names_the_unusable(fixes, result, max_accuracy_m) and kept_times_rise(fixes, result)
  claim every label in result { is_usable(label) == (label is :moving) }

  var labels = List<Label>(), last_time: Int? = none
  spec var last = -1
  for i, fix in fixes {
    invariant if last < 0 {
      last_time is none
    } else {
      last_time == fixes[last].time and labels[last] is :moving
    }

    invariant every j in 0..i {
      if label_rules.is_accurate(fixes[j], max_accuracy_m) {
        last >= 0 and fixes[j].time <= fixes[last].time
      }
    }

    if not is_valid(fix) {
      labels.push(:invalid)
    } else if fix.accuracy > max_accuracy_m {
      labels.push(:vague)
    } else if last_time == fix.time {
      labels.push(:repeated)
    } else {
      labels.push(:moving)
      last_time = fix.time
      spec last = i
    }
  }

  labels
}

// Says that these are indexes of fixes, in order.
spec fn are_indexes(indexes: [Int], fixes: [Fix]) -> Bool {
  (every i in indexes { 0 <= i < fixes.size }) and every a in 0..indexes.size {
    every b in a + 1..indexes.size { indexes[a] < indexes[b] }
  }
}

// A fix that the chain may use. If it's a repeat, an earlier fix first gave its position.
data Evidence { index: Int, first_index: Int }

// Returns each of the candidates that's a new position, or a repeat from a sure stay.
fn evidence_among(fixes: [Fix], candidates: [Int], max_gap_ms: GapLimit) -> List<Evidence> {
  proved require are_in_time_order(fixes) and are_indexes(candidates, fixes)

  claim every item in result {
    0 <= item.index < fixes.size and 0 <= item.first_index < fixes.size
  }

  var found = List<Evidence>()
  found.reserve(candidates.size)
  for k, role in repeats.roles(pick(fixes, candidates), max_gap_ms) {
    index = candidates[k]
    match role {
      :new_position => found.push(Evidence { index, first_index: index })
      :sure_stay(first) => found.push(Evidence { index, first_index: candidates[first] })
      :echo | :stuck => {}
    }
  }

  found
}

// Says of each fix whether it's in the chain that best tells of one ride. That's made from the
// candidates, which are indexes of fixes.
fn find_plausible(fixes: [Fix], candidates: [Int], max_gap_ms: GapLimit) -> List<Bool> {
  proved require are_in_time_order(fixes) and are_indexes(candidates, fixes)

  claim result.size == fixes.size

  evidence = evidence_among(fixes, candidates, max_gap_ms)
  links = chain.most_plausible(evidence.map(item => fixes[item.index]), max_gap_ms)
  var is_plausible = List.filled(fixes.size, false), last: Fix? = none, before_last: Fix? = none
  for link in reverse links {
    Evidence { index, first_index } = evidence[link]
    is_plausible[index] = true
    if first_index != index and is_arrival(fixes[first_index], last, before_last, max_gap_ms) {
      is_plausible[first_index] = true
    }

    (before_last, last) = (last, fixes[index])
  }

  is_plausible
}

// A chain may skip the fix that began a stay, to ease a sudden halt, and keep only its repeats.
// This says whether that fix was no jump, given the chain's last two fixes.
fn is_arrival(first: Fix, last: Fix?, before_last: Fix?, max_gap_ms: GapLimit) -> Bool {
  from = last else return true
  if from.time >= first.time { return false }  // The chain is already within the stay.

  // Nothing is known of the rider's speed just after a gap.
  earlier = before_last else return true
  max(from.time - earlier.time, first.time - from.time) > max_gap_ms
    or chain.is_reachable(from, first, speed_between(earlier, from))
}

// Labels a new position as wild unless it's plausible and within reach, and its repeats as stuck.
//
// The chain may have gone by way of repeats that won't be kept, so reach is checked again here,
// from the fix that first gave the last good position.
fn reject_jumps(fixes: [Fix], is_plausible: [Bool], edit labels: [Label]) {
  proved require labels.size == fixes.size and is_plausible.size == fixes.size
  proved require every label in labels { is_usable(label) == (label is :moving) }
  proved require every i, label in labels {
    if is_usable(label) { label_rules.is_sound(fixes[i]) }
  }

  claim every i, label in labels {
    label == (old labels)[i] or ((old labels)[i] is :moving and label is :wild | :stuck)
  }

  claim only_repeats_are_stuck(fixes, labels) and no_repeat_is_wild(fixes, labels)
  claim every i, label in labels {
    if is_usable(label) { is_kept(label) != is_at_wild_position(fixes, labels, i) }
  }

  claim moves_are_within_reach(fixes, labels, labels.size)

  var previous: Fix? = none, good: Fix? = none
  spec var previous_at = -1
  spec var good_at = -1
  spec var wild_at = -1
  for i, fix in fixes {
    invariant is_last_good(fixes, labels, i, good, good_at)
    invariant is_last_usable(fixes, labels, i, previous, previous_at, good, wild_at)
    invariant every k in 0..i {
      labels[k] == (old labels)[k] or ((old labels)[k] is :moving and labels[k] is :wild | :stuck)
    }

    // Each claim holds of the fixes so far. Each move is within reach.
    invariant moves_are_within_reach(fixes, labels, i)

    // Only a repeat is stuck, and none is wild.
    invariant only_repeats_are_stuck(fixes[..i], labels[..i])
      and no_repeat_is_wild(fixes[..i], labels[..i])

    // A usable fix is rejected exactly when it's at a wild position.
    invariant every k in 0..i {
      if is_usable(labels[k]) { is_kept(labels[k]) != is_at_wild_position(fixes, labels, k) }
    }

    if not is_kept(labels[i]) { continue }

    spec before = labels
    spec good_before = good_at
    if good?.position == fix.position {
      // It's for the next pass to say whether this repeat is stuck.
    } else if previous?.position == fix.position {
      labels[i] = :stuck
    } else if is_plausible[i] and chain.is_reachable(good else fix, fix) {
      good = fix
      spec good_at = i
    } else {
      labels[i] = :wild
      spec wild_at = i
    }

    proof one_more_move(fixes, before, labels, i, good_before)
    previous = fix
    spec previous_at = i
  }
}

// This comes last, since a repeat is judged by the positions around it, and a wild one mustn't be
// among those.
fn reject_stuck_repeats(fixes: [Fix], max_gap_ms: GapLimit, edit labels: [Label]) {
  proved require moves_are_within_reach(fixes, labels, labels.size)
  proved require every i, label in labels { is_kept(label) == is_trusted(fixes, labels, i) }
  proved require only_repeats_are_stuck(fixes, labels) and are_in_time_order(fixes)

  claim every i, label in labels {
    label == (old labels)[i] or (is_kept((old labels)[i]) and label is :stuck)
  }

  claim only_repeats_are_stuck(fixes, labels) and neighbors_are_within_reach(fixes, labels)
  claim ignores_the_untrusted(fixes, labels, max_gap_ms)

  trusted = kept_indexes(labels)
  trusted_fixes = pick(fixes, trusted)
  believed = repeats.believed(trusted_fixes, max_gap_ms)
  for k, is_believed in believed {
    invariant every j, i in trusted { is_kept(labels[i]) == (j >= k or believed[j]) }

    if not is_believed { labels[trusted[k]] = :stuck }
  }

  proof believed_are_within_reach(fixes, old labels, labels, trusted, trusted_fixes, believed)
  proof same_are_trusted(fixes, old labels, labels)
}
