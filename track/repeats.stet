// Decides which repeats of a position to believe. A parked phone holds its position, but so does
// one that has lost its signal, or whose app writes more often than new positions come.

import ./chain
import ./fix { Fix, GapLimit, are_in_time_order, drift_radius, speed_between, still_speed }
import ./label_rules
import ./spot { Spot, are_in_order, share_a_sorted_log, spots_of }

// What a fix is evidence of. Only the first two are weighed when the wild fixes are chosen, or a
// repeat that was wrongly believed could push out the real positions around it.
pub type Role =
  | new_position
  // It's a repeat from a phone that was parked for longer than the gap limit, or around a jump.
  // The fix at this index first gave its position.
  | sure_stay(Size)
  // It's a repeat from any other stay.
  | echo
  // It's a repeat from after the rider may have moved on.
  | stuck

// Says whether a parked phone could have gone from one position to the next.
fn is_drift(from: Fix, to: Fix, max_gap_ms: GapLimit) -> Bool {
  from.position.distance_to(to.position) <= drift_radius(to)
    and (speed_between(from, to) < still_speed or to.time - from.time > max_gap_ms)
}

// Returns the time up to which the rider was really at a spot that has repeats. It goes by the spot
// before that one, and the two after it.
pub fn parked_until(spots: [Spot], at: Size, max_gap_ms: GapLimit) -> Int {
  proved require at < spots.size and spots[at].readings >= 2
  proved require are_in_order(spots) and share_a_sorted_log(spots)

  (first, last) = (spots[at].first(), spots[at].last())
  next = spots.get(at + 1)?.first() else return parked_until_silence(spots, at, max_gap_ms)
  if is_drift(first, next, max_gap_ms) { return last.time }

  if next.time - last.time > max_gap_ms and chain.is_reachable(last, next) {
    return parked_until_silence(spots, at, max_gap_ms)
  }

  // The positions on either side show how often new ones come, and how fast the rider went on.
  var interval_ms: Int = max_gap_ms, speed = 0.0
  if spots.get(at - 1)?.first() is some(before) {
    interval_ms = min(interval_ms, first.time - before.time)
  }

  if spots.get(at + 2)?.first() is some(after_next) and chain.is_reachable(next, after_next) {
    interval_ms = min(interval_ms, after_next.time - next.time)
    speed = speed_between(next, after_next)
  }

  // A rider who was parked left within the last interval, or in a hurry since the last line was
  // due, and so can't have got far. A phone that falls silent or loses its accuracy allows no more
  // than that, since those are signs of a lost signal.
  spacing_ms = (last.time - first.time) / (spots[at].readings - 1)
  departure = Fix { ..first, time: max(next.time - interval_ms, first.time) }
  last_line = Fix { ..first, time: max(next.time - spacing_ms, last.time) }
  was_parked = speed_between(first, next) < max(speed / 2.0, still_speed)
    and (chain.is_reachable(departure, next, speed) or chain.is_reachable(last_line, next))
  if was_parked { departure.time } else { first.time }
}

// With no position to follow it, a spot is only a stop if it clearly outlasts the one before.
fn parked_until_silence(spots: [Spot], at: Size, max_gap_ms: GapLimit) -> Int {
  proved require at < spots.size

  (first, last) = (spots[at].first(), spots[at].last())
  before = spots.get(at - 1)?.first() else return last.time
  is_usual = last.time - first.time <= min(2 * (first.time - before.time), max_gap_ms)
  if is_usual and not is_drift(before, first, max_gap_ms) { first.time } else { last.time }
}

// Returns the index of the fix at which a spot's position comes back, if it's away for fewer fixes
// than it's held both before and afterward. A phone doesn't come back to the very same position
// unless it never left.
fn resumption(fixes: [Fix], spot: Spot) -> Int? {
  proved require spot.last_index < fixes.size

  (position, end) = (spot.position(), spot.last_index + 1)
  away = try fixes[end..].first_items(spot.readings).find_where(fix => fix.position == position)
  held = fixes[end + away..].first_items(away + 1)
  if held.size > away and held.all(fix => fix.position == position) { end + away } else { none }
}

pub spec fn is_new(fixes: [Fix], i: Int) -> Bool {
  not (0 < i < fixes.size and fixes[i].position == fixes[i - 1].position)
}

// Returns each fix's role. The fixes' times have to rise.
pub fn roles(fixes: [Fix], max_gap_ms: GapLimit) -> List<Role> {
  proved require are_in_time_order(fixes)

  claim result.size == fixes.size
  claim every i, role in result { (role is :new_position) == is_new(fixes, i) }
  claim every role in result {
    if role is :sure_stay(first) { first < fixes.size }
  }

  spots = spots_of(fixes, _ => true)
  var found = List.filled(fixes.size, Role.new_position), resumptions = Set<Int>()
  for at, spot in spots {
    invariant every i, role in found {
      (role is :new_position)
        == (is_new(fixes, i) or i >= (spots.get(at)?.first_index else fixes.size))
    }

    if spot.readings == 1 { continue }

    var until: Int = parked_until(spots, at, max_gap_ms)
    var is_sure = until - spot.first().time > max_gap_ms or resumptions.has(spot.first_index)
    if resumption(fixes, spot) is some(i) {
      (until, is_sure) = (spot.last().time, true)
      resumptions.add(i)
    }

    parked: Role = if is_sure { :sure_stay(spot.first_index) } else { :echo }
    for i in spot.first_index + 1..=spot.last_index {
      // A log that ends before its next position is due hasn't lost the signal.
      found[i] = if fixes[i].time <= until or i == fixes.size - 1 { parked } else { :stuck }
    }
  }

  found
}

// Says that only repeats are dropped, and that one is only kept if the next kept fix is in its
// reach.
pub spec fn drops_repeats_safely(fixes: [Fix], is_kept: [Bool]) -> Bool {
  is_kept.size == fixes.size and every a in 0..fixes.size {
    if is_new(fixes, a) {
      is_kept[a]
    } else {
      every b in a + 1..fixes.size {
        if is_kept[a] and is_kept[b] and every k in a + 1..b { not is_kept[k] } {
          label_rules.is_within_reach(fixes[a], fixes[b])
        }
      }
    }
  }
}

// Says of each fix whether to keep it. None of them may be wild, and their times have to rise.
pub fn believed(fixes: [Fix], max_gap_ms: GapLimit) -> List<Bool> {
  proved require are_in_time_order(fixes)

  claim drops_repeats_safely(fixes, result)

  spec var next_at = fixes.size
  var is_believed = List.filled(fixes.size, true), next_kept: Fix? = none
  for i, role in reverse roles(fixes, max_gap_ms) {
    invariant i <= next_at <= fixes.size and every k in i..next_at { not is_believed[k] }
    invariant if next_at == fixes.size {
      next_kept is none
    } else {
      is_believed[next_at] and next_kept is some(next) and identical(next, fixes[next_at])
    }

    invariant every a in i..fixes.size {
      every b in a + 1..fixes.size {
        if is_believed[a] and is_believed[b] and every k in a + 1..b { not is_believed[k] } {
          is_new(fixes, a) or label_rules.is_within_reach(fixes[a], fixes[b])
        }
      }
    }

    is_believed[i] = match role {
      :new_position => true
      :sure_stay(_) | :echo => next_kept is not some(next) or chain.is_reachable(fixes[i], next)
      :stuck => false
    }

    if is_believed[i] {
      next_kept = fixes[i]
      spec next_at = i
    }
  }

  is_believed
}
