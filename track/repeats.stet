// Decides which repeats of a position to believe. A parked phone holds its position, but so does
// one that has lost its signal, or whose app writes more often than new positions come.

import ./chain
import ./fix {
  Fix, GapLimit, Label, are_in_time_order, drift_radius, is_kept, is_unusable, speed_between,
  still_speed,
}
import ./label_rules

// What a fix is evidence of. Only the first two are weighed when the wild fixes are chosen, or a
// repeat that was wrongly believed could push out the real positions around it.
pub type Role =
  | new_position
  // It's a repeat from a phone that was parked for longer than the gap limit, or around a jump.
  // The fix at this index first gave its position.
  | sure_stay(Size)
  // It's a repeat from any other stay.
  | echo
  // It's a repeat from after the rider may have moved on.
  | stuck

// The fixes that share one position, and the first fix of each position around it.
data Hold {
  before: Fix?,
  first: Fix,
  last: Fix,
  next: Fix?,
  after_next: Fix?,
  // The average time from one of its own fixes to the next.
  spacing_ms: Size,
}

// Says whether a parked phone could have gone from one position to the next.
fn is_drift(from: Fix, to: Fix, max_gap_ms: GapLimit) -> Bool {
  from.position.distance_to(to.position) <= drift_radius(to)
    and (speed_between(from, to) < still_speed or to.time - from.time > max_gap_ms)
}

// Returns the time up to which the rider was really at the held position.
fn Hold.parked_until(self, max_gap_ms: GapLimit) -> Int {
  proved require if @before is some(before) { before.time <= @first.time }
  proved require if @next is some(a) and @after_next is some(b) { a.time <= b.time }

  next = @next else return @parked_until_silence(max_gap_ms)
  if is_drift(@first, next, max_gap_ms) { return @last.time }

  if next.time - @last.time > max_gap_ms and chain.is_reachable(@last, next) {
    return @parked_until_silence(max_gap_ms)
  }

  // The positions on either side show how often new ones come, and how fast the rider went on.
  var interval_ms: Int = max_gap_ms, speed = 0.0
  if @before is some(before) { interval_ms = min(interval_ms, @first.time - before.time) }
  if @after_next is some(after_next) and chain.is_reachable(next, after_next) {
    interval_ms = min(interval_ms, after_next.time - next.time)
    speed = speed_between(next, after_next)
  }

  // A rider who was parked left within the last interval, or in a hurry since the last line was
  // due, and so can't have got far. A phone that falls silent or loses its accuracy allows no more
  // than that, since those are signs of a lost signal.
  departure = Fix { ..@first, time: max(next.time - interval_ms, @first.time) }
  last_line = Fix { ..@first, time: max(next.time - @spacing_ms, @last.time) }
  was_parked = speed_between(@first, next) < max(speed / 2.0, still_speed)
    and (chain.is_reachable(departure, next, speed) or chain.is_reachable(last_line, next))
  if was_parked { departure.time } else { @first.time }
}

// With no position to follow it, a hold is only a stop if it clearly outlasts the one before.
fn Hold.parked_until_silence(self, max_gap_ms: GapLimit) -> Int {
  before = @before else return @last.time
  is_usual = @last.time - @first.time <= min(2 * (@first.time - before.time), max_gap_ms)
  if is_usual and not is_drift(before, @first, max_gap_ms) { @first.time } else { @last.time }
}

// Returns where the position that's held from `start` up to `end` comes back, if it's away for
// fewer fixes than it's held both before and afterward. A phone doesn't come back to the very same
// position unless it never left.
fn resumption(fixes: [Fix], start: Size, end: Size) -> Int? {
  (position, rest) = (fixes[start].position, fixes[end..])
  away = try rest.first_items(end - start).find_where(fix => fix.position == position)
  held = rest[away..].first_items(away + 1)
  if held.size > away and held.all(fix => fix.position == position) { end + away } else { none }
}

pub spec fn is_new(fixes: [Fix], i: Int) -> Bool {
  not (0 < i < fixes.size and fixes[i].position == fixes[i - 1].position)
}

// Returns the index of each fix that isn't a repeat.
fn new_positions(fixes: [Fix]) -> List<Size> {
  claim every i in result { i < fixes.size and is_new(fixes, i) }
  claim every i in 0..fixes.size {
    if is_new(fixes, i) { result.has(i) }
  }

  claim every a in 0..result.size {
    every b in a + 1..result.size { result[a] < result[b] }
  }

  var starts = List<Size>()
  for i, fix in fixes {
    if i == 0 or fix.position != fixes[i - 1].position { starts.push(i) }
  }

  starts
}

// Returns each fix's role. The fixes' times have to rise.
pub fn roles(fixes: [Fix], max_gap_ms: GapLimit) -> List<Role> {
  proved require are_in_time_order(fixes)

  claim result.size == fixes.size
  claim every i, role in result { (role is :new_position) == is_new(fixes, i) }
  claim every role in result {
    if role is :sure_stay(first) { first < fixes.size }
  }

  starts = new_positions(fixes)
  var found = List.filled(fixes.size, Role.new_position), resumptions = Set<Int>()
  for k, start in starts {
    invariant every i, role in found {
      (role is :new_position) == (is_new(fixes, i) or i >= (starts.get(k) else fixes.size))
    }

    end = starts.get(k + 1) else fixes.size
    if end == start + 1 { continue }

    hold = Hold {
      before: starts.get(k - 1).map(i => fixes[i]),
      first: fixes[start],
      last: fixes[end - 1],
      next: fixes.get(end),
      after_next: starts.get(k + 2).map(i => fixes[i]),
      spacing_ms: (fixes[end - 1].time - fixes[start].time) / (end - 1 - start),
    }

    var until: Int = hold.parked_until(max_gap_ms)
    var is_sure = until - hold.first.time > max_gap_ms or resumptions.has(start)
    if resumption(fixes, start, end) is some(at) {
      (until, is_sure) = (hold.last.time, true)
      resumptions.add(at)
    }

    parked: Role = if is_sure { :sure_stay(start) } else { :echo }
    for i in start + 1..end {
      // A log that ends before its next position is due hasn't lost the signal.
      found[i] = if fixes[i].time <= until or i == fixes.size - 1 { parked } else { :stuck }
    }
  }

  found
}

// Says that only repeats are dropped, and that one is only kept if the next kept fix is in its
// reach.
pub spec fn drops_repeats_safely(fixes: [Fix], is_kept: [Bool]) -> Bool {
  is_kept.size == fixes.size and every a in 0..fixes.size {
    if is_new(fixes, a) {
      is_kept[a]
    } else {
      every b in a + 1..fixes.size {
        if is_kept[a] and is_kept[b] and every k in a + 1..b { not is_kept[k] } {
          label_rules.is_within_reach(fixes[a], fixes[b])
        }
      }
    }
  }
}

// Says of each fix whether to keep it. None of them may be wild, and their times have to rise.
pub fn believed(fixes: [Fix], max_gap_ms: GapLimit) -> List<Bool> {
  proved require are_in_time_order(fixes)

  claim drops_repeats_safely(fixes, result)

  spec var next_at = fixes.size
  var is_believed = List.filled(fixes.size, true), next_kept: Fix? = none
  for i, role in reverse roles(fixes, max_gap_ms) {
    invariant i <= next_at <= fixes.size and every k in i..next_at { not is_believed[k] }
    invariant if next_at == fixes.size {
      next_kept is none
    } else {
      is_believed[next_at] and next_kept is some(next) and identical(next, fixes[next_at])
    }

    invariant every a in i..fixes.size {
      every b in a + 1..fixes.size {
        if is_believed[a] and is_believed[b] and every k in a + 1..b { not is_believed[k] } {
          is_new(fixes, a) or label_rules.is_within_reach(fixes[a], fixes[b])
        }
      }
    }

    is_believed[i] = match role {
      :new_position => true
      :sure_stay(_) | :echo => next_kept is not some(next) or chain.is_reachable(fixes[i], next)
      :stuck => false
    }

    if is_believed[i] {
      next_kept = fixes[i]
      spec next_at = i
    }
  }

  is_believed
}

// The indexes of some of a log's fixes, and of those among them that give a new position.
data Selection { all: List<Int>, moves: List<Int> }

// Says that these are indexes of fixes, in order.
spec fn are_indexes(indexes: [Int], fixes: [Fix]) -> Bool {
  (every i in indexes { 0 <= i < fixes.size }) and every a in 0..indexes.size {
    every b in a + 1..indexes.size { indexes[a] < indexes[b] }
  }
}

spec fn Selection.fits(self, fixes: [Fix]) -> Bool {
  are_indexes(@all, fixes) and are_indexes(@moves, fixes)
}

fn select(fixes: [Fix], labels: [Label], passes: fn(Label) -> Bool) -> Selection {
  proved require labels.size == fixes.size

  claim result.fits(fixes)

  var all = List<Int>(), moves = List<Int>(), last: Fix? = none
  for i, fix in fixes {
    if not passes(labels[i]) { continue }

    all.push(i)
    if last?.position != fix.position { moves.push(i) }
    last = fix
  }

  Selection { all, moves }
}

// Returns those of some indexes, which are in order, from one on.
fn onward(indexes: [Int], from: Int) -> [Int] { indexes[indexes.partition_point(i => i < from)..] }

// Returns the first two positions from some index on, if the first of them was over twice as long
// in coming after `start` as the second was after it.
fn Selection.late_positions(self, fixes: [Fix], start: Fix, from: Int) -> (Fix, Fix)? {
  proved require @fits(fixes)

  next_at = try onward(@all, from).first()
  (next, after_next) = (fixes[next_at], fixes[try onward(@moves, next_at + 1).first()])
  is_late = next.time - start.time > 2 * (after_next.time - next.time)
  if is_late { (next, after_next) } else { none }
}

// Says whether the app only remembered a position. It's held at some indexes, up to the kept fix at
// `moved`.
fn is_stale(
  fixes: [Fix],
  usable: Selection,
  kept: Selection,
  held: [Int],
  moved: Int,
  max_gap_ms: GapLimit,
) -> Bool {
  proved require usable.fits(fixes) and kept.fits(fixes) and are_in_time_order(fixes)
  proved require are_indexes(held, fixes)

  [first_at, .., last_at] = held else return false
  (first, last) = (fixes[first_at], fixes[last_at])
  (next, after_next) = kept.late_positions(fixes, first, moved) else return false

  // The next position has to be late as logged too, or jumps would pass for a wait for it.
  if usable.late_positions(fixes, first, last_at + 1) is none { return false }

  // If it's wild already, it may still have cost the first good fixes.
  if onward(kept.all, first_at).first() == moved { return true }

  // A parked phone's repeats are all stuck too, if they all came as the rider was leaving.
  spacing_ms = (last.time - first.time) / (held.size - 1)
  hold = Hold { before: none, first, last, next, after_next, spacing_ms }
  hold.parked_until(max_gap_ms) <= first.time
}

// Returns the indexes of the fixes at stale positions. One can only be the log's first usable
// position, or a new one after too long with no usable fix. The labels say what's kept so far.
pub fn stale_starts(fixes: [Fix], labels: [Label], max_gap_ms: GapLimit) -> List<Int> {
  proved require labels.size == fixes.size and are_in_time_order(fixes)

  usable = select(fixes, labels, label => not is_unusable(label))
  kept = select(fixes, labels, label => is_kept(label))
  var found = List<Int>(), searched = 0
  for k, start in usable.all {
    first = fixes[start]
    if usable.all.get(k - 1).map(i => fixes[i]) is some(before)
        and (before.position == first.position or first.time - before.time <= max_gap_ms) {
      continue
    }

    // A start before the last one's next kept position is rejected already.
    if start < searched { continue }

    // If the first two kept fixes are both at its position, a repeat was believed.
    first_kept = onward(kept.all, start).first_items(2)
    moved = first_kept.first_where(i => fixes[i].position != first.position) else continue
    waiting = usable.all[k..].first_items(usable.all[k..].partition_point(i => i < moved))
    held = waiting.filter(i => fixes[i].position == first.position)
    if is_stale(fixes, usable, kept, held, moved, max_gap_ms) { found.extend(held) }
    searched = moved
  }

  found
}
