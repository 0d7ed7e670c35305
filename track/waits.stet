// Finds the long waits. With a poor signal, drift can look as fast as a ride, so these are told by
// where the rider stays, and not by speed.

import ./fix { Fix, Vector, drift_radius }
import ./kalman { Motion }
import ./place { Place, nowhere }

// Waits are looked for this often, and have to last this long. Together they make three minutes, so
// no wait of that length is missed.
const search_interval_ms = 10_000
const min_wait_ms = 170_000

// The fixes from `start` up to but not including `end`.
pub type Wait { pub readonly start: Size, pub readonly end: Size, place: Place = nowhere }

// Says that there's a motion for each fix, and that those from `start` up to `end` exist.
spec fn is_span(start: Int, end: Int, fixes: [Fix], motions: [Motion]) -> Bool {
  start <= end <= fixes.size and motions.size == fixes.size
}

// Says that each wait has at least two fixes between `from` and `to`, and ends before the next
// begins.
pub spec fn are_apart(waits: [Wait], from: Int, to: Int) -> Bool {
  (every wait in waits { from <= wait.start and wait.start + 2 <= wait.end <= to })
    and every a in 0..waits.size {
      every b in a + 1..waits.size { waits[a].end <= waits[b].start }
    }
}

pub fn Wait.center(self) -> Vector { @place.center() }

fn Wait.extend_to(edit self, end: Size, fixes: [Fix], motions: [Motion]) {
  proved require is_span(@end, end, fixes, motions)

  claim @start == old @start and @end == end

  for i in @end..end { @place.add(fixes[i], motions[i].position) }
  @end = end
}

fn wait_of(start: Size, end: Size, fixes: [Fix], motions: [Motion]) -> Wait {
  proved require is_span(start, end, fixes, motions)

  claim result.start == start and result.end == end

  var wait = Wait { start, end: start }
  wait.extend_to(end, fixes, motions)
  wait
}

fn Wait.is_long(self, fixes: [Fix]) -> Bool {
  proved require @end <= fixes.size

  @start < @end and fixes[@end - 1].time - fixes[@start].time >= min_wait_ms
}

fn Wait.holds(self, fix: Fix, motion: Motion) -> Bool { @place.holds(fix, motion.position) }

// If the fixes in a window stay around one place, returns the whole wait there.
fn wait_around(from: Size, to: Size, fixes: [Fix], motions: [Motion]) -> Wait? {
  proved require is_span(from, to, fixes, motions)

  claim if result is some(found) {
    found.start + 2 <= found.end and to <= found.end <= fixes.size
  }

  var wait = wait_of(from, to, fixes, motions)
  for i in from..to {
    if not wait.holds(fixes[i], motions[i]) { return none }
  }

  while wait.end < fixes.size and wait.holds(fixes[wait.end], motions[wait.end]) {
    wait.extend_to(wait.end + 1, fixes, motions)
  }

  // The window may have begun on the way there, or else after the wait did.
  var start = to
  while start > 0 and wait.holds(fixes[start - 1], motions[start - 1]) { start -= 1 }
  whole = wait_of(start, wait.end, fixes, motions)
  if whole.is_long(fixes) { whole } else { none }
}

// Returns where a wait should give way to one that overlaps it, so that the fixes which both hold
// are as near as they can be to their centers.
fn handover(earlier: Wait, later: Wait, fixes: [Fix], motions: [Motion]) -> Size {
  proved require earlier.start <= earlier.end and is_span(earlier.end, later.end, fixes, motions)

  claim earlier.start <= result <= earlier.end

  later_center = wait_of(earlier.end, later.end, fixes, motions).center()
  var best = earlier.end, best_gain = 0.0, gain = 0.0
  for i in reverse max(earlier.start, later.start)..earlier.end {
    position = motions[i].position
    gain += position.distance_to(earlier.center()) - position.distance_to(later_center)
    if gain > best_gain { (best, best_gain) = (i, gain) }
  }

  best
}

// Adds a wait that ends after all the others, and settles any overlap with them.
fn add_wait(edit waits: List<Wait>, wait: Wait, fixes: [Fix], motions: [Motion]) {
  proved require is_span(wait.start + 2, wait.end, fixes, motions) and are_apart(waits, 0, wait.end)

  claim are_apart(waits, 0, wait.end)

  while waits.last() is some(earlier) and wait.start < earlier.end {
    later = wait_of(handover(earlier, wait, fixes, motions), wait.end, fixes, motions)
    if not later.is_long(fixes) { return }  // It's only the way on from the earlier one.

    // Two centers that drift could explain are one place.
    center_error = max(earlier.place.center_error(), later.place.center_error())
    if later.center().distance_to(earlier.center()) <= center_error {
      waits[waits.size - 1].extend_to(wait.end, fixes, motions)
      return
    }

    shortened = wait_of(earlier.start, later.start, fixes, motions)
    if shortened.is_long(fixes) {
      waits[waits.size - 1] = shortened
      waits.push(later)
      return
    }

    _ = waits.pop()  // It was only the way to this one.
  }

  waits.push(wait)
}

// Says whether any of the fixes is clearly at this wait's place, and not just within its reach.
fn Wait.is_visited(self, fixes: [Fix]) -> Bool {
  fixes.any(fix => {
    fix.position.distance_to(@center()) <= max(drift_radius(fix) * 2.0 / 3.0, @place.center_error())
  })
}

// Parts a wait at its first or last gap, if the rider came or went during it. Otherwise that way
// would move into the step before or after the wait, and be measured.
fn Wait.parted_at_gaps(self, fixes: [Fix], motions: [Motion], max_gap_ms: Int) -> List<Wait> {
  proved require is_span(@start, @end, fixes, motions)

  claim are_apart(result, @start, @end)

  var gaps = List<Size>(), cuts: List<Size> = [@start]
  for i in @start + 1..@end {
    if fixes[i].time - fixes[i - 1].time > max_gap_ms { gaps.push(i) }
  }

  if @start > 0 and gaps.first() is some(gap) {
    if not wait_of(gap, @end, fixes, motions).is_visited(fixes[@start..gap]) { cuts.push(gap) }
  }

  if @end < fixes.size and gaps.last() is some(gap) {
    if not wait_of(@start, gap, fixes, motions).is_visited(fixes[gap..@end]) { cuts.push(gap) }
  }

  cuts.push(@end)
  var parts = List<Wait>()
  for k in 1..cuts.size {
    invariant are_apart(parts, @start, cuts[k - 1])

    part = wait_of(cuts[k - 1], cuts[k], fixes, motions)
    if part.is_long(fixes) { parts.push(part) }
  }

  parts
}

// Returns the long waits in order. None of them overlaps another.
pub fn find(fixes: [Fix], motions: [Motion], max_gap_ms: Int) -> List<Wait> {
  require motions.size == fixes.size

  claim are_apart(result, 0, fixes.size)

  var waits = List<Wait>(), first: Size = 0, last: Size = 0
  loop {
    invariant first <= last <= fixes.size and are_apart(waits, 0, fixes.size)

    while last < fixes.size and fixes[last].time - fixes[first].time < min_wait_ms { last += 1 }
    if last == fixes.size { break }

    is_covered = last < (waits.last()?.end else 0)
    if not is_covered and wait_around(first, last + 1, fixes, motions) is some(wait) {
      add_wait(edit waits, wait, fixes, motions)
    }

    time = fixes[first].time
    first += 1
    while first < last and fixes[first + 1].time - time <= search_interval_ms { first += 1 }
  }

  var parts = List<Wait>()
  for k, wait in waits {
    invariant are_apart(parts, 0, if k == 0 { 0 } else { waits[k - 1].end })

    parts.append(wait.parted_at_gaps(fixes, motions, max_gap_ms))
  }

  parts
}
