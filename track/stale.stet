// Finds stale positions. Many apps begin with the last position that they knew, and repeat it until
// a real one comes. They do the same after a loss of signal.
//
// So a position is stale if it follows a silence, all of its repeats are stuck, and the next
// position is late.

import ./fix { GapLimit, Label }
import ./repeats
import ./spot { Spot, are_in_order, are_visits, are_within, share_a_sorted_log }

// What's kept so far, from some spot on.
data Outlook {
  // The next spot that's kept and has another position.
  next: Size? = none,
  // How many readings are kept before that, all of which have this spot's position.
  kept_readings: Size = 0,
}

// These are worked out together, since a search from each spot could cross the log many times.
fn outlooks_of(spots: [Spot], labels: [Label]) -> List<Outlook> {
  proved require are_within(spots, labels.size) and are_in_order(spots)

  claim result.size == spots.size
  claim every at, outlook in result {
    if outlook.next is some(next) { at < next < spots.size }
  }

  var outlooks = List.filled(spots.size, Outlook {}), next_kept: Size? = none
  for at, spot in reverse spots {
    invariant outlooks.size == spots.size and if next_kept is some(next) { at <= next < spots.size }
    invariant every k, outlook in outlooks {
      outlook.kept_readings <= (if k < at { 0 } else { labels.size - spots[k].first_index })
        and if outlook.next is some(next) { k < next < spots.size }
    }

    if next_kept is some(next) {
      is_return = spots[next].position() == spot.position()
      outlooks[at] = if is_return { outlooks[next] } else { Outlook { next } }
    }

    kept_readings = spot.kept_readings(labels)
    outlooks[at].kept_readings += kept_readings
    if kept_readings > 0 { next_kept = at }
  }

  outlooks
}

// Only the log's first position can be stale, or a new one after too long with no usable fix.
fn follows_silence(spots: [Spot], at: Size, max_gap_ms: GapLimit) -> Bool {
  proved require at < spots.size

  before = spots.get(at - 1) else return true
  spots[at].first().time - before.last().time > max_gap_ms
}

// Returns the indexes of a spot and of each return to its position, up to but not including `end`.
fn visits_until(spots: [Spot], first: Size, end: Size) -> List<Size> {
  proved require first < end <= spots.size

  claim are_visits(result, end) and not result.is_empty()

  var visits: List<Size> = [first]
  for at in first + 1..end {
    if spots[at].position() == spots[first].position() { visits.push(at) }
  }

  visits
}

// The next position is late if the wait for it is over twice the wait from it to the third.
fn is_late(held: Spot, next: Spot, third: Spot) -> Bool {
  next.first().time - held.first().time > 2 * (third.first().time - next.first().time)
}

// Says whether a position is stale, given that none of its repeats is kept. Jumps may have parted
// it into several visits. The next two positions that are kept are at `next` and `third`.
fn is_stale(
  spots: [Spot],
  visits: [Size],
  next: Size,
  third: Size,
  is_kept: Bool,
  max_gap_ms: GapLimit,
) -> Bool {
  proved require are_visits(visits, next) and not visits.is_empty() and next < third < spots.size
  proved require are_in_order(spots) and share_a_sorted_log(spots)

  var held = spots[visits[0]]
  for k in 1..visits.size {
    invariant identical(held.log, spots[0].log)
      and held.last_index == spots[visits[k - 1]].last_index

    held = held.through(spots[visits[k]])
  }

  if held.readings == 1 or not is_late(held, spots[next], spots[third]) { return false }

  // The next position has to be late as logged too, or jumps would pass for a wait for it.
  last = visits[visits.size - 1]
  if not is_late(held, spots[last + 1], spots[last + 2]) { return false }

  // If it's wild already, it may still have cost the first good fixes.
  if not is_kept { return true }

  // A parked phone's repeats are all stuck too, if they all came as the rider was leaving.
  repeats.parked_until([held, spots[next], spots[third]], 0, max_gap_ms) <= held.first().time
}

// Returns those of a log's usable spots that are at stale positions. The labels say what's kept so
// far.
pub fn find(spots: [Spot], labels: [Label], max_gap_ms: GapLimit) -> List<Spot> {
  from spots

  proved require are_within(spots, labels.size)
    and are_in_order(spots)
    and share_a_sorted_log(spots)

  claim are_within(result, labels.size)

  outlooks = outlooks_of(spots, labels)
  var found = List<Spot>(), judged_until = 0
  for at, outlook in outlooks {
    if at < judged_until or not follows_silence(spots, at, max_gap_ms) { continue }
    if outlook.kept_readings > 1 { continue }  // A repeat was believed.

    // Any other position before the next kept one is rejected already, and isn't judged.
    next = outlook.next else continue
    judged_until = next

    third = outlooks[next].next else continue
    visits = visits_until(spots, at, next)
    if is_stale(spots, visits, next, third, is_kept: outlook.kept_readings > 0, max_gap_ms) {
      found.append(visits.map(i => spots[i]))
    }
  }

  found
}
