// Sees a log as a row of positions, each with its repeats.

part proofs/spot

import ./fix { Fix, Label, Vector, are_in_time_order, is_kept }

// A position and the repeats that follow it. It borrows their fixes from the log, since a long log
// has about as many spots as fixes, and copies of those would cost time.
pub data Spot {
  log: [Fix],
  // The fix that gave the position, and its last repeat. They're the same if it has no repeats.
  first_index: Size,
  last_index: Size,
  // This leaves out any fix between those that isn't in the row.
  readings: Size,
} where first_index <= last_index < log.size

// A way along the row, which is 1 for later spots and -1 for earlier ones.
pub type Direction = Int where it == 1 or it == -1

// Returns the row of positions among the fixes whose indexes pass a test.
pub fn spots_of(log: [Fix], is_included: pure fn(Int) -> Bool) -> List<Spot> {
  claim are_within(result, log.size) and are_in_order(result)
  claim if are_in_time_order(log) { share_a_sorted_log(result) }
  claim if every i in 0..log.size { is_included(i) } { cover_exactly(result, log, log.size) }

  var spots = List<Spot>()
  spots.reserve(log.size)
  for i, fix in log {
    invariant every spot in spots { identical(spot.log, log) and spot.last_index < i }
    invariant if every k in 0..i { is_included(k) } { cover_exactly(spots, log, i) }

    if not is_included(i) { continue }

    spot = Spot { log, first_index: i, last_index: i, readings: 1 }
    if edit spots.last() is some(held) and held.position() == fix.position {
      held = held.through(spot)
    } else {
      spots.push(spot)
    }
  }

  spots
}

pub fn Spot.first(self) -> Fix { @log[@first_index] }
pub fn Spot.last(self) -> Fix { @log[@last_index] }
pub fn Spot.position(self) -> Vector { @first().position }

// Returns one spot for this one and a later one at the same position.
pub fn Spot.through(self, later: Spot) -> Spot {
  Spot { ..self, last_index: later.last_index, readings: @readings + later.readings }
}

pub fn Spot.kept_readings(self, labels: [Label]) -> Size {
  proved require labels.size == @log.size

  labels[@first_index..=@last_index].count(label => is_kept(label))
}

// Says of each fix in a log of some size whether it's within any of these spots.
pub fn coverage(spots: [Spot], size: Size) -> List<Bool> {
  proved require are_within(spots, size)

  claim result.size == size

  var is_covered = List.filled(size, false)
  for spot in spots {
    for i in spot.first_index..=spot.last_index { is_covered[i] = true }
  }

  is_covered
}

// Says that each spot is in a log of some size.
pub spec fn are_within(spots: [Spot], size: Int) -> Bool {
  every spot in spots { spot.log.size == size }
}

// Says that each spot has from one reading to as many as it spans, and ends before the next begins.
pub spec fn are_in_order(spots: [Spot]) -> Bool {
  (every spot in spots { 1 <= spot.readings <= spot.last_index - spot.first_index + 1 })
    and every a in 0..spots.size {
      every b in a + 1..spots.size { spots[a].last_index < spots[b].first_index }
    }
}

// Says that the spots are all in one log, whose fixes are in order of time.
pub spec fn share_a_sorted_log(spots: [Spot]) -> Bool {
  spots.is_empty()
    or (are_in_time_order(spots[0].log)
      and every spot in spots { identical(spot.log, spots[0].log) })
}

// Says that the spots have every fix before `end`, and that each begins just where the position
// changes.
pub spec fn cover_exactly(spots: [Spot], log: [Fix], end: Int) -> Bool {
  (spots.last()?.last_index else -1) == end - 1 and every at, spot in spots {
    (first, last) = (spot.first_index, spot.last_index)
    first == (if at == 0 { 0 } else { spots[at - 1].last_index + 1 })
      and last < log.size
      and spot.readings == last - first + 1
      and (first == 0 or log[first].position != log[first - 1].position)
      and every i in first + 1..=last { log[i].position == log[i - 1].position }
  }
}

// Says that these are indexes into a row of some size, in order.
pub spec fn are_visits(visits: [Size], size: Int) -> Bool {
  (every at in visits { at < size }) and every k in 1..visits.size { visits[k - 1] < visits[k] }
}
