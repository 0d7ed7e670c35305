// Sees a log as a row of positions, each with its repeats.

import ./fix { Fix, Label, Vector, is_kept }

// A position and the repeats that follow it. It borrows their fixes from the log, since a long log
// has about as many spots as fixes, and copies of those would cost time.
pub data Spot {
  log: [Fix],
  // The fix that gave the position, and its last repeat. They're the same if it has no repeats.
  first_index: Size,
  last_index: Size,
  // This leaves out any fix between those that isn't in the row.
  readings: Size,
} where first_index <= last_index < log.size

// A way along the row, which is 1 for later spots and -1 for earlier ones.
pub type Direction = Int where it == 1 or it == -1

// Returns the row of positions among the fixes whose indexes pass a test.
pub fn spots_of(log: [Fix], is_included: fn(Int) -> Bool) -> List<Spot> {
  var spots = List<Spot>()
  spots.reserve(log.size)
  for i, fix in log {
    if not is_included(i) { continue }

    spot = Spot { log, first_index: i, last_index: i, readings: 1 }
    if edit spots.last() is some(held) and held.position() == fix.position {
      held = held.through(spot)
    } else {
      spots.push(spot)
    }
  }

  spots
}

pub fn Spot.first(self) -> Fix { @log[@first_index] }
pub fn Spot.last(self) -> Fix { @log[@last_index] }
pub fn Spot.position(self) -> Vector { @first().position }

// Returns one spot for this one and a later one at the same position.
pub fn Spot.through(self, later: Spot) -> Spot {
  Spot { ..self, last_index: later.last_index, readings: @readings + later.readings }
}

pub fn Spot.kept_readings(self, labels: [Label]) -> Size {
  labels[@first_index..=@last_index].count(label => is_kept(label))
}

// Says of each fix in a log of some size whether it's within any of these spots.
pub fn coverage(spots: [Spot], size: Size) -> List<Bool> {
  var is_covered = List.filled(size, false)
  for spot in spots {
    for i in spot.first_index..=spot.last_index { is_covered[i] = true }
  }

  is_covered
}

// Says that these are indexes into a row of some size, in order.
pub spec fn are_visits(visits: [Size], size: Int) -> Bool {
  (every at in visits { at < size }) and every k in 1..visits.size { visits[k - 1] < visits[k] }
}
