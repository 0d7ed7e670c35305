// Sees a log as a row of positions, each with its repeats.

import ./fix { Fix, Label, is_kept }

// A position and the repeats that follow it.
pub data Spot {
  // The fix that gave the position, and its last repeat. They're the same if it has no repeats.
  first: read Fix,
  last: read Fix,
  // Where those two are in the log.
  first_index: Size,
  last_index: Size,
  // This leaves out any fix between them that isn't in the row.
  readings: Size,
}

// Returns the row of positions among the fixes whose indexes pass a test.
pub fn spots_of(fixes: [Fix], is_included: fn(Int) -> Bool) -> List<Spot> {
  var spots = List<Spot>()
  for i in 0..fixes.size {
    if not is_included(i) { continue }

    spot = Spot { first: fixes[i], last: fixes[i], first_index: i, last_index: i, readings: 1 }
    if edit spots.last() is some(held) and held.first.position == spot.first.position {
      held = held.through(spot)
    } else {
      spots.push(spot)
    }
  }

  spots
}

// Returns one spot for this one and a later one at the same position.
pub fn Spot.through(self, later: Spot) -> Spot {
  Spot {
    ..self,
    last: later.last,
    last_index: later.last_index,
    readings: @readings + later.readings,
  }
}

pub fn Spot.kept_readings(self, labels: [Label]) -> Size {
  labels[@first_index..=@last_index].count(label => is_kept(label))
}

// Says of each fix in a log of some size whether it's within any of these spots.
pub fn coverage(spots: [Spot], size: Size) -> List<Bool> {
  var is_covered = List.filled(size, false)
  for spot in spots {
    for i in spot.first_index..=spot.last_index { is_covered[i] = true }
  }

  is_covered
}

// Says that these are indexes into a row of some size, in order.
pub spec fn are_visits(visits: [Size], size: Int) -> Bool {
  (every at in visits { at < size }) and every k in 1..visits.size { visits[k - 1] < visits[k] }
}
