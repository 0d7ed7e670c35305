// Sees a log as a row of positions, each with its repeats.

import ./fix { Fix, Label, Time, Vector, is_unusable, kept_indexes, pick }
import ./jump_limits { min_reaches }
import ./kalman
import ./place { Place }

// A usable position and the repeats that follow it, which are all judged by the fix that gave it.
pub data Spot {
  fix: Fix,
  // Where that fix is in the log, and where the last repeat is.
  index: Size,
  last_index: Size,
  readings: Size,
  last_time: Time,
  // Where the smoother puts it, if it's kept.
  smoothed: Vector?,
}

// The labels say what's kept so far.
pub fn spots_of(fixes: [Fix], labels: [Label], max_gap_ms: Int) -> List<Spot> {
  proved require labels.size == fixes.size

  kept = kept_indexes(labels)
  motions = kalman.smooth(pick(fixes, kept), max_gap_ms)
  var spots = List<Spot>(), next_kept = 0
  for index, fix in fixes {
    if is_unusable(labels[index]) { continue }

    if spots.last()?.fix.position != fix.position {
      spots.push(Spot {
        fix,
        index,
        last_index: index,
        readings: 0,
        last_time: fix.time,
        smoothed: none,
      })
    }

    edit spot = spots[spots.size - 1]
    spot.readings += 1
    (spot.last_index, spot.last_time) = (index, fix.time)
    if kept.get(next_kept) == index {
      spot.smoothed = motions[next_kept].position
      next_kept += 1
    }
  }

  spots
}

pub fn Spot.add_to(self, edit place: Place) { place.add(@fix, @fix.position, @readings) }

pub fn Spot.is_far_from(self, place: Place) -> Bool {
  @fix.position.distance_to(place.center()) > min_reaches * place.reach(@fix)
}

pub fn Spot.is_at(self, place: Place) -> Bool {
  not @is_far_from(place) and place.holds(@fix, @smoothed else @fix.position)
}

// Says whether a wait would end here, unless this is part of a brief trip.
pub fn Spot.breaks(self, place: Place) -> Bool {
  @smoothed is some(smoothed) and not place.holds(@fix, smoothed)
}

// Says that these are indexes of spots, in order.
pub spec fn are_visits(visits: [Size], spots: [Spot]) -> Bool {
  (every at in visits { at < spots.size })
    and every k in 1..visits.size { visits[k - 1] < visits[k] }
}

// Returns the indexes in the log of the fixes at some spots.
pub fn indexes_of(spots: [Spot], chosen: [Size]) -> List<Int> {
  proved require every at in chosen { at < spots.size }

  var indexes = List<Int>()
  for at in chosen {
    for index in spots[at].index..=spots[at].last_index { indexes.push(index) }
  }

  indexes
}
