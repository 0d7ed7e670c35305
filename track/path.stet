// The corrected path, which is made from the kept readings alone.

import ./fix { Fix, Label, Time, Vector, Waypoint, is_kept }
import ./kalman
import ./stops

// Says that `indexes` has the index of each kept reading, in order, and nothing else.
pub spec fn lists_kept(indexes: [Int], labels: [Label]) -> Bool {
  (every i in indexes { 0 <= i < labels.size and is_kept(labels[i]) })
    and (every i, label in labels {
      if is_kept(label) { indexes.has(i) }
    })
    and every a in 0..indexes.size {
      every b in a + 1..indexes.size { indexes[a] < indexes[b] }
    }
}

pub fn kept_indexes(labels: [Label]) -> List<Int> {
  claim lists_kept(result, labels)
  claim result == range_list(0, labels.size).filter(i => is_kept(labels[i]))

  var indexes = List<Int>()
  for i, label in labels {
    if is_kept(label) { indexes.push(i) }
  }

  indexes
}

// Returns a waypoint for each fix.
pub fn path_through(kept: [Fix], max_gap_ms: Int) -> List<Waypoint> {
  stops.freeze(kept, kalman.smooth(kept, max_gap_ms), max_gap_ms)
}

// Returns where the path is at some time, or its nearer end if the time is outside it.
pub fn position_at(path: [Waypoint], time: Time) -> Vector {
  require not path.is_empty()

  next = path.partition_point(point => point.time <= time)
  if next == 0 { return path[0].position }
  from = path[next - 1]
  to = path.get(next) else return from.position
  fraction = F64(time - from.time) / F64(to.time - from.time)
  from.position.plus(to.position.minus(from.position).times(fraction))
}
