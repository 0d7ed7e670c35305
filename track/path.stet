// The corrected path, which is made from the kept readings alone.

import ./fix { Fix, Label, Time, Vector, Waypoint, is_kept }
import ./kalman
import ./stops

// Returns a waypoint for each fix.
pub fn path_through(kept: [Fix], max_gap_ms: Int) -> List<Waypoint> {
  stops.freeze(kept, kalman.smooth(kept, max_gap_ms), max_gap_ms)
}

// Returns where the path is at some time, or its nearer end if the time is outside it.
pub fn position_at(path: [Waypoint], time: Time) -> Vector {
  require not path.is_empty()

  next = path.partition_point(point => point.time <= time)
  if next == 0 { return path[0].position }
  from = path[next - 1]
  to = path.get(next) else return from.position
  fraction = F64(time - from.time) / F64(to.time - from.time)
  from.position.plus(to.position.minus(from.position).times(fraction))
}
