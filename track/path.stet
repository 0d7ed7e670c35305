// The corrected path, which is made from the kept readings alone.

import ./fix { Fix, Time, Vector, Waypoint }
import ./kalman
import ./odometer { times_rise }
import ./stops { stops_are_frozen }

// Returns a waypoint for each fix.
pub fn path_through(kept: [Fix], max_gap_ms: Int) -> List<Waypoint> {
  claim stops_are_frozen(result)

  stops.freeze(kept, kalman.smooth(kept, max_gap_ms), max_gap_ms)
}

// Says that a position is where the path is at some time: at a waypoint, in a stop, at an end of
// the path, or else as far along a step as the time is.
pub spec fn is_on_path(position: Vector, path: [Waypoint], time: Int) -> Bool {
  every i, from in path {
    is_beyond = (i == 0 and time < from.time) or (i == path.size - 1 and time > from.time)
    if time == from.time or is_beyond {
      identical(position, from.position)
    } else if path.get(i + 1) is some(to) and from.time < time < to.time {
      fraction = F64(time - from.time) / F64(to.time - from.time)
      (a, b) = (from.position, to.position)
      identical(
        position,
        if from.is_stationary and to.is_stationary {
          a
        } else {
          Vector {
            east: a.east + (b.east - a.east) * fraction,
            north: a.north + (b.north - a.north) * fraction,
          }
        },
      )
    } else {
      true
    }
  }
}

// Returns where the path is at some time, or its nearer end if the time is outside it.
pub fn position_at(path: [Waypoint], time: Time) -> Vector {
  require not path.is_empty()

  claim if times_rise(path) { is_on_path(result, path, time) }

  next = path.partition_point(point => point.time <= time)
  if next == 0 { return path[0].position }
  from = path[next - 1]
  to = path.get(next) else return from.position
  if time == from.time or (from.is_stationary and to.is_stationary) { return from.position }

  fraction = F64(time - from.time) / F64(to.time - from.time)
  from.position.plus(to.position.minus(from.position).times(fraction))
}
