// Freezes each stop at one point, since a parked phone's position drifts for as long as it waits.

import ./fix { Fix, Vector, Waypoint, drift_radius, still_speed }
import ./kalman { Motion }
import ./waits

// Drift can look faster than `still_speed` for a moment, but not as fast as this.
const max_drift_speed = 3.0

// A stop lasts at least this long, so that slowing for a turn isn't one.
const min_stop_ms = 4000

// The fixes up to but not including `end`, during which the rider stayed around `center`.
data Pause { end: Size, center: Vector }

// Returns the longest pause that begins at `start`. If the rider is moving, it has just that fix.
fn pause_from(start: Size, fixes: [Fix], motions: [Motion]) -> Pause {
  require start < fixes.size and motions.size == fixes.size

  claim start < result.end <= fixes.size

  var pause = Pause { end: start + 1, center: motions[start].position }
  if motions[start].velocity.length() >= still_speed { return pause }

  var center = pause.center
  for i in start + 1..fixes.size {
    (offset, speed) = (motions[i].position.minus(center), motions[i].velocity.length())
    if speed > max_drift_speed or offset.length() > drift_radius(fixes[i]) { break }

    center = center.plus(offset.times(1.0 / F64(i + 1 - start)))
    if speed < still_speed { pause = Pause { end: i + 1, center } }
  }

  pause
}

pub spec fn stops_are_frozen(path: [Waypoint]) -> Bool {
  every i in 1..path.size {
    if path[i - 1].is_stationary and path[i].is_stationary {
      identical(path[i - 1].position, path[i].position)
    }
  }
}

// Returns a waypoint for each fix, which is at its smoothed position unless it's part of a stop.
pub fn freeze(fixes: [Fix], motions: [Motion], max_gap_ms: Int) -> List<Waypoint> {
  require motions.size == fixes.size

  claim result.size == fixes.size and every i, point in result { point.time == fixes[i].time }
  claim stops_are_frozen(result)

  long_waits = waits.find(fixes, motions, max_gap_ms)
  var path = List<Waypoint>(), next_wait = 0
  path.reserve(fixes.size)
  while path.size < fixes.size {
    invariant if long_waits.get(next_wait) is some(wait) {
      path.size <= wait.start
        or (path.size == wait.start + 1 and not path[wait.start].is_stationary)
    }

    decreases fixes.size - path.size

    start = path.size

    // A moving waypoint separates each stop from the next, so that the way between them counts.
    follows_stop = start > 0 and path[start - 1].is_stationary
    pause = if follows_stop {
      Pause { end: start + 1, center: motions[start].position }
    } else if long_waits.get(next_wait) is some(wait) and wait.start <= start {
      next_wait += 1
      Pause { end: wait.end, center: wait.center() }
    } else {
      // A shorter stop has to end in time to leave that waypoint before the next long wait.
      end = max((long_waits.get(next_wait)?.start else fixes.size + 1) - 1, start + 1)
      pause_from(start, fixes[..end], motions[..end])
    }

    is_stationary = fixes[pause.end - 1].time - fixes[start].time >= min_stop_ms
    for i in start..pause.end {
      position = if is_stationary { pause.center } else { motions[i].position }
      path.push(Waypoint { time: fixes[i].time, position, is_stationary })
    }
  }

  path
}
