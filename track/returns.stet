// Judges a phone that leaps back to the very position that it had before. Either it was parked
// there and had jumped, or it's on a ride and has fallen back on an old position. The chain can't
// tell, since it goes by which has the more readings. So it's told here by the way between.

import ./chain
import ./fix { Fix, Label, Vector, drift_radius, seconds_between, speed_between, zero }
import ./jump_limits { max_away_ms, min_reaches }
import ./spot { Direction, Spot, are_in_order, are_visits, are_within, readings_fit_in_the_log }

// A steady ride has at least this many strides in a row. Each takes at least this long, and is at
// least this fast, in meters per second.
const min_strides = 5
const min_stride_ms = 5000
const min_speed = 2.0

// A position is remembered for this many spots for each reading that it has. It couldn't outweigh
// more, and this keeps the work in proportion to the log.
const spots_per_reading = 10

// A position that the phone comes back to. It has the indexes of its spots, and their readings.
data Haunt { visits: List<Size>, readings: Size }

// Returns the index of the next spot at the same position, for each spot that has one.
fn next_visits(spots: [Spot]) -> Map<Size, Size> {
  var latest = Map<(u64, u64), Size>(), next = Map<Size, Size>()
  latest.reserve(spots.size)
  for at, spot in spots {
    position = spot.position().plus(zero)  // This gives -0 the bits of 0.
    key = (position.east.bits(), position.north.bits())
    if latest.get(key) is some(before) { next[before] = at }
    latest[key] = at
  }

  next
}

fn haunts_of(spots: [Spot]) -> List<Haunt> {
  proved require are_in_order(spots)

  claim every haunt in result {
    are_visits(haunt.visits, spots.size) and haunt.visits.size >= 2
  }

  var next = next_visits(spots), haunts = List<Haunt>()
  for first, spot in spots {
    if not next.has(first) { continue }

    var visits: List<Size> = [first], readings = spot.readings, last: Size = first
    while next.swap_remove(last) is some(at)
        and last < at < spots.size
        and at - first <= spots_per_reading * (readings + spots[at].readings) {
      invariant last < spots.size and readings <= spots[last].last_index + 1

      decreases spots.size - last

      visits.push(at)
      readings += spots[at].readings
      last = at
    }

    if visits.size >= 2 { haunts.push(Haunt { visits, readings }) }
  }

  haunts
}

// Says whether the step between a visit and the next spot in one direction is a leap. A rider who
// really comes or goes is headed that way in the step beyond it too, and at least as fast.
fn is_leap(spots: [Spot], visit: Size, direction: Direction) -> Bool {
  proved require visit < spots.size

  var here = spots[visit].first()
  if direction == 1 { here.time = spots[visit].last().time }

  near = spots.get(visit + direction)?.first() else return false
  var speed = 0.0
  if spots.get(visit + 2 * direction)?.first() is some(far)
      and far.position.minus(near.position).dot(near.position.minus(here.position)) >= 0.0 {
    speed = speed_between(near, far).abs()
  }

  (from, to) = if direction == 1 { (here, near) } else { (near, here) }
  not chain.is_reachable(from, to, if speed <= chain.top_speed { speed } else { 0.0 })
}

// Says whether the phone leaps back for a visit, and then carries on from near where it was.
fn interrupts(spots: [Spot], visit: Size) -> Bool {
  proved require visit < spots.size

  before = spots.get(visit - 1)?.position() else return false
  after = spots.get(visit + 1)?.position() else return false
  here = spots[visit].position()
  before.distance_to(after) < min(before.distance_to(here), after.distance_to(here))
    and is_leap(spots, visit, -1)
}

// Returns the velocity from one fix to another, if it was ridden. Jumps can make a row too, but
// each stands still, so the fix on the way has to be well along.
fn stride(from: Fix, on_the_way: Fix, to: Fix) -> Vector? {
  velocity = to.position.minus(from.position).times(1.0 / seconds_between(from.time, to.time))
  due = velocity.length() * seconds_between(from.time, on_the_way.time)
  is_along = from.position.distance_to(on_the_way.position) + on_the_way.accuracy >= due / 2.0
  if is_along and min_speed <= velocity.length() <= chain.top_speed { velocity } else { none }
}

// Says whether a velocity turns by at most a right angle, and at most halves or doubles.
fn is_steady(before: Vector, after: Vector) -> Bool {
  before.dot(after) >= 0.0
    and max(before.length(), after.length()) <= 2.0 * min(before.length(), after.length())
}

// Returns the indexes of the spots during steady rides, for as long as a haunt is remembered. Its
// visits aren't strides of a ride, but one goes on through those that interrupt it.
fn Haunt.find_rides(self, spots: [Spot]) -> Set<Size> {
  proved require are_visits(@visits, spots.size) and not @visits.is_empty()

  first = @visits[0]
  remembered = min(spots_per_reading * @readings, spots.size - 1 - first)
  var ridden = Set<Size>(), velocity = zero, strides = 0
  var start: Size = first + 1, latest: Size = first, unmarked: Size = first
  for at in first + 1..=first + remembered {
    if spots[at].position() == spots[first].position() {
      if not interrupts(spots, at) { (start, strides) = (at + 1, 0) }
      continue
    }

    (from, on_the_way, to) = (spots[start].first(), spots[latest].first(), spots[at].first())
    latest = at
    if to.time - from.time < min_stride_ms { continue }

    if stride(from, on_the_way, to) is some(next) {
      if strides == 0 or not is_steady(velocity, next) { (strides, unmarked) = (0, start) }
      (strides, velocity) = (min(strides + 1, min_strides), next)
    } else {
      strides = 0
    }

    if strides == min_strides {
      for passed in unmarked..=at { ridden.add(passed) }
      unmarked = at
    }

    start = at
  }

  ridden
}

// Returns which visit is the first that's a fallback from a steady ride.
fn Haunt.first_fallback(self, spots: [Spot], ridden: Set<Size>) -> Size? {
  proved require are_visits(@visits, spots.size)

  claim if result is some(k) { k < @visits.size }

  // The ride may have been too slow or too crooked to tell at first.
  var k = try @visits.find_where(at => ridden.has(at))
  while k > 1 and interrupts(spots, @visits[k - 1]) { k -= 1 }
  k
}

// A parked phone holds its position. So does one that has jumped to a tower's, but that comes and
// goes by leaps, and the chain keeps none of it.
fn Haunt.may_be_parked(self, spots: [Spot], labels: [Label]) -> Bool {
  proved require are_within(spots, labels.size)
  proved require are_visits(@visits, spots.size) and not @visits.is_empty()

  is_tower = is_leap(spots, @visits[0], -1)
    and is_leap(spots, @visits[@visits.size - 1], 1)
    and @visits.all(at => spots[at].kept_readings(labels) == 0)
  not is_tower and @visits.any(at => spots[at].readings > 1)
}

// Says whether the spots between two visits are a jump, if they're no ride and the phone is parked.
fn Haunt.is_jump(self, spots: [Spot], left: Size, back: Size) -> Bool {
  proved require left < back < spots.size and are_in_order(spots)

  (away, here) = (spots[left + 1..back], spots[back].first())
  proof readings_fit_in_the_log(away)
  here.time - spots[left].last().time <= max_away_ms
    and is_leap(spots, left, 1)
    and is_leap(spots, back, -1)
    and away.sum(spot => spot.readings) < @readings
    and away.all(spot => {
      spot.position().distance_to(here.position) > min_reaches * drift_radius(spot.first())
    })
}

// Returns the indexes of the spots that are jumps, between the visits before some fallback.
fn Haunt.jumps(self, spots: [Spot], ridden: Set<Size>, fallback: Size) -> List<Size> {
  proved require are_in_order(spots)
  proved require are_visits(@visits, spots.size)
    and not @visits.is_empty()
    and fallback <= @visits.size

  claim every at in result { at < spots.size }

  var found = List<Size>()
  for k in 1..fallback {
    (left, back) = (@visits[k - 1], @visits[k])
    away: List<Size> = List.filled_by(back - left - 1, i => left + 1 + i)
    if @is_jump(spots, left, back) and not away.any(at => ridden.has(at)) { found.extend(away) }
  }

  found
}

// Returns the spots where a phone falls back on an old position during a ride, or jumps from one
// that it holds. The labels say what's kept so far.
pub fn find(spots: [Spot], labels: [Label]) -> List<Spot> {
  from spots

  proved require are_within(spots, labels.size) and are_in_order(spots)

  claim are_within(result, labels.size)

  var found = List<Size>()
  for haunt in haunts_of(spots) {
    invariant every at in found { at < spots.size }

    ridden = haunt.find_rides(spots)
    fallback = haunt.first_fallback(spots, ridden) else haunt.visits.size
    if haunt.may_be_parked(spots, labels) { found.append(haunt.jumps(spots, ridden, fallback)) }
    found.append(haunt.visits[fallback..].filter(at => is_leap(spots, at, -1)))
  }

  found.map(at => spots[at])
}
