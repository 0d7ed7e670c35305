// Finds the brief trips away from a long wait. In a sparse log a jump could have been a ride, so
// the chain keeps it. It's told here by the wait around it, though that hides a very short errand.

part proofs/trips

import ./fix { Fix, Label, Vector, kept_indexes, pick }
import ./jump_limits { max_away_ms, min_reaches }
import ./kalman
import ./place { Place, nowhere }
import ./spot { Direction, Spot, are_in_order, are_visits, are_within, coverage }

// A brief trip has at most this many positions, and each is far from the center.
const max_positions = 3

// A wait that has brief trips lasts at least this long, with them counted in.
const min_wait_with_trips_ms = 180_000

// The first guess at a wait's center is made from at most this many positions.
const max_guess_points = 16

// A spot, and where the smoother puts it if it's kept so far.
data Point { spot: Spot, smoothed: Vector? }

// A spot that has several kept fixes is put where the last of them is.
fn points_of(spots: [Spot], fixes: [Fix], labels: [Label], max_gap_ms: Int) -> List<Point> {
  from spots

  proved require labels.size == fixes.size

  claim result.size == spots.size and every at, point in result { identical(point.spot, spots[at]) }

  kept = kept_indexes(labels)
  motions = kalman.smooth(pick(fixes, kept), max_gap_ms)
  var points = List<Point>(), next_kept = 0
  points.reserve(spots.size)
  for spot in spots {
    var smoothed: Vector? = none
    while kept.get(next_kept) is some(i) and i <= spot.last_index {
      if i >= spot.first_index { smoothed = motions[next_kept].position }
      next_kept += 1
    }

    points.push(Point { spot, smoothed })
  }

  points
}

fn Point.add_to(self, edit place: Place) {
  place.add(@spot.first(), @spot.position(), @spot.readings)
}

fn Point.is_far_from(self, place: Place) -> Bool {
  @spot.position().distance_to(place.center()) > min_reaches * place.reach(@spot.first())
}

fn Point.is_at(self, place: Place) -> Bool {
  not @is_far_from(place) and place.holds(@spot.first(), @smoothed else @spot.position())
}

// Says whether a wait would end here, unless this is part of a brief trip.
fn Point.breaks(self, place: Place) -> Bool {
  @smoothed is some(smoothed) and not place.holds(@spot.first(), smoothed)
}

// Guesses the center of a wait at the first point, which may itself be at the edge of the reach.
fn guess_place(points: [Point]) -> Place? {
  seed = try points.first()
  ahead = points.first_items(max_guess_points)
  soon = ahead[
    ..ahead.partition_point(
      point => point.spot.first().time - seed.spot.first().time <= min_wait_with_trips_ms
    )
  ]
  var rough = nowhere, guess = nowhere
  for i, point in soon {
    if i == 0 or not point.is_far_from(rough) { point.add_to(edit rough) }
  }

  if not seed.is_at(rough) { return none }
  for point in soon {
    if point.is_at(rough) { point.add_to(edit guess) }
  }

  if seed.is_at(guess) { guess } else { none }
}

// Returns the next point that's at a place, going one way in time, unless the rider clearly leaves.
fn next_visit(points: [Point], from: Size, direction: Direction, place: Place) -> Size? {
  proved require from < points.size

  claim if result is some(at) {
    at < points.size and if direction == 1 { at > from } else { at < from }
  }

  // Rejected points are only passed over from a kept one, or a long run of them would be searched
  // from each of its own.
  passes_rejected = points[from].smoothed is not none
  var at = from + direction, away = List<Vector>()
  while away.size <= max_positions and points.get(at) is some(point) {
    decreases if direction == 1 { points.size - at } else { at + 1 }

    if point.is_at(place) { return at }
    if point.breaks(place) or not passes_rejected { away.push_unique(point.spot.position()) }
    at += direction
  }

  none
}

// Returns each visit beyond the seed, going one way in time, and counts it toward the center.
fn follow(points: [Point], seed: Size, direction: Direction, edit place: Place) -> List<Size> {
  proved require seed < points.size

  claim every k, at in result {
    from = if k == 0 { seed } else { result[k - 1] }
    at < points.size and if direction == 1 { at > from } else { at < from }
  }

  var visits = List<Size>()
  while next_visit(points, visits.last() else seed, direction, place) is some(next) {
    decreases if direction == 1 {
      points.size - (visits.last() else seed)
    } else {
      visits.last() else seed
    }

    visits.push(next)
    points[next].add_to(edit place)
  }

  visits
}

// Returns the indexes of the points that are at the seed's place, in order. As in any long wait,
// each is judged by the mean so far.
fn visits_around(points: [Point], seed: Size, guess: Place) -> List<Size> {
  proved require seed < points.size

  claim are_visits(result, points.size) and not result.is_empty()

  var place = guess
  later = follow(points, seed, 1, edit place)
  follow(points, seed, -1, edit place).reversed() + [seed] + later
}

fn place_of(points: [Point], visits: [Size]) -> Place {
  proved require are_visits(visits, points.size)

  var place = nowhere
  for at in visits { points[at].add_to(edit place) }
  place
}

// The mean so far is rough at first, so it can take in the way there and miss a visit. This mends
// both, by the mean of them all.
fn with_hindsight(points: [Point], visits: [Size]) -> List<Size> {
  proved require are_visits(visits, points.size)

  claim are_visits(result, points.size)

  place = place_of(points, visits)
  var mended = List<Size>()
  for k, visit in visits {
    for at in visit..(visits.get(k + 1) else visit + 1) {
      if (at == visit and not mended.is_empty()) or points[at].is_at(place) { mended.push(at) }
    }
  }

  mended
}

// Says whether the points between two visits to a place are a brief trip away from it.
fn is_brief_trip(before: Point, away: [Point], after: Point, place: Place) -> Bool {
  var positions = List<Vector>()
  for point in away {
    positions.push_unique(point.spot.position())
    if positions.size > max_positions or not point.is_far_from(place) { return false }
  }

  after.spot.first().time - before.spot.last().time <= max_away_ms
}

fn spans_a_wait(first: Point, last: Point) -> Bool {
  last.spot.last().time - first.spot.first().time >= min_wait_with_trips_ms
}

// A point that's during a wait, but isn't at its place.
data Absence { at: Size, is_trip: Bool }

// The points from one visit to another, with nothing between them that breaks a wait.
data Stay { first: Size, last: Size, readings_there: Size, absences: List<Absence> = [] }

fn Stay.is_long_wait(self, points: [Point]) -> Bool {
  proved require @first <= @last < points.size and are_apart(points)

  proof readings_fit_in_the_log(points[@first..=@last])
  spans_a_wait(points[@first], points[@last])
    and 2 * @readings_there > points[@first..=@last].sum(point => point.spot.readings)
}

// Returns the absences from each long wait among these visits.
fn absences_among(points: [Point], visits: [Size]) -> List<Absence> {
  proved require are_visits(visits, points.size) and are_apart(points)

  claim every absence in result { absence.at < points.size }

  place = place_of(points, visits)
  var stays = List<Stay>()
  for at in visits {
    invariant every stay in stays {
      every absence in stay.absences { absence.at < points.size }
    }

    invariant every stay in stays {
      stay.last < points.size and stay.readings_there <= points[stay.last].spot.last_index + 1
    }

    if edit stays.last() is some(stay) {
      away = points[stay.last + 1..at]
      is_trip = is_brief_trip(points[stay.last], away, points[at], place)
      if is_trip or not away.any(point => point.breaks(place)) {
        stay.absences.append(List.filled_by(away.size, i => Absence {
          at: stay.last + 1 + i,
          is_trip,
        }))

        stay.last = at
        stay.readings_there += points[at].spot.readings
        continue
      }
    }

    stays.push(Stay { first: at, last: at, readings_there: points[at].spot.readings })
  }

  stays.filter(stay => stay.is_long_wait(points)).flat_map(stay => stay.absences)
}

// What was found by a search from one seed.
data Search { seed: Size, visits: List<Size>, absences: List<Absence> = [] }

fn search_from(points: [Point], seed: Size) -> Search? {
  proved require seed < points.size and are_apart(points)

  claim if result is some(search) { search.fits(points) }

  guess = try guess_place(points[seed..])
  visits = visits_around(points, seed, guess)
  if not spans_a_wait(points[visits[0]], points[visits[visits.size - 1]]) {
    return Search { seed, visits }
  }

  absences = absences_among(points, with_hindsight(points, visits))
  Search { seed, visits, absences }
}

// Marks the points that needn't be tried as seeds, after this search.
fn Search.mark_tried(self, points: [Point], edit is_tried: [Bool]) {
  proved require @fits(points) and is_tried.size == points.size

  // Jumps from a wait that keep going to one place aren't another.
  for absence in @absences { is_tried[absence.at] = true }

  // Among a few visits, another seed may give a better center.
  if @visits.size <= max_guess_points { return }

  // Among many, it would only lead through the same wait, even if it strays a little.
  place = place_of(points, @visits)
  for at in @visits { is_tried[at] = true }
  for at in @seed..@visits[@visits.size - 1] {
    if not points[at].is_far_from(place) { is_tried[at] = true }
  }
}

// Returns those of a log's spots that are on brief trips, once some are left out. The labels say
// what's kept so far.
pub fn find(
  spots: [Spot],
  left_out: [Spot],
  fixes: [Fix],
  labels: [Label],
  max_gap_ms: Int,
) -> List<Spot> {
  from spots

  proved require labels.size == fixes.size and are_within(left_out, fixes.size)
  proved require are_within(spots, fixes.size) and are_in_order(spots)

  claim are_within(result, fixes.size)

  var points = points_of(spots, fixes, labels, max_gap_ms)
  is_left_out = coverage(left_out, fixes.size)
  points.retain(point => not is_left_out[point.spot.first_index])

  var is_tried = List.filled(points.size, false), found = List<Spot>()
  for seed in 0..points.size {
    // The seed may be wild, since the chain can prefer the jumps to the wait.
    if is_tried[seed] { continue }

    search = search_from(points, seed) else continue
    search.mark_tried(points, edit is_tried)
    for absence in search.absences {
      if absence.is_trip { found.push(points[absence.at].spot) }
    }
  }

  found
}
