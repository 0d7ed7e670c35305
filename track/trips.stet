// Finds the brief trips away from a long wait. In a sparse log a jump could have been a ride, so
// the chain keeps it. It's told here by the wait around it, though that hides a very short errand.

import ./fix { Vector }
import ./jump_limits { max_away_ms }
import ./place { Place, nowhere }
import ./spot { Spot, are_visits }

// A brief trip has at most this many positions, and each is far from the center.
const max_positions = 3

// With its trips, the wait lasts at least this long.
const min_wait_ms = 180_000

// The first guess at a wait's center is made from at most this many positions.
const survey_size = 16

// Guesses the center of a wait at the first spot, which may itself be at the edge of the reach.
fn survey(spots: [Spot]) -> Place? {
  seed = try spots.first()
  ahead = spots.first_items(survey_size)
  soon = ahead[..ahead.partition_point(spot => spot.fix.time - seed.fix.time <= min_wait_ms)]
  var rough = nowhere, guess = nowhere
  for i, spot in soon {
    if i == 0 or not spot.is_far_from(rough) { spot.add_to(edit rough) }
  }

  if not seed.is_at(rough) { return none }
  for spot in soon {
    if spot.is_at(rough) { spot.add_to(edit guess) }
  }

  if seed.is_at(guess) { guess } else { none }
}

// Returns the next spot that's at a place, going one way in time, unless the rider clearly leaves.
fn next_visit(spots: [Spot], from: Size, step: Int, place: Place) -> Size? {
  proved require from < spots.size and (step == 1 or step == -1)

  claim if result is some(at) {
    at < spots.size and if step == 1 { at > from } else { at < from }
  }

  // Rejected spots are only passed over from a kept one, or a long run of them would be searched
  // from each of its own.
  passes_rejected = spots[from].smoothed is not none
  var at = from + step, away = List<Vector>()
  while away.size <= max_positions and spots.get(at) is some(spot) {
    decreases if step == 1 { spots.size - at } else { at + 1 }

    if spot.is_at(place) { return at }
    if spot.breaks(place) or not passes_rejected { away.push_unique(spot.fix.position) }
    at += step
  }

  none
}

// Returns each visit beyond the seed, going one way in time, and counts it toward the center.
fn follow(spots: [Spot], seed: Size, step: Int, edit place: Place) -> List<Size> {
  proved require seed < spots.size and (step == 1 or step == -1)

  claim every k, at in result {
    from = if k == 0 { seed } else { result[k - 1] }
    at < spots.size and if step == 1 { at > from } else { at < from }
  }

  var visits = List<Size>()
  while next_visit(spots, visits.last() else seed, step, place) is some(next) {
    decreases if step == 1 {
      spots.size - (visits.last() else seed)
    } else {
      visits.last() else seed
    }

    visits.push(next)
    spots[next].add_to(edit place)
  }

  visits
}

// Returns the indexes of the spots that are at the seed's place, in order. As in any long wait,
// each is judged by the mean so far.
fn visits_around(spots: [Spot], seed: Size, guess: Place) -> List<Size> {
  proved require seed < spots.size

  claim are_visits(result, spots) and not result.is_empty()

  var place = guess
  later = follow(spots, seed, 1, edit place)
  follow(spots, seed, -1, edit place).reversed() + [seed] + later
}

fn place_of(spots: [Spot], visits: [Size]) -> Place {
  proved require are_visits(visits, spots)

  var place = nowhere
  for at in visits { spots[at].add_to(edit place) }
  place
}

// The mean so far is rough at first, so it can take in the way there and miss a visit. This mends
// both, by the mean of them all.
fn with_hindsight(spots: [Spot], visits: [Size]) -> List<Size> {
  proved require are_visits(visits, spots)

  claim are_visits(result, spots)

  place = place_of(spots, visits)
  var mended = List<Size>()
  for k, visit in visits {
    for at in visit..(visits.get(k + 1) else visit + 1) {
      if (at == visit and not mended.is_empty()) or spots[at].is_at(place) { mended.push(at) }
    }
  }

  mended
}

// Says whether the spots between two visits to a place are a brief trip away from it.
fn is_brief_trip(before: Spot, away: [Spot], after: Spot, place: Place) -> Bool {
  var positions = List<Vector>()
  for spot in away {
    positions.push_unique(spot.fix.position)
    if positions.size > max_positions or not spot.is_far_from(place) { return false }
  }

  after.fix.time - before.last_time <= max_away_ms
}

fn spans_a_wait(first: Spot, last: Spot) -> Bool { last.last_time - first.fix.time >= min_wait_ms }

// A spot that's during a wait, but isn't at its place.
data Absence { at: Size, is_trip: Bool }

// The spots from one visit to another, with nothing between them that breaks a wait.
data Stay { first: Size, last: Size, readings_there: Size, absences: List<Absence> = [] }

fn Stay.is_long_wait(self, spots: [Spot]) -> Bool {
  proved require @first <= @last < spots.size

  spans_a_wait(spots[@first], spots[@last])
    and 2 * @readings_there > spots[@first..=@last].sum(spot => spot.readings)
}

// Returns the absences from each long wait among these visits.
fn absences_among(spots: [Spot], visits: [Size]) -> List<Absence> {
  proved require are_visits(visits, spots)

  claim every absence in result { absence.at + 1 < spots.size }

  place = place_of(spots, visits)
  var stays = List<Stay>()
  for at in visits {
    invariant every stay in stays {
      every absence in stay.absences { absence.at + 1 < spots.size }
    }

    if edit stays.last() is some(stay) {
      away = spots[stay.last + 1..at]
      is_trip = is_brief_trip(spots[stay.last], away, spots[at], place)
      if is_trip or not away.any(spot => spot.breaks(place)) {
        stay.absences.append(List.filled_by(away.size, i => Absence {
          at: stay.last + 1 + i,
          is_trip,
        }))

        stay.last = at
        stay.readings_there += spots[at].readings
        continue
      }
    }

    stays.push(Stay { first: at, last: at, readings_there: spots[at].readings })
  }

  stays.filter(stay => stay.is_long_wait(spots)).flat_map(stay => stay.absences)
}

// Returns the indexes of the fixes that are on brief trips.
pub fn find(spots: [Spot]) -> List<Int> {
  var is_tried = List.filled(spots.size, false), found = List<Int>()
  for seed in 0..spots.size {
    // The seed may be wild, since the chain can prefer the jumps to the wait.
    if is_tried[seed] { continue }

    guess = survey(spots[seed..]) else continue
    visits = visits_around(spots, seed, guess)
    last = visits[visits.size - 1]

    // Among many visits, another seed would only lead through the same wait, even one that strays a
    // little. Among a few, it may give a better center.
    if visits.size > survey_size {
      place = place_of(spots, visits)
      for at in visits { is_tried[at] = true }
      for at in seed..last {
        if not spots[at].is_far_from(place) { is_tried[at] = true }
      }
    }

    if not spans_a_wait(spots[visits[0]], spots[last]) { continue }
    for absence in absences_among(spots, with_hindsight(spots, visits)) {
      Absence { at, is_trip } = absence
      is_tried[at] = true  // Jumps from a wait that keep going to one place aren't another.
      if is_trip {
        for index in spots[at].index..spots[at + 1].index { found.push(index) }
      }
    }
  }

  found
}
