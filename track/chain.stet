// Finds the chain of fixes that best tells of one plausible ride. The fixes left out are wild.
//
// A filter that judged each fix as it came would trust a wild first fix, and would follow a run of
// wild ones as soon as its doubt had grown. So each fix instead remembers the best chain that ends
// at it, as in the Viterbi algorithm, and nothing is decided until the end of the log.

import ./fix { Fix, Vector, seconds_between, zero }
import ./kalman { Estimate, first_estimate }

// A chain earns this for each fix, less the fix's misfit, which is at most 2 for an average one.
const reward = 6.0

// It pays this for each run of fixes that it skips. With the reward that's lost, a lone fix is
// skipped if it's more than about four standard deviations out.
const skip_penalty = 10.0

// A wild run jumps away and then jumps back. So a chain also pays this for each fix in a skipped
// run that doesn't have both jumps. Otherwise it could cheaply join a long wild run, by skipping
// good fixes until there had been time to ride there.
const one_sided_penalty = 24.0

// In `goes_and_returns`, `crossed` equals `jumped` for a run that comes back, and is 0 for a
// flicker. In a sparse log, or at a tower's position, the rider's own way blurs both.
const flicker_ratio = 0.75

// A run at the start or the end of the log can only have one jump, so it's let off for this many
// fixes. Beyond that it pays too, or a chain would rather drop the rest of a ride than cross a
// shift.
const edge_allowance = 30

// A misfit over this is a jump. It's three standard deviations.
const jump_misfit = 9.0

// After a longer wait than this, a jump can hide in what the rider might have done.
const jump_visible_ms = 3000

// No courier rides faster than this, in meters per second. It's 144 km/h.
pub const top_speed = 40.0

// A turn counts as this much misfit. That's less than the reward, so a ride that's all turns still
// earns more than skipping them.
const turn_misfit = 5.0

// A turn is ridden at up to this speed, in meters per second, which is just over 60 km/h. It covers
// at most these meters, and gains at most this much speed each second.
const turn_speed = 17.0
const turn_meters = 140.0
const turn_acceleration = 2.0

// The filter overshoots a turn's speed, but not this far. It only gets there by a jump, or on a
// fast road.
const max_speed_before_turn = 24.0

// A sharper turn than about 140°, whose cosine this is, is also how a jump comes back. So it counts
// for more, which a ride can afford only if the steps on either side of it fit.
const u_turn_cosine = -0.75
const u_turn_misfit = 12.0

// After a longer wait than this, allowing for turns would let in too many jumps.
const max_turn_ms = 12_000

// A fix may follow any of this many before it, or else the best chain that's older than those. That
// keeps the work in proportion to the log, even if none of its fixes agree.
const lookback = 300

// The best chain that ends at some fix.
data Chain { score: F64, previous: Size?, estimate: Estimate }

pub fn is_reachable(from: Fix, to: Fix, speed: F64 = top_speed) -> Bool {
  reach = speed * seconds_between(from.time, to.time) + 3.0 * (from.accuracy + to.accuracy)
  to.position.minus(from.position).length_squared() <= reach * reach
}

// Whether a fix may have come by a jump, and the sum of all the jumps up to it.
data Arrival { is_jump: Bool, shift: Vector }

// Returns how each fix came.
//
// This follows every fix, and not a chain. One that has just leapt into a wild run has the leap's
// velocity, and so would see another jump at each fix of the run.
fn find_arrivals(fixes: [Fix]) -> List<Arrival> {
  proved require not fixes.is_empty()

  claim result.size == fixes.size

  var arrivals: List<Arrival> = [Arrival { is_jump: false, shift: zero }]
  var estimate = first_estimate(fixes[0]), shift = zero
  arrivals.reserve(fixes.size)
  for i in 1..fixes.size {
    (from, to) = (fixes[i - 1], fixes[i])
    predicted = estimate.predict(to.time)
    is_jump = to.time - from.time > jump_visible_ms
      or not is_reachable(from, to)
      or predicted.misfit(to) > jump_misfit
    if is_jump { shift = shift.plus(predicted.surprise(to)) }
    arrivals.push(Arrival { is_jump, shift })
    estimate = if is_jump { predicted.moved_to(to) } else { predicted.update(to) }
  }

  arrivals
}

// Says whether the fixes between `previous` and `next` may have jumped away and then back.
//
// A phone that flickers between two tracks also makes runs that jump the same way at both ends. The
// first fix of such a run is on the track of `next`, and its last is on the track of `previous`.
fn goes_and_returns(arrivals: [Arrival], previous: Size, next: Size) -> Bool {
  proved require previous < next < arrivals.size

  (from, first) = (arrivals[previous], arrivals[previous + 1])
  (last, to) = (arrivals[next - 1], arrivals[next])
  if not (first.is_jump and to.is_jump) { return false }

  jumped = from.shift.distance_to(first.shift) + last.shift.distance_to(to.shift)
  crossed = from.shift.distance_to(last.shift) + first.shift.distance_to(to.shift)
  crossed >= flicker_ratio * jumped
}

fn penalty(arrivals: [Arrival], previous: Size, next: Size) -> F64 {
  proved require previous < next < arrivals.size

  skipped = next - previous - 1
  if skipped == 0 { return 0.0 }
  if goes_and_returns(arrivals, previous, next) { return skip_penalty }
  skip_penalty + F64(skipped) * one_sided_penalty
}

fn edge_penalty(skipped: Int) -> F64 {
  if skipped == 0 { return 0.0 }
  skip_penalty + F64(max(skipped - edge_allowance, 0)) * one_sided_penalty
}

// Returns the misfit of the next fix, if the rider could have turned to it. The estimate is the
// one at `from`, and not a prediction, since a rider who turns doesn't go where that would say.
fn misfit_by_turning(estimate: Estimate, from: Fix, to: Fix, skips: Bool) -> F64? {
  (way, velocity) = (to.position.minus(estimate.position()), estimate.velocity())
  (seconds, speed) = (seconds_between(from.time, to.time), velocity.length())
  if to.time - from.time > max_turn_ms or speed > max_speed_before_turn { return none }

  // A turn has to explain the whole way, or it would make each jump cheaper too.
  reach = min(min(speed + turn_acceleration * seconds, turn_speed) * seconds, turn_meters)
  misfit = estimate.misfit_of_error(max(way.length() - reach, 0.0), to)
  if misfit > jump_misfit { return none }

  if way.dot(velocity) >= u_turn_cosine * way.length() * speed { return misfit + turn_misfit }

  // It would often be cheaper to skip the tip of a U-turn than to ride around it.
  if skips { none } else { misfit + u_turn_misfit }
}

// Returns a chain's score and estimate after one more fix, or none if nobody could have got there.
fn extend(chain: Chain, from: Fix, to: Fix, skips: Bool, max_gap_ms: Int) -> (F64, Estimate)? {
  if not is_reachable(from, to) { return none }
  if to.time - from.time > max_gap_ms { return (chain.score + reward, first_estimate(to)) }

  var predicted = chain.estimate.predict(to.time), misfit = predicted.misfit(to)
  if misfit > turn_misfit
      and misfit_by_turning(chain.estimate, from, to, skips) is some(turning)
      and turning < misfit {
    (predicted, misfit) = (chain.estimate.without_velocity().predict(to.time), turning)
  }

  (chain.score + reward - misfit, predicted.update(to))
}

// Returns the best chain that ends at the next fix. `leaders[i]` is the best of `chains[..=i]`.
fn next_chain(
  chains: [Chain],
  leaders: [Size],
  arrivals: [Arrival],
  fixes: [Fix],
  max_gap_ms: Int,
) -> Chain {
  proved require leaders.size == chains.size
    and arrivals.size == fixes.size
    and chains.size < fixes.size
  proved require every i, leader in leaders { leader <= i }

  claim if result.previous is some(previous) { previous < chains.size }

  next = chains.size
  fresh_score = reward - edge_penalty(skipped: next)
  var best = Chain { score: fresh_score, previous: none, estimate: first_estimate(fixes[next]) }
  for i in reverse max(next - lookback - 1, 0)..next {
    // On a good log this ends the search at once, since no older chain can catch up.
    if chains[leaders[i]].score + reward <= best.score { break }

    previous = if next - i > lookback { leaders[i] } else { i }
    skips = previous + 1 < next
    (gross_score, estimate) =
      extend(chains[previous], fixes[previous], fixes[next], skips, max_gap_ms) else continue
    score = gross_score - penalty(arrivals, previous, next)
    if score > best.score { best = Chain { score, previous, estimate } }
  }

  best
}

// Returns the indexes of the fixes to keep, latest first. The fixes' times have to rise.
pub fn most_plausible(fixes: [Fix], max_gap_ms: Int) -> List<Size> {
  claim every i in result { i < fixes.size }

  if fixes.is_empty() { return [] }

  arrivals = find_arrivals(fixes)
  var chains = List<Chain>(), leaders = List<Size>(), leader: Size = 0
  chains.reserve(fixes.size)
  for i in 0..fixes.size {
    invariant every k, chain in chains {
      if chain.previous is some(previous) { previous < k }
    }

    chains.push(next_chain(chains, leaders, arrivals, fixes, max_gap_ms))
    if chains[i].score > chains[leader].score { leader = i }
    leaders.push(leader)
  }

  var end = fixes.size - 1, end_score = chains[end].score
  for i, chain in chains {
    score = chain.score - edge_penalty(skipped: fixes.size - 1 - i)
    if score > end_score { (end, end_score) = (i, score) }
  }

  var kept = List<Size>(), link: Size? = end
  while link is some(i) {
    decreases (link else -1) + 1

    kept.push(i)
    link = chains[i].previous
  }

  kept
}
