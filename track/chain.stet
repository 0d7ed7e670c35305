// Finds the chain of fixes that best tells of one plausible ride. The fixes left out are wild.
//
// A filter that judged each fix as it came would trust a wild first fix, and would follow a run of
// wild ones as soon as its doubt had grown. So each fix instead remembers the best chain that ends
// at it, as in the Viterbi algorithm, and nothing is decided until the end of the log.

import ./fix { Fix, seconds_between }
import ./kalman { Estimate, first_estimate }

// A chain earns this for each fix, less the fix's misfit, which is at most 2 for an average one.
const reward = 6.0

// It pays this for each run of fixes that it skips. With the reward that's lost, a lone fix is
// skipped if it's more than about four standard deviations out.
const skip_penalty = 10.0

// A wild run jumps away and then jumps back. So a chain also pays this for each fix in a skipped
// run that doesn't have both jumps. Otherwise it could cheaply join a long wild run, by skipping
// good fixes until there had been time to ride there.
const one_sided_penalty = 24.0

// A run at the start or the end of the log can only have one jump, so it's let off for this many
// fixes. Beyond that it pays too, or a chain would rather drop the rest of a ride than cross a
// shift.
const edge_allowance = 30

// A misfit over this is a jump. It's three standard deviations.
const jump_misfit = 9.0

// After a longer wait than this, a jump can hide in what the rider might have done.
const jump_visible_ms = 3000

// No courier rides faster than this, in meters per second. It's 144 km/h.
const top_speed = 40.0

// A fix may follow any of this many before it, or else the best chain that's older than those. That
// keeps the work in proportion to the log, even if none of its fixes agree.
const lookback = 300

// The best chain that ends at some fix.
data Chain { score: F64, previous: Size?, estimate: Estimate }

pub fn is_reachable(from: Fix, to: Fix, speed: F64 = top_speed) -> Bool {
  reach = speed * seconds_between(from.time, to.time) + 3.0 * (from.accuracy + to.accuracy)
  to.position.minus(from.position).length_squared() <= reach * reach
}

// Says of each fix but the last whether there may be a jump from it to the next.
//
// This follows every fix, and not a chain. One that has just leapt into a wild run has the leap's
// velocity, and so would see another jump at each fix of the run.
fn find_jumps(fixes: [Fix]) -> List<Bool> {
  proved require not fixes.is_empty()

  claim result.size == fixes.size - 1

  var jumps = List<Bool>(), estimate = first_estimate(fixes[0])
  for i in 1..fixes.size {
    (from, to) = (fixes[i - 1], fixes[i])
    predicted = estimate.predict(to.time)
    is_jump = to.time - from.time > jump_visible_ms
      or not is_reachable(from, to)
      or predicted.misfit(to) > jump_misfit
    jumps.push(is_jump)
    estimate = if is_jump { predicted.moved_to(to) } else { predicted.update(to) }
  }

  jumps
}

// `jumps[i]` says whether there may be a jump from fix `i` to the next.
fn penalty(jumps: [Bool], previous: Size, next: Size) -> F64 {
  skipped = next - previous - 1
  if skipped == 0 { return 0.0 }
  if jumps[previous] and jumps[next - 1] { return skip_penalty }
  skip_penalty + F64(skipped) * one_sided_penalty
}

fn edge_penalty(skipped: Int) -> F64 {
  if skipped == 0 { return 0.0 }
  skip_penalty + F64(max(skipped - edge_allowance, 0)) * one_sided_penalty
}

// Returns a chain's score and estimate after one more fix, or none if nobody could have got there.
fn extend(chain: Chain, from: Fix, to: Fix, max_gap_ms: Int) -> (F64, Estimate)? {
  if not is_reachable(from, to) { return none }
  if to.time - from.time > max_gap_ms { return (chain.score + reward, first_estimate(to)) }

  predicted = chain.estimate.predict(to.time)
  (chain.score + reward - predicted.misfit(to), predicted.update(to))
}

// Returns the best chain that ends at the next fix. `leaders[i]` is the best of `chains[..=i]`.
fn next_chain(
  chains: [Chain],
  leaders: [Size],
  jumps: [Bool],
  fixes: [Fix],
  max_gap_ms: Int,
) -> Chain {
  proved require leaders.size == chains.size
    and jumps.size == fixes.size - 1
    and chains.size < fixes.size
  proved require every i, leader in leaders { leader <= i }

  claim if result.previous is some(previous) { previous < chains.size }

  next = chains.size
  fresh_score = reward - edge_penalty(skipped: next)
  var best = Chain { score: fresh_score, previous: none, estimate: first_estimate(fixes[next]) }
  for i in reverse max(next - lookback - 1, 0)..next {
    // On a good log this ends the search at once, since no older chain can catch up.
    if chains[leaders[i]].score + reward <= best.score { break }

    previous = if next - i > lookback { leaders[i] } else { i }
    (gross_score, estimate) =
      extend(chains[previous], fixes[previous], fixes[next], max_gap_ms) else continue
    score = gross_score - penalty(jumps, previous, next)
    if score > best.score { best = Chain { score, previous, estimate } }
  }

  best
}

// Returns the indexes of the fixes to keep, latest first. The fixes' times have to rise.
pub fn most_plausible(fixes: [Fix], max_gap_ms: Int) -> List<Size> {
  claim every i in result { i < fixes.size }

  if fixes.is_empty() { return [] }

  jumps = find_jumps(fixes)
  var chains = List<Chain>(), leaders = List<Size>(), leader: Size = 0
  for i in 0..fixes.size {
    invariant every k, chain in chains {
      if chain.previous is some(previous) { previous < k }
    }

    chains.push(next_chain(chains, leaders, jumps, fixes, max_gap_ms))
    if chains[i].score > chains[leader].score { leader = i }
    leaders.push(leader)
  }

  var end = fixes.size - 1, end_score = chains[end].score
  for i, chain in chains {
    score = chain.score - edge_penalty(skipped: fixes.size - 1 - i)
    if score > end_score { (end, end_score) = (i, score) }
  }

  var kept = List<Size>(), link: Size? = end
  while link is some(i) {
    decreases (link else -1) + 1

    kept.push(i)
    link = chains[i].previous
  }

  kept
}
