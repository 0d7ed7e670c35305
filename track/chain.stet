// Finds the chain of fixes that best tells of one plausible ride. The fixes left out are wild.
//
// A filter that judged each fix as it came would trust a wild first fix, and would follow a run of
// wild ones as soon as its doubt had grown. So each fix instead remembers the best chain that ends
// at it, as in the Viterbi algorithm, and nothing is decided until the end of the log.

import ./fix { Fix, seconds_between }
import ./kalman { Estimate, first_estimate }

// A chain earns this for each fix, less the fix's misfit, which is at most 2 for an average one.
const reward = 6.0

// It pays this for each run of fixes that it skips. With the reward that's lost, a lone fix is
// skipped if it's more than about four standard deviations out.
const skip_penalty = 10.0

// No courier rides faster than this, in meters per second. It's 144 km/h.
const top_speed = 40.0

// A fix may follow any of this many before it, or else the best chain that's older than those. That
// keeps the work in proportion to the log, even if none of its fixes agree.
const lookback = 300

// The best chain that ends at some fix.
data Chain { score: F64, previous: Size?, estimate: Estimate }

fn is_reachable(from: Fix, to: Fix) -> Bool {
  reach = top_speed * seconds_between(from.time, to.time) + 3.0 * (from.accuracy + to.accuracy)
  to.position.minus(from.position).length_squared() <= reach * reach
}

fn penalty(skipped: Int) -> F64 {
  if skipped == 0 { 0.0 } else { skip_penalty }
}

// Returns the chain that goes from `previous` straight to `next`, or none if nobody could ride it.
fn extend(chain: Chain, fixes: [Fix], previous: Size, next: Size, max_gap_ms: Int) -> Chain? {
  (from, to) = (fixes[previous], fixes[next])
  if not is_reachable(from, to) { return none }

  score = chain.score + reward - penalty(skipped: next - previous - 1)
  if to.time - from.time > max_gap_ms {
    return Chain { score, previous, estimate: first_estimate(to) }
  }

  predicted = chain.estimate.predict(to.time)
  Chain { score: score - predicted.misfit(to), previous, estimate: predicted.update(to) }
}

// Returns the best chain that ends at the next fix. `leaders[i]` is the best of `chains[..=i]`.
fn next_chain(chains: [Chain], leaders: [Size], fixes: [Fix], max_gap_ms: Int) -> Chain {
  next = chains.size
  estimate = first_estimate(fixes[next])
  var best = Chain { score: reward - penalty(skipped: next), previous: none, estimate }
  for i in reverse max(next - lookback - 1, 0)..next {
    // On a good log this ends the search at once, since no older chain can catch up.
    if chains[leaders[i]].score + reward <= best.score { break }

    previous = if next - i > lookback { leaders[i] } else { i }
    chain = extend(chains[previous], fixes, previous, next, max_gap_ms) else continue
    if chain.score > best.score { best = chain }
  }

  best
}

// Returns the indexes of the fixes to keep, latest first. The fixes' times have to rise.
pub fn most_plausible(fixes: [Fix], max_gap_ms: Int) -> List<Size> {
  if fixes.is_empty() { return [] }

  var chains = List<Chain>(), leaders = List<Size>(), leader: Size = 0
  for i in 0..fixes.size {
    chains.push(next_chain(chains, leaders, fixes, max_gap_ms))
    if chains[i].score > chains[leader].score { leader = i }
    leaders.push(leader)
  }

  // A chain that ends early has skipped a run of fixes too.
  last = fixes.size - 1
  end = if chains[leader].score - skip_penalty > chains[last].score { leader } else { last }
  var kept = List<Size>(), link: Size? = end
  while link is some(i) {
    kept.push(i)
    link = chains[i].previous
  }

  kept
}
