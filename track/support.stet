// Works out how much of a leg the log can vouch for.

part proofs/support

import ./doubt { Grade, GradedStep, are_in_order }
import ./fix { Time }
import ./odometer { Millimeters, exact_share, line_mm, millimeters_between, odometer_is_full }

// What the log has to show for a leg.
pub data Support {
  firm_ms: Size = 0,
  poor_ms: Size = 0,
  sparse_ms: Size = 0,
  // What its firm steps measure, and a straight line from each run of them to the next.
  millimeters: Millimeters = 0,
}

spec fn overlap_ms(graded: GradedStep, start: Int, end: Int) -> Int {
  max(min(graded.step.end, end) - max(graded.step.start, start), 0)
}

// How much of a period is spent in steps of some grade.
pub spec fn ms_of(grade: Grade, steps: [GradedStep], start: Int, end: Int) -> Int {
  steps.sum(graded => if graded.grade == grade { overlap_ms(graded, start, end) } else { 0 })
}

spec fn is_firm_during(graded: GradedStep, start: Int, end: Int) -> Bool {
  graded.grade is :firm and overlap_ms(graded, start, end) > 0
}

// The last of the first `count` steps that gives a period some firm time, or else -1.
spec fn last_firm_of(steps: [GradedStep], count: Int, start: Int, end: Int) -> Int {
  claim result == -1 or 0 <= result < min(count, steps.size)

  decreases count

  last = steps.get(count - 1) else return -1
  if is_firm_during(last, start, end) {
    count - 1
  } else {
    last_firm_of(steps, count - 1, start, end)
  }
}

// What the first `count` steps support in a period. A firm one adds what it measures during it, and
// the straight line from the firm one before it, if there's doubt between them. No other step adds.
pub spec fn supported_mm(steps: [GradedStep], count: Int, start: Int, end: Int) -> Int {
  decreases count

  last = steps.get(count - 1) else return 0
  earlier = supported_mm(steps, count - 1, start, end)
  if not is_firm_during(last, start, end) { return earlier }

  before = last_firm_of(steps, count - 1, start, end)
  line = if 0 <= before < count - 2 { line_mm(steps[before].to, last.from) else 0 } else { 0 }
  step = last.step
  earlier
    + line
    + exact_share(step, step.measured_mm, end)
    - exact_share(step, step.measured_mm, start)
}

// Says that `support` is what the first `count` steps have to show for a period.
pub spec fn is_support(
  support: Support,
  steps: [GradedStep],
  count: Int,
  start: Int,
  end: Int,
) -> Bool {
  0 <= count <= steps.size
    and support.firm_ms == ms_of(:firm, steps[..count], start, end)
    and support.poor_ms == ms_of(:poor, steps[..count], start, end)
    and support.sparse_ms == ms_of(:sparse, steps[..count], start, end)
    and support.millimeters == supported_mm(steps, count, start, end)
}

fn Support.add_distance(edit self, millimeters: Int) {
  @millimeters = Millimeters.of(@millimeters + millimeters) else odometer_is_full()
}

// It only visits the leg's own steps, since a trip can have as many legs as readings.
pub fn support_for(steps: [GradedStep], start: Time, end: Time) -> Support {
  proved require are_in_order(steps) and start <= end

  claim is_support(result, steps, steps.size, start, end)

  // Doubt alone supports nothing.
  claim if result.firm_ms == 0 { result.millimeters == 0 }

  if start == end { return Support {} }

  first = steps.partition_point(graded => graded.step.end <= start)
  after = steps.partition_point(graded => graded.step.start < end)
  proof outside_steps_add_nothing(steps, 0, first, start, end)
  proof outside_steps_add_nothing(steps, after, steps.size, start, end)

  var support = Support {}, last_firm: Int? = none
  for i in first..after {
    invariant is_support(support, steps, i, start, end)
    invariant (last_firm else -1) == last_firm_of(steps, i, start, end)
    invariant support.firm_ms + support.poor_ms + support.sparse_ms
      <= if i == first { 0 } else { steps[i - 1].step.end - start }

    GradedStep { step, from, grade, .. } = steps[i]
    duration_ms = min(step.end, end) - max(step.start, start)
    match grade {
      :unobserved => {}
      :poor => support.poor_ms += duration_ms
      :sparse => support.sparse_ms += duration_ms
      :firm => {
        support.firm_ms += duration_ms
        support.add_distance(
          step.share(step.measured_mm, end) - step.share(step.measured_mm, start)
        )
        if last_firm is some(last) and last + 1 < i {
          support.add_distance(millimeters_between(steps[last].to, from))
        }

        last_firm = i
      }
    }
  }

  support
}
