// Says which parts of a trip the log can't vouch for, and why.

import ./fix { Fix, Time, Vector, Waypoint }
import ./odometer { Step }

// How well a step was observed. It's the first of these that fits, and all but the last are in
// doubt.
pub type Grade =
  // It's a gap. The time before the first kept reading, and after the last, is unobserved too.
  | unobserved
  // One of its readings reports worse than good accuracy.
  | poor
  // It's longer than the longest firm step.
  | sparse
  | firm

// A step, with the corrected positions at its ends.
pub data GradedStep { step: Step, from: Vector, to: Vector, grade: Grade }

// A part of the trip that's in doubt, up to but not including its end. Its kind is never firm.
pub data Stretch { start_ms: Int, end_ms: Int, kind: Grade }

fn grade_of(step: Step, from: Fix, to: Fix, good_accuracy_m: F64, max_firm_step_ms: Int) -> Grade {
  if step.is_gap {
    :unobserved
  } else if from.accuracy > good_accuracy_m or to.accuracy > good_accuracy_m {
    :poor
  } else if step.end - step.start > max_firm_step_ms {
    :sparse
  } else {
    :firm
  }
}

// The path has a waypoint for each kept fix, and a step joins each of those to the next.
pub fn grade_steps(
  steps: [Step],
  kept: [Fix],
  path: [Waypoint],
  good_accuracy_m: F64,
  max_firm_step_ms: Int,
) -> List<GradedStep> {
  require kept.size == path.size and steps.size == max(path.size - 1, 0)

  List.filled_by(steps.size, i => GradedStep {
    step: steps[i],
    from: path[i].position,
    to: path[i + 1].position,
    grade: grade_of(steps[i], kept[i], kept[i + 1], good_accuracy_m, max_firm_step_ms),
  })
}

// Adds a period to the stretches, unless it's firm or empty.
fn add_period(edit stretches: List<Stretch>, start_ms: Int, end_ms: Int, kind: Grade) {
  if kind is :firm or start_ms == end_ms { return }
  if edit stretches.last() is some(last) and last.end_ms == start_ms and last.kind == kind {
    last.end_ms = end_ms
  } else {
    stretches.push(Stretch { start_ms, end_ms, kind })
  }
}

// Returns the stretches in doubt from one time to another, in order.
pub fn stretches_in(steps: [GradedStep], start: Time, end: Time) -> List<Stretch> {
  require start <= end

  var stretches = List<Stretch>(), reached: Int = start
  for graded in steps {
    (from, to) = (graded.step.start.clamp(start, end), graded.step.end.clamp(start, end))
    add_period(edit stretches, reached, from, :unobserved)
    add_period(edit stretches, from, to, graded.grade)
    reached = to
  }

  add_period(edit stretches, reached, end, :unobserved)
  stretches
}
