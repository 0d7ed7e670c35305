// Says which parts of a trip the log can't vouch for, and why.

import ./fix { Fix, Time, Vector, Waypoint }
import ./odometer { Step }

// In a log that has a gap, a shorter run than this has no firm steps.
const min_run_ms = 10_000

// How well a step was observed. It's the first of these that fits, and all but the last are in
// doubt.
pub type Grade =
  // It's a gap. The time before the first kept reading, and after the last, is unobserved too.
  | unobserved
  // One of its readings reports worse than good accuracy.
  | poor
  // It's longer than the longest firm step, or a gap leaves it in a run of under ten seconds.
  | sparse
  | firm

// A step, with the corrected positions at its ends.
pub data GradedStep { step: Step, from: Vector, to: Vector, grade: Grade }

// A part of the trip that's in doubt, up to but not including its end. Its kind is never firm.
pub data Stretch { start_ms: Int, end_ms: Int, kind: Grade }

pub spec fn are_in_order(steps: [GradedStep]) -> Bool {
  every i in 0..steps.size {
    every j in i + 1..steps.size { steps[i].step.end <= steps[j].step.start }
  }
}

// The first step of the run that a step is in, which goes back as far as a gap.
spec fn run_start(steps: [Step], i: Int) -> Int {
  require 0 <= i < steps.size

  claim 0 <= result <= i and (result == 0 or steps[result - 1].is_gap)
  claim every k in result..i { not steps[k].is_gap }

  decreases i

  if i == 0 or steps[i - 1].is_gap { i } else { run_start(steps, i - 1) }
}

// The last step of that run.
spec fn run_end(steps: [Step], i: Int) -> Int {
  require 0 <= i < steps.size

  claim i <= result < steps.size and (result == steps.size - 1 or steps[result + 1].is_gap)
  claim every k in i + 1..=result { not steps[k].is_gap }

  decreases steps.size - i

  if i == steps.size - 1 or steps[i + 1].is_gap { i } else { run_end(steps, i + 1) }
}

// Says that there's a gap, and that a step is in a run that lasts under ten seconds.
spec fn is_in_brief_run(steps: [Step], i: Int) -> Bool {
  0 <= i < steps.size
    and not steps[i].is_gap
    and (any step in steps { step.is_gap })
    and steps[run_end(steps, i)].end - steps[run_start(steps, i)].start < 10_000
}

// Says that each step has its own ends, and the first grade that fits it.
pub spec fn are_graded(
  graded: [GradedStep],
  steps: [Step],
  kept: [Fix],
  path: [Waypoint],
  good_accuracy_m: F64,
  max_firm_step_ms: Int,
) -> Bool {
  kept.size == path.size
    and steps.size == max(path.size - 1, 0)
    and graded.size == steps.size
    and every i, step in steps {
      is_poor = kept[i].accuracy > good_accuracy_m or kept[i + 1].accuracy > good_accuracy_m
      is_sparse = step.end - step.start > max_firm_step_ms or is_in_brief_run(steps, i)
      graded[i].step == step
        and identical(graded[i].from, path[i].position)
        and identical(graded[i].to, path[i + 1].position)
        and match graded[i].grade {
          :unobserved => step.is_gap
          :poor => not step.is_gap and is_poor
          :sparse => not step.is_gap and not is_poor and is_sparse
          :firm => not step.is_gap and not is_poor and not is_sparse
        }
    }
}

// Says that the millisecond from `time` is in a step of some grade. Outside the steps, it's
// unobserved.
pub spec fn has_grade(steps: [GradedStep], time: Int, grade: Grade) -> Bool {
  (any graded in steps {
    graded.step.start <= time < graded.step.end and graded.grade == grade
  })
    or (grade is :unobserved
      and every graded in steps { not (graded.step.start <= time < graded.step.end) })
}

// Says that the stretches are within a period and in order, that none is firm or empty, and that
// none could be joined to the next.
pub spec fn are_tidy(stretches: [Stretch], start: Int, end: Int) -> Bool {
  every i, stretch in stretches {
    start <= stretch.start_ms < stretch.end_ms <= end
      and stretch.kind is not :firm
      and every j in i + 1..stretches.size {
        stretch.end_ms < stretches[j].start_ms
          or (stretch.end_ms == stretches[j].start_ms and stretch.kind != stretches[j].kind)
      }
  }
}

// Says that each moment of a stretch is of its kind, and that each other moment of a period is
// firm.
pub spec fn lists_the_doubt(
  stretches: [Stretch],
  steps: [GradedStep],
  start: Int,
  end: Int,
) -> Bool {
  are_tidy(stretches, start, end)
    and (every stretch in stretches {
      every time in stretch.start_ms..stretch.end_ms { has_grade(steps, time, stretch.kind) }
    })
    and every time in start..end {
      has_grade(steps, time, :firm)
        or any stretch in stretches { stretch.start_ms <= time < stretch.end_ms }
    }
}

// Says of each step whether it's in a run that's too brief to tell from a jump.
fn find_brief_runs(steps: [Step]) -> List<Bool> {
  claim result.size == steps.size
  claim every i, is_brief in result { is_brief == is_in_brief_run(steps, i) }

  var is_brief = List.filled(steps.size, false), first = 0
  for end in 0..=steps.size {
    invariant 0 <= first <= end and (first == 0 or first > steps.size or steps[first - 1].is_gap)
    invariant every i in first..min(end, steps.size) { not steps[i].is_gap }
    invariant every i in 0..steps.size { is_brief[i] == (i < first and is_in_brief_run(steps, i)) }

    if end < steps.size and not steps[end].is_gap { continue }

    has_gap = first > 0 or end < steps.size
    if has_gap and first < end and steps[end - 1].end - steps[first].start < min_run_ms {
      for i in first..end { is_brief[i] = true }
    }

    first = end + 1
  }

  is_brief
}

fn grade_of(
  step: Step,
  from: Fix,
  to: Fix,
  is_brief: Bool,
  good_accuracy_m: F64,
  max_firm_step_ms: Int,
) -> Grade {
  if step.is_gap {
    :unobserved
  } else if from.accuracy > good_accuracy_m or to.accuracy > good_accuracy_m {
    :poor
  } else if step.end - step.start > max_firm_step_ms or is_brief {
    :sparse
  } else {
    :firm
  }
}

// The path has a waypoint for each kept fix, and a step joins each of those to the next.
pub fn grade_steps(
  steps: [Step],
  kept: [Fix],
  path: [Waypoint],
  good_accuracy_m: F64,
  max_firm_step_ms: Int,
) -> List<GradedStep> {
  require kept.size == path.size and steps.size == max(path.size - 1, 0)

  claim are_graded(result, steps, kept, path, good_accuracy_m, max_firm_step_ms)
  claim if odometer.are_in_order(steps) { are_in_order(result) }

  // Nothing is firm between two gaps that are under ten seconds apart.
  claim if odometer.are_in_order(steps) {
    every a in 0..steps.size {
      every b in a + 1..steps.size {
        if steps[a].is_gap and steps[b].is_gap and steps[b].start - steps[a].end < 10_000 {
          every i in a..b { result[i].grade is not :firm }
        }
      }
    }
  }

  is_brief = find_brief_runs(steps)
  List.filled_by(steps.size, i => GradedStep {
    step: steps[i],
    from: path[i].position,
    to: path[i + 1].position,
    grade: grade_of(steps[i], kept[i], kept[i + 1], is_brief[i], good_accuracy_m, max_firm_step_ms),
  })
}

// Adds a period to the stretches, unless it's firm or empty.
fn add_period(edit stretches: List<Stretch>, start_ms: Int, end_ms: Int, kind: Grade) {
  if kind is :firm or start_ms == end_ms { return }
  if edit stretches.last() is some(last) and last.end_ms == start_ms and last.kind == kind {
    last.end_ms = end_ms
  } else {
    stretches.push(Stretch { start_ms, end_ms, kind })
  }
}

// Returns the stretches in doubt from one time to another, in order.
pub fn stretches_in(steps: [GradedStep], start: Time, end: Time) -> List<Stretch> {
  require start <= end
  proved require are_in_order(steps)

  claim lists_the_doubt(result, steps, start, end)

  var stretches = List<Stretch>(), reached: Int = start
  for i, graded in steps {
    invariant reached == if i == 0 { start } else { steps[i - 1].step.end.clamp(start, end) }
    invariant lists_the_doubt(stretches, steps, start, reached)

    (from, to) = (graded.step.start.clamp(start, end), graded.step.end.clamp(start, end))
    add_period(edit stretches, reached, from, :unobserved)
    add_period(edit stretches, from, to, graded.grade)
    reached = to
  }

  add_period(edit stretches, reached, end, :unobserved)
  stretches
}

// Every moment of a trip is either firm or in exactly one stretch, and never both.
pub proof fn no_moment_is_lost_or_listed_twice(
  stretches: [Stretch],
  steps: [GradedStep],
  start: Int,
  end: Int,
  time: Int,
) {
  require are_in_order(steps) and lists_the_doubt(stretches, steps, start, end)
  require start <= time < end

  claim stretches.count(stretch => stretch.start_ms <= time < stretch.end_ms)
    == if has_grade(steps, time, :firm) { 0 } else { 1 }
}
