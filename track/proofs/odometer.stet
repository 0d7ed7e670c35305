part of odometer

// The steps before `next` count in full, and those after it haven't begun.
proof fn only_one_step_is_under_way(steps: [Step], next: Int, time: Int) {
  require are_in_order(steps) and 0 <= next <= steps.size
  require next == 0 or steps[next - 1].end <= time
  require next == steps.size or time < steps[next].end

  claim measured_mm_by(steps, time)
    == steps[..next].sum(step => step.measured_mm)
      + (if next < steps.size {
        exact_share(steps[next], steps[next].measured_mm, time)
      } else {
        0
      })

  claim unobserved_mm_by(steps, time)
    == steps[..next].sum(step => step.unobserved_mm)
      + (if next < steps.size {
        exact_share(steps[next], steps[next].unobserved_mm, time)
      } else {
        0
      })

  claim observed_ms_by(steps, time)
    == steps[..next].sum(step => observed_share(step, step.end))
      + (if next < steps.size { observed_share(steps[next], time) } else { 0 })

  if next + 1 < steps.size {
    only_one_step_is_under_way(steps[..steps.size - 1], next, time)
  } else {
    sum_same(
      steps[..next],
      step => exact_share(step, step.measured_mm, time),
      step => step.measured_mm,
    )
    sum_same(
      steps[..next],
      step => exact_share(step, step.unobserved_mm, time),
      step => step.unobserved_mm,
    )
    sum_same(
      steps[..next],
      step => observed_share(step, time),
      step => observed_share(step, step.end),
    )
  }
}

// A leg has nothing if no step that overlaps it adds anything.
pub proof fn idle_steps_add_nothing(leg: Distance, steps: [Step], start: Int, end: Int) {
  require start <= end and matches_steps(leg, steps, start, end)

  claim if every step in steps {
    step.end <= start or end <= step.start or step.measured_mm == 0
  } {
    leg.measured_m == 0
  }

  claim if every step in steps {
    step.end <= start or end <= step.start or step.unobserved_mm == 0
  } {
    leg.unobserved_m == 0
  }

  claim if every step in steps { step.end <= start or end <= step.start or step.is_gap } {
    leg.unobserved_ms == end - start
  }
}

// The odometer never runs backward, and its clock never runs faster than time does.
proof fn counts_grow(steps: [Step], start: Int, end: Int) {
  require start <= end and are_in_order(steps)

  claim measured_mm_by(steps, start) <= measured_mm_by(steps, end)
  claim unobserved_mm_by(steps, start) <= unobserved_mm_by(steps, end)
  claim 0
    <= observed_ms_by(steps, end) - observed_ms_by(steps, start)
    <= max(0, min(end, steps.last()?.end else start) - start)

  if steps.last() is some(last) { counts_grow(steps[..steps.size - 1], start, end) }
}

pub proof fn matching_legs_are_possible(leg: Distance, steps: [Step], start: Int, end: Int) {
  require start <= end and are_in_order(steps) and matches_steps(leg, steps, start, end)

  claim is_possible(leg, start, end)

  counts_grow(steps, start, end)
}
