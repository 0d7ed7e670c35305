part of support

proof fn outside_steps_add_nothing(steps: [GradedStep], from: Int, to: Int, start: Int, end: Int) {
  require 0 <= from <= to <= steps.size
  require every i in from..to { overlap_ms(steps[i], start, end) == 0 }

  claim every grade: Grade {
    ms_of(grade, steps[..to], start, end) == ms_of(grade, steps[..from], start, end)
  }

  claim last_firm_of(steps, to, start, end) == last_firm_of(steps, from, start, end)
  claim supported_mm(steps, to, start, end) == supported_mm(steps, from, start, end)

  decreases to

  if from < to { outside_steps_add_nothing(steps, from, to - 1, start, end) }
}
