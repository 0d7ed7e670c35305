// Works out how much of a leg the log can vouch for.

import ./doubt { GradedStep }
import ./fix { Time }
import ./odometer { Millimeters, millimeters_between, odometer_is_full }

// What the log has to show for a leg.
pub data Support {
  firm_ms: Size = 0,
  poor_ms: Size = 0,
  sparse_ms: Size = 0,
  // What its firm steps measure, and a straight line from each run of them to the next.
  millimeters: Millimeters = 0,
}

fn Support.add_distance(edit self, millimeters: Int) {
  @millimeters = Millimeters.of(@millimeters + millimeters) else odometer_is_full()
}

// It only visits the leg's own steps, since a trip can have as many legs as readings.
pub fn support_for(steps: [GradedStep], start: Time, end: Time) -> Support {
  first = steps.partition_point(graded => graded.step.end <= start)
  after = steps.partition_point(graded => graded.step.start < end)

  var support = Support {}, last_firm: Size? = none
  for i in first..after {
    GradedStep { step, from, grade, .. } = steps[i]
    duration_ms = min(step.end, end) - max(step.start, start)
    match grade {
      :unobserved => {}
      :poor => support.poor_ms += duration_ms
      :sparse => support.sparse_ms += duration_ms
      :firm => {
        support.firm_ms += duration_ms
        support.add_distance(
          step.share(step.measured_mm, end) - step.share(step.measured_mm, start)
        )
        if last_firm is some(last) and last + 1 < i {
          support.add_distance(millimeters_between(steps[last].to, from))
        }

        last_firm = i
      }
    }
  }

  support
}
