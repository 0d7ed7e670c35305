import /tests/helpers { stretch }
import ./fix { zero }

// Grades the steps of a stop by the default limits. Each reading is a time and an accuracy.
fn graded(readings: [(Time, F64)]) -> List<GradedStep> {
  kept = readings.map(((time, accuracy)) => Fix { time, position: zero, accuracy })
  path = kept.map(fix => Waypoint { time: fix.time, position: zero, is_stationary: true })
  grade_steps(odometer.steps_along(path, 30_000), kept, path, 10.0, 6000)
}

fn grade(duration_ms: Time, from_accuracy: F64, to_accuracy: F64) -> Grade {
  graded([(0, from_accuracy), (duration_ms, to_accuracy)])[0].grade
}

test grade {
  6000, 10.0, 10.0  => :firm
  6001, 10.0, 10.0  => :sparse
  30_000, 5.0, 5.0  => :sparse
  1000, 10.1, 5.0   => :poor
  1000, 5.0, 10.1   => :poor
  30_000, 5.0, 10.1 => :poor
  30_001, 5.0, 10.1 => :unobserved
}

test "stretches are joined only if they touch and are of one kind" {
  steps = graded([
    (0, 5.0),
    (1000, 20.0),
    (2000, 5.0),
    (3000, 5.0),
    (4000, 20.0),
    (5000, 5.0),
    (15_000, 5.0),
  ])
  expect stretches_in(steps, 0, 15_000)
    == [stretch(:poor, 0, 2000), stretch(:poor, 3000, 5000), stretch(:sparse, 5000, 15_000)]
}

test "time outside the kept readings is joined to a gap, or across a lone reading" {
  whole = [stretch(:unobserved, -5, 50_000)]
  expect stretches_in(graded([(0, 5.0), (40_000, 5.0)]), -5, 50_000) == whole
  expect stretches_in(graded([(0, 5.0)]), -5, 50_000) == whole
}

test "stretches are cut at the trip's ends, and none is empty" {
  steps = graded([(0, 20.0), (1000, 5.0), (2000, 5.0), (12_000, 5.0)])
  expect stretches_in(steps, 999, 2001) == [stretch(:poor, 999, 1000), stretch(:sparse, 2000, 2001)]
  expect stretches_in(steps, 1000, 2000).is_empty()
  expect stretches_in(steps, 500, 500).is_empty()
  expect stretches_in(steps, 20_000, 21_000) == [stretch(:unobserved, 20_000, 21_000)]
}
