// A Kalman filter and a Rauch-Tung-Striebel smoother, for a rider whose velocity changes at random.

import ./fix { Fix, Time, Vector, seconds_between, zero }

// The variance that a velocity gains in a second, in m²/s³. More would let noise lengthen the path,
// and less would cut its corners.
const agility = 3.0

// The variance of a velocity that nothing has been seen of yet, in m²/s².
const unknown_velocity_variance = 400.0

// No phone is better than this, in meters, whatever it reports.
const best_accuracy = 2.0

pub data Motion { position: Vector, velocity: Vector }

// What the fixes up to some time say about the motion. A fix is equally accurate in each direction,
// so east and north share their variances.
pub type Estimate {
  time: Time,
  motion: Motion,
  position_variance: F64,
  covariance: F64,
  velocity_variance: F64,
}

// The reported radius is about 1.5 standard deviations. It's taken as one, since a phone's errors
// repeat from fix to fix, and so average out more slowly than the filter assumes.
fn variance(fix: Fix) -> F64 {
  deviation = max(fix.accuracy, best_accuracy)
  deviation * deviation
}

pub fn first_estimate(fix: Fix) -> Estimate {
  Estimate {
    time: fix.time,
    motion: Motion { position: fix.position, velocity: zero },
    position_variance: variance(fix),
    covariance: 0.0,
    velocity_variance: unknown_velocity_variance,
  }
}

// Returns the estimate for a later time, if nothing is seen in between.
pub fn Estimate.predict(self, time: Time) -> Estimate {
  dt = seconds_between(@time, time)
  Estimate {
    time,
    motion: Motion { ..@motion, position: @motion.position.plus(@motion.velocity.times(dt)) },
    position_variance: @position_variance
      + dt * (2.0 * @covariance + dt * (@velocity_variance + dt * agility / 3.0)),
    covariance: @covariance + dt * (@velocity_variance + dt * agility / 2.0),
    velocity_variance: @velocity_variance + dt * agility,
  }
}

pub fn Estimate.position(self) -> Vector { @motion.position }
pub fn Estimate.velocity(self) -> Vector { @motion.velocity }

// Keeps the position, and forgets all that was known of the velocity.
pub fn Estimate.without_velocity(self) -> Estimate {
  Estimate {
    ..self,
    motion: Motion { ..@motion, velocity: zero },
    covariance: 0.0,
    velocity_variance: unknown_velocity_variance,
  }
}

// Returns the way from the prediction for a fix's time to the fix.
pub fn Estimate.surprise(self, fix: Fix) -> Vector { fix.position.minus(@motion.position) }

// Returns the square of how many standard deviations a fix is from the prediction for its time.
pub fn Estimate.misfit(self, fix: Fix) -> F64 {
  @surprise(fix).length_squared() / (@position_variance + variance(fix))
}

// Returns the misfit of a fix that's some meters from where it should be, allowing for how
// uncertain both it and this estimate's position are.
pub fn Estimate.misfit_of_error(self, meters: F64, fix: Fix) -> F64 {
  meters * meters / (@position_variance + variance(fix))
}

// Weighs a fix against the prediction for its time.
pub fn Estimate.update(self, fix: Fix) -> Estimate {
  surprise = @surprise(fix)
  surprise_variance = @position_variance + variance(fix)
  position_gain = @position_variance / surprise_variance
  velocity_gain = @covariance / surprise_variance
  Estimate {
    time: @time,
    motion: Motion {
      position: @motion.position.plus(surprise.times(position_gain)),
      velocity: @motion.velocity.plus(surprise.times(velocity_gain)),
    },
    position_variance: position_gain * variance(fix),
    covariance: velocity_gain * variance(fix),
    velocity_variance: @velocity_variance - velocity_gain * @covariance,
  }
}

// Takes a fix's position as it is, and learns nothing about the velocity from it.
pub fn Estimate.moved_to(self, fix: Fix) -> Estimate {
  Estimate {
    ..self,
    motion: Motion { ..@motion, position: fix.position },
    position_variance: variance(fix),
    covariance: 0.0,
  }
}

// Returns this estimate's motion, corrected by the smoothed motion at the next fix.
fn Estimate.with_hindsight(self, next_time: Time, next: Motion) -> Motion {
  predicted = @predict(next_time)
  position_error = next.position.minus(predicted.motion.position)
  velocity_error = next.velocity.minus(predicted.motion.velocity)

  // The errors are multiplied by the inverse of the predicted covariance matrix.
  determinant = predicted.position_variance * predicted.velocity_variance
    - predicted.covariance * predicted.covariance
  position_pull = position_error.times(predicted.velocity_variance / determinant)
    .minus(velocity_error.times(predicted.covariance / determinant))
  next_velocity_pull = velocity_error.times(predicted.position_variance / determinant)
    .minus(position_error.times(predicted.covariance / determinant))

  // Then they're carried back to this time, and multiplied by its covariance matrix.
  velocity_pull = next_velocity_pull.plus(position_pull.times(seconds_between(@time, next_time)))
  Motion {
    position: @motion.position
      .plus(position_pull.times(@position_variance))
      .plus(velocity_pull.times(@covariance)),
    velocity: @motion.velocity
      .plus(position_pull.times(@covariance))
      .plus(velocity_pull.times(@velocity_variance)),
  }
}

// Returns the likeliest motion at each fix, given the fixes both before and after it. Nothing is
// carried across a wait of more than `max_gap_ms`, since the rider could have done anything there.
pub fn smooth(fixes: [Fix], max_gap_ms: Int) -> List<Motion> {
  claim result.size == fixes.size

  var estimates = List<Estimate>()
  estimates.reserve(fixes.size)
  for fix in fixes {
    estimate = match estimates.last() {
      some(last) if fix.time - last.time <= max_gap_ms => last.predict(fix.time).update(fix)
      else => first_estimate(fix)
    }

    estimates.push(estimate)
  }

  var motions = estimates.map(estimate => estimate.motion)
  for next in reverse 1..estimates.size {
    (estimate, next_time) = (estimates[next - 1], estimates[next].time)
    if next_time - estimate.time <= max_gap_ms {
      motions[next - 1] = estimate.with_hindsight(next_time, motions[next])
    }
  }

  motions
}
