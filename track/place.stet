// The center and the reach of a long wait.

import ./fix { Fix, Vector, drift_radius, zero }

// The totals for a weighted mean of some readings.
pub type Place {
  readings: F64 = 0.0,
  accuracy_sum: F64 = 0.0,
  weight: F64 = 0.0,
  weighted_sum: Vector = zero,
}

pub const nowhere = Place {}

// Counts a fix as being at some position, which may be its smoothed one. The count includes any
// repeats of it.
pub fn Place.add(edit self, fix: Fix, position: Vector, count: Size = 1) {
  readings = F64(count)

  // A good fix weighs only a little more, or a few on the way there would drag the center off.
  weight = readings / drift_radius(fix).sqrt()
  @readings += readings
  @accuracy_sum += readings * fix.accuracy
  @weight += weight
  @weighted_sum = @weighted_sum.plus(position.times(weight))
}

pub fn Place.center(self) -> Vector { @weighted_sum.times(1.0 / @weight) }

// How far the center may be from where the rider really was.
pub fn Place.center_error(self) -> F64 { 2.0 * @accuracy_sum / @readings }

// A good fix among poor ones gets more than its own radius, since they can put the center out.
pub fn Place.reach(self, fix: Fix) -> F64 { max(drift_radius(fix), @center_error()) }

// Smoothing brings a stray fix back in, but can also draw the last one out after the rider.
pub fn Place.holds(self, fix: Fix, smoothed: Vector) -> Bool {
  reach = @reach(fix)
  smoothed.distance_to(@center()) <= reach or fix.position.distance_to(@center()) <= reach
}
