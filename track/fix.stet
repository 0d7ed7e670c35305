// The values that each stage of the work shares.

// A time in milliseconds, within about 8,000 years of any epoch.
pub type Time = Int where -max_time_ms <= it <= max_time_ms
pub const max_time_ms = 250_000_000_000_000

// The longest wait between kept readings that's still measured, in milliseconds.
pub type GapLimit = Int where 1 <= it <= 3_600_000

// A position in meters, or a velocity in meters per second.
pub data Vector { east: F64, north: F64 }

pub const zero = Vector { east: 0.0, north: 0.0 }

pub fn Vector.plus(self, other: Vector) -> Vector {
  Vector { east: @east + other.east, north: @north + other.north }
}

pub fn Vector.minus(self, other: Vector) -> Vector {
  Vector { east: @east - other.east, north: @north - other.north }
}

pub fn Vector.times(self, factor: F64) -> Vector {
  Vector { east: @east * factor, north: @north * factor }
}

pub fn Vector.dot(self, other: Vector) -> F64 { @east * other.east + @north * other.north }
pub fn Vector.length_squared(self) -> F64 { @east * @east + @north * @north }
pub fn Vector.length(self) -> F64 { @length_squared().sqrt() }
pub fn Vector.distance_to(self, other: Vector) -> F64 { other.minus(self).length() }

// One reading from the phone. Its accuracy is a radius in meters.
pub data Fix { time: Time, position: Vector, accuracy: F64 }

// A short stop begins and ends below this speed, in meters per second. A walk is about 1.4.
pub const still_speed = 1.0

// How far drift can take a position from the center of its stop, in meters. This limit keeps a slow
// crawl through traffic from vanishing into one stop.
pub fn drift_radius(fix: Fix) -> F64 { max(3.0 * fix.accuracy, 10.0) }

pub spec fn are_in_time_order(fixes: [Fix]) -> Bool {
  every i in 0..fixes.size {
    every j in i + 1..fixes.size { fixes[i].time <= fixes[j].time }
  }
}

pub fn seconds_between(start: Time, end: Time) -> F64 { F64(end - start) / 1000.0 }

pub fn speed_between(from: Fix, to: Fix) -> F64 {
  from.position.distance_to(to.position) / seconds_between(from.time, to.time)
}

// A point on the corrected path.
pub data Waypoint { time: Time, position: Vector, is_stationary: Bool }

// What was made of a reading.
pub type Label =
  // It was kept, and the courier was on the move.
  | moving
  // It was kept, and is part of a stop. Neighbors that are both stationary have the same position.
  | stationary
  // It was rejected as a jump, since it doesn't fit the motion before and after it.
  | wild
  // It was rejected, since it only repeats the last position, while the phone waited for a new one.
  | stuck
  // It was rejected, since its accuracy is worse than the limit in the options.
  | vague
  // It was rejected, since an earlier reading has the same time.
  | repeated
  // It was rejected, since its position isn't on Earth or its accuracy isn't a positive number.
  | invalid

pub table is_kept(label: Label) -> Bool {
  :moving or :stationary                             => true
  :wild or :stuck or :vague or :repeated or :invalid => false
}

// Says whether a reading was rejected by its own numbers, and so was never weighed.
pub fn is_unusable(label: Label) -> Bool { label is :vague | :repeated | :invalid }

// Says that `indexes` has the index of each kept reading, in order, and nothing else.
pub spec fn lists_kept(indexes: [Int], labels: [Label]) -> Bool {
  (every i in indexes { 0 <= i < labels.size and is_kept(labels[i]) })
    and (every i, label in labels {
      if is_kept(label) { indexes.has(i) }
    })
    and every a in 0..indexes.size {
      every b in a + 1..indexes.size { indexes[a] < indexes[b] }
    }
}

pub fn kept_indexes(labels: [Label]) -> List<Int> {
  claim lists_kept(result, labels)
  claim result == range_list(0, labels.size).filter(i => is_kept(labels[i]))

  var indexes = List<Int>()
  for i, label in labels {
    if is_kept(label) { indexes.push(i) }
  }

  indexes
}

// Returns the items at some indexes.
pub fn pick<T: Copy + Owned>(items: [T], indexes: [Int]) -> List<T> {
  proved require every i in indexes { 0 <= i < items.size }

  claim result.size == indexes.size and every k, i in indexes { identical(result[k], items[i]) }

  List.filled_by(indexes.size, k => items[indexes[k]])
}
