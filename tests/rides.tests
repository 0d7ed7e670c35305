// Simulates a courier and a phone, so that a measured distance can be set beside the true one.

import math { pi }
import random { Rng }
import /track/fix { Vector, zero }
import ./helpers { Recording, toward }

const ticks_per_second = 10
const tick = 0.1

// Where the courier really was at each tick, and how far they had ridden by then.
pub data Ride { positions: List<Vector>, meters: List<F64> }

pub fn Ride.duration_ms(self) -> Int { (@meters.size - 1) * 1000 / ticks_per_second }
pub fn Ride.meters_by(self, time_ms: Int) -> F64 { @meters[time_ms * ticks_per_second / 1000] }

type Rider { ride: Ride, speed: F64 = 0.0, heading: F64 = 0.0 }

fn Rider.advance(edit self, wanted_speed: F64, turn_per_meter: F64) {
  @speed += (wanted_speed - @speed).clamp(-3.0 * tick, 2.0 * tick)
  step = @speed * tick
  @heading += turn_per_meter * step
  last = @ride.positions.size - 1
  @ride.positions.push(@ride.positions[last].plus(toward(@heading).times(step)))
  @ride.meters.push(@ride.meters[last] + step)
}

fn Rider.go(edit self, meters: F64, speed: F64, turn: F64) {
  end = @ride.meters[@ride.meters.size - 1] + meters
  while @ride.meters[@ride.meters.size - 1] < end { @advance(speed, turn / meters) }
}

fn Rider.wait(edit self, seconds: Int) {
  for _ in 0..seconds * ticks_per_second { @advance(0.0, 0.0) }
}

pub fn standing_still(seconds: Int) -> Ride {
  var rider = Rider { ride: Ride { positions: [zero], meters: [0.0] } }
  rider.wait(seconds)
  rider.ride
}

// A ride through city blocks, with bends, corners, red lights and jams. It may have a long wait for
// an order halfway.
pub fn city_ride(edit rng: Rng, blocks: Int, wait_seconds: Int = 0) -> Ride {
  var rider = Rider { ride: Ride { positions: [zero], meters: [0.0] } }
  rider.wait(30)
  for block in 0..blocks {
    if block == blocks / 2 { rider.wait(wait_seconds) }
    rider.go(80.0 + 400.0 * rng.float(), speed: 5.0 + 10.0 * rng.float(), turn: 0.3 * rng.normal())
    if rng.chance(0.15) { rider.go(60.0, speed: 0.5 + 2.0 * rng.float(), turn: 0.0) }
    if rng.chance(0.35) { rider.wait(rng.between(10, 120)) }
    if rng.chance(0.6) {
      rider.go(20.0, speed: 4.0, turn: 0.0)
      rider.go(12.0, speed: 4.0, turn: if rng.chance(0.5) { pi / 2.0 } else { -pi / 2.0 })
    }
  }

  rider.wait(30)
  rider.ride
}

// A slow ride through alleys, with a right angle every 20 to 80 m. It either zigzags across a
// district, or else turns at random, and so often doubles back.
pub fn alley_ride(edit rng: Rng, turns: Int, zigzags: Bool) -> Ride {
  var rider = Rider { ride: Ride { positions: [zero], meters: [0.0] } }
  for i in 0..turns {
    speed = 3.0 + 2.0 * rng.float()
    rider.go(16.0 + 60.0 * rng.float(), speed, turn: 0.0)
    is_left = if zigzags { i % 2 == 0 } else { rng.chance(0.5) }
    rider.go(4.0, speed, turn: if is_left { pi / 2.0 } else { -pi / 2.0 })
  }

  rider.ride
}

// A right angle may be taken at full speed, at 4 m/s, or after a red light. A bend has a radius of
// 60 to 200 m, and goes up to half a circle.
pub type Turn = fast_corner | slow_corner | red_light | bend

// A ride that's all turns, each of one of some kinds, and to the left or the right at random. Each
// corner ends a block of 100 to 300 m.
pub fn turning_ride(edit rng: Rng, speed: F64, kinds: [Turn]) -> Ride {
  var rider = Rider { ride: Ride { positions: [zero], meters: [0.0] }, speed }
  for _ in 0..30 {
    (block, side) = (100.0 + 200.0 * rng.float(), if rng.chance(0.5) { 1.0 } else { -1.0 })
    match kinds[rng.below(kinds.size)] {
      :fast_corner => {
        rider.go(block, speed, turn: 0.0)
        rider.heading += side * pi / 2.0
      }
      :slow_corner => {
        rider.go(block - 45.0, speed, turn: 0.0)
        rider.go(35.0, min(speed, 4.0), turn: 0.0)
        rider.go(10.0, min(speed, 4.0), turn: side * pi / 2.0)
      }
      :red_light => {
        rider.go(block, speed, turn: 0.0)
        rider.wait(rng.between(5, 60))
        rider.heading += side * pi / 2.0
      }
      :bend => {
        angle = pi * rng.float()
        rider.go(angle * (60.0 + 140.0 * rng.float()), speed, turn: side * angle)
      }
    }
  }

  rider.ride
}

pub data Phone {
  interval_ms: Int = 1000,
  // The radius that holds two errors in three, and the one that the phone reports.
  true_accuracy: F64 = 6.0,
  reported_accuracy: F64 = 6.0,
  // The chance in each second that a jump begins. It's 60 to 400 m, and lasts up to 10 seconds.
  jump_chance: F64 = 0.0,
  // Whether its app writes each second, and repeats a position until the next.
  repeats: Bool = false,
  // Whether it holds its position while it's parked, apart from any jumps.
  holds: Bool = false,
}

fn noise(edit rng: Rng, deviation: F64) -> Vector {
  Vector { east: rng.normal(), north: rng.normal() }.times(deviation)
}

// Three quarters of the error's variance is a drift that fades in 30 seconds, and the rest is new
// at each reading.
pub fn Phone.record(self, ride: Ride, edit rng: Rng) -> Recording {
  seconds = F64(@interval_ms) / 1000.0
  deviation = @true_accuracy / 1.5
  memory = (-seconds / 30.0).exp()
  var log = Recording {}, drift = zero, jump = zero, jump_end = 0
  var held = zero, held_at = -1.0
  for at in 0..ride.positions.size by @interval_ms * ticks_per_second / 1000 {
    time = at * 1000 / ticks_per_second
    fresh_drift = noise(edit rng, deviation * (0.75 * (1.0 - memory * memory)).sqrt())
    drift = drift.times(memory).plus(fresh_drift)
    if time >= jump_end and rng.chance(@jump_chance * seconds) {
      direction = noise(edit rng, 1.0)
      jump = direction.times((60.0 + 340.0 * rng.float()) / direction.length())
      jump_end = time + rng.between(1, 10_000)
    }

    error =
      drift.plus(noise(edit rng, deviation / 2.0)).plus(if time < jump_end { jump } else { zero })
    var position = ride.positions[at].plus(error)
    if @holds and time >= jump_end {
      if ride.meters[at] > held_at { (held, held_at) = (position, ride.meters[at]) }
      position = held
    }

    log.add(time, position, @reported_accuracy, is_jump: time < jump_end)
  }

  if @repeats { log.with_repeats(ride.duration_ms()) } else { log }
}

// A wait at (0, 0), whose readings are at some offsets from there. Any offset but zero is a jump.
// The courier comes from the south and goes on to the north, for `way` readings each.
pub fn wait_among_jumps(
  offsets: [Vector],
  way: Int,
  speed: Int,
  interval: Int,
  accuracy: Int,
) -> Recording {
  var log = Recording {}
  for i in -way..offsets.size + way {
    ridden = speed * interval * (i - i.clamp(0, offsets.size - 1))
    offset = offsets.get(i) else zero
    position = offset.plus(Vector { ..zero, north: F64(ridden) })
    log.add((way + i) * interval * 1000, position, F64(accuracy), is_jump: offset != zero)
  }

  log
}
