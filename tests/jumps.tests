// A jump adds no distance, wherever it falls in the log.

import /track/fix { Vector, is_kept, zero }
import /track/odometer { Distance }
import ./helpers { each_second, measure }

test "a jump of 40 seconds is rejected just before the log ends" {
  var log = each_second(600, second => {
    (10.0 * F64(second), if 557 <= second < 597 { 1000.0 } else { 0.0 }, 5.0)
  })

  // The last four readings are smoothed by themselves, which takes a meter off them.
  expect measure(edit log, [0, 600_000]).total
    == Distance { measured_m: 5589, unobserved_m: 410, unobserved_ms: 41_000 }
}

test "a jump is rejected though the signal is lost before it comes back" {
  whole = each_second(600, second => {
    (10.0 * F64(second), if 261 <= second <= 300 { 300.0 } else { 0.0 }, 5.0)
  })

  var log = whole.only(second => not 300 < second < 360)
  expect measure(edit log, [0, 600_000]).total
    == Distance { measured_m: 5000, unobserved_m: 1000, unobserved_ms: 100_000 }
}

test "a moment of good readings in the middle of a jump doesn't make it a detour" {
  var log = each_second(600, second => {
    is_at_tower = 200 <= second < 240 or 242 <= second < 282
    if is_at_tower { (2300.0, 1500.0, 20.0) } else { (10.0 * F64(second), 0.0, 5.0) }
  })

  report = measure(edit log, [0, 600_000])
  expect (report.total.measured_m + report.total.unobserved_m - 6000).abs() <= 5
  expect log.north.all(north => north == 0.0)
}

type Speed = Int where 0 <= it <= 15
type Meters = Int where 200 <= it <= 1500
type Degrees = Int where 0 <= it < 360
type Percent = Int where 0 <= it <= 100

data Jump { meters: Meters, bearing: Degrees, length: Percent }

// The farther a jump goes, the longer it can last without being taken for a detour.
fn Jump.seconds(self) -> Int { 1 + @meters / 15 * @length / 100 }

fn Jump.offset(self) -> Vector {
  angle = F64(@bearing).to_radians()
  Vector { east: angle.sin(), north: angle.cos() }.times(F64(@meters))
}

// A ride due east, which sways a little so that no position is a repeat.
fn on_route(speed: Speed, second: Int) -> Vector {
  Vector { east: F64(speed * second), north: F64(second).sin() }
}

type Edge = log_start | log_end | gap_start | gap_end
type Margin = Int where 0 <= it <= 60

// The margin is how many good readings are between the jump and the edge.
test "a jump is rejected however near it is to a gap or an end of the log" (
  speed: Speed,
  jump: Jump,
  edge: Edge,
  margin: Margin,
) {
  // At an end of the log it has to come back, or nothing would say which side of it is right.
  start = match edge {
    :log_start => margin + 1
    :log_end => 1000 - margin - jump.seconds()
    :gap_start => 451 - margin - jump.seconds()
    :gap_end => 550 + margin
  }

  end = start + jump.seconds()
  whole = each_second(1000, second => {
    at = on_route(speed, second).plus(if start <= second < end { jump.offset() } else { zero })
    (at.east, at.north, 5.0)
  })

  var log = whole.only(second => not 450 < second < 550)
  for i, label in measure(edit log, [0, 1_000_000]).labels {
    expect is_kept(label) == not (start * 1000 <= log.times[i] < end * 1000)
  }
}

// A reflection moves with the rider. A tower's position is repeated, or else nearly so.
type Source = reflection | tower | wobbling_tower
type FarMeters = Int where 400 <= it <= 1500
type AwaySeconds = Int where 1 <= it <= 40
type BackSeconds = Int where 1 <= it <= 10

// The jump is to one side, since a tower that's on the route can be where the rider really is.
test "a jump is rejected however often good readings interrupt it" (
  speed: Speed,
  meters: FarMeters,
  source: Source,
  away: AwaySeconds,
  back: BackSeconds,
) {
  is_away = List.filled_by(1000, second => {
    400 <= second < 400 + meters / 10 and (second - 400) % (away + back) < away
  })

  offset = Vector { east: 0.0, north: F64(meters) }
  tower = on_route(speed, 400).plus(offset)
  var log = each_second(999, second => {
    at = match source {
      _ if not is_away[second] => on_route(speed, second)
      :reflection => on_route(speed, second).plus(offset)
      :tower => tower
      :wobbling_tower => Vector { ..tower, east: tower.east + F64(second).cos() }
    }

    (at.east, at.north, 5.0)
  })

  // The good readings within the jump may be rejected with it.
  for second, label in measure(edit log, [0, 0]).labels {
    if is_away[second] { expect not is_kept(label) }
    if not 400 <= second < 400 + meters / 10 { expect is_kept(label) }
  }
}
