// Checks what the caller passed, and reads it into a log and its boundaries.

part of fairtrack

// The upper limits keep the smoother's variances within what a float can resolve.
fn Options.is_valid(self) -> Bool {
  1 <= @max_gap_ms <= 3_600_000 and 0.0 < @max_accuracy_m <= 10_000.0
}

// Returns the log and the boundaries. Both calls begin here, so they refuse for the same reasons.
fn read_trip(
  times_ms: [Int],
  east_m: [F64],
  north_m: [F64],
  accuracy_m: [F64],
  boundaries_ms: [Int],
  options: Options,
) -> (List<Fix>, List<Time>) fails Problem {
  if not options.is_valid() { fail :bad_options }
  (read_fixes(times_ms, east_m, north_m, accuracy_m), read_boundaries(boundaries_ms))
}

fn read_fixes(times_ms: [Int], east_m: [F64], north_m: [F64], accuracy_m: [F64]) -> List<Fix>
    fails Problem {
  claim succeeds
    == (is_timeline(times_ms)
      and east_m.size == times_ms.size
      and north_m.size == times_ms.size
      and accuracy_m.size == times_ms.size)
  claim if succeeds { is_log(result, times_ms, east_m, north_m, accuracy_m) }

  size = times_ms.size
  if east_m.size != size or north_m.size != size or accuracy_m.size != size { fail :sizes_differ }

  var fixes = List<Fix>()
  fixes.reserve(size)
  for i, time_ms in times_ms {
    time = Time.of(time_ms) else fail :time_out_of_range(i)
    if i > 0 and time < times_ms[i - 1] { fail :time_goes_back(i) }
    position = Vector { east: east_m[i], north: north_m[i] }
    fixes.push(Fix { time, position, accuracy: accuracy_m[i] })
  }

  fixes
}

fn read_boundaries(boundaries_ms: [Int]) -> List<Time> fails Problem {
  claim succeeds == (boundaries_ms.size >= 2 and is_timeline(boundaries_ms))
  claim if succeeds { result == boundaries_ms }

  if boundaries_ms.size < 2 { fail :too_few_boundaries }

  var boundaries = List<Time>()
  for i, time_ms in boundaries_ms {
    time = Time.of(time_ms) else fail :boundary_out_of_range(i)
    if i > 0 and time < boundaries_ms[i - 1] { fail :boundary_goes_back(i) }
    boundaries.push(time)
  }

  boundaries
}
