import ./fix { Vector }

// A ride due east at 10 m/s.
fn ride(count: Size, interval_ms: Int = 1000) -> List<Fix> {
  List.filled_by(count, i => {
    time = i * interval_ms
    Fix { time, position: Vector { east: F64(time) / 100.0, north: 0.0 }, accuracy: 5.0 }
  })
}

fn shifted(take fixes: List<Fix>, from: Size, to: Size, north: F64) -> List<Fix> {
  for i in from..to { fixes[i].position.north += north }
  fixes
}

fn wild_indexes(fixes: [Fix]) -> List<Int> {
  kept = Set.of(most_plausible(fixes, 30_000))
  indexes(0, fixes.size).filter(i => not kept.has(i))
}

fn indexes(from: Int, to: Int) -> List<Int> { List.filled_by(to - from, i => from + i) }

test "a clean ride is kept whole, however seldom the phone reports" {
  expect wild_indexes(ride(each(0, 1, 2, 50), each(100, 1000, 15_000, 120_000))) == []
}

test "a lone jump is rejected wherever it is, even first or last" {
  at = each(0, 1, 2, 20, 38, 39)
  expect wild_indexes(shifted(ride(40), at, at + 1, each(70.0, 500.0, 9e6))) == [at]
}

test "an error within the reported accuracy is kept" {
  var fixes = shifted(ride(40), 20, 21, 70.0)
  fixes[20].accuracy = 40.0
  expect wild_indexes(fixes) == []
}

test "a run of wild fixes that agree with each other is rejected whole" {
  from = each(20, 45)
  to = from + each(2, 5, 12)
  expect wild_indexes(shifted(ride(80), from, to, each(100.0, 400.0))) == indexes(from, to)
}

test "a long wild run isn't joined by skipping the good fixes around it" {
  (seconds, north) = each((30, 100.0), (60, 300.0), (120, 1000.0))
  expect wild_indexes(shifted(ride(800), 300, 300 + seconds, north)) == indexes(300, 300 + seconds)
}

test "a shift that never ends is crossed, and doesn't cost the ride on either side" {
  at = each(90, 310)
  wild = wild_indexes(shifted(ride(400), at, 400, 1000.0))
  expect wild.size <= 30 and wild.all(i => (i - at).abs() <= 30)
}

test "stale fixes at the start don't lock out the real ride" {
  expect wild_indexes(shifted(ride(200), 0, 20, 3000.0)) == indexes(0, 20)
}

test "a far run that's longer than the lookback is rejected whole" {
  expect wild_indexes(shifted(ride(1000), 450, 850, 100_000.0)) == indexes(450, 850)
}

test "a fix that nobody could have reached is rejected, even between two gaps" {
  expect wild_indexes(shifted(ride(9, 60_000), 4, 5, 20_000.0)) == [4]
}

test "a hard stop, a sharp corner and a U-turn are kept" {
  (east, north) = each((0.0, 0.0), (0.0, 10.0), (-10.0, 0.0))
  var fixes = ride(40)
  for i in 20..40 {
    fixes[i].position = Vector { east: 200.0 + east * F64(i - 20), north: north * F64(i - 20) }
  }

  expect wild_indexes(fixes) == []
}
