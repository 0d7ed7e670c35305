import ./tests/helpers { Recording, nothing, steady_ride }
import ./track/fix { max_time_ms }

test "a zigzag of noise is straightened in place, and adds no distance" {
  var log = steady_ride(100)
  for i in 0..=100 {
    log.north[i] = if i % 2 == 0 { 4.0 } else { -4.0 }
  }

  report = helpers.measure(edit log, [10_000, 40_000, 90_000])
  expect report.legs.map(leg => leg.measured_m) == [300, 500]
  expect report.total == Distance { measured_m: 800, unobserved_m: 0, unobserved_ms: 0 }
  expect report.labels.all(label => label is :moving)
  expect log.north[10..90].all(north => north.abs() < 0.1)
}

test "an unusable reading is labeled, and is put on the path" {
  var log = steady_ride(20)
  log.east[5] = F64.nan()
  log.north[6] = F64.infinity()
  log.east[7] = -1.1e8
  log.accuracy[8] = 0.0
  log.accuracy[9] = F64.nan()
  log.accuracy[10] = 50.1
  log.accuracy[11] = 50.0
  log.times[13] = 12_000
  report = helpers.measure(edit log, [0, 20_000])
  expect report.labels[5..10].all(label => label is :invalid)
  expect report.labels[10..14] == [:vague, :moving, :moving, :repeated]
  expect report.total.measured_m == 200
  for i, time in log.times { expect log.east[i].is_near(F64(time) / 100.0, 0.5) }
  expect log.north.all(north => north == 0.0)
}

test "a rejected reading at either end is put at that end of the path" {
  var log = steady_ride(20)
  (log.accuracy[0], log.accuracy[20]) = (900.0, 900.0)
  expect helpers.measure(edit log, [0, 20_000]).total.unobserved_ms == 2000
  expect log.east[0] == log.east[1] and log.east[20] == log.east[19]
}

test "vague readings in a tunnel don't make it count as measured" {
  var log = steady_ride(100)
  for i in 31..70 { log.accuracy[i] = 600.0 }
  expect helpers.measure(edit log, [0, 100_000]).total
    == Distance { measured_m: 600, unobserved_m: 400, unobserved_ms: 40_000 }
}

test "a log with nothing to keep is left alone, and the whole trip is unobserved" {
  var log = steady_ride(10)
  unobserved = Distance { measured_m: 0, unobserved_m: 0, unobserved_ms: 10_000 }
  expect helpers.measure(edit log, [0, 10_000], Options { max_accuracy_m: 4.0 }).total == unobserved
  expect log == steady_ride(10)

  var empty = Recording {}
  expect helpers.measure(edit empty, [0, 10_000]).total == unobserved
}

test "bad readings are refused" {
  var log = steady_ride(5)
  log.times[3] = 1999
  expect helpers.measure(edit log, [0, 1]) fails :time_goes_back(3)
  log.times[3] = max_time_ms + 1
  expect helpers.measure(edit log, [0, 1]) fails :time_out_of_range(3)
  _ = log.accuracy.pop()
  expect helpers.measure(edit log, [0, 1]) fails :sizes_differ
}

test "bad boundaries and options are refused" {
  var log = steady_ride(5)
  expect helpers.measure(edit log, [0]) fails :too_few_boundaries
  expect helpers.measure(edit log, [0, 2, 1]) fails :boundary_goes_back(2)
  expect helpers.measure(edit log, [Int.min_value(), 0]) fails :boundary_out_of_range(0)
  expect helpers.measure(edit log, [0, 1], Options {
    max_gap_ms: each(0, 3_600_001),
  }) fails :bad_options

  expect helpers.measure(edit log, [0, 1], Options {
    max_accuracy_m: each(0.0, F64.nan(), 10_001.0),
  }) fails :bad_options

  expect log == steady_ride(5)
}

test "a jump is labeled wild, is put back on the path, and adds nothing" {
  var log = steady_ride(60)
  for i in 30..34 { log.north[i] = 120.0 }
  report = helpers.measure(edit log, [10_000, 50_000])
  for i, label in report.labels {
    expect label == if 30 <= i < 34 { :wild } else { :moving }
  }

  expect log.north.all(north => north == 0.0)
  expect report.total.measured_m == 400
}

test "an hour of drift at a stop adds nothing" {
  var log = steady_ride(3600)
  for i in 0..=3600 {
    (log.east[i], log.north[i]) = (6.0 * (F64(i) / 9.0).sin(), 4.0 * (F64(i) / 23.0).cos())
  }

  log.east[1000] = 300.0
  report = helpers.measure(edit log, [0, 3_600_000])
  expect report.total == nothing
  for i, label in report.labels {
    expect label == if i == 1000 { :wild } else { :stationary }
  }

  expect log.east.all(east => east == log.east[0]) and log.east[0].abs() < 0.1
}

test "a phone that sticks and then catches up loses only the readings that it repeated" {
  var log = steady_ride(300)
  end = 120 + each(10, 29, 60, 100)
  for i in 120..end { log.east[i] = log.east[119] }
  report = helpers.measure(edit log, [10_000, 290_000])
  for i, label in report.labels {
    expect label == if 120 <= i < end { :stuck } else { :moving }
  }

  gap_m = if end - 119 > 30 { 10 * (end - 119) } else { 0 }
  expect report.total.measured_m == 2800 - gap_m and report.total.unobserved_m == gap_m
}

test "a phone that holds its position while it's parked is at a stop" {
  var log = steady_ride(200)
  for i in 0..=200 { log.east[i] = 5.0 * F64(max(i - 100, 0)) }
  report = helpers.measure(edit log, [0, 95_000])
  expect report.labels[..95].all(label => label is :stationary)
  expect report.total == nothing
}

test "minutes at one far position, such as a cell tower's, add nothing" {
  var log = steady_ride(600)
  for i in 200..400 { (log.east[i], log.north[i]) = (2000.0, 1500.0) }
  total = helpers.measure(edit log, [10_000, 590_000]).total
  expect total.measured_m == 3790 and total.unobserved_m == 2010
}
