part of trips

// Says that each point has no more readings than it spans, and ends before the next begins.
spec fn are_apart(points: [Point]) -> Bool {
  (every point in points {
    point.spot.readings <= point.spot.last_index - point.spot.first_index + 1
  })
    and every a in 0..points.size {
      every b in a + 1..points.size { points[a].spot.last_index < points[b].spot.first_index }
    }
}

// No reading is at two points, so adding them up can't overflow.
proof fn readings_fit_in_the_log(points: [Point]) {
  require are_apart(points)

  claim points.sum(point => point.spot.readings) <= (points.last()?.spot.last_index else -1) + 1

  if not points.is_empty() { readings_fit_in_the_log(points[..points.size - 1]) }
}

// Says that each of its indexes is that of a point, and that its visits are in order.
spec fn Search.fits(self, points: [Point]) -> Bool {
  are_visits(@visits, points.size) and every absence in @absences { absence.at < points.size }
}
