part of spot

// No reading is in two spots, so adding them up can't overflow.
pub proof fn readings_fit_in_the_log(spots: [Spot]) {
  require are_in_order(spots)

  claim spots.sum(spot => spot.readings) <= (spots.last()?.last_index else -1) + 1

  if not spots.is_empty() { readings_fit_in_the_log(spots[..spots.size - 1]) }
}
