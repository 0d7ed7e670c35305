part of pay

// Two checks of the same steps, with the same margins, can differ only in their shortfalls.
pub proof fn margins_decide_the_rest(
  a: TripCheck,
  b: TripCheck,
  boundaries: [Int],
  distances: [Distance],
  paid_m: [Int],
  a_terms: Terms,
  b_terms: Terms,
) {
  require a_terms.margin_percent == b_terms.margin_percent and a_terms.margin_m == b_terms.margin_m
  require a.legs.size == paid_m.size and b.legs.size == paid_m.size and a.stretches == b.stretches
  require distances.size == paid_m.size and boundaries.size == paid_m.size + 1

  claim every steps: List<GradedStep> {
    if doubt.are_in_order(steps)
        and is_trip_check(a, steps, boundaries, distances, paid_m, a_terms)
        and is_trip_check(b, steps, boundaries, distances, paid_m, b_terms) {
      differ_only_in_shortfalls(a, b)
    }
  }
}
