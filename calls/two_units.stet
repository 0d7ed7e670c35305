// A promise that compares two calls of `check_pay`, and so can't be a claim on either of them.

part of fairtrack

// Checks a trip twice, with terms that differ only in their unit. This is only here for its claim.
pub fn unit_changes_only_shortfalls(
  times_ms: [Int],
  east_m: [F64],
  north_m: [F64],
  accuracy_m: [F64],
  boundaries_ms: [Int],
  paid_m: [Int],
  options: Options,
  terms: Terms,
  claim_unit_m: Int,
) -> ProofOnly<Bool> fails PayProblem {
  claim if succeeds { result }

  other_terms = Terms { ..terms, claim_unit_m }
  a = check_pay(times_ms, east_m, north_m, accuracy_m, boundaries_ms, paid_m, options, terms)
  b = check_pay(times_ms, east_m, north_m, accuracy_m, boundaries_ms, paid_m, options, other_terms)
  proof pay.margins_decide_the_rest(
    a.check, b.check, boundaries_ms, a.report.legs, paid_m, terms, other_terms,
  )
  proof_only(a.report == b.report and pay.differ_only_in_shortfalls(a.check, b.check))
}
