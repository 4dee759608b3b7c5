// Why no figure makes a review look worse, however its products and sums are rounded.
part of outlook

proof fn total_is_no_higher(after: Outlook, today: Tally, likelihoods: [Risk?]) {
  require today.adds_up(likelihoods), after.is_worked_out_from(today)
  require are_no_higher(after.likelihoods, likelihoods)
  claim after.tally.total <= today.total

  prove every i, combination in after.tally.combinations {
    is_no_higher(combination.likelihood, today.combinations[i].likelihood, max_factors)
  } by {
    product_is_no_higher(combination.causes.list(), after.likelihoods, likelihoods)
  }

  sum_is_no_higher(after.tally.combinations, today.combinations)
}

spec fn is_no_higher(after: Risk, today: Risk, factors: Int) -> Bool {
  after <= today and after.is_within(factors) and today.is_within(factors)
}

spec fn are_no_higher(after: [Risk?], today: [Risk?]) -> Bool {
  after.size == today.size <= max_events and every at in 0..after.size {
    if (after[at], today[at]) is (some(low), some(high)) { is_no_higher(low, high, 1) }
  }
}

proof fn product_is_no_higher(positions: [Size], after: [Risk?], today: [Risk?]) {
  require are_no_higher(after, today)
  require every i in 1..positions.size { positions[i - 1] < positions[i] }
  claim if (product_of(positions, after), product_of(positions, today)) is (some(low), some(high)) {
    is_no_higher(low, high, positions.size)
      and if positions.last() is some(last) { positions.size - 1 <= last < after.size }
  }

  last = positions.last() else return
  earlier = positions[..positions.size - 1]
  product_is_no_higher(earlier, after, today)
  if (product_of(earlier, after), product_of(earlier, today)) is (some(low), some(high))
      and (after.get(last), today.get(last)) is (some(some(low_last)), some(some(high_last))) {
    risk.times_keeps_order(low, low_last, high, high_last, earlier.size)
  }
}

proof fn sum_is_no_higher(after: [Combination], today: [Combination]) {
  require after.size == today.size,
    every i, combination in after {
      is_no_higher(combination.likelihood, today[i].likelihood, max_factors)
    }

  claim if (sum_of(after), sum_of(today)) is (some(low), some(high)) {
    is_no_higher(low, high, max_factors)
  }

  if after.is_empty() { return }
  last = after.size - 1
  sum_is_no_higher(after[..last], today[..last])
  if (sum_of(after[..last]), sum_of(today[..last])) is (some(low), some(high)) {
    risk.plus_keeps_order(low, after[last].likelihood, high, today[last].likelihood)
  }
}
