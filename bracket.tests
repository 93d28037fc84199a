test "with no useful guess, the bracket still closes on the least head before the tries run out" {
  least_m = each(1e-200, 8.17, 59.0)
  var bounds = Bracket { too_low_m: none, enough_m: each(60.0, 1e99, F64.max_value()) }
  for tries in 0..max_tries {
    head_m = bounds.next_head(F64.nan(), tries, 0.0) else break
    if head_m >= least_m { bounds.enough_m = head_m } else { bounds.too_low_m = head_m }
  }

  expect least_m <= bounds.enough_m <= least_m * (1.0 + 1e-15)
}
