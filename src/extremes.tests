test "a missing reading on either side of a join makes both extremes NaN" {
  (known, missing) = (Extremes(each(1.0, F64.infinity())), Extremes(F64.nan()))
  joined = each(known.join(missing), missing.join(known))
  expect joined.lowest.is_nan() and joined.highest.is_nan()
}
