fn by_turns(count: Size, low: Weight, high: Weight) -> List<Weight> {
  List.filled_by(count, i => if i % 2 == 0 { low } else { high })
}

test "the limits are 2.66 moving ranges from the mean" {
  limits = limits_from(by_turns(20, 501, 503))
  expect limits.center == 502 and limits.lower() == 496.68 and limits.upper() == 507.32
}

test "a drift within the baseline doesn't widen the limits" {
  rising = List.filled_by(100, i => Weight(Grams(450 + i)))
  expect limits_from(rising).width == 2.66
}

test "the widest spread that there can be still has limits" {
  expect limits_from(by_turns(20, 0, 100_000)).width == 266_000
}

test "too few bags, or bags that all weigh the same, give no limits" {
  expect limits_from(by_turns(each(0, 1, 19), 501, 503)) fails :too_few_bags
  expect limits_from(by_turns(20, 500, 500)) fails :no_variation
}
