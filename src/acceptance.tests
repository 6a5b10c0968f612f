const terms = Terms {
  label_grams: 500,
  limits: Limits { min_average_grams: 500, light_below_grams: 485, max_light_bags: 1 },
}

fn tally(bags: [Weight]) -> Tally {
  var result = Tally {}
  for bag in bags { result.add(bag, terms) }
  result
}

test "a lot that's exactly on both limits passes" {
  expect tally([484.99, 485, 530.01]).passes(terms.limits)
}

test "an average that's short by less than can be shown fails" {
  short = tally([500, 500, 499.99])
  expect short.average() == 499.99 and not short.passes(terms.limits)
}

test "a good average doesn't excuse too many light bags" {
  uneven = tally([484, 484, 600])
  expect uneven.meets_average(terms.limits) and not uneven.passes(terms.limits)
}

test "a lot with no bags doesn't pass" {
  expect tally([]).average() is none and not tally([]).passes(terms.limits)
}

test "a light bag doesn't cancel the fruit that a heavy one gave away" {
  mixed = tally([510.5, 490, 500])
  expect mixed.excess == 10.5 and mixed.shortfall == 10
}
