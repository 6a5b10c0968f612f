const terms = Terms {
  label_grams: 500,
  limits: Limits { min_average_grams: 500, light_below_grams: 485, max_light_bags: 1 },
}

fn tally(bags: [Weight]) -> Tally {
  var result = Tally {}
  for bag in bags { result.add(bag, terms) }
  result
}

test "a lot that's exactly on both limits passes" {
  expect tally([484.99, 485, 530.01]).passes(terms.limits)
}

test "an average that's short by less than can be shown fails" {
  short = tally([500, 500, 499.99])
  expect short.average() == 499.99 and not short.passes(terms.limits)
}

test "a good average doesn't excuse too many light bags" {
  uneven = tally([484, 484, 600])
  expect uneven.meets_average(terms.limits) and not uneven.passes(terms.limits)
}

test "a lot with no bags doesn't pass" {
  expect tally([]).average() is none and not tally([]).passes(terms.limits)
}

test "a light bag doesn't cancel the fruit that a heavy one gave away" {
  mixed = tally([510.5, 490, 500])
  expect mixed.excess == 10.5 and mixed.shortfall == 10
}

fn after_voiding(kept: [Weight], voided: [Weight]) -> Tally {
  var result = tally(voided + kept)
  for bag in voided { result.void(bag, terms) }
  result
}

test "a voided bag leaves every figure as if it hadn't been added" (
  kept: List<Weight>,
  voided: List<Weight>,
) {
  result = after_voiding(kept, voided)
  expect Tally { ..result, voided: Voided {} } == tally(kept) and result.voided.bags == voided.size
}

test "a lot rests on its voids if either limit would be missed with them, and it passes without" {
  expect after_voiding([500], [499.99]).rests_on_voids(terms.limits)
  expect after_voiding([484, 600], [484.99]).rests_on_voids(terms.limits)
  expect not after_voiding([484, 600], [485]).rests_on_voids(terms.limits)
  expect not after_voiding([501], [499]).rests_on_voids(terms.limits)
  expect not after_voiding([499], [each<Weight>(0, 5_000)]).rests_on_voids(terms.limits)
  expect not after_voiding([], [500]).rests_on_voids(terms.limits)
}

test "a restored bag leaves every figure as if it hadn't been voided" (
  kept: List<Weight>,
  voided: List<Weight>,
  restored: List<Weight>,
) {
  var result = after_voiding(kept, voided + restored)
  for bag in restored { result.restore(bag, terms) }
  expect result == after_voiding(kept + restored, voided)
}
