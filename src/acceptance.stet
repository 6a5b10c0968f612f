// Adding up a lot's bags, and deciding whether it passes.
import json { Json }
import ./units { Grams, Weight }

// A bag is light if it weighs less than `light_below_grams`.
pub data Limits is Json {
  min_average_grams: Weight,
  light_below_grams: Weight,
  max_light_bags: Size,
}

// What a product's bags are measured against.
pub data Terms { label_grams: Weight, limits: Limits }

// What the bags that were taken out of a tally would add to its verdict.
pub data Voided { bags: Size = 0, light_bags: Size = 0, total: Grams = 0 }

// Running totals of some bags. `excess` is what the heavy ones hold above the label weight, and
// `shortfall` is what the others lack.
pub data Tally {
  bags: Size = 0,
  light_bags: Size = 0,
  total: Grams = 0,
  excess: Grams = 0,
  shortfall: Grams = 0,
  voided: Voided = Voided {},
}

pub fn Tally.add(edit self, grams: Weight, terms: Terms) {
  // However heavy a bag is, it can't rescue a lot that has too many light ones.
  claim if old @light_bags > terms.limits.max_light_bags { not @passes(terms.limits) }

  @bags += 1
  @total += grams
  if grams < terms.limits.light_below_grams { @light_bags += 1 }
  if grams > terms.label_grams {
    @excess += grams - terms.label_grams
  } else {
    @shortfall += terms.label_grams - grams
  }
}

// `grams` is the weight of a bag that was added, and hasn't been voided yet.
pub fn Tally.void(edit self, grams: Weight, terms: Terms) {
  @bags -= 1
  @voided.bags += 1
  @total -= grams
  @voided.total += grams
  if grams < terms.limits.light_below_grams {
    @light_bags -= 1
    @voided.light_bags += 1
  }

  if grams > terms.label_grams {
    @excess -= grams - terms.label_grams
  } else {
    @shortfall -= terms.label_grams - grams
  }
}

// `grams` is the weight of a bag that's among the voided ones.
pub fn Tally.restore(edit self, grams: Weight, terms: Terms) {
  @add(grams, terms)
  @voided.bags -= 1
  @voided.total -= grams
  if grams < terms.limits.light_below_grams { @voided.light_bags -= 1 }
}

// This is rounded down, so that it never seems to meet a limit that the exact average misses.
pub fn Tally.average(self) -> Grams? {
  claim (result is none) == (@bags == 0)
  claim if result is some(average) and @total >= 0 {
    average.units * @bags <= @total.units < (average.units + 1) * @bags
  }

  if @bags == 0 { none } else { @total.div(@bags, :down) }
}

pub fn Tally.meets_average(self, limits: Limits) -> Bool {
  @average() is some(average) and average >= limits.min_average_grams
}

pub fn Tally.meets_light_count(self, limits: Limits) -> Bool {
  @light_bags <= limits.max_light_bags
}

pub fn Tally.passes(self, limits: Limits) -> Bool {
  @meets_average(limits) and @meets_light_count(limits)
}

// Whether it meets both limits, but wouldn't with its voided bags.
pub fn Tally.rests_on_voids(self, limits: Limits) -> Bool {
  claim if @total >= 0 and @voided.total >= 0 {
    result == (@passes(limits) and @misses_with_voided(limits))
  }

  with_voided = Tally {
    bags: @bags + @voided.bags,
    light_bags: @light_bags + @voided.light_bags,
    total: @total + @voided.total,
    voided: Voided {},
  }

  @passes(limits) and not with_voided.passes(limits)
}

pub spec fn Tally.misses_with_voided(self, limits: Limits) -> Bool {
  @total.units + @voided.total.units < limits.min_average_grams.units * (@bags + @voided.bags)
    or @light_bags + @voided.light_bags > limits.max_light_bags
}
