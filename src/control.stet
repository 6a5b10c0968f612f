// A filler head's control limits, worked out from its bags in a baseline period. They're those of
// an individuals chart: the mean, plus and minus 2.66 times the average moving range, which
// estimates three sigma. Unlike a standard deviation, that's hardly widened by a slow drift within
// the period.
import ./units { Grams, Weight }

// Fewer than this say too little about a head's spread.
pub const min_bags = 20

// The most is what bags that were empty and full by turns would give.
pub type Width = Grams where 0 < it <= 266_000

pub data Limits { center: Weight, width: Width }

pub fn Limits.lower(self) -> Grams {
  claim result.units == @center.units - @width.units

  @center - @width
}

pub fn Limits.upper(self) -> Grams {
  claim result.units == @center.units + @width.units

  @center + @width
}

pub type Unusable = too_few_bags | no_variation

// `bags` are in the order that they were filled. Both figures are rounded to the nearest hundredth.
pub fn limits_from(bags: [Weight]) -> Limits {
  claim if succeeds { are_limits_of(result, bags) }

  // It's refused only if there are too few bags, or the width would round to nothing.
  claim fails == (bags.size < 20 or 2 * 266 * moving_ranges(bags) < 100 * (bags.size - 1))

  if bags.size < min_bags { fail Unusable.too_few_bags }

  var ranges: Grams = 0
  for i in 1..bags.size {
    invariant ranges.units == moving_ranges(bags[..i]) and 0 <= ranges.units

    ranges += max(bags[i], bags[i - 1]) - min(bags[i], bags[i - 1])
  }

  width = (ranges * 266).div(100 * (bags.size - 1), :half_up)
  if width == 0 { fail Unusable.no_variation }
  Limits { center: bags.sum().div(bags.size, :half_up), width }
}

pub spec fn are_limits_of(limits: Limits, bags: [Weight]) -> Bool {
  bags.size >= 20
    and is_nearest(limits.center.units, bags.sum(bag => bag.units), bags.size)
    and is_nearest(limits.width.units, 266 * moving_ranges(bags), 100 * (bags.size - 1))
}

// The sum of the differences between each bag and the one before it.
spec fn moving_ranges(bags: [Weight]) -> Int {
  if bags.size < 2 { return 0 }
  last = bags.size - 1
  moving_ranges(bags[..last]) + (bags[last].units - bags[last - 1].units).abs()
}

spec fn is_nearest(rounded: Int, numerator: Int, denominator: Int) -> Bool {
  2 * (rounded * denominator - numerator).abs() <= denominator
}
