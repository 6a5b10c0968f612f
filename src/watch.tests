const whole = Setup { product: "whole", baseline: 1 }

test "each head keeps its own latest nine bags" {
  var watch = Watch(2)
  for grams in 1..=12 { watch.add(whole, grams, 1, units.Grams(grams)) }
  watch.add(whole, 13, 2, 500)
  expect watch.by_head[0] == [4, 5, 6, 7, 8, 9, 10, 11, 12] and watch.by_head[1] == [500]
}

test "a head that sat out another product or baseline starts afresh too" {
  var watch = Watch(2)
  watch.add(whole, 1, 1, 501)
  watch.add(each(Setup { ..whole, product: "diced" }, Setup { ..whole, baseline: 2 }), 2, 2, 250)
  watch.add(whole, 3, 1, 502)
  expect watch.by_head[0] == [502] and watch.by_head[1].is_empty()
  expect watch.trails.of(1) == [Mark { bag: 3, grams: 502 }] and watch.trails.of(2).is_empty()
}

// The same watch as it's read from a line that was saved before there were trails.
pub fn without_trails(watch: Watch) -> Watch { Watch { ..watch, trails: Trails() } }
