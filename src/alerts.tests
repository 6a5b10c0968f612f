import random
import ./watch { Watch }

// A line whose heads all have limits of 500 g ± 6 g, so that sigma is 2 g.
type Bench {
  limits: List<control.Limits?>,
  watch: Watch,
  product: Text = "whole",
  bags: Int = 0,
  ongoing: List<Ongoing> = [],
  saved: Map<(Int, Text), Alert> = Map(),
}

fn Bench.new(heads: Head) -> Bench {
  Bench {
    limits: List.filled(heads, some(control.Limits { center: 500, width: 6 })),
    watch: Watch(heads),
  }
}

fn Bench.weigh(edit self, head: Head, grams: Weight) {
  @bags += 1
  setup = Setup { product: @product, baseline: 1 }
  @watch.add(setup, @bags, head, grams)
  reading = Reading {
    number: @bags,
    at: Moment.epoch(),
    setup,
    head,
    recent: @watch.by_head,
    limits: @limits,
  }

  for alert in observe(edit @ongoing, reading) {
    @saved[(alert.first_bag, alert.signal.kind.name)] = alert
  }
}

// Each head fills a bag in turn, this many times over.
fn Bench.rounds(edit self, count: Int, weights: [Weight]) {
  for _ in 0..count {
    for index, grams in weights { @weigh(index + 1, grams) }
  }
}

fn describe(alerts: [Alert]) -> Text {
  alerts.map(alert => "{alert.head} {alert.signal.kind} {alert.scope}").join(", ")
}

fn Bench.now(self) -> Text { describe(@ongoing.map(it => it.alert)) }

test "a head that jumps alone is blamed once the others have had their turn" {
  var bench = Bench(4)
  bench.rounds(1, [500, 500, 510, 500])
  expect bench.now() == "3 outlier undecided"
  bench.weigh(1, 501)
  expect bench.now() == "3 outlier head"
}

test "the first head to show a jump of the whole line isn't blamed, nor the last to recover" {
  var bench = Bench(3)
  bench.rounds(1, [500, 500, 490])
  bench.rounds(each(0, 1, 5), [490, 490, 490])
  bench.rounds(1, [490, 490, 500])
  bench.rounds(1, [500, 500, 500])
  expect bench.now() == ""
  expect describe(bench.saved.values()) == "3 outlier line, 1 outlier line, 2 outlier line"
}

test "two heads out of four aren't the whole line" {
  var bench = Bench(4)
  bench.rounds(2, [510, 510, 500, 500])
  expect bench.now() == "1 outlier head, 2 outlier head"
}

test "heads that go opposite ways haven't moved together" {
  var bench = Bench(2)
  bench.rounds(2, [510, 490])
  expect bench.now() == "1 outlier head, 2 outlier head"
}

test "a head that stays off after the line is put right is then blamed" {
  var bench = Bench(3)
  bench.rounds(50, [502, 502, 502])
  expect bench.now() == "1 run line, 2 run line, 3 run line"
  bench.rounds(6, [500, 502, 500])
  expect bench.now() == "2 run head"
}

test "a drift is the line's if the others rise too, however unevenly" {
  var alone = Bench(2), together = Bench(2)
  for step, uneven in [497, 499, 498, 501, 500, 502] {
    alone.rounds(1, [Grams(497 + step), 500])
    together.rounds(1, [Grams(497 + step), Grams(uneven)])
  }

  expect alone.now() == "1 drift head" and together.now() == "1 drift line"
}

test "a product change ends every alert, and another product's bags decide nothing" {
  var bench = Bench(2)
  bench.weigh(1, 510)
  bench.product = "diced"
  bench.weigh(2, 500)
  expect bench.now() == "" and describe(bench.saved.values()) == "1 outlier undecided"
}

test "heads without limits have no say, and a head with no witness stays undecided" {
  var bench = Bench(4), single = Bench(1)
  for index in 2..4 { bench.limits[index] = none }
  bench.rounds(1, [510, 500, 510, 510])
  single.rounds(3, [510])
  expect bench.now() == "1 outlier head" and single.now() == "1 outlier undecided"
}

// Runs eight noisy heads for 40 rounds, with the first `moved` of them two sigma heavy. Returns how
// many rounds, of the last 30, ended with head 1's run put down to this scope.
fn rounds_blaming(scope: Scope, moved: Int, edit rng: random.Rng) -> Int {
  var bench = Bench(8), count = 0
  for round in 0..40 {
    for head in 1..=8 {
      grams = 500.0 + 2.0 * rng.normal() + if head <= moved { 4.0 } else { 0.0 }
      bench.weigh(head, Grams.from_float(grams, :half_up) else panic("it's near 500"))
    }

    if round < 10 { continue }
    count += bench.ongoing.count(
      it => it.alert.head == 1 and it.alert.signal.kind is :run and it.alert.scope == scope
    )
  }

  count
}

// A run of nine is under way in 81% of rounds at that shift, which is 487 of these 600.
test "through noise, a shift of two sigma is found and put down to the right cause" {
  var rng = random.new(2027), right = [0, 0], wrong = 0
  for _ in 0..20 {
    right[0] += rounds_blaming(:head, 1, edit rng)
    right[1] += rounds_blaming(:line, 8, edit rng)
    wrong += rounds_blaming(:line, 1, edit rng) + rounds_blaming(:head, 8, edit rng)
  }

  expect right[0] > 400 and right[1] > 400 and wrong == 0
}
