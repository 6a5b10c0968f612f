import ./state { Line, Void }
import ./units { Grams }
import ./watch { Watch }
import ./acceptance

const terms = acceptance.Terms {
  label_grams: 500,
  limits: acceptance.Limits { min_average_grams: 500, light_below_grams: 485, max_light_bags: 1 },
}

fn void_bag(edit plant: State, line: Code, number: Int) {
  void = Void { by: "mara", at: Moment.epoch(), reason: "wet", after_close: true }
  expect plant.bags.update((line, number), bag => bag.void = copy void)
  plant.log_void_or_restore(line, number)
}

fn restore_bag(edit plant: State, line: Code, number: Int) {
  expect plant.bags.update((line, number), bag => bag.void = none)
  plant.log_void_or_restore(line, number)
}

test "a period with more bags than the limit is refused, and isn't cut short" {
  var plant = State {}
  plant.products.put("whole", terms)
  plant.lines.put("north", Line { heads: 1, watch: Watch(1) })
  at = Moment.epoch()
  for number in 1..=3 {
    plant.bags.put(("north", number), Bag { lot: "L1", product: "whole", head: 1, grams: 500, at })
  }

  period = Period { line: "north", product: "whole", from: at, to: at }
  expect Sample.read(plant, period, 3).by_head[0].size == 3
  expect Sample.read(plant, period, 2) fails error.Error { status: 422, .. }

  // A voided bag counts toward the limit too.
  void_bag(edit plant, "north", 2)
  expect Sample.read(plant, period, 3).by_head[0].size == 2
  expect Sample.read(plant, period, 2) fails error.Error { status: 422, .. }

  // It doesn't count again if it's restored, and it goes back in its place.
  var early = Sample.read(plant, period, 3)
  restore_bag(edit plant, "north", 2)
  early.catch_up(plant)
  expect early.by_head[0].map(it => it.bag) == [1, 2, 3]
}

// One code begins with the other, so that a walk of the index that overshot would reach it.
table TestCode | code: Str {
  short        | "a"
  long         | "a1"
}

type TestHead = Int where 1 <= it <= 2

// In ms since the bag before. Many share a time, and the clock may be set back.
type Gap = Int where -1 <= it <= 2
type Instant = Int where 0 <= it <= 6

// Once it's saved, the bag of its line that's `voids` places before it may be voided, or
// restored if it's voided already.
type Places = Int where 0 <= it <= 6
data TestBag { line: TestCode, product: TestCode, head: TestHead, gap: Gap, voids: Places? }

test "a sample has every unvoided bag of its line, product and period, in order" (
  bags: List<TestBag>,
  from: Instant,
  length: Instant,
  read_after: Instant,
) {
  var plant = State {}
  for name in TestCode.all {
    plant.products.put(name.code, terms)
    plant.lines.put(name.code, Line { heads: 2, watch: Watch(2) })
  }

  (line, product) = (each(TestCode.all), each(TestCode.all))
  period = Period {
    line: line.code,
    product: product.code,
    from: Moment.from_ms(from),
    to: Moment.from_ms(from + length),
  }

  var early = Sample.read(plant, period, bags.size), expected: List<List<Drawn>> = [[], []], ms = 0
  var voided = Set<(TestCode, Int)>()
  for index, bag in bags {
    if index == read_after { early = Sample.read(plant, period, bags.size) }
    ms += bag.gap
    grams = Weight(Grams(index * 37 % 1_000))
    _ = plant.lines.update(bag.line.code, it => it.bags += 1)
    number = plant.line(bag.line.code).bags
    plant.bags.insert((bag.line.code, number), Bag {
      lot: "L1",
      product: bag.product.code,
      head: bag.head,
      grams,
      at: Moment.from_ms(ms),
    })

    if bag.line == line and bag.product == product and from <= ms <= from + length {
      expected[bag.head - 1].push(Drawn { bag: number, grams })
    }

    wrong = number - (bag.voids else continue)
    if wrong < 1 { continue }
    if voided.swap_remove((bag.line, wrong)) {
      restore_bag(edit plant, bag.line.code, wrong)
    } else {
      void_bag(edit plant, bag.line.code, wrong)
      voided.add((bag.line, wrong))
    }
  }

  for edit own in expected { own.retain(it => not voided.has((line, it.bag))) }
  early.catch_up(plant)
  expect Sample.read(plant, period, bags.size).by_head == expected and early.by_head == expected
}
