// The bench and the generated inputs here also serve the tests in alerts/.
import ./watch { Watch }

// A line whose heads all have limits of 500 g ± 6 g, so that sigma is 2 g.
type Bench {
  limits: List<control.Limits?>,
  watch: Watch,
  product: Text = "whole",
  bags: Int = 0,
  filled_by: List<Head> = [],
  ongoing: List<Ongoing> = [],
  saved: Map<(Int, Text), Alert> = Map(),
}

fn Bench.new(heads: Head) -> Bench {
  Bench {
    limits: List.filled(heads, some(control.Limits { center: 500, width: 6 })),
    watch: Watch(heads),
  }
}

fn Bench.weigh(edit self, head: Head, grams: Weight) {
  @bags += 1
  @filled_by.push(head)
  setup = Setup { product: @product, baseline: 1 }
  @watch.add(setup, @bags, head, grams)
  reading = Reading {
    number: @bags,
    at: Moment.epoch(),
    setup,
    head,
    line: LineView(@watch, @limits),
  }

  for alert in observe(edit @ongoing, reading) {
    @saved[(alert.first_bag, alert.signal.kind.name)] = alert
  }
}

fn Bench.void(edit self, number: Int) {
  head = @filled_by[number - 1]
  filled_since = @filled_by[number..].count(it => it == head)
  @watch.void(number, head, filled_since)
  next_bag = @filled_by[number..].find(head).map(index => number + index + 1)
  voided = VoidedBag { bag: number, head, next_bag }
  _ = observe_void(edit @ongoing, [voided], LineView(@watch, @limits))
}

// Each head fills a bag in turn, this many times over.
fn Bench.rounds(edit self, count: Int, weights: [Weight]) {
  for _ in 0..count {
    for index, grams in weights { @weigh(index + 1, grams) }
  }
}

// A head fills a bag once in this many ticks.
type Pace = Int where 1 <= it <= 8
type Paces = List<Pace> where 2 <= it.size <= 5

// Each head whose turn it is fills a bag. `offset` gives a head's error in grams at a tick, or none
// while it's stopped. `check` is called after each bag.
fn Bench.run_tick(
  edit self,
  paces: [Pace],
  tick: Int,
  offset: fn(Int, Int) -> Grams?,
  check: fn(List<Alert>),
) {
  for index, pace in paces {
    if (tick + index) % pace != 0 { continue }
    @weigh(index + 1, 500 + (offset(index + 1, tick) else continue))
    check(@ongoing.map(it => it.alert))
  }
}

fn Bench.run(
  edit self,
  paces: [Pace],
  ticks: Int,
  offset: fn(Int, Int) -> Grams?,
  check: fn(List<Alert>),
) {
  for tick in 0..ticks { @run_tick(paces, tick, offset, check) }
}

fn describe(alerts: [Alert]) -> Text {
  alerts.map(alert => "{alert.head} {alert.signal.kind} {alert.scope}").join(", ")
}

fn Bench.now(self) -> Text { describe(@ongoing.map(it => it.alert)) }

fn Bench.scope_of_head_1(self) -> Scope? {
  @ongoing.first_where(it => it.alert.head == 1)?.alert.scope
}

// Generated inputs

// A move that sets in over `rise` ticks, holds, and is put right over `fall` ticks. It holds for
// long enough that the slowest head fills a bag.
type Ticks = Int where 1 <= it <= 80
type Height = Int where -20 <= it <= 20
data Move { start: Ticks, rise: Ticks, hold: Ticks, fall: Ticks, grams: Height }

fn Move.ticks(self) -> Int { 8 + @start + @rise + 8 + @hold + @fall + 16 }

fn Move.at(self, tick: Int) -> Grams {
  (begun, left) = (tick - 8 - @start, @ticks() - 16 - tick)
  risen = Grams(@grams * begun.clamp(0, @rise)).div(@rise, :down)
  if left >= @fall { risen } else { Grams(@grams * max(left, 0)).div(@fall, :down) }
}

type BenchHead = Int where 1 <= it <= 3
type Offset = Int where -8 <= it <= 8
type Rounds = Int where 1 <= it <= 12

// Some heads each fill a bag that's `offset` grams out, some times over.
data Spell { bags: List<(BenchHead, Offset)>, rounds: Rounds }

fn spell_bags(spells: [Spell]) -> List<(BenchHead, Offset)> {
  spells.flat_map(spell => List.filled(spell.rounds, spell.bags).flat_map(bags => copy bags))
}

// An alert's life

test "a product change ends every alert, and another product's bags decide nothing" {
  var bench = Bench(2)
  bench.weigh(1, 510)
  bench.product = "diced"
  bench.weigh(2, 500)
  expect bench.now() == "" and describe(bench.saved.values()) == "1 outlier undecided"
}
