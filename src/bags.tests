// Compares `record`, `void_all` and `restore_all` with a model that keeps every bag, and works each
// answer out from the spec's words. The model calls none of the code that it checks.
import ./acceptance { Tally, Terms }
import ./control
import ./state { Baseline, Line, Lot, Signoff }
import ./units { Grams }
import ./voids
import ./watch { Watch }

table TestLot | product: Str {
  whole_1     | "whole"
  whole_2     | "whole"
  diced_1     | "diced"
}

type TestHead = Int where 1 <= it <= 2
type Offset = Int where -8 <= it <= 8  // in grams from 500
type Slope = Int where -1 <= it <= 1
type Length = Int where 1 <= it <= 11
type Places = Int where 0 <= it <= 20

// Bags come in streaks, since single ones would seldom make a run or a drift.
type Step =
  | streak(lot: TestLot, head: TestHead, first: Offset, slope: Slope, length: Length)
  | new_baseline(lot: TestLot, center: Offset)
  | void(places_back: Places)  // from the line's latest bag
  | restore(nth: Places)       // among the bags that have been voided, going round
  | void_again(nth: Places)
  | lose_trails  // as when a line from before there were any is opened

// The model's limits are 6 g from the center. `baseline` counts the ones chosen for its product.
data ModelBag {
  lot: TestLot,
  head: Int,
  grams: Int,
  baseline: Int,
  center: Int,
  is_voided: Bool = false,
  was_ever_voided: Bool = false,
}

fn expected_signals(history: [ModelBag]) -> List<Text> {
  latest = history[history.size - 1]
  var newest_first = List<Int>(), found = List<Text>()
  for bag in reverse history {
    if bag.lot.product != latest.lot.product or bag.baseline != latest.baseline { break }
    if bag.head != latest.head { continue }
    if bag.was_ever_voided { break }
    newest_first.push(bag.grams - latest.center)
  }

  if newest_first[0] > 6 { found.push("outlier heavier") }
  if newest_first[0] < -6 { found.push("outlier lighter") }

  nine = newest_first.first_items(9)
  if nine.count(offset => offset > 0) == 9 { found.push("run heavier") }
  if nine.count(offset => offset < 0) == 9 { found.push("run lighter") }

  six = newest_first.first_items(6)
  if Set.of(six).size == 6 and six.reversed().is_sorted() { found.push("drift heavier") }
  if Set.of(six).size == 6 and six.is_sorted() { found.push("drift lighter") }
  found
}

const terms = Terms {
  label_grams: 500,
  limits: acceptance.Limits { min_average_grams: 501, light_below_grams: 495, max_light_bags: 2 },
}

fn add_baseline(edit plant: State, product: Str, number: Int, center: Int) {
  (at, limits) = (Moment.epoch(), control.Limits { center: Grams(center), width: 6 })
  baseline = Baseline {
    from: at,
    to: at,
    chosen_by: "mara",
    chosen_at: at,
    by_head: [limits, limits],
  }

  plant.baselines.insert(("north", product, number), baseline)
  plant.voids_seen.insert(("north", product, number), plant.log_size("north"))
}

fn new_plant() -> State {
  var plant = State {}
  plant.lines.put("north", Line { heads: 2, watch: Watch(2) })
  for product in ["whole", "diced"] { add_baseline(edit plant, product, 1, 500) }
  for lot in TestLot.all {
    plant.lots.put(lot.name, Lot {
      line: "north",
      product: lot.product,
      terms,
      opened_at: Moment.epoch(),
      by_head: [Tally {}, Tally {}],
    })
  }

  plant
}

const signoff = Signoff { by: "mara", at: Moment.epoch(), reason: "checked by hand" }

// Voids a bag, and checks that the only alerts to end are those that it was last shown by.
fn check_void(edit plant: State, edit history: List<ModelBag>, number: Int) {
  history[number - 1].is_voided = true
  history[number - 1].was_ever_voided = true
  bag = history[number - 1]
  later = history[number..].count(it => it.head == bag.head)
  expected = plant.line("north").ongoing.map(it => it.alert).filter(alert => {
    shown_by = match alert.signal.kind {
      :outlier => 1
      :run => 9
      :drift => 6
    }

    alert.head != bag.head or later >= shown_by
  })

  voids.void_all(edit plant, bag.lot.name, [number], signoff)
  expect plant.line("north").ongoing.map(it => it.alert) == expected
}

// Restores a bag that has been voided, or voids it again. Either way, all that the line remembers
// for its runs and alerts has to stay as the first void left it.
fn check_change_of_mind(edit plant: State, edit history: List<ModelBag>, nth: Int, is_void: Bool) {
  numbers = List.filled_by(history.size, i => i + 1).filter(it => history[it - 1].was_ever_voided)
  if numbers.is_empty() { return }
  number = numbers[nth % numbers.size]
  history[number - 1].is_voided = is_void
  (lot, line) = (history[number - 1].lot.name, plant.line("north"))
  if is_void {
    voids.void_all(edit plant, lot, [number], signoff)
  } else {
    voids.restore_all(edit plant, lot, [number], signoff)
  }

  expect plant.line("north") == line
}

test "signals and lots agree with a model that keeps every bag" (steps: List<Step>) {
  var plant = new_plant(), history = List<ModelBag>()
  var centers = Map<Text, List<Int>>.of_pairs([("whole", [500]), ("diced", [500])])
  for step in steps {
    match step {
      :new_baseline(lot, offset) => {
        edit chosen = centers.get_or_insert(lot.product, [])
        chosen.push(500 + offset)
        add_baseline(edit plant, lot.product, chosen.size, 500 + offset)
      }
      :void(places_back) => if places_back < history.size {
        check_void(edit plant, edit history, history.size - places_back)
      }
      :restore(nth) => check_change_of_mind(edit plant, edit history, nth, is_void: false)
      :void_again(nth) => check_change_of_mind(edit plant, edit history, nth, is_void: true)
      :lose_trails =>
        _ = plant.lines.update("north", it => it.watch = watch.without_trails(it.watch))
      :streak(lot, head, first, slope, length) => for i in 0..length {
        grams = 500 + first + slope * i
        chosen = centers.get(lot.product) else panic("each product has a baseline")
        history.push(ModelBag {
          lot,
          head,
          grams,
          baseline: chosen.size,
          center: chosen[chosen.size - 1],
        })

        receipt =
          record(edit plant, NewBag { lot: lot.name, head, grams: Grams(grams) }, Moment.epoch())
        expect receipt.bag == history.size
        expect receipt.signals.map(it => "{it.kind} {it.direction}") == expected_signals(history)

        // The head has an ongoing alert for each of those signals, and no other.
        own = plant.line("north").ongoing.filter(it => it.alert.head == head)
        expect Set.of(own.map(it => it.alert.signal)) == Set.of(receipt.signals)
          and own.size == receipt.signals.size
      }
    }
  }

  for lot in TestLot.all {
    all = history.filter(bag => bag.lot == lot)
    weights = all.filter(bag => not bag.is_voided).map(bag => bag.grams)
    tally = plant.lot(lot.name).tally
    expect tally.excess == Grams(weights.filter(grams => grams > 500).sum(grams => grams - 500))
    expect tally.passes(terms.limits) == would_pass(weights)
    expect tally.voided.bags == all.size - weights.size
    expect tally.rests_on_voids(terms.limits)
      == (would_pass(weights) and not would_pass(all.map(bag => bag.grams)))
  }
}

fn would_pass(weights: [Int]) -> Bool {
  weights.size > 0
    and weights.sum() >= 501 * weights.size
    and weights.count(grams => grams < 495) <= 2
}
