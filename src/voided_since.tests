// These also test upgrade.stet, which fills in what the count needs for older baselines.
import server/store
import ./acceptance { Tally, Terms }
import ./baselines
import ./sample { Period }
import ./state { Line, Lot, Signoff }
import ./units { Grams, Weight }
import ./upgrade
import ./voids
import ./watch { Watch }

const terms = Terms {
  label_grams: 500,
  limits: acceptance.Limits { min_average_grams: 500, light_below_grams: 485, max_light_bags: 1 },
}

// Each has one lot, of the same name.
type TestProduct = whole | diced

// Each product's first `spare` bags are filled at 0 ms, 1 ms and so on, and they're the ones that
// get voided. Its other 20 are filled at 2 ms, which is in every period.
const spare = 4

type Spare = Int where 1 <= it <= spare
type Edge = Int where 0 <= it <= 2

fn number_of(product: TestProduct, nth: Int) -> Int { Int(product) * (spare + 20) + nth }

fn new_plant() -> State {
  var plant = State {}
  plant.lines.put("north", Line { heads: 1, bags: 2 * (spare + 20), watch: Watch(1) })
  for product in TestProduct.all {
    var tally = Tally {}
    for nth in 1..=spare + 20 {
      grams = Weight(Grams(500 + nth % 2))
      at = Moment.from_ms(if nth <= spare { nth - 1 } else { 2 })
      bag = Bag { lot: product.name, product: product.name, head: 1, grams, at }
      plant.bags.put(("north", number_of(product, nth)), bag)
      tally.add(grams, terms)
      _ = plant.lines.update("north", line => {
        line.watch.add(
          watch.Setup { product: product.name, baseline: none },
          number_of(product, nth),
          1,
          grams,
        )
      })
    }

    plant.products.put(product.name, terms)
    lot = Lot {
      line: "north",
      product: product.name,
      terms,
      opened_at: Moment.epoch(),
      tally,
      by_head: [copy tally],
    }

    plant.lots.put(product.name, lot)
  }

  plant
}

// Every void and baseline has this time, so that times can't tell their order.
const now = Moment.epoch() + 1h
const signoff = Signoff { by: "mara", at: now, reason: "checked by hand" }

fn void(edit plant: State, product: TestProduct, nth: Spare) {
  voids.void_all(edit plant, product.name, [number_of(product, nth)], signoff)
}

// Returns the baseline's number.
fn add_baseline(edit plant: State, product: TestProduct, from: Edge, to: Int) -> Int {
  period = Period {
    line: "north",
    product: product.name,
    from: Moment.from_ms(from),
    to: Moment.from_ms(to),
  }

  baselines.save_period(edit plant, period, now)
}

test "an upgrade puts each older baseline just before the first void that it counted" {
  var plant = new_plant()
  void(edit plant, :whole, 2)
  for from in [0, 1] { _ = add_baseline(edit plant, :whole, from, 2) }
  void(edit plant, :whole, 1)
  void(edit plant, :whole, 3)
  void(edit plant, :diced, 3)
  _ = add_baseline(edit plant, :whole, 0, 3)
  expect plant.voids_seen.all().values() == [1, 1, 4]

  // The second one's period doesn't have bag 1, so it may as well come after that void.
  plant.voids_seen = store.Table()
  upgrade.run(edit plant)
  expect plant.voids_seen.all().values() == [1, 2, 4]

  void(edit plant, :whole, 4)
  upgrade.run(edit plant)
  expect plant.voids_seen.all().values() == [1, 2, 4]
}

type Step =
  | void(product: TestProduct, nth: Spare)
  | restore(product: TestProduct, nth: Spare)
  | choose(product: TestProduct, from: Edge, to: Edge)  // It ends at `to` + 2 ms.

data ModelBaseline { product: TestProduct, number: Int, made_from: List<Int> }

// The model keeps a list of the bags that each baseline was made from. The `earlier` steps come
// before the upgrade, and so have no restores.
test "a baseline counts those of the bags that it was made from that are voided now" (
  earlier: List<Step>,
  later: List<Step>,
) {
  var plant = new_plant(), voided = Set<(TestProduct, Int)>(), chosen = List<ModelBaseline>()
  before_upgrade = earlier.filter(step => step is not :restore(_, _))
  for index, step in before_upgrade + later {
    if index == before_upgrade.size {
      plant.voids_seen = store.Table()
      upgrade.run(edit plant)
    }

    match step {
      :void(product, nth) => {
        void(edit plant, product, nth)
        voided.add((product, nth))
      }
      :restore(product, nth) => {
        voids.restore_all(edit plant, product.name, [number_of(product, nth)], signoff)
        _ = voided.swap_remove((product, nth))
      }
      :choose(product, from, to) => chosen.push(ModelBaseline {
        product,
        number: add_baseline(edit plant, product, from, to + 2),
        made_from: List
          .filled_by(spare, i => i + 1)
          .filter(nth => from <= nth - 1 <= to + 2 and not voided.has((product, nth))),
      })
    }

    for it in chosen {
      expect (plant.voided_since.get(("north", it.product.name, it.number)) else 0)
        == it.made_from.count(nth => voided.has((it.product, nth)))
    }
  }
}
