// Keeps each baseline's `voided_since`: how many of the bags that it was made from are voided now.
import ./state { Bag, Baseline, State }
import ./units { Code }

// These bags of one line and product, given with their numbers, have just been voided.
pub fn record_voids(edit state: State, line: Code, product: Code, bags: [(Int, Bag)]) {
  adjust(edit state, line, product, bags, per_bag: 1)
}

pub fn record_restores(edit state: State, line: Code, product: Code, bags: [(Int, Bag)]) {
  adjust(edit state, line, product, bags, per_bag: -1)
}

// Adds `per_bag` to each baseline's count, for each of these bags that it was made from.
fn adjust(edit state: State, line: Code, product: Code, bags: [(Int, Bag)], per_bag: Int) {
  places = bags.map(((number, _)) => {
    state.void_log.all_with_key(it => it.bag, (line, number)).keys().map(key => key.1)
  })

  for (key, baseline) in state.baselines.all().under((line, product)).to_list() {
    log_size = state.voids_seen.get(key) else panic("`upgrade.run` has run")
    var change = 0
    for index, (_, bag) in bags {
      // A bag's entries in the log are voids and restores by turns.
      was_voided_then = places[index].count(place => place <= log_size) % 2 == 1
      if was_in_period(key.2, baseline, bag) and not was_voided_then { change += per_bag }
    }

    if change != 0 {
      state.voided_since.put(key, (state.voided_since.get(key) else 0) + change)
    }
  }
}

// If the clock was set back, a bag can have a time in the period though it came after the baseline.
// It was then weighed under that baseline or a later one.
pub fn was_in_period(number: Int, baseline: Baseline, bag: Bag) -> Bool {
  baseline.from <= bag.at <= baseline.to and (bag.baseline else 0) < number
}
