// A one-time upgrade of data from before there were restores, which `main` runs as it starts.
import ./state { State }
import ./voided_since { was_in_period }

pub fn is_needed(state: State) -> Bool {
  state.baselines.all().keys().any(key => not state.voids_seen.has(key))
}

// Fills in `voids_seen` for the baselines that were saved before there were restores. It has to run
// before the first restore, while the last `voided_since` of a period's bags in the log are still
// just those that were voided after its baseline. Their times can't tell, since two may be the same
// and the clock may have been set back.
pub fn run(edit state: State) {
  for (key, baseline) in state.baselines.all().to_list() {
    if state.voids_seen.has(key) { continue }
    (line, product, number) = key
    var place = state.log_size(line), later_voids = state.voided_since.get(key) else 0
    while later_voids > 0 {
      bag = state.bag(line, state.logged_bag(line, place))
      if bag.product == product and was_in_period(number, baseline, bag) { later_voids -= 1 }
      place -= 1
    }

    state.voids_seen.put(key, place)
  }
}
