// What claims say about a lot's figures and its saved bags. None of this runs.
part proofs/ledger

import ./acceptance { Tally, Terms }
import ./history { Bags }
import ./state { Bag, Lot, State }
import ./units { Code }

// The bags of one lot: all of them, or those that one head filled.
pub spec data Group { lot: Code, head: Int? }

type Figure =
  | bags
  | light_bags
  | total
  | excess
  | shortfall
  | voided_bags
  | voided_light_bags
  | voided_total

// What a bag adds to one of a group's figures. Weights are in hundredths of a gram.
spec fn share(bag: Bag, group: Group, terms: Terms, figure: Figure) -> Int {
  if bag.lot != group.lot or (group.head is some(head) and head != bag.head) { return 0 }

  // A bag that was voided while its lot was open, and wasn't restored while it was, is in the
  // voided figures and in no others.
  is_dropped = bag.stays_out or (bag.void is some(void) and not void.after_close)
  if is_dropped != (figure is :voided_bags | :voided_light_bags | :voided_total) { return 0 }
  match figure {
    :bags | :voided_bags => 1
    :light_bags | :voided_light_bags => if bag.grams < terms.limits.light_below_grams {
      1
    } else {
      0
    }
    :total | :voided_total => bag.grams.units
    :excess => max(bag.grams.units - terms.label_grams.units, 0)
    :shortfall => max(terms.label_grams.units - bag.grams.units, 0)
  }
}

spec fn from_bags(bags: Bags, group: Group, terms: Terms, figure: Figure) -> Int {
  bags.sum(bag => share(bag, group, terms, figure))
}

spec fn from_tally(tally: Tally, figure: Figure) -> Int {
  match figure {
    :bags => tally.bags
    :light_bags => tally.light_bags
    :total => tally.total.units
    :excess => tally.excess.units
    :shortfall => tally.shortfall.units
    :voided_bags => tally.voided.bags
    :voided_light_bags => tally.voided.light_bags
    :voided_total => tally.voided.total.units
  }
}

// A lot that hasn't been opened has no bags, and nor does a head that its line lacks.
spec fn kept_figure(lot: Lot?, head: Int?, figure: Figure) -> Int {
  found = lot else return 0
  number = head else return from_tally(found.tally, figure)
  if 1 <= number <= found.by_head.size { from_tally(found.by_head[number - 1], figure) } else { 0 }
}

spec fn adds_up(state: State, group: Group, terms: Terms, figure: Figure) -> Bool {
  lot = state.lots.row(group.lot)
  (lot is some(found) and found.terms != terms)
    or kept_figure(lot, group.head, figure) == from_bags(state.bags, group, terms, figure)
}

// `State.rules` has every change keep this true.
pub spec fn lots_add_up(state: State) -> Bool {
  every group: Group {
    every terms: Terms {
      every figure: Figure { adds_up(state, group, terms, figure) }
    }
  }
}

pub proof fn a_new_servers_lots_add_up() { claim lots_add_up(State {}) }

// A lot passes exactly when it has saved bags that count, their exact average is high enough, and
// few enough of them are light.
pub proof fn saved_bags_decide_the_verdict(state: State, code: Code, lot: Lot) {
  spec (all, limits) = (Group { lot: code, head: none }, lot.terms.limits)
  spec count = from_bags(state.bags, all, lot.terms, :bags)

  require lots_add_up(state) and state.lots.row(code) == some(lot)

  claim lot.tally.passes(limits)
    == (count > 0
      and from_bags(state.bags, all, lot.terms, :total) >= limits.min_average_grams.units * count
      and from_bags(state.bags, all, lot.terms, :light_bags) <= limits.max_light_bags)

  prove adds_up(state, all, lot.terms, :bags)
    and adds_up(state, all, lot.terms, :total)
    and adds_up(state, all, lot.terms, :light_bags)
}

// Whether a lot that passes rests on its voids goes by all of its saved bags together.
pub proof fn no_void_quietly_passes_a_lot(state: State, code: Code, lot: Lot) {
  spec (all, limits) = (Group { lot: code, head: none }, lot.terms.limits)
  spec count = from_bags(state.bags, all, lot.terms, :bags)
    + from_bags(state.bags, all, lot.terms, :voided_bags)
  spec total = from_bags(state.bags, all, lot.terms, :total)
    + from_bags(state.bags, all, lot.terms, :voided_total)
  spec light = from_bags(state.bags, all, lot.terms, :light_bags)
    + from_bags(state.bags, all, lot.terms, :voided_light_bags)

  require lots_add_up(state) and state.lots.row(code) == some(lot)

  claim lot.tally.total >= 0 and lot.tally.voided.total >= 0
  claim lot.tally.misses_with_voided(limits)
    == (total < limits.min_average_grams.units * count or light > limits.max_light_bags)
}

// What the store's rules about lots need to know of a change to bags.
pub spec fn only_changes_open_lots(before: State, after: State) -> Bool {
  every code: Code {
    match (before.lots.row(code), after.lots.row(code)) {
      (some(was), some(lot)) => lot.terms == was.terms and (was.closed_at is none or lot == was)
      (none, none) => true
      else => false
    }
  }
}
