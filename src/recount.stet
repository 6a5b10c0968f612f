// Recounts what a change added to each lot, for the store's rules. It doesn't call `Tally.add`,
// since a slip there would then be in the recount too.
import ./acceptance { Tally, Terms }
import ./state { Bag, Lot, State }
import ./units { Code }

// Whether every figure of every lot has moved by just the bags that were added for it.
pub fn lots_follow_bags(before: State, after: State) -> Bool {
  var added = Map<Code, List<Bag>>()
  _ = after.bags.all_changes(before.bags, (_, _, new_bag) => {
    if new_bag is some(bag) { added.get_or_insert(bag.lot, []).push(bag) }
    true
  })

  added.all((code, bags) => lot_follows(before.lots.get(code), after.lots.get(code), bags))
    and after.lots.all_changes(before.lots, (code, old_lot, new_lot) => {
      added.has(code) or lot_follows(old_lot, new_lot, [])
    })
}

fn lot_follows(old_lot: Lot?, new_lot: Lot?, bags: [Bag]) -> Bool {
  lot = new_lot else return false
  heads = lot.by_head.size
  was = old_lot else Lot { ..lot, tally: Tally {}, by_head: List.filled(heads, Tally {}) }
  was.by_head.size == heads
    and bags.all(bag => bag.head <= heads)
    and tally_follows(was.tally, lot.tally, bags, lot.terms)
    and every i in 0..heads {
      tally_follows(
        was.by_head[i],
        lot.by_head[i],
        bags.filter(bag => bag.head == i + 1),
        lot.terms,
      )
    }
}

fn tally_follows(was: Tally, tally: Tally, bags: [Bag], terms: Terms) -> Bool {
  (label, light_below) = (terms.label_grams, terms.limits.light_below_grams)
  tally == Tally {
    bags: was.bags + bags.size,
    light_bags: was.light_bags + bags.count(bag => bag.grams < light_below),
    total: was.total + bags.sum(bag => bag.grams),
    excess: was.excess + bags.sum(bag => max(bag.grams, label) - label),
    shortfall: was.shortfall + bags.sum(bag => label - min(bag.grams, label)),
    voided: was.voided,
  }
}
