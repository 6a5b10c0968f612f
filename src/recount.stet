// Recounts the bags that a change added, voided or restored, for the store's rules. It doesn't call
// Tally's methods, since a slip there would then be in the recount too.
import ./acceptance { Tally, Terms }
import ./state { Bag, Lot, State }
import ./units { Code }

// Whether every figure of every lot has moved by just the bags that were added for it, or
// voided or restored while it was open.
pub fn lots_follow_bags(before: State, after: State) -> Bool {
  var changed = Map<Code, List<Bag>>()
  _ = after.bags.all_changes(before.bags, (_, old_bag, new_bag) => {
    bag = new_bag else return true
    if old_bag is none or before.lots.get(bag.lot)?.closed_at is none {
      changed.get_or_insert(bag.lot, []).push(bag)
    }

    true
  })

  changed.all((code, bags) => lot_follows(before.lots.get(code), after.lots.get(code), bags))
    and after.lots.all_changes(before.lots, (code, old_lot, new_lot) => {
      changed.has(code) or lot_follows(old_lot, new_lot, [])
    })
}

fn lot_follows(old_lot: Lot?, new_lot: Lot?, bags: [Bag]) -> Bool {
  lot = new_lot else return false
  heads = lot.by_head.size
  was = old_lot else Lot { ..lot, tally: Tally {}, by_head: List.filled(heads, Tally {}) }
  was.by_head.size == heads
    and bags.all(bag => bag.head <= heads)
    and tally_follows(was.tally, lot.tally, bags, lot.terms)
    and every i in 0..heads {
      tally_follows(
        was.by_head[i],
        lot.by_head[i],
        bags.filter(bag => bag.head == i + 1),
        lot.terms,
      )
    }
}

fn tally_follows(was: Tally, tally: Tally, bags: [Bag], terms: Terms) -> Bool {
  (label, light_below) = (terms.label_grams, terms.limits.light_below_grams)
  earlier = bags.filter(bag => bag.void is not none or bag.restores > 0)
  (tally.bags == was.bags + bags.sum(bag => sign(bag)))
    and tally.light_bags
      == was.light_bags + bags.sum(bag => if bag.grams < light_below { sign(bag) } else { 0 })
    and tally.total == was.total + bags.sum(bag => bag.grams * sign(bag))
    and tally.excess == was.excess + bags.sum(bag => (max(bag.grams, label) - label) * sign(bag))
    and tally.shortfall
      == was.shortfall + bags.sum(bag => (label - min(bag.grams, label)) * sign(bag))
    and tally.voided.bags == was.voided.bags - earlier.sum(bag => sign(bag))
    and tally.voided.light_bags
      == was.voided.light_bags
        - earlier.sum(bag => if bag.grams < light_below { sign(bag) } else { 0 })
    and tally.voided.total == was.voided.total - earlier.sum(bag => bag.grams * sign(bag))
}

// A bag that has changed was added or restored, or else voided.
fn sign(bag: Bag) -> Int {
  if bag.void is none { 1 } else { -1 }
}

// Whether the log of voids has grown at each line's end, by just the bags that were voided or
// restored.
pub fn log_follows_voids(before: State, after: State) -> Bool {
  var unlogged = Set<(Code, Int)>()
  _ = after.bags.all_changes(before.bags, (key, old_bag, new_bag) => {
    if new_bag?.void != old_bag?.void { unlogged.add(key) }
    true
  })

  after.void_log.all_changes(before.void_log, ((line, place), _, number) => {
    before.void_log.count_under(line) < place <= after.void_log.count_under(line)
      and number is some(bag)
      and unlogged.swap_remove((line, bag))
  }) and unlogged.is_empty()
}
