// Why a lot's figures keep up with its saved bags.
part of ledger

// Whether a tally has moved by what a bag adds to it, less what its `earlier` self did.
spec fn has_followed(was: Tally, tally: Tally, earlier: Bag?, bag: Bag, terms: Terms) -> Bool {
  group = Group { lot: bag.lot, head: none }
  every figure: Figure {
    from_tally(tally, figure) - share(bag, group, terms, figure)
      == from_tally(was, figure)
        - if earlier is some(it) { share(it, group, terms, figure) } else { 0 }
  }
}

// Whether one bag has been saved, voided or restored, its lot has followed, and the other lots are
// as they were.
pub spec fn is_counted(before: State, after: State, key: (Code, Int)) -> Bool {
  bag = after.bags.row(key) else return false
  was = before.lots.row(bag.lot) else return false
  lot = after.lots.row(bag.lot) else return false
  earlier = before.bags.row(key)
  (if earlier is some(it) { it.lot == bag.lot and it.head == bag.head })
    and after.bags.differs_only_at(before.bags, key)
    and after.lots.differs_only_at(before.lots, bag.lot)
    and lot.terms == was.terms
    and lot.by_head.size == was.by_head.size
    and bag.head <= lot.by_head.size
    and has_followed(was.tally, lot.tally, earlier, bag, lot.terms)
    and has_followed(was.by_head[bag.head - 1], lot.by_head[bag.head - 1], earlier, bag, lot.terms)
    and every i in 0..lot.by_head.size { i == bag.head - 1 or lot.by_head[i] == was.by_head[i] }
}

pub proof fn lots_keep_up(before: State, after: State, key: (Code, Int)) {
  require is_counted(before, after, key)
  claim if lots_add_up(before) { lots_add_up(after) }

  if not lots_add_up(before) { return }
}
