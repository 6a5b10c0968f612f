// Why a lot's figures keep up with its saved bags.
part of ledger

spec fn has_grown(was: Tally, tally: Tally, bag: Bag, terms: Terms) -> Bool {
  every figure: Figure {
    from_tally(tally, figure)
      == from_tally(was, figure) + share(bag, Group { lot: bag.lot, head: none }, terms, figure)
  }
}

// Whether one bag has been saved and counted in its lot, and the other lots are as they were.
pub spec fn is_counted(before: State, after: State, key: (Code, Int)) -> Bool {
  bag = after.bags.row(key) else return false
  was = before.lots.row(bag.lot) else return false
  lot = after.lots.row(bag.lot) else return false
  before.bags.row(key) is none
    and after.bags.differs_only_at(before.bags, key)
    and after.lots.differs_only_at(before.lots, bag.lot)
    and lot.terms == was.terms
    and lot.by_head.size == was.by_head.size
    and bag.head <= lot.by_head.size
    and has_grown(was.tally, lot.tally, bag, lot.terms)
    and has_grown(was.by_head[bag.head - 1], lot.by_head[bag.head - 1], bag, lot.terms)
    and every i in 0..lot.by_head.size { i == bag.head - 1 or lot.by_head[i] == was.by_head[i] }
}

pub proof fn lots_keep_up(before: State, after: State, key: (Code, Int)) {
  require is_counted(before, after, key)
  claim if lots_add_up(before) { lots_add_up(after) }

  if not lots_add_up(before) { return }
}
