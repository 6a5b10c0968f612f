// What claims say about a line's saved bags and baselines. None of this runs.
part proofs/history

import server/store
import ./control
import ./state { Bag, BagIndexes, Line, State }
import ./units { Code, Head, Weight }
import ./watch { Setup, Watch }

pub type Bags = store.Table<(Code, Int), Bag, store.OnDisk, BagIndexes>

// The number of the manager's latest baseline for this line and product, if there is one.
pub spec fn latest_baseline(state: State, line: Code, product: Code) -> Int? {
  count = state.baselines.count_in(:under((line, product)))
  if count == 0 { none } else { count }
}

// The limits that one of a line's baselines gives a head.
pub spec fn saved_limits(state: State, line: Code, setup: Setup, head: Int) -> control.Limits? {
  baseline = try state.baselines.row((line, setup.product, try setup.baseline))
  if 1 <= head <= baseline.by_head.size { baseline.by_head[head - 1] } else { none }
}

// A head's weights, oldest first, among the line's bags up to number `last`. It looks back only as
// far as a bag of another product or baseline, whichever head filled that, or one of its own that
// was ever voided.
pub spec fn weights_since_change(
  bags: Bags,
  line: Code,
  last: Int,
  setup: Setup,
  head: Int,
) -> [Weight] {
  decreases last

  if last <= 0 { return [] }
  bag = bags.row((line, last)) else return []
  if bag.product != setup.product or bag.baseline != setup.baseline { return [] }
  if bag.head == head and (bag.void is not none or bag.restores > 0) { return [] }
  earlier = weights_since_change(bags, line, last - 1, setup, head)
  if bag.head == head { earlier + [bag.grams] } else { earlier }
}

// The numbers of that head's bags since the product or baseline changed, with the voided ones.
pub spec fn numbers_since_change(
  bags: Bags,
  line: Code,
  last: Int,
  setup: Setup,
  head: Int,
) -> [Int] {
  claim result.size >= weights_since_change(bags, line, last, setup, head).size
  claim every number in result { number <= last }
  decreases last

  if last <= 0 { return [] }
  bag = bags.row((line, last)) else return []
  if bag.product != setup.product or bag.baseline != setup.baseline { return [] }
  earlier = numbers_since_change(bags, line, last - 1, setup, head)
  if bag.head == head { earlier + [last] } else { earlier }
}

// Whether a bag's product differs from that of the line's previous bag.
pub spec fn is_product_change(bags: Bags, line: Code, number: Int) -> Bool {
  bag = bags.row((line, number)) else return false
  number > 1 and bags.row((line, number - 1)) is some(previous) and previous.product != bag.product
}

// Whether two of a line's latest bags were product changes, counting back nine for each head.
pub spec fn keeps_changing_product(bags: Bags, code: Code, line: Line) -> Bool {
  any earlier in line.bags - 9 * line.heads + 1..=line.bags {
    is_product_change(bags, code, earlier)
      and any later in earlier + 1..=line.bags { is_product_change(bags, code, later) }
  }
}

// How many bags a head filled after the line's bag `number`, up to its bag `last`.
pub spec fn count_filled(bags: Bags, line: Code, number: Int, last: Int, head: Int) -> Int {
  decreases last - number

  if number >= last { return 0 }
  count_filled(bags, line, number + 1, last, head)
    + if bags.row((line, number + 1))?.head == some(head) { 1 } else { 0 }
}

// Whether this bag and all since were filled under `setup`, and no head has filled nine since.
pub spec fn is_recent(bags: Bags, code: Code, line: Line, setup: Setup, number: Int) -> Bool {
  every it in number..=line.bags {
    bags.row((code, it)) is some(bag)
      and bag.product == setup.product
      and bag.baseline == setup.baseline
  } and every head: Head { count_filled(bags, code, number, line.bags, head) < 9 }
}

// Whether a head without limits has filled a bag since the product or baseline last changed, and
// hasn't stopped.
pub spec fn fills_without_limits(state: State, code: Code, line: Line) -> Bool {
  latest = state.bags.row((code, line.bags)) else return false
  if latest_baseline(state, code, latest.product) != latest.baseline { return false }
  setup = Setup { product: latest.product, baseline: latest.baseline }
  any number in 1..=line.bags {
    state.bags.row((code, number)) is some(bag)
      and bag.head <= line.heads
      and saved_limits(state, code, setup, bag.head) is none
      and is_recent(state.bags, code, line, setup, number)
  }
}

// Whether what a line remembers is just each head's latest nine of those weights and numbers.
pub spec fn remembers_its_bags(bags: Bags, code: Code, line: Line) -> Bool {
  every setup: Setup {
    every i in 0..line.watch.by_head.size {
      is_current = line.watch.setup == some(setup)
      weights_since_change(bags, code, line.bags, setup, i + 1).last_items(9)
          == (if is_current { line.watch.by_head[i][..] } else { [] })
        and numbers_since_change(bags, code, line.bags, setup, i + 1).last_items(9)
          == if is_current { line.watch.trails.latest_nine(i + 1) } else { [] }
    }
  }
}

// `State.rules` has every change keep this true.
pub spec fn lines_remember_their_bags(state: State) -> Bool {
  every code: Code {
    if state.lines.row(code) is some(line) { remembers_its_bags(state.bags, code, line) }
  }
}

pub proof fn a_new_server_remembers_its_bags() { claim lines_remember_their_bags(State {}) }
