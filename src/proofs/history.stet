// Why a line's memory keeps up with its saved bags.
part of history

proof fn other_lines_are_unaffected(
  before: Bags,
  after: Bags,
  key: (Code, Int),
  code: Code,
  line: Line,
) {
  require after.differs_only_at(before, key) and key.0 != code
  require remembers_its_bags(before, code, line)
  claim remembers_its_bags(after, code, line)
}

proof fn a_watch_keeps_up(before: Bags, after: Bags, code: Code, was: Line, line: Line, bag: Bag) {
  spec setup = Setup { product: bag.product, baseline: bag.baseline }

  require line.bags == was.bags + 1 and after.differs_only_at(before, (code, line.bags))
  require after.row((code, line.bags)) == some(bag)
  require is_after_bag(line.watch, was.watch, setup, bag.head, bag.grams)
  require remembers_its_bags(before, code, was)

  claim remembers_its_bags(after, code, line)

  prove every other: Setup {
    every i in 0..line.watch.by_head.size {
      weights_since_change(after, code, line.bags, other, i + 1).last_items(9)
        == if setup == other { line.watch.by_head[i][..] } else { [] }
    }
  }
}

// What `Watch.add` does.
spec fn is_after_bag(watch: Watch, was: Watch, setup: Setup, head: Head, grams: Weight) -> Bool {
  watch.setup == some(setup)
    and watch.by_head.size == was.by_head.size
    and head <= was.by_head.size
    and every i in 0..watch.by_head.size {
      kept = if was.setup == some(setup) { was.by_head[i][..] } else { [] }
      watch.by_head[i] == if i == head - 1 { kept.last_items(8) + [grams] } else { kept }
    }
}

// Whether one line has saved its next bag and given it to its watch, and the others are as they
// were.
pub spec fn is_one_bag_on(before: State, after: State, code: Code) -> Bool {
  was = before.lines.row(code) else return false
  line = after.lines.row(code) else return false
  bag = after.bags.row((code, line.bags)) else return false
  setup = Setup { product: bag.product, baseline: bag.baseline }
  line.bags == was.bags + 1
    and after.lines.differs_only_at(before.lines, code)
    and after.bags.differs_only_at(before.bags, (code, line.bags))
    and is_after_bag(line.watch, was.watch, setup, bag.head, bag.grams)
}

pub proof fn lines_keep_up(before: State, after: State, code: Code) {
  require is_one_bag_on(before, after, code)
  claim if lines_remember_their_bags(before) { lines_remember_their_bags(after) }

  if not lines_remember_their_bags(before) { return }
  was = before.lines.row(code) else return
  line = after.lines.row(code) else return
  bag = after.bags.row((code, line.bags)) else return
  a_watch_keeps_up(before.bags, after.bags, code, was, line, bag)
  prove every other: Code {
    if other != code and after.lines.row(other) is some(found) {
      remembers_its_bags(after.bags, other, found)
    }
  } by {
    if other != code and after.lines.row(other) is some(found) {
      other_lines_are_unaffected(before.bags, after.bags, (code, line.bags), other, found)
    }
  }
}

// Counting from an earlier bag never gives a head fewer.
pub proof fn earlier_bags_count_too(bags: Bags, line: Code, from: Int, last: Int, head: Int) {
  claim every first in 1..=from {
    count_filled(bags, line, first, last, head) >= count_filled(bags, line, from, last, head)
  }

  decreases from

  if from > 1 { earlier_bags_count_too(bags, line, from - 1, last, head) }
}
