// Why a line's memory keeps up with its saved bags.
part of history

proof fn other_lines_are_unaffected(
  before: Bags,
  after: Bags,
  key: (Code, Int),
  code: Code,
  line: Line,
) {
  require after.differs_only_at(before, key) and key.0 != code
  require remembers_its_bags(before, code, line)
  claim remembers_its_bags(after, code, line)
}

proof fn a_watch_keeps_up(before: Bags, after: Bags, code: Code, was: Line, line: Line, bag: Bag) {
  spec setup = Setup { product: bag.product, baseline: bag.baseline }

  require line.bags == was.bags + 1 and after.differs_only_at(before, (code, line.bags))
  require after.row((code, line.bags)) == some(bag)
  require is_after_bag(line.watch, was.watch, setup, line.bags, bag.head, bag.grams)
  require bag.void is none and bag.restores == 0
  require remembers_its_bags(before, code, was)

  claim remembers_its_bags(after, code, line)

  prove every other: Setup {
    every i in 0..line.watch.by_head.size {
      weights_since_change(after, code, line.bags, other, i + 1).last_items(9)
        == if setup == other { line.watch.by_head[i][..] } else { [] }
    }
  }

  prove every other: Setup {
    every i in 0..line.watch.by_head.size {
      numbers_since_change(after, code, line.bags, other, i + 1).last_items(9)
        == if setup == other { line.watch.trails.latest_nine(i + 1) } else { [] }
    }
  }
}

// What `Watch.add` does.
spec fn is_after_bag(
  watch: Watch,
  was: Watch,
  setup: Setup,
  number: Int,
  head: Head,
  grams: Weight,
) -> Bool {
  watch.setup == some(setup)
    and watch.by_head.size == was.by_head.size
    and head <= was.by_head.size
    and every i in 0..watch.by_head.size {
      kept = if was.setup == some(setup) { was.by_head[i][..] } else { [] }
      numbers = if was.setup == some(setup) { was.trails.latest_nine(i + 1) } else { [] }
      watch.by_head[i] == (if i == head - 1 { kept.last_items(8) + [grams] } else { kept })
        and watch.trails.latest_nine(i + 1)
          == if i == head - 1 { numbers.last_items(8) + [number] } else { numbers }
    }
}

// Whether one line has saved its next bag and given it to its watch, and the others are as they
// were.
pub spec fn is_one_bag_on(before: State, after: State, code: Code) -> Bool {
  was = before.lines.row(code) else return false
  line = after.lines.row(code) else return false
  bag = after.bags.row((code, line.bags)) else return false
  setup = Setup { product: bag.product, baseline: bag.baseline }
  line.bags == was.bags + 1
    and after.lines.differs_only_at(before.lines, code)
    and after.bags.differs_only_at(before.bags, (code, line.bags))
    and (bag.void is none and bag.restores == 0)
    and is_after_bag(line.watch, was.watch, setup, line.bags, bag.head, bag.grams)
}

pub proof fn lines_keep_up(before: State, after: State, code: Code) {
  require is_one_bag_on(before, after, code)
  claim if lines_remember_their_bags(before) { lines_remember_their_bags(after) }

  if not lines_remember_their_bags(before) { return }
  was = before.lines.row(code) else return
  line = after.lines.row(code) else return
  bag = after.bags.row((code, line.bags)) else return
  a_watch_keeps_up(before.bags, after.bags, code, was, line, bag)
  prove every other: Code {
    if other != code and after.lines.row(other) is some(found) {
      remembers_its_bags(after.bags, other, found)
    }
  } by {
    if other != code and after.lines.row(other) is some(found) {
      other_lines_are_unaffected(before.bags, after.bags, (code, line.bags), other, found)
    }
  }
}

// Whether one bag has gained a void, and the others are as they were.
spec fn is_voided(before: Bags, after: Bags, key: (Code, Int)) -> Bool {
  was = before.row(key) else return false
  bag = after.row(key) else return false
  after.differs_only_at(before, key)
    and bag.void is not none
    and (bag.product == was.product and bag.baseline == was.baseline)
    and (bag.head == was.head and bag.grams == was.grams)
}

// A void leaves its own head just the weights that came after it, and changes nothing else.
proof fn a_void_cuts_weights_short(
  before: Bags,
  after: Bags,
  code: Code,
  voided: Int,
  last: Int,
  setup: Setup,
  head: Int,
) {
  spec numbers = numbers_since_change(before, code, last, setup, head)
  spec weights = weights_since_change(before, code, last, setup, head)
  spec is_own = 1 <= voided <= last and before.row((code, voided))?.head == some(head)

  require is_voided(before, after, (code, voided))

  claim numbers_since_change(after, code, last, setup, head) == numbers
  claim weights_since_change(after, code, last, setup, head)
    == if is_own { weights.last_items(numbers.count(it => it > voided)) } else { weights }

  decreases last

  if last > 0 {
    a_void_cuts_weights_short(before, after, code, voided, last - 1, setup, head)
  }
}

// The numbers are in order, so those after any one are the last of them.
proof fn later_numbers_come_last(
  bags: Bags,
  code: Code,
  voided: Int,
  last: Int,
  setup: Setup,
  head: Int,
  most: Size,
) {
  spec numbers = numbers_since_change(bags, code, last, setup, head)

  claim numbers.last_items(most).count(it => it > voided)
    == min(numbers.count(it => it > voided), most)

  decreases last

  if last <= 0 or most == 0 { return }
  later_numbers_come_last(bags, code, voided, last - 1, setup, head, most)
  later_numbers_come_last(bags, code, voided, last - 1, setup, head, most - 1)
}

// A line that remembers its bags has the number of each, so it can count those after any one.
pub proof fn a_line_can_count_since(state: State, code: Code, number: Int, head: Head) {
  claim if state.lines.row(code) is some(line)
      and remembers_its_bags(state.bags, code, line)
      and (line.watch.setup is not none and head <= line.watch.by_head.size) {
    line.watch.count_filled_since(number, head) is some(count)
      and count == line.watch.trails.latest_nine(head).count(it => it > number)
  }
}

// What `Watch.void` does, given how many of the head's latest nine came after the voided bag.
spec fn is_after_void(watch: Watch, was: Watch, voided: Int, head: Head) -> Bool {
  later = was.trails.latest_nine(head).count(it => it > voided)
  if was.setup is none {
    return watch.setup is none and watch.by_head.size == was.by_head.size
  }

  watch.setup == was.setup
    and watch.by_head.size == was.by_head.size
    and every i in 0..watch.by_head.size {
      watch.trails.latest_nine(i + 1) == was.trails.latest_nine(i + 1)
        and watch.by_head[i][..]
          == if i == head - 1 { was.by_head[i].last_items(later) } else { was.by_head[i][..] }
    }
}

proof fn a_watch_follows_a_void(
  before: Bags,
  after: Bags,
  code: Code,
  was: Line,
  line: Line,
  voided: Int,
  head: Head,
) {
  require is_voided(before, after, (code, voided))
    and before.row((code, voided))?.head == some(head)
  require line.bags == was.bags and 1 <= voided <= line.bags
  require is_after_void(line.watch, was.watch, voided, head)
  require remembers_its_bags(before, code, was)

  claim remembers_its_bags(after, code, line)

  prove every setup: Setup {
    every i in 0..line.watch.by_head.size {
      is_current = line.watch.setup == some(setup)
      weights_since_change(after, code, line.bags, setup, i + 1).last_items(9)
          == (if is_current { line.watch.by_head[i][..] } else { [] })
        and numbers_since_change(after, code, line.bags, setup, i + 1).last_items(9)
          == if is_current { line.watch.trails.latest_nine(i + 1) } else { [] }
    }
  } by {
    a_void_cuts_weights_short(before, after, code, voided, line.bags, setup, i + 1)
    later_numbers_come_last(before, code, voided, line.bags, setup, i + 1, 9)
  }
}

// Whether one bag has been voided and its line's watch told, and the other lines are as they were.
pub spec fn is_one_void_on(before: State, after: State, code: Code, voided: Int) -> Bool {
  was = before.lines.row(code) else return false
  line = after.lines.row(code) else return false
  bag = before.bags.row((code, voided)) else return false
  (line.bags == was.bags and 1 <= voided <= line.bags)
    and after.lines.differs_only_at(before.lines, code)
    and is_voided(before.bags, after.bags, (code, voided))
    and is_after_void(line.watch, was.watch, voided, bag.head)
}

pub proof fn lines_follow_a_void(before: State, after: State, code: Code, voided: Int) {
  require lines_remember_their_bags(before) and is_one_void_on(before, after, code, voided)
  claim lines_remember_their_bags(after)

  was = before.lines.row(code) else return
  line = after.lines.row(code) else return
  bag = before.bags.row((code, voided)) else return
  a_watch_follows_a_void(before.bags, after.bags, code, was, line, voided, bag.head)
  prove every other: Code {
    if other != code and after.lines.row(other) is some(found) {
      remembers_its_bags(after.bags, other, found)
    }
  }
}

// Whether one voided bag has been restored, and the others are as they were.
pub spec fn is_restored(before: Bags, after: Bags, key: (Code, Int)) -> Bool {
  was = before.row(key) else return false
  bag = after.row(key) else return false
  after.differs_only_at(before, key)
    and (was.void is not none and bag.restores > 0)
    and (bag.product == was.product and bag.baseline == was.baseline)
    and bag.head == was.head
}

pub proof fn lines_ignore_a_restore(before: State, after: State, key: (Code, Int)) {
  require lines_remember_their_bags(before) and identical(after.lines, before.lines)
  require is_restored(before.bags, after.bags, key)
  claim lines_remember_their_bags(after)

  prove every code: Code {
    if after.lines.row(code) is some(line) { remembers_its_bags(after.bags, code, line) }
  }
}

// Counting from an earlier bag never gives a head fewer.
pub proof fn earlier_bags_count_too(bags: Bags, line: Code, from: Int, last: Int, head: Int) {
  claim every first in 1..=from {
    count_filled(bags, line, first, last, head) >= count_filled(bags, line, from, last, head)
  }

  decreases from

  if from > 1 { earlier_bags_count_too(bags, line, from - 1, last, head) }
}
