// The bags that a baseline is worked out from.
import error
import ./state { Bag, State }
import ./units { Code, Weight }

// What one line packed of one product, from one time to another. Both ends are included.
pub data Period { line: Code, product: Code, from: Moment, to: Moment }

pub data Drawn { bag: Int, grams: Weight }

// `by_head` starts with head 1, and leaves out voided bags, though `count` has them. When they were
// read, the line had `last_seen` bags, and `log_size` voids and restores. No other module can write
// these, so none can add a bag from outside the period.
pub type Sample {
  pub readonly period: Period,
  pub readonly by_head: List<List<Drawn>>,
  last_seen: Int,
  log_size: Int,
  count: Size = 0,
  max_bags: Size,
}

pub fn Sample.read(state: State, period: Period, max_bags: Size) -> Sample {
  claim if succeeds { result.period == period and result.is_drawn_from(state) }
  claim if succeeds { result.has_no_voided_bag(state) }

  _ = state.product(period.product)
  line = state.line(period.line)
  by_head = List.filled(line.heads, List<Drawn>())
  log_size = state.log_size(period.line)
  var sample = Sample { period, by_head, last_seen: line.bags, log_size, max_bags }

  // The index is in order of time, which isn't the order of filling if the clock was set back. One
  // more than the most is enough to refuse the period.
  numbers = state.bags
    .all_by(it => it.period)
    .from((period.line, period.product, period.from))
    .through((period.line, period.product, period.to))
    .limit(max_bags + 1)
    .keys()
    .map(key => key.1)

  for number in numbers.sorted() {
    invariant sample.period == period and sample.is_drawn_from(state)
    invariant sample.has_no_voided_bag(state)

    sample.offer(number, state.bag(period.line, number))
  }

  sample
}

// Each head's weights, in the order that they were filled.
pub fn Sample.weights(self) -> List<List<Weight>> {
  claim result.size == @by_head.size
  claim every i in 0..result.size { result[i] == @by_head[i].map(it => it.grams) }

  @by_head.map(bags => bags.map(it => it.grams))
}

// Adds the period's bags that have been saved or restored since it was read, and drops those that
// have been voided. A bag gets its time before it's saved, so there can be new ones even though the
// period was over.
pub fn Sample.catch_up(edit self, state: State) {
  claim @period == old @period
  claim if succeeds and (old self).is_drawn_from(state) { @is_drawn_from(state) }
  claim if succeeds and (old self).can_find_its_voids(state) { @has_no_voided_bag(state) }

  (code, latest) = (copy @period.line, state.line(@period.line).bags)
  for number in @last_seen + 1..=latest {
    invariant @period == old @period
    invariant if (old self).is_drawn_from(state) { @is_drawn_from(state) }
    invariant if (old self).can_find_its_voids(state) { @can_find_its_voids(state) }

    @offer(number, state.bag(code, number))
  }

  @last_seen = latest
  @follow_log(state)
}

// Looks again at each bag that has been voided or restored since.
fn Sample.follow_log(edit self, state: State) {
  claim @period == old @period
  claim if (old self).is_drawn_from(state) { @is_drawn_from(state) }
  claim if (old self).can_find_its_voids(state) { @has_no_voided_bag(state) }

  latest = state.log_size(@period.line)
  var changed = Set<Int>()
  for place in @log_size + 1..latest + 1 {
    invariant every it in @log_size + 1..place {
      state.void_log.row((@period.line, it)) is some(bag) and changed.has(bag)
    }

    changed.add(state.logged_bag(@period.line, place))
  }

  for edit bags in @by_head { bags.retain(it => not changed.has(it.bag)) }
  for number in changed { @draw(number, state.bag(@period.line, number)) }
  for edit bags in @by_head { bags.sort_by_int(it => it.bag) }
  @log_size = latest
}

// `bag` is one of the period's line, and hasn't been counted yet.
fn Sample.offer(edit self, number: Int, bag: Bag) {
  // A bag is added to its own head's exactly when it's in the period and isn't voided.
  claim @period == old @period and @by_head.size == old @by_head.size
  claim @log_size == old @log_size
  claim if succeeds {
    every i in 0..@by_head.size {
      @by_head[i]
        == if @period.has(@period.line, bag) and bag.void is none and bag.head == i + 1 {
          (old @by_head)[i] + [Drawn { bag: number, grams: bag.grams }]
        } else {
          (old @by_head)[i]
        }
    }
  }

  if not @period.covers(bag) { return }
  if @count >= @max_bags {
    fail error.new(422, "choose a period of at most {@max_bags} bags", code: "too_many_bags")
  }

  @count += 1
  @draw(number, bag)
}

fn Sample.draw(edit self, number: Int, bag: Bag) {
  if @period.covers(bag) and bag.void is none {
    @by_head[bag.head - 1].push(Drawn { bag: number, grams: bag.grams })
  }
}

fn Period.covers(self, bag: Bag) -> Bool { bag.product == @product and @from <= bag.at <= @to }

spec fn Period.has(self, line: Code, bag: Bag) -> Bool {
  line == @line and bag.product == @product and @from <= bag.at <= @to
}

// Whether each weight is that of a saved bag, which that head filled in the period.
spec fn Sample.is_drawn_from(self, state: State) -> Bool {
  every i in 0..@by_head.size {
    every drawn in @by_head[i] {
      state.bags.row((@period.line, drawn.bag)) is some(bag)
        and @period.has(@period.line, bag)
        and bag.head == i + 1
        and bag.grams == drawn.grams
    }
  }
}

spec fn Sample.has_no_voided_bag(self, state: State) -> Bool {
  every i in 0..@by_head.size {
    every drawn in @by_head[i] { state.bags.row((@period.line, drawn.bag))?.void is none }
  }
}

// Whether each of its bags that has been voided is in the part of the log that it hasn't seen.
// That's so of any state after the one that it was read from, by the store's rule for the log.
spec fn Sample.can_find_its_voids(self, state: State) -> Bool {
  line = @period.line
  every i in 0..@by_head.size {
    every drawn in @by_head[i] {
      state.bags.row((line, drawn.bag))?.void is none or any key: (Code, Int) {
        (key.0 == line and @log_size < key.1 <= state.void_log.count_in(:under(line)))
          and state.void_log.row(key) == some(drawn.bag)
      }
    }
  }
}
