// The bags that a baseline is worked out from.
import error
import ./state { Bag, State }
import ./units { Code, Weight }

// What one line packed of one product, from one time to another. Both ends are included.
pub data Period { line: Code, product: Code, from: Moment, to: Moment }

// `by_head` starts with head 1. `last_seen` is the number of the line's latest bag when they were
// read. No other module can write these, so none can add a bag from outside the period.
pub type Sample {
  pub readonly period: Period,
  pub readonly by_head: List<List<Weight>>,
  last_seen: Int,
  count: Size = 0,
  max_bags: Size,
}

pub fn Sample.read(state: State, period: Period, max_bags: Size) -> Sample {
  claim if succeeds { result.period == period and result.is_drawn_from(state) }

  _ = state.product(period.product)
  line = state.line(period.line)
  by_head = List.filled(line.heads, List<Weight>())
  var sample = Sample { period, by_head, last_seen: line.bags, max_bags }

  // The index is in order of time, which isn't the order of filling if the clock was set back. One
  // more than the most is enough to refuse the period.
  numbers = state.bags
    .all_by(it => it.period)
    .from((period.line, period.product, period.from))
    .through((period.line, period.product, period.to))
    .limit(max_bags + 1)
    .keys()
    .map(key => key.1)

  for number in numbers.sorted() {
    invariant sample.period == period and sample.is_drawn_from(state)

    sample.offer(state.bags.get((period.line, number)) else panic("the index has only saved bags"))
  }

  sample
}

// Adds the period's bags that have been saved since it was read. A bag gets its time before it's
// saved, so there can be some even though the period was over.
pub fn Sample.catch_up(edit self, state: State) {
  claim @period == old @period
  claim if succeeds and (old self).is_drawn_from(state) { @is_drawn_from(state) }

  (code, latest) = (copy @period.line, state.line(@period.line).bags)
  for number in @last_seen + 1..=latest {
    invariant @period == old @period
    invariant if (old self).is_drawn_from(state) { @is_drawn_from(state) }

    @offer(state.bags.get((code, number)) else panic("a bag is never removed"))
  }

  @last_seen = latest
}

// `bag` is one of the period's line.
fn Sample.offer(edit self, bag: Bag) {
  // A bag is added to its own head's exactly when it's in the period.
  claim @period == old @period and @by_head.size == old @by_head.size
  claim if succeeds {
    every i in 0..@by_head.size {
      @by_head[i]
        == if @period.has(@period.line, bag) and bag.head == i + 1 {
          (old @by_head)[i] + [bag.grams]
        } else {
          (old @by_head)[i]
        }
    }
  }

  if bag.product != @period.product { return }
  if bag.at < @period.from or bag.at > @period.to { return }
  if @count >= @max_bags {
    fail error.new(422, "choose a period of at most {@max_bags} bags", code: "too_many_bags")
  }

  @count += 1
  @by_head[bag.head - 1].push(bag.grams)
}

spec fn Period.has(self, line: Code, bag: Bag) -> Bool {
  line == @line and bag.product == @product and @from <= bag.at <= @to
}

// Whether each weight is that of a saved bag, which that head filled in the period.
spec fn Sample.is_drawn_from(self, state: State) -> Bool {
  every i in 0..@by_head.size {
    every grams in @by_head[i] {
      any key: (Code, Int) {
        state.bags.row(key) is some(bag)
          and @period.has(key.0, bag)
          and bag.head == i + 1
          and bag.grams == grams
      }
    }
  }
}
