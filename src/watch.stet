// What a line remembers from one bag to the next, so as to find runs and drifts.
import server/store
import ./patterns { longest_span }
import ./trail { Mark, Trails }
import ./units { Code, Head, Weight }

// What the line is packing, and the number of the baseline in force for that, if there is one.
pub data Setup { product: Code, baseline: Int? }

// `by_head` starts with head 1, and has each head's latest bags since the setup last changed
// and since its latest bag that was ever voided, oldest first. No other module can write it, so
// none can carry a run over to another product. `trails` is empty in a line that was saved before
// there were any, until its heads fill more bags.
pub type Watch {
  pub readonly setup: Setup? = none,
  pub readonly by_head: List<List<Weight>>,
  pub readonly trails: Trails = Trails(),
}

pub Watch is store.Row

pub fn Watch.new(heads: Head) -> Watch { Watch { by_head: List.filled(heads, List<Weight>()) } }

// `bag` is its number on the line.
pub fn Watch.add(edit self, setup: Setup, bag: Int, head: Head, grams: Weight) {
  require head <= @by_head.size
  claim @setup == some(setup) and @by_head.size == old @by_head.size

  // A change of product forgets every head's bags, even if that head fills none of the new one.
  claim if old @setup != some(setup) {
    @by_head[head - 1] == [grams]
      and every i in 0..@by_head.size { i == head - 1 or @by_head[i].is_empty() }
  }

  // Otherwise a head's latest nine are kept.
  claim if old @setup == some(setup) {
    @by_head[head - 1] == (old @by_head)[head - 1].last_items(8) + [grams]
      and every i in 0..@by_head.size { i == head - 1 or @by_head[i] == (old @by_head)[i] }
  }

  // The trails keep the numbers of the same bags.
  claim every i in 1..=@by_head.size {
    kept = if old @setup == some(setup) { (old @trails).latest_nine(i) } else { [] }
    @trails.latest_nine(i) == if i == head { kept.last_items(8) + [bag] } else { kept }
  }

  if @setup != some(setup) {
    @by_head = List.filled(@by_head.size, List<Weight>())
    @trails = Trails()
    @setup = setup
  }

  @by_head[head - 1] = @by_head[head - 1].last_items(longest_span - 1) + [grams]
  @trails.add(head, Mark { bag, grams })
}

// How many of a head's latest nine bags came after this one. Returns none if the line was saved
// before there were trails, and still has weights without their numbers.
pub fn Watch.count_filled_since(self, bag: Int, head: Head) -> Size? {
  require head <= @by_head.size

  marks = @trails.of(head).last_items(longest_span)
  if marks.size < @by_head[head - 1].size { none } else { marks.count(it => it.bag > bag) }
}

// This bag has been voided, and its head has filled `filled_since` more. Only those can be
// part of a later run or drift.
pub fn Watch.void(edit self, bag: Int, head: Head, filled_since: Size) {
  require head <= @by_head.size

  @by_head[head - 1] = copy @by_head[head - 1].last_items(filled_since)
  @trails.void(head, bag)
}
