// When each head filled its latest bags, so that heads of different speeds can be compared over the
// same stretch. Time is told by the line's bag numbers, since a batch's bags share one clock time.
import server/store
import ./patterns { drift_gap, longest_span, Kind }
import ./units { Head, Weight }

// This lets a head's run be compared with a head that's ten times as fast.
const max_marks = 100

// A voided bag has no weight, so it only shows that its head was filling.
pub data Mark { bag: Int, grams: Weight? }

fn first_weighed(marks: [Mark]) -> Mark? { marks.first_where(mark => mark.grams is not none) }

pub fn last_weighed(marks: [Mark]) -> Mark? { marks.last_where(mark => mark.grams is not none) }

// Each head's bags, oldest first: its latest nine, and back to the one before any other head's
// nine.
pub type Trails { by_head: List<List<Mark>> = [] }
pub Trails is store.Row

pub fn Trails.new() -> Trails { Trails {} }

pub fn Trails.add(edit self, head: Head, mark: Mark) {
  claim @latest_nine(head) == (old self).latest_nine(head).last_items(8) + [mark.bag]
  claim every other: Int {
    other == head or @latest_nine(other) == (old self).latest_nine(other)
  }

  if @by_head.size < head { @by_head.grow_to(head, []) }
  @by_head[head - 1].push(mark)
  while @can_forget_oldest(head) { _ = @by_head[head - 1].remove(0) }
}

fn Trails.can_forget_oldest(self, head: Head) -> Bool {
  marks = @by_head[head - 1]
  if marks.size <= longest_span { return false }

  // A bag stands in for the voided ones that follow it.
  (oldest, next) = (marks[0].bag, (first_weighed(marks[1..]) else marks[marks.size - 1]).bag)
  marks.size > max_marks
    or not @by_head.any(other => other.last_items(longest_span).any(it => oldest < it.bag < next))
}

pub fn Trails.void(edit self, head: Head, bag: Int) {
  claim every other: Int { @latest_nine(other) == (old self).latest_nine(other) }

  index = @of(head).find_where(mark => mark.bag == bag) else return
  @by_head[head - 1][index].grams = none
}

pub fn Trails.of(self, head: Head) -> [Mark] {
  if head <= @by_head.size { @by_head[head - 1] } else { [] }
}

// The numbers of a head's latest bags.
pub spec fn Trails.latest_nine(self, head: Int) -> [Int] {
  if not (1 <= head <= @by_head.size) { return [] }
  @by_head[head - 1].last_items(9).map(mark => mark.bag)
}

// The number of a head's latest bag, or 0 if it has filled none.
pub fn Trails.latest_bag(self, head: Head) -> Int { @of(head).last()?.bag else 0 }

// Whether a head has an unvoided bag whose number is at least `from`, and less than `before`.
pub fn Trails.has_weighed_between(self, head: Head, from: Int, before: Int) -> Bool {
  claim if result { @latest_bag(head) >= from }

  for mark in reverse @of(head) {
    if mark.bag < from { return false }
    if mark.bag < before and mark.grams is not none { return true }
  }

  false
}

// The number of the oldest bag that any head remembers, or 0 if there's none.
pub fn Trails.oldest_bag(self) -> Int {
  @by_head.filter_map(marks => marks.first()?.bag).min() else 0
}

// A head whose latest bag is older than this counts as stopped, since another has filled nine more.
pub fn Trails.horizon(self) -> Int {
  var horizon = 0
  for marks in @by_head {
    if marks.size >= longest_span { horizon = max(horizon, marks[marks.size - longest_span].bag) }
  }

  horizon
}

pub fn Trails.has_stopped(self, head: Head) -> Bool { @latest_bag(head) < @horizon() }

pub type Side = before | after

// What `witness` filled just before, or just after, each bag of the pattern that `head` last
// showed. One bag of a slow witness may stand for several, and voided ones are passed over. Returns
// none if its trail doesn't cover them all.
pub fn Trails.alongside(self, witness: Head, head: Head, kind: Kind, side: Side) -> List<Weight>? {
  (pattern, marks) = (@of(head).last_items(kind.span), @of(witness))
  if pattern.size < kind.span { return none }
  if pattern.get(1) is some(second) and (try first_weighed(marks)).bag > second.bag { return none }

  // Its first bag after the pattern may have been forgotten.
  if marks.size >= longest_span and marks[0].bag > @latest_bag(head) { return none }

  var weights = List.filled(pattern.size, Weight(0)), next = marks.size
  for index, own in reverse pattern {
    while next > 0 and marks[next - 1].bag > own.bag { next -= 1 }

    // A drift is measured from each of its first two bags to a later one. If the witness filled
    // none between those, it's measured from its last one before.
    is_idle = kind is :drift
      and pattern.get(index + drift_gap) is some(later)
      and first_weighed(marks[next..]) is some(first)
      and first.bag > later.bag

    nearest = if side is :before or is_idle {
      last_weighed(marks[..next])
    } else {
      first_weighed(marks[next..])
    }

    weights[index] = try nearest?.grams
  }

  weights
}
