// The patterns on one head's chart that show it has moved. They're Nelson's rules 1 to 3.
import json { Json }
import ./control { Limits }
import ./units { Grams, Weight }

// `span` is how many of a head's bags in a row make the pattern.
pub table Kind | span: Size {
  outlier      | 1
  run          | 9
  drift        | 6
}

pub const longest_span = Kind.run.span

// A drift is measured from its first two bags to its last two, which come this many bags later.
pub const drift_gap = Kind.drift.span - 2

pub type Direction = heavier | lighter
pub data Signal is Json { kind: Kind, direction: Direction }

// How far `grams` is past `mark` in this direction. It's negative on the other side.
pub fn Direction.past(self, grams: Grams, mark: Grams) -> Grams {
  match self {
    :heavier => grams - mark
    :lighter => mark - grams
  }
}

// Whether a head's `recent` bags, oldest first, end in this pattern.
pub fn Signal.is_shown_by(self, recent: [Weight], limits: Limits) -> Bool {
  claim result == ends_in(recent, self, limits)

  if recent.size < @kind.span { return false }
  bags = recent[recent.size - @kind.span..]
  match @kind {
    :outlier => @direction.past(bags[0], limits.center) > limits.width
    :run => bags.all(bag => @direction.past(bag, limits.center) > 0)
    :drift => every i in 1..bags.size { @direction.past(bags[i], bags[i - 1]) > 0 }
  }
}

// The rules as README.md gives them.
pub spec fn ends_in(bags: [Weight], signal: Signal, limits: Limits) -> Bool {
  (n, center) = (bags.size, limits.center.units)
  match (signal.kind, signal.direction) {
    (:outlier, :heavier) => n >= 1 and bags[n - 1].units > center + limits.width.units
    (:outlier, :lighter) => n >= 1 and bags[n - 1].units < center - limits.width.units
    (:run, :heavier) => n >= 9 and every i in n - 9..n { bags[i].units > center }
    (:run, :lighter) => n >= 9 and every i in n - 9..n { bags[i].units < center }
    (:drift, :heavier) => n >= 6 and every i in n - 5..n { bags[i] > bags[i - 1] }
    (:drift, :lighter) => n >= 6 and every i in n - 5..n { bags[i] < bags[i - 1] }
  }
}

// Every pattern that a head's latest bag completes or continues.
pub fn signals(recent: [Weight], limits: Limits) -> List<Signal> {
  claim every signal: Signal { result.has(signal) == ends_in(recent, signal, limits) }

  var found = List<Signal>()
  for kind in Kind.all {
    for direction in Direction.all {
      signal = Signal { kind, direction }
      if signal.is_shown_by(recent, limits) { found.push(signal) }
    }
  }

  found
}

// How far a head's latest bags have gone the way of this pattern, whether or not they show it.
// Returns none if there are too few of them to say.
pub fn Signal.movement(self, recent: [Weight], limits: Limits) -> Grams? {
  // A head that only goes up and down by turns hasn't drifted at all.
  claim if @kind is :drift and result is some(moved) {
    if every i in 2..recent.size { recent[i] == recent[i - 2] } { moved == 0 }
  }

  if recent.size < @kind.span { return none }
  bags = recent[recent.size - @kind.span..]
  match @kind {
    :outlier | :run => bags.sum(bag => @direction.past(bag, limits.center))
    :drift => @direction.past(bags[drift_gap] + bags[drift_gap + 1], bags[0] + bags[1])
  }
}
