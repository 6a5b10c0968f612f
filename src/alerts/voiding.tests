import random

test "a scope that rested on a voided bag lasts only until the line's next bag" {
  var bench = Bench(2)
  bench.rounds(1, [510, 5_000])
  bench.void(2)
  expect bench.now() == "1 outlier line"
  (head, grams, scope) =
    each<(Head, Weight, Str)>((1, 510, "undecided"), (2, 500, "head"), (2, 506, "line"))
  bench.weigh(head, grams)
  expect bench.now() == "1 outlier {scope}"
}

test "a witness's next bag answers in place of a voided one, even if it has already been filled" {
  var bench = Bench(2)
  bench.rounds(1, [510, 5_000])
  bench.weigh(2, 500)
  bench.void(2)
  (head, grams) = each<(Head, Weight)>((1, 510), (2, 500))
  bench.weigh(head, grams)
  expect bench.now() == "1 outlier head"
}

test "a run is its head's again as soon as another head's wrong reading is voided" {
  var bench = Bench(2)
  bench.rounds(12, [502, 500])
  bench.rounds(1, [502, 5_000])
  bench.rounds(2, [502, 500])
  bench.void(26)
  expect bench.now() == "1 run line"
  for _ in 0..10 {
    for (head, grams) in [(1, 502), (2, 500)] {
      bench.weigh(head, Grams(grams))
      expect bench.now() == "1 run head"
    }
  }
}

test "an answer that was measured against a head's own voided bag doesn't stand" {
  var bench = Bench(2)
  (wrong, was) = each<(Weight, Str)>((507, "line"), (5_000, "head"))
  bench.rounds(1, [wrong, 504])
  bench.weigh(1, 520)
  bench.void(1)
  expect bench.now() == "1 outlier {was}"
  bench.weigh(1, 520)
  expect bench.now() == "1 outlier undecided"
}

test "a void doesn't give a say to a bag from before its head stopped" {
  var bench = Bench(2)
  bench.rounds(1, [510, 510])
  bench.rounds(20, [500])
  bench.rounds(1, [510, 5_000])
  bench.weigh(2, 500)
  bench.void(24)
  bench.weigh(2, 500)
  expect bench.now() == "1 outlier undecided"
}

test "a void from long before an alert, or after its head stopped, leaves it alone" {
  var bench = Bench(2)
  bench.rounds(30, [500, 500])
  bench.rounds(9, [500, 498])
  bench.rounds(200, [500])
  bench.void(each(1, 2, 80, 278))
  bench.weigh(1, 500)
  expect bench.now() == "2 run head"
}

test "a stopped head's alert keeps its scope when an earlier bag of its own is voided much later" {
  var bench = Bench(2)
  (other, scope) = each<(Weight, Str)>((500, "head"), (506, "line"))
  bench.rounds(1, [5_000, other])
  bench.rounds(2, [510, other])
  for _ in 0..200 { bench.weigh(2, 500) }
  bench.void(1)
  bench.weigh(2, 500)
  expect bench.now() == "1 outlier {scope}"
}

test "a voided weight doesn't decide whether a later void reaches its head's alert" {
  var bench = Bench(2)
  bench.rounds(15, [510, 500])
  bench.rounds(1, [each<Weight>(500, 510), 500])
  bench.rounds(2, [510, 500])
  bench.void(31)
  for _ in 0..200 { bench.weigh(2, 500) }
  bench.void(2)
  bench.weigh(2, 500)
  expect bench.now() == "1 outlier undecided"
}

test "a voided weight doesn't decide whether a stopped witness is asked again" {
  var bench = Bench(3)
  bench.weigh(2, 506)
  bench.weigh(1, each<Weight>(500, 510))
  bench.rounds(1, [510, 500, 505])
  for _ in 0..8 { bench.weigh(3, 500) }
  for number in [1, 2] { bench.void(number) }
  bench.weigh(3, 500)
  expect bench.now() == "1 outlier head"
}

// Generated lines

// Two lines fill the same bags, but for one wrong reading.
test "once a bag is voided, no later scope depends on what it weighed" (
  first: List<Spell>,
  wrong_head: BenchHead,
  wrong_offset: Offset,
  until_voided: List<Spell>,
  later: List<Spell>,
) {
  var benches = [Bench(3), Bench(3)]
  weights: List<Weight> = [each<Weight>(0, 500.01, 5_000), Grams(500 + wrong_offset)]
  for index, edit bench in benches {
    for (head, offset) in spell_bags(first) { bench.weigh(head, Grams(500 + offset)) }
    bench.weigh(wrong_head, weights[index])
    wrong = bench.bags
    for (head, offset) in spell_bags(until_voided) { bench.weigh(head, Grams(500 + offset)) }
    bench.void(wrong)
  }

  voided_at = benches[0].bags
  for (head, offset) in spell_bags(later) {
    for edit bench in benches { bench.weigh(head, Grams(500 + offset)) }
    for Ongoing { alert, .. } in benches[0].ongoing {
      twin = benches[1].ongoing.first_where(
        it => it.alert.first_bag == alert.first_bag and it.alert.signal == alert.signal
      )

      // No bag is judged again, so the wrong reading may have begun an alert of its own head.
      if twin is none and alert.head == wrong_head and alert.first_bag <= voided_at { continue }
      expect twin?.alert == alert
    }
  }
}

// A bag's head and weight, or the number of a bag that's voided.
type Event = bag(Head, Weight) | void(Int)

fn pick(choices: [Int], edit rng: random.Rng) -> Int { choices[rng.below(choices.size)] }

// Heads hold an error for a while, so that their alerts last, and fill in bursts, so that others
// stop or are forgotten. Now and then a bag is voided, which is mostly a recent one.
fn draw_events(heads: Head, edit rng: random.Rng) -> List<Event> {
  var events = List<Event>(), offsets = List.filled(heads, 0), unvoided = List<Int>(), bags = 0
  for _ in 0..16 {
    index = rng.below(heads)
    if rng.below(2) == 0 {
      offsets[index] = pick([0, 1, 3, 5, 7, 10, 20, -10], edit rng)
    }

    length = if rng.below(50) == 0 { 110 } else { pick([1, 1, 1, 2, 2, 3, 8, 9], edit rng) }
    slope = rng.below(2)
    for step in 0..length {
      events.push(:bag(index + 1, Grams(5_000 + 10 * offsets[index] + slope * step).div(10, :down)))
      bags += 1
      unvoided.push(bags)
    }

    if rng.below(4) == 0 {
      reach = min(pick([3, 12, 30, 200], edit rng), unvoided.size)
      events.push(:void(unvoided.remove(unvoided.size - 1 - rng.below(reach))))
    }
  }

  events
}

// The ongoing alerts' scopes after each bag from the void of bag `wrong` on. That weighs `misread`,
// if it's given.
fn scopes_since_void(heads: Head, events: [Event], wrong: Int, misread: Weight?) -> List<Text> {
  var bench = Bench(heads), is_voided = false, seen = List<Text>()
  for event in events {
    match event {
      :bag(head, grams) => {
        bench.weigh(head, if bench.bags + 1 == wrong { misread else grams } else { grams })
        if is_voided {
          seen.push(bench.ongoing.map(it => describe([it.alert])).sorted().join(", "))
        }
      }
      :void(number) => {
        bench.void(number)
        if number == wrong { is_voided = true }
      }
    }
  }

  seen
}

// In one line the reading is like its head's others, so it's a part of that head's alerts. In the
// other it breaks them. No alert is let off, and other bags are voided before and after it.
test "two lines that differ only in a voided weight have the same scopes from the next bag on" {
  heads = each(2, 3, 4)
  var rng = random.new(2027)
  for _ in 0..1_000 {
    events = draw_events(heads, edit rng)
    for event in events {
      :void(wrong) = event else continue
      misread = Weight(Grams(pick([0, 500, 5_000], edit rng)))
      expect scopes_since_void(heads, events, wrong, misread)
        == scopes_since_void(heads, events, wrong, none)
    }
  }
}

// Head 1 or 2 posts a reading that it never filled, which is voided some ticks later.
type Fraction = Int where 0 <= it <= 99
data Glitch { is_head_1: Bool, percent_through: Fraction, is_heavy: Bool, voided_after: Ticks }

test "once a wrong reading is voided, neither a head nor the line is blamed for the other's move" (
  paces: Paces,
  move: Move,
  glitch: Glitch,
) {
  (moved_heads, wrong_scope) = each((1, Scope.line), (paces.size, Scope.head))
  var bench = Bench(paces.size), wrong = 0
  posted_at = move.ticks() * glitch.percent_through / 100
  voided_at = posted_at + glitch.voided_after - 1
  for tick in 0..move.ticks() {
    if tick == posted_at {
      bench.weigh(if glitch.is_head_1 { 1 } else { 2 }, if glitch.is_heavy { 5_000 } else { 0 })
      wrong = bench.bags
    }

    if tick == voided_at { bench.void(wrong) }
    bench.run_tick(
      paces,
      tick,
      (head, _) => if head <= moved_heads { move.at(tick) } else { 0 },
      alerts => {
        if tick >= voided_at { expect not alerts.any(it => it.scope == wrong_scope) }
      },
    )
  }
}
