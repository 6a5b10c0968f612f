import ./units { Grams }

// The heads fill bags in this order, this many times over.
fn after_rounds(count: Int, order: [Head]) -> Trails {
  var trails = Trails {}
  for i in 0..count * order.size {
    trails.add(order[i % order.size], Mark { bag: i + 1, grams: 500 })
  }

  trails
}

test "heads that fill in turn remember ten bags each" {
  trails = after_rounds(50, [1, 2, 3])
  expect trails.of(each(1, 2, 3)).size == 10 and trails.of(4).is_empty()
}

test "a head that has stopped makes the others remember only so much, and not for good" {
  var trails = after_rounds(20, [1, 2])
  for bag in 41..300 {
    trails.add(1, Mark { bag, grams: 500 })
    expect trails.of(1).size <= max_marks
  }

  expect trails.of(1).size == 9 and trails.of(2).size == 10
}

type TestHead = Int where 1 <= it <= 3
type Length = Int where 1 <= it <= 11

test "a head remembers its last bag before each of any head's latest nine, up to the most" (
  streaks: List<(TestHead, Length)>,
) {
  var trails = Trails {}, all: List<List<Int>> = [[], [], []], bag = 0
  for (head, length) in streaks {
    for _ in 0..length {
      bag += 1
      trails.add(head, Mark { bag, grams: 500 })
      all[head - 1].push(bag)
    }

    for index, own in all {
      kept = trails.of(index + 1).map(mark => mark.bag)
      expect kept == own.last_items(kept.size) and kept.size >= min(own.size, 9)
      for moment in all.flat_map(other => copy other.last_items(9)) {
        needed = own.count(it => it > moment) + 1
        if needed <= min(own.size, max_marks) { expect kept.size >= needed }
      }
    }
  }
}

// Each bag's weight is its number, so that a weight says which bag was picked.
test "a witness is read at its bags on either side of each of the pattern's" (
  streaks: List<(TestHead, Length)>,
  kind: Kind,
) {
  var trails = Trails {}, all: List<List<Int>> = [[], [], []], bag = 0
  for (head, length) in streaks {
    for _ in 0..length {
      bag += 1
      trails.add(head, Mark { bag, grams: Grams(bag) })
      all[head - 1].push(bag)
    }

    (pattern, witness) = (all[0].last_items(kind.span), all[1])
    if pattern.size < kind.span { continue }

    // The witness has to have been filling since before the pattern, and not too fast.
    first = pattern[0]
    if not witness.any(it => it < first) { continue }
    if witness.count(it => it > first) >= max_marks { continue }

    before = pattern.filter_map(own => witness.filter(it => it < own).max())
    expect trails.alongside(2, 1, kind, :before) == some(before.map(it => Weight(Grams(it))))

    var after = pattern.filter_map(own => witness.filter(it => it > own).min())
    if after.size < kind.span {
      expect trails.alongside(2, 1, kind, :after) is none
    } else {
      for i in 0..2 {
        if kind is :drift and after[i] == after[i + 4] { after[i] = before[i] }
      }

      expect trails.alongside(2, 1, kind, :after) == some(after.map(it => Weight(Grams(it))))
    }
  }
}

test "a witness's voided bags are passed over, as if it hadn't filled them" (
  bags: List<(TestHead, Length, Bool)>,
  kind: Kind,
  side: Side,
) {
  // As above, the witness has to have been filling since before the pattern.
  var voided = after_rounds(1, [2]), unfilled = after_rounds(1, [2]), bag = 1
  for (head, length, is_wrong) in bags {
    for _ in 0..length {
      bag += 1
      mark = Mark { bag, grams: Weight(Grams(bag)) }
      voided.add(head, mark)
      if head == 2 and is_wrong { voided.void(head, bag) } else { unfilled.add(head, mark) }
      expect voided.latest_bag(head) == bag

      if voided.of(2).size == max_marks { return }  // Voided bags use up its memory too.
      expect voided.alongside(2, 1, kind, side) == unfilled.alongside(2, 1, kind, side)
    }
  }
}

test "a witness that's too fast to be remembered for the whole of a run can't be read" {
  expect after_rounds(20, [1] + [Head(2); 10]).alongside(2, 1, :run, :before) is not none
  expect after_rounds(20, [1] + [Head(2); 15]).alongside(2, 1, :run, each(:before, :after)) is none
}

test "a witness can't be read after an outlier once it may have forgotten its next bag" {
  expect after_rounds(1, [1] + [Head(2); 8]).alongside(2, 1, :outlier, :after) is not none
  expect after_rounds(1, [1] + [Head(2); 10]).alongside(2, 1, :outlier, :after) is none
}
