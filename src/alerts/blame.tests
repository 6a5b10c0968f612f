import random

// Heads of one speed

test "a head that jumps alone is blamed once the others have had their turn" {
  var bench = Bench(4)
  bench.rounds(1, [500, 500, 510, 500])
  expect bench.now() == "3 outlier undecided"
  bench.weigh(1, 501)
  expect bench.now() == "3 outlier head"
}

test "the first head to show a jump of the whole line isn't blamed, nor the last to recover" {
  var bench = Bench(3)
  bench.rounds(1, [500, 500, 490])
  bench.rounds(each(0, 1, 5), [490, 490, 490])
  bench.rounds(1, [490, 490, 500])
  bench.rounds(1, [500, 500, 500])
  expect bench.now() == ""
  expect describe(bench.saved.values()) == "3 outlier line, 1 outlier line, 2 outlier line"
}

test "two heads out of four aren't the whole line" {
  var bench = Bench(4)
  bench.rounds(2, [510, 510, 500, 500])
  expect bench.now() == "1 outlier head, 2 outlier head"
}

test "heads that go opposite ways haven't moved together" {
  var bench = Bench(2)
  bench.rounds(2, [510, 490])
  expect bench.now() == "1 outlier head, 2 outlier head"
}

test "a head that stays off after the line is put right is then blamed" {
  var bench = Bench(3)
  bench.rounds(50, [502, 502, 502])
  expect bench.now() == "1 run line, 2 run line, 3 run line"
  bench.rounds(6, [500, 502, 500])
  expect bench.now() == "2 run head"
}

test "heads without limits have no say, and a head with no witness stays undecided" {
  var bench = Bench(4), single = Bench(1)
  for index in 2..4 { bench.limits[index] = none }
  bench.rounds(1, [510, 500, 510, 510])
  single.rounds(3, [510])
  expect bench.now() == "1 outlier head" and single.now() == "1 outlier undecided"
}

test "a witness is measured from its own center" {
  var bench = Bench(2)
  bench.limits[1] = control.Limits { center: 520, width: 6 }
  (other, scope) = each<(Weight, Str)>((524.99, "head"), (525, "line"))
  bench.rounds(1, [510, other])
  expect bench.now() == "1 outlier {scope}"
}

test "a drift is the line's if the others rise too, however unevenly" {
  var alone = Bench(2), together = Bench(2)
  for step, uneven in [497, 499, 498, 501, 500, 502] {
    alone.rounds(1, [Grams(497 + step), 500])
    together.rounds(1, [Grams(497 + step), Grams(uneven)])
  }

  expect alone.now() == "1 drift head" and together.now() == "1 drift line"
}

// A head's bags are light and heavy by turns, by up to 5 g. `Slope` is the line's gain in a round.
// Both are in tenths of a gram.
type Wobble = Int where -50 <= it <= 50
type Wobbles = List<Wobble> where 1 <= it.size <= 5
type Slope = Int where -30 <= it <= 30 and it != 0

test "a drift is put down to its cause, however far the other heads go up and down by turns" (
  others: Wobbles,
  slope: Slope,
) {
  (cause, own_place) = (each(Scope.head, Scope.line), each(0, others.size))
  wobbles = others[..own_place] + [Wobble(0)] + others[own_place..]
  var bench = Bench(wobbles.size)
  for round in 0..16 {
    for index, wobble in wobbles {
      gain = if cause is :line or index == own_place { slope * round } else { 0 }
      tenths = 5_000 + gain + if round % 2 == 0 { wobble } else { -wobble }
      bench.weigh(index + 1, Grams(tenths).div(10, :down))
    }

    drifts = bench.ongoing.map(it => it.alert).filter(it => it.signal.kind is :drift)
    expect drifts.all(it => it.scope == cause or it.scope is :undecided)
    if round >= 6 {
      expect drifts.any(it => it.head == own_place + 1 and it.scope == cause)
    }
  }
}

// Heads of different speeds

test "no head is blamed for a move of the whole line, however fast each fills" (
  paces: Paces,
  move: Move,
) {
  var bench = Bench(paces.size)
  bench.run(
    paces,
    move.ticks(),
    (_, tick) => move.at(tick),
    alerts => { expect not alerts.any(alert => alert.scope is :head) },
  )
}

test "the line isn't blamed for a move of one head, however fast each fills" (
  paces: Paces,
  move: Move,
) {
  var bench = Bench(paces.size)
  bench.run(
    paces,
    move.ticks(),
    (head, tick) => if head == 1 { move.at(tick) } else { 0 },
    alerts => {
      expect alerts.all(alert => alert.head == 1 and alert.scope is not :line)
    },
  )
}

test "a slow head's drift is the line's if a fast one rose as far in that time" {
  var together = Bench(2), alone = Bench(2)
  together.run([8, 1], 50, (_, tick) => Grams(tick).div(10, :down) - 3, _ => {})
  alone.run(
    [8, 1],
    50,
    (head, tick) => if head == 1 { Grams(tick).div(10, :down) - 3 } else { 0 },
    _ => {},
  )
  expect together.now().contains("1 drift line") and alone.now() == "1 drift head"
}

test "a fast head's run is the line's if a slow one has moved since it began" {
  var bench = Bench(2)
  bench.run([1, 8], 96, (_, tick) => if tick >= 80 { 2 } else { 0 }, _ => {})
  expect bench.now() == "1 run line"
}

test "a head that fills between each two of the others' bags is still blamed" {
  var bench = Bench(4)
  for other in 2..=4 {
    bench.weigh(1, 510)
    bench.weigh(other, 500)
  }

  expect bench.now() == "1 outlier head"
}

test "a fast head isn't blamed for the last bag of a move that a very slow one showed too" {
  var bench = Bench(2)
  bench.rounds(2, [510, 510])
  bench.rounds(20, [510])
  bench.weigh(2, 500)
  expect bench.now() == "1 outlier line, 1 run line"
  bench.weigh(1, 510)
  bench.weigh(2, 500)
  expect bench.now().starts_with("1 outlier head")
}

// Heads that stop

// What one of head 1's witnesses does. It may stop for good, some ticks into a test's first part.
data Other { pace: Pace, stops_at: Ticks? }
type Others = List<Other> where 1 <= it.size <= 5

// Keeps head 1 ten grams heavy throughout. The others are out by `first` and then by `second`, and
// each part is long enough for the slowest head to show a run. Returns head 1's alerts' scopes.
fn scopes_after(pace: Pace, others: [Other], first: Grams, second: Grams) -> List<Scope> {
  var bench = Bench(others.size + 1)
  offset_by_part = [first, first, second]
  bench.run(
    [pace] + others.map(it => it.pace),
    240,
    (head, tick) => {
      if head == 1 { return 10 }
      if others[head - 2].stops_at is some(stop) and tick >= 80 + stop { return none }
      offset_by_part[tick / 80]
    },
    _ => {},
  )

  bench.ongoing.filter(it => it.alert.head == 1).map(it => it.alert.scope)
}

test "a head that stays off when the line is put right is blamed, if any other still fills" (
  pace: Pace,
  others: Others,
) {
  scopes = scopes_after(pace, others, 10, 0)
  if others.any(it => it.stops_at is none) { expect scopes == [:head, :head] }
}

test "a head isn't blamed once the others that still fill have followed it" (
  pace: Pace,
  others: Others,
) {
  scopes = scopes_after(pace, others, 0, 10)
  if others.any(it => it.stops_at is none) { expect scopes == [:line, :line] }
}

test "no head is blamed for a move of the whole line, whichever heads stop during it" (
  heads: Others,
  move: Move,
) {
  var bench = Bench(heads.size)
  bench.run(
    heads.map(it => it.pace),
    move.ticks(),
    (head, tick) => {
      if heads[head - 1].stops_at is some(stop) and tick >= 3 * stop { return none }
      move.at(tick)
    },
    alerts => { expect not alerts.any(alert => alert.scope is :head) },
  )
}

test "heads that stopped while the line was off don't speak for a later outlier" {
  var bench = Bench(4)
  bench.rounds(1, [510, 510, 510, 510])

  // After one round they may only be slow.
  (rounds, scope) = each((1, Scope.undecided), (20, Scope.head))
  bench.rounds(rounds, [500, 500])
  bench.rounds(1, [510, 500])
  expect bench.now().ends_with("1 outlier {scope}")
}

test "a head stops counting as soon as it has stopped, and counts again from its next bag" {
  var bench = Bench(3)
  bench.weigh(3, 500)
  for _ in 0..7 { bench.weigh(2, 500) }
  bench.rounds(1, [510, 505])
  expect bench.now() == "1 outlier undecided"
  bench.weigh(2, 500)
  expect bench.now() == "1 outlier line"
  bench.weigh(3, 500)
  expect bench.now() == "1 outlier head"
}

test "a stopped head's alert keeps the answers that it had, and waits for no stopped head" {
  var answered = Bench(3), unanswered = Bench(4)
  answered.rounds(1, [510, 500, 505])
  unanswered.rounds(1, [510, 500])
  expect answered.now() == "1 outlier head" and unanswered.now() == "1 outlier undecided"
  for _ in 0..200 {
    answered.weigh(3, 500)
    unanswered.weigh(2, 500)
  }

  expect answered.now() == "1 outlier head" and unanswered.now() == "1 outlier head"
}

type Stopped = List<Offset> where 1 <= it.size <= 4

test "a line with stopped heads is judged as one without them, whatever they last filled" (
  stopped: Stopped,
  spells: List<Spell>,
) {
  var small = Bench(3), large = Bench(3 + stopped.size)
  for index, offset in stopped { large.weigh(4 + index, Grams(500 + offset)) }
  small.rounds(9, [500, 500, 500])
  large.rounds(9, [500, 500, 500])
  for (head, offset) in spell_bags(spells) {
    small.weigh(head, Grams(500 + offset))
    large.weigh(head, Grams(500 + offset))
    expect describe(large.ongoing.map(it => it.alert).filter(it => it.head <= 3)) == small.now()
  }
}

// Heads that slow down or restart

test "a head that slows right down doesn't keep a verdict from before the others changed" {
  var bench = Bench(3)
  (first, second, was) = each<(Weight, Weight, Str)>((498, 500, "line"), (500, 498, "head"))
  bench.rounds(12, [498, first, first])
  expect bench.now().starts_with("1 run {was}")
  for _ in 0..12 {
    for i in 0..60 { bench.weigh(2 + i % 2, second) }
    bench.weigh(1, 498)
  }

  expect bench.now().starts_with("1 run undecided")
}

test "a head that restarts long after the line was put right doesn't blame the line again" {
  var bench = Bench(3)
  bench.rounds(12, [498, 498, 498])
  for i in 0..400 { bench.weigh(2 + i % 2, 500) }
  bench.weigh(1, 498)
  expect bench.now() == "1 run undecided"
  bench.rounds(8, [498, 500, 500])
  expect bench.now() == "1 run head"
}

// How many bags each of the others fills between two of head 1's.
type Gap = Int where 1 <= it <= 150
type Heads = Int where 2 <= it <= 4

test "a run isn't put down to a cause that's long gone, however its head slows and restarts" (
  heads: Heads,
  gaps: List<Gap>,
) {
  var bench = Bench(heads), rounds_since_change = 0
  (first, second, gone, cause) =
    each<(Weight, Weight, Scope, Scope)>((498, 500, :line, :head), (500, 498, :head, :line))
  bench.rounds(12, [Weight(498)] + List.filled(heads - 1, first))
  expect bench.scope_of_head_1() == gone

  for gap in gaps {
    for _ in 0..gap {
      for head in 2..=heads { bench.weigh(head, second) }
    }

    rounds_since_change += gap
    for head in 1..=heads {
      bench.weigh(head, if head == 1 { 498 } else { second })
      if rounds_since_change > 100 { expect bench.scope_of_head_1() != gone }
    }
  }

  // Once it's back up to speed, the right cause is found.
  bench.rounds(9, [Weight(498)] + List.filled(heads - 1, second))
  expect bench.scope_of_head_1() == cause
}

// Noise

// Runs eight noisy heads for 40 rounds, with the first `moved` of them two sigma heavy. Returns how
// many rounds, of the last 30, ended with head 1's run put down to this scope.
fn rounds_blaming(scope: Scope, moved: Int, edit rng: random.Rng) -> Int {
  var bench = Bench(8), count = 0
  for round in 0..40 {
    for head in 1..=8 {
      grams = 500.0 + 2.0 * rng.normal() + if head <= moved { 4.0 } else { 0.0 }
      bench.weigh(head, Grams.from_float(grams, :half_up) else panic("it's near 500"))
    }

    if round < 10 { continue }
    count += bench.ongoing.count(
      it => it.alert.head == 1 and it.alert.signal.kind is :run and it.alert.scope == scope
    )
  }

  count
}

// A run of nine is under way in 81% of rounds at that shift, which is 487 of these 600.
test "through noise, a shift of two sigma is found and put down to the right cause" {
  var rng = random.new(2027), right = [0, 0], wrong = 0
  for _ in 0..20 {
    right[0] += rounds_blaming(:head, 1, edit rng)
    right[1] += rounds_blaming(:line, 8, edit rng)
    wrong += rounds_blaming(:line, 1, edit rng) + rounds_blaming(:head, 8, edit rng)
  }

  expect right[0] > 400 and right[1] > 400 and wrong == 0
}

// As `rounds_blaming`, with heads of many speeds. Returns the scope of head 1's run after each bag.
fn noisy_scopes(pace: Pace, moved: Int, edit rng: random.Rng) -> List<Scope> {
  var bench = Bench(8), scopes = List<Scope>()
  paces: List<Pace> = [pace, 1, 2, 3, 4, 5, 6, 8]
  bench.run(
    paces,
    40 * pace,
    (head, _) => {
      Grams.from_float(2.0 * rng.normal() + if head <= moved { 4.0 } else { 0.0 }, :half_up)
    },
    alerts => {
      if alerts.first_where(it => it.head == 1 and it.signal.kind is :run) is some(run) {
        scopes.push(run.scope)
      }
    },
  )

  scopes
}

test "through noise, a shift of two sigma is put down to the right cause at any speed" {
  var rng = random.new(2027), scopes = List<Scope>()
  pace = each<Pace>(1, 3, 8)
  (moved, right, wrong) = each((1, Scope.head, Scope.line), (8, Scope.line, Scope.head))
  for _ in 0..20 { scopes.append(noisy_scopes(pace, moved, edit rng)) }
  expect 10 * scopes.count(it => it == right) > 9 * scopes.size and not scopes.has(wrong)
}
