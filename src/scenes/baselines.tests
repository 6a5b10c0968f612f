// Choosing a baseline: which bags it's made from, when it's refused, and what voids do to it.
import tasks
import server/scenarios { kill, start, wait }
import ../main {
  add_line, bag_json, choose_baseline, client, fields, fill, head_1_limits, latest_time,
  normal_rounds, open_lot, operator, period_json, post_bags, restore, set_up_plant, time_at, void,
  voided_since, with_server,
}
import ../units { Grams }

with scenarios

// The period

const stable_limits: Str =
  `{"head":1,"center_grams":502.00,"lower_grams":496.68,"upper_grams":507.32}`

test "a baseline uses only its own period, product and line" {
  with_server(() => {
    set_up_plant(4)
    add_line("south", 4)
    _ = open_lot("D", "diced")
    _ = open_lot("S", "whole", "south")

    fill("L1", [600])
    wait(1m)
    from = Clock.now()
    wait(1m)
    post_bags(normal_rounds("L1", 20, spread: 1))
    fill("D", [600])
    fill("S", [600])
    wait(1m)
    to = Clock.now()
    wait(1m)
    fill("L1", [600])

    chosen = choose_baseline("whole", from, to)
    expect chosen.json_at("heads.0") == stable_limits and chosen.text_at("chosen_by") == "mara"
    expect operator().get("/lines/north/baselines").json_at("items") == "[{chosen.body}]"
    expect operator().get("/lines/south/baselines").json_at("items") == "[]"
    expect operator().post("/lines/north/baselines", period_json("whole", from, to)).status() == 403
  })
}

test "a bag exactly on an end of the period is in the baseline, and one just outside isn't" {
  with_server(() => {
    set_up_plant(4)
    fill("L1", [523])
    first = latest_time()
    wait(1m)
    post_bags(normal_rounds("L1", 20, spread: 1))
    wait(1m)
    fill("L1", [544])
    last = latest_time()
    wait(1m)

    for (from, to, center) in [
      (first, last, "504.86"),
      (first, last - 1ms, "503.00"),
      (first + 1ms, last, "504.00"),
      (first + 1ms, last - 1ms, "502.00"),
      (first + 999us, last - 1us, "503.00"),  // The ends are rounded down, as a bag's time is.
    ] {
      expect choose_baseline("whole", from, to).json_at("heads.0.center_grams") == center
    }
  })
}

test "a baseline that's chosen as scales post has the bags that were saved in its period" {
  with_server(() => {
    set_up_plant(4)
    post_bags(normal_rounds("L1", 20, spread: 1))
    wait(1m)
    replies = simulate(only: [], () => tasks.map_index(3, i => {
      if i == 0 { return choose_baseline("whole", Moment.epoch()) }
      client("scale-{i}").post("/bags", bag_json("L1", i, 523))
    }))

    to = time_at(replies[0], "to")
    for head in 1..=2 {
      bag = operator().get("/lines/north/chart?head={head}")
      is_in = time_at(bag, "items.0.at") <= to
      expect replies[0].json_at("heads.{head - 1}.center_grams")
        == if is_in { "503.00" } else { "502.00" }
    }
  })
}

test "choosing the same period again gives the same limits, even if a bag came at once" {
  with_server(() => {
    set_up_plant(4)
    post_bags(normal_rounds("L1", 20, spread: 1))
    wait(1m)

    // A real machine can save several changes in one millisecond, and this lets the fake one too.
    scenarios.main_host().set_clock_speed(1)
    first = choose_baseline("whole", Moment.epoch())
    fill("L1", [523])
    wait(1m)
    again = choose_baseline("whole", Moment.epoch(), time_at(first, "to"))
    expect again.json_at("heads") == first.json_at("heads")
  })
}

test "a baseline takes its bags in the order they came, even if the clock was set back" {
  with_server(() => {
    set_up_plant(4)
    for step in 0..20 {
      if step == 10 { scenarios.move_clock(-1h) }
      fill("L1", [Grams(500 + step)])
    }

    // Each bag is 1 g more than the one before, so the limits are 2.66 g from the center.
    wait(2h)
    expect choose_baseline("whole", Moment.epoch()).json_at("heads.0")
      == `{"head":1,"center_grams":509.50,"lower_grams":506.84,"upper_grams":512.16}`
  })
}

// Refusals

test "a period that can't give limits is refused, and an idle head gets none" {
  with_server(() => {
    set_up_plant(4)
    from = Clock.now()
    wait(1m)
    expect choose_baseline("plums", from).text_at("error") == "unknown_product"
    expect choose_baseline("whole", from, from + 1h).text_at("error") == "bad_period"
    expect choose_baseline("whole", from, from - 1s).text_at("error") == "bad_period"
    expect choose_baseline("whole", from).text_at("error") == "too_few_bags"

    for _ in 0..19 { fill("L1", [500]) }
    expect choose_baseline("whole", from).contains("head 1 has 19 unvoided bags")
    fill("L1", [500])
    expect choose_baseline("whole", from).text_at("error") == "no_variation"
    fill("L1", [501])
    expect choose_baseline("whole", from).json_at("heads_without_limits") == "[2,3,4]"
  })
}

// The status, code and message with which a baseline of all the line's bags is refused.
fn refusal() -> Text {
  refused = choose_baseline("whole", Moment.epoch())
  "{refused.status()} {refused.text_at("error")}: {refused.text_at("message")}"
}

test "a baseline that voids have left too few bags for is refused for that reason" {
  with_server(() => {
    set_up_plant(2)
    post_bags(normal_rounds("L1", 20, [1, 2]))
    _ = void("L1", [1, 3])
    expect refusal() == "422 too_few_bags: head 1 has 18 unvoided bags in the period, and needs 20"
    _ = void("L1", List.filled_by(40, i => i + 1))
    expect refusal() == "422 too_few_bags: the period has no unvoided bags of that product"
  })
}

// How many of a head's bags in the period are left, and how many more are voided.
type Left = Int where 0 <= it <= 21
type Voided = Int where 0 <= it <= 3
data HeadsBags { left: Left, voided: Voided }

test "a refused baseline tells how many bags are left, whether or not any are voided" (
  first: HeadsBags,
  second: HeadsBags,
) {
  with_server(() => {
    set_up_plant(2)
    var filled = 0
    for index, bags in [first, second] {
      post_bags(normal_rounds("L1", bags.voided + bags.left, [index + 1]))
      if bags.voided > 0 {
        _ = void("L1", List.filled_by(bags.voided, i => filled + i + 1))
      }

      filled += bags.voided + bags.left
    }

    left = [first.left, second.left]
    if left.find_where(count => 0 < count < 20) is some(index) {
      reason = "head {index + 1} has {left[index]} unvoided bags in the period, and needs 20"
      expect refusal() == "422 too_few_bags: {reason}"
    } else if left == [0, 0] {
      expect refusal() == "422 too_few_bags: the period has no unvoided bags of that product"
    } else {
      expect choose_baseline("whole", Moment.epoch()).status() == 201
    }
  })
}

test "a head whose only different bag is voided gets no limits until that's restored" {
  with_server(() => {
    set_up_plant(2)
    fill("L1", List.filled(20, Grams(500)) + [Grams(521)], heads: 1)
    _ = void("L1", [21])
    reason = "head 1's bags hardly vary, so every other weight would be an outlier"
    expect refusal() == "422 no_variation: {reason}"

    _ = restore("L1", [21])
    chosen = choose_baseline("whole", Moment.epoch())
    expect head_1_limits(chosen) == "498.21 503.79"
    expect fields(chosen, "heads.0.center_grams heads_without_limits") == "501.00 [2]"
  })
}

// Voids and restores

// Bag 21 is head 1's, and is empty.
fn fill_with_an_empty_bag() {
  rounds = normal_rounds("L1", 10, [1, 2])
  post_bags(rounds + [bag_json("L1", 1, 0)] + rounds)
}

test "a new baseline leaves voided bags out, and a saved one keeps its limits" {
  with_server(() => {
    set_up_plant(2)
    fill_with_an_empty_bag()
    _ = operator().post("/lots/L1/close", "")
    first = choose_baseline("whole", Moment.epoch())
    to = time_at(first, "to")
    expect head_1_limits(first) == "334.99 621.21"

    _ = void("L1", [21])
    saved = operator().get("/lines/north/baselines")
    expect saved.json_at("items.0.heads") == first.json_at("heads") and voided_since() == [1]
    second = choose_baseline("whole", Moment.epoch(), to)
    expect head_1_limits(second) == "491.36 512.64" and second.int_at("voided_since") == 0

    _ = void("L1", [1, 1, 21])
    expect voided_since() == [2, 1]
    refused = choose_baseline("whole", Moment.epoch(), to)
    expect refused.status() == 422 and refused.text_at("error") == "too_few_bags"

    // With none of its bags left, head 1 is like a head that filled none.
    _ = void("L1", List.filled_by(10, i => 2 * i + 1) + List.filled_by(10, i => 2 * i + 22))
    expect choose_baseline("whole", Moment.epoch(), to).json_at("heads_without_limits") == "[1]"
  })
}

test "a baseline counts the voids of just the bags that it was made from" {
  with_server(() => {
    set_up_plant(2)
    add_line("south", 2)
    for (lot, product, line) in [("D", "diced", "north"), ("S", "whole", "south")] {
      _ = open_lot(lot, product, line)
    }

    fill("L1", [500])
    wait(1m)
    fill("L1", [500])
    from = latest_time()
    for lot in ["L1", "D", "S"] { post_bags(normal_rounds(lot, 20, [1, 2])) }
    wait(1m)
    fill("L1", [500])
    to = latest_time()
    wait(1m)
    fill("L1", [500])
    expect choose_baseline("whole", from, to).status() == 201

    // Bag 85 gets a time in the period, though it comes after the baseline.
    scenarios.move_clock(-90s)
    fill("L1", [500])
    expect from < latest_time() < to

    for (lot, bag) in [("L1", 1), ("D", 43), ("S", 3), ("L1", 84), ("L1", 85)] {
      expect void(lot, [bag]).status() == 200 and voided_since() == [0]
    }

    _ = void("L1", [2, 83])
    expect voided_since() == [2]
  })
}

test "a bag that's voided as a baseline is chosen is either left out of it or counted since" {
  with_server(() => {
    set_up_plant(2)
    fill_with_an_empty_bag()
    wait(1m)
    replies = simulate(only: [], () => tasks.map_index(2, i => {
      if i == 0 {
        choose_baseline("whole", Moment.epoch(), Clock.now() - 1s)
      } else {
        void("L1", [21])
      }
    }))

    expect "{head_1_limits(replies[0])} {voided_since()[0]}" is "491.36 512.64 0"
      | "334.99 621.21 1"
  })
}

test "a new baseline has a restored bag, and a saved one counts it only if it was made from it" {
  is_closed = each(false, true)
  with_server(() => {
    set_up_plant(2)
    post_bags(normal_rounds("L1", 21, [1, 2]))
    first = choose_baseline("whole", Moment.epoch())
    to = time_at(first, "to")
    expect head_1_limits(first) == "491.26 512.54"
    _ = void("L1", [41])
    second = choose_baseline("whole", Moment.epoch(), to)
    expect head_1_limits(second) == "491.36 512.64" and voided_since() == [1, 0]

    if is_closed { _ = operator().post("/lots/L1/close", "") }
    _ = restore("L1", [41])
    expect operator().get("/lines/north/baselines").json_at("items")
      == "[{first.body},{second.body}]"
    expect voided_since() == [0, 0]
    expect head_1_limits(choose_baseline("whole", Moment.epoch(), to)) == "491.26 512.54"

    kill()
    start([])
    _ = void("L1", [41])
    expect voided_since() == [1, 0, 1]
  })
}

test "a bag that's restored as a baseline is chosen is later counted just if it was put in" {
  with_server(() => {
    set_up_plant(2)
    fill_with_an_empty_bag()
    _ = void("L1", [21])
    wait(1m)
    replies = simulate(only: [], () => tasks.map_index(2, i => {
      if i == 0 {
        choose_baseline("whole", Moment.epoch(), Clock.now() - 1s)
      } else {
        restore("L1", [21])
      }
    }))

    expect voided_since() == [0]
    _ = void("L1", [21])
    expect "{head_1_limits(replies[0])} {voided_since()[0]}" is "491.36 512.64 0"
      | "334.99 621.21 1"
  })
}
