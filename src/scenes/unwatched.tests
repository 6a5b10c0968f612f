// When a line can't be called steady, because a fault could go unseen.
import server/scenarios { kill, start, wait }
import ../main {
  bag_json, choose_baseline, diagnosis, fill, fill_baseline, latest_time, normal_grams,
  normal_rounds, open_lot, operator, post_bags, set_up_plant, set_up_watched_line, void, weigh,
  with_server, TestProduct,
}

with scenarios

test "a line isn't called steady until it has a baseline for what it's packing" {
  with_server(() => {
    set_up_plant(4, lots: [])
    expect diagnosis() == "no_baseline []"
    for (lot, product) in [("L1", "whole"), ("D", "diced")] { _ = open_lot(lot, product) }
    post_bags(normal_rounds("L1", 20, spread: 1))
    _ = choose_baseline("whole", Clock.now() - 1m)
    expect diagnosis() == "steady []"
    fill("D", [900])
    expect diagnosis() == "no_baseline []"
    expect operator().get("/lines/north").json_at("heads_without_limits") == "[1,2,3,4]"
  })
}

test "a line that packs two products at once is unwatched" {
  with_server(() => {
    set_up_watched_line(4, [:whole, :diced])
    expect diagnosis() == "steady []"
    for round in 0..20 {
      grams = normal_grams(round)
      post_bags([
        bag_json("L1", 1, 560),
        bag_json("D", 3, grams),
        bag_json("L1", 2, grams),
        bag_json("D", 4, grams),
      ])
    }

    expect diagnosis() == "unwatched []"
      and operator().get("/lines/north").json_at("alerts") == "[]"
    listed = operator().get("/lines/north/alerts")
    expect listed.int_at("items.size") == 20
    for i in 0..20 {
      expect listed.int_at("items.{i}.head") == 1 and listed.text_at("items.{i}.kind") == "outlier"
    }
  })
}

test "a late bag of another product leaves the line unwatched for nine bags a head" {
  with_server(() => {
    set_up_watched_line(4, [:whole, :diced])
    fill("L1", [502])
    expect diagnosis() == "steady []"
    bags = normal_rounds("D", 9)
    post_bags(bags[..35])
    expect diagnosis() == "unwatched []"
    post_bags(bags[35..])
    expect diagnosis() == "steady []"
  })
}

test "a head that moves is named, even while the product keeps changing" {
  with_server(() => {
    set_up_watched_line(4, [:whole, :diced])
    fill("L1", [502])
    fill("D", [500, 560, 500, 500, 504], heads: 4)
    expect diagnosis() == "head_moved [2]"
  })
}

test "a voided bag of another product is still a product change" {
  with_server(() => {
    set_up_watched_line(2)
    _ = open_lot("D", "diced")
    for _ in 0..5 { expect weigh("L1", 1, 505) == "" }
    expect weigh("D", 2, 500) == "" and void("D", [46]).status() == 200
    for _ in 0..4 { expect weigh("L1", 1, 505) == "" }
    expect diagnosis() == "unwatched []"
  })
}

test "a line is unwatched from when heads without limits fill, until they've stopped" {
  with_server(() => {
    set_up_plant(4)
    _ = fill_baseline("whole", normal_rounds("L1", 20, [1, 2]))
    expect diagnosis() == "steady []"
    expect operator().get("/lines/north").json_at("heads_without_limits") == "[3,4]"

    post_bags(List.filled_by(100, i => bag_json("L1", 3 + i % 2, 400)))
    expect diagnosis() == "unwatched []"
    kill()
    start([])
    expect diagnosis() == "unwatched []"

    post_bags(normal_rounds("L1", 8, [1, 2]))
    expect diagnosis() == "unwatched []"
    fill("L1", [500])
    expect diagnosis() == "steady []"
  })
}

test "an alert comes before a head without limits, and a new baseline forgets that head's bags" {
  with_server(() => {
    set_up_plant(4)
    _ = fill_baseline("whole", normal_rounds("L1", 20, [1, 2]))
    to = latest_time()
    fill("L1", [560, 500, 400])
    expect diagnosis() == "head_moved [1]"
    fill("L1", [500, 560, 400])
    expect diagnosis() == "undecided []"
    fill("L1", [560, 560, 400])
    expect diagnosis() == "line_moved []"

    expect choose_baseline("whole", Moment.epoch(), to).json_at("heads_without_limits") == "[3,4]"
    expect diagnosis() == "steady []"
    fill("L1", [500, 500, 400])
    expect diagnosis() == "unwatched []"
  })
}

test "a voided bag still counts in whether a head is filling or has stopped" {
  with_server(() => {
    set_up_plant(4)
    _ = fill_baseline("whole", normal_rounds("L1", 20, [1, 2]))
    _ = weigh("L1", 3, 400)
    _ = void("L1", [41])
    expect diagnosis() == "unwatched []"
    post_bags(normal_rounds("L1", 9, [1]))
    _ = void("L1", [43, 50])
    expect diagnosis() == "steady []"
  })
}

// The next test compares the diagnosis with a model that keeps every bag, and works it out from the
// words of README.md. Its bags are on target, so that they raise no alerts.
type FewHeads = Int where 1 <= it <= 3
type Length = Int where 1 <= it <= 14

// A head fills some bags. First the line may switch to the other product, and the manager may give
// one a new baseline, with limits for the heads from 1 to `covers`.
data Streak { switches: Bool, choice: Choice?, head: FewHeads, length: Length }
data Choice { product: TestProduct, covers: FewHeads }
type Streaks = List<Streak> where it.size <= 12

// `baselines` has what each of a product's baselines covers, and a bag has the count of those then.
data ModelBag { product: TestProduct, head: Int, baseline: Int }
data Model { heads: Int, bags: List<ModelBag> = [], baselines: List<List<Int>> = [[], []] }

fn Model.add(edit self, product: TestProduct, head: Int) {
  @bags.push(ModelBag { product, head, baseline: @baselines[Int(product)].size })
}

fn Model.expected(self) -> Str {
  product = @bags[@bags.size - 1].product
  chosen = @baselines[Int(product)]
  covers = chosen.last() else return "no_baseline"

  is_change = List.filled_by(@bags.size, i => i > 0 and @bags[i].product != @bags[i - 1].product)
  if is_change.last_items(9 * @heads).count(it => it) >= 2 { return "unwatched" }

  last_other = @bags.find_last_where(bag => bag.product != product or bag.baseline != chosen.size)
  since_change = @bags[(last_other else -1) + 1..].map(bag => bag.head)
  for head in covers + 1..=@heads {
    later = since_change[(since_change.find_last_where(it => it == head) else continue) + 1..]
    has_stopped = later.any(other => later.count(it => it == other) >= 9)
    if not has_stopped { return "unwatched" }
  }

  "steady"
}

// `filled_at` has when each head filled its first bags, for one product and then the other.
fn Model.choose(edit self, choice: Choice, filled_at: [Moment]) {
  covers = min(choice.covers, @heads)
  to = filled_at[Int(choice.product) * @heads + covers - 1]
  expect choose_baseline(choice.product.name, Moment.epoch(), to).status() == 201
  @baselines[Int(choice.product)].push(covers)
  expect diagnosis() == "{@expected()} []"
}

test "a line without alerts is steady just when a fault would have been seen" (
  heads: FewHeads,
  covers: FewHeads,
  streaks: Streaks,
) {
  with_server(() => {
    set_up_plant(heads, lots: [])
    var model = Model { heads }, filled_at = List<Moment>()
    for product in TestProduct.all {
      _ = open_lot(product.lot, product.name)

      // One head fills after another, so that a period can leave out the last ones.
      for head in 1..=heads {
        wait(1s)
        post_bags(normal_rounds(product.lot, 20, [head]))
        for _ in 0..20 { model.add(product, head) }
        filled_at.push(latest_time())
      }
    }

    for product in TestProduct.all { model.choose(Choice { product, covers }, filled_at) }
    var product = TestProduct.diced
    for streak in streaks {
      if streak.switches {
        product = if product is :whole { :diced } else { :whole }
      }

      if streak.choice is some(choice) { model.choose(choice, filled_at) }
      for _ in 0..streak.length {
        expect weigh(product.lot, min(streak.head, heads), 502) == ""
        model.add(product, min(streak.head, heads))
        expect diagnosis() == "{model.expected()} []"
      }
    }
  })
}
