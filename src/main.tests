// The tests in scenes/ run the real server on a simulated network, disk and clock, with a file for
// each subject. This one has the helpers that they share, and the tests of starting the server.
import json
import tasks
import time
import server/scenarios { Reply, TestClient, as_user, kill, power_loss, start, wait }
import ./units { Grams }

with scenarios

const tokens: List<Text> = [
  "MANAGER_TOKENS=mara:token-of-mara-for-tests",
  "OPERATOR_TOKENS=omar:token-of-omar-for-tests",
  "SCALE_TOKENS=scale-1:token-of-scale-1-for-tests,scale-2:token-of-scale-2-for-tests",
]

pub fn with_server(scene: fn()) { scenarios.run(main, settings: tokens, scene) }

pub fn with_scale_tokens(setting: Text, scene: fn()) {
  scenarios.run(main, settings: [tokens[0], tokens[1], setting], scene)
}

pub fn client(name: Str) -> TestClient {
  as_user(name).with_header("authorization", "Bearer token-of-{name}-for-tests")
}

pub fn manager() -> TestClient { client("mara") }
pub fn operator() -> TestClient { client("omar") }
pub fn scale() -> TestClient { client("scale-1") }

pub const usual_limits: Str =
  `{"min_average_grams":500.00,"light_below_grams":485.00,"max_light_bags":1}`

pub fn product_json(code: Str) -> Text {
  `{"product":"CODE","label_grams":500.00,"limits":LIMITS}`
    .replace("CODE", code)
    .replace("LIMITS", usual_limits)
}

// Each product's usual lot.
pub table TestProduct | lot: Str {
  whole               | "L1"
  diced               | "D"
}

pub fn add_line(line: Str, heads: Int) {
  body = json.object().put("line", line).put("heads", heads).finish()
  expect manager().post("/lines", body).status() == 201
}

pub fn open_lot(lot: Str, product: Str, line: Str = "north") -> Reply {
  operator()
    .post("/lots", json.object().put("lot", lot).put("line", line).put("product", product).finish())
}

pub fn bag_json(lot: Str, head: Int, grams: Grams) -> Text {
  json.object().put("lot", lot).put("head", head).put("grams", grams).finish()
}

pub fn batch_json(bags: [Text]) -> Text { `{"bags":[` + bags.join(",") + "]}" }

pub fn post_bags(bags: [Text]) {
  expect scale().post("/bags/batch", batch_json(bags)).status() == 201
}

// Posts these weights as one batch, from head 1 up. If `heads` is given, that many take turns.
pub fn fill(lot: Str, weights: [Grams], heads: Int? = none) {
  turn = heads else weights.size
  post_bags(List.filled_by(weights.size, i => bag_json(lot, i % turn + 1, weights[i])))
}

// Posts one bag, and returns the kinds of its signals.
pub fn weigh(lot: Str, head: Int, grams: Grams) -> Text {
  receipt = scale().post("/bags", bag_json(lot, head, grams))
  List.filled_by(receipt.int_at("signals.size"), i => receipt.text_at("signals.{i}.kind")).join(" ")
}

// Normal rounds are `spread` below and above 502 g by turns. As a baseline, the usual 500 g and
// 504 g give limits of 502 g ± 10.64 g, and a spread of 1 g gives 502 g ± 5.32 g.
fn normal_grams(round: Int, spread: Grams = 2) -> Grams {
  if round % 2 == 0 { 502 - spread } else { 502 + spread }
}

pub fn normal_rounds(
  lot: Str,
  count: Int,
  heads: [Int] = [1, 2, 3, 4],
  spread: Grams = 2,
) -> List<Text> {
  List.filled_by(
    count * heads.size,
    i => bag_json(lot, heads[i % heads.size], normal_grams(i / heads.size, spread)),
  )
}

pub fn period_json(product: Str, from: Moment, to: Moment? = none) -> Text {
  json.object().put("product", product).put("from", from).put("to", to).finish()
}

pub fn choose_baseline(product: Str, from: Moment, to: Moment? = none) -> Reply {
  manager().post("/lines/north/baselines", period_json(product, from, to))
}

// Posts these bags, and makes a baseline of all that the line has filled with the product.
fn fill_baseline(product: Str, bags: [Text]) -> Reply {
  post_bags(bags)
  chosen = choose_baseline(product, Moment.epoch())
  expect chosen.status() == 201
  chosen
}

// The body of a void or a restore.
fn correction_json(bags: [Int], reason: Str = "hand on the pan") -> Text {
  json.object().put("bags", copy bags).put("reason", reason).finish()
}

pub fn void(lot: Str, bags: [Int], reason: Str = "hand on the pan") -> Reply {
  manager().post("/lots/{lot}/voids", correction_json(bags, reason))
}

pub fn restore(lot: Str, bags: [Int], reason: Str = "wrong number") -> Reply {
  manager().post("/lots/{lot}/restores", correction_json(bags, reason))
}

// Adds both products and the line "north", and opens these lots of whole fruit on it.
pub fn set_up_plant(heads: Int, lots: [Str] = ["L1"]) {
  for product in TestProduct.all {
    expect manager().post("/products", product_json(product.name)).status() == 201
  }

  add_line("north", heads)
  for lot in lots { expect open_lot(lot, "whole").status() == 201 }
}

// Sets up the plant, and gives each of these products in turn its usual lot, with 20 normal rounds
// as its baseline. So on two heads, the first bag after one product's baseline is bag 41.
pub fn set_up_watched_line(heads: Int, products: [TestProduct] = [:whole], spread: Int = 2) {
  set_up_plant(heads, lots: [])
  (all_heads, width) = (List.filled_by(heads, i => i + 1), Grams(5.32) * spread)
  for product in products {
    expect open_lot(product.lot, product.name).status() == 201
    chosen = fill_baseline(product.name, normal_rounds(product.lot, 20, all_heads, Grams(spread)))
    expect head_1_limits(chosen) == "{502 - width} {502 + width}"
  }
}

// Some fields of a reply, as JSON, with spaces between.
fn fields(reply: Reply, paths: Str) -> Text { paths.words().map(it => reply.json_at(it)).join(" ") }

pub fn time_at(reply: Reply, path: Str) -> Moment {
  time.parse(reply.text_at(path)) else panic("the server sends RFC 3339")
}

// When the line's latest bag was weighed, as the manager reads it from the chart.
pub fn latest_time() -> Moment { time_at(manager().get("/lines/north/chart"), "items.0.at") }

fn diagnosis() -> Text {
  status = operator().get("/lines/north")
  "{status.text_at("diagnosis")} {status.json_at("moved_heads")}"
}

// The numbers of a list's bags, which it reads two to a page. `path` ends in "?" or "&".
pub fn listed_bags(path: Str) -> List<Int> {
  var numbers = List<Int>(), cursor = ""
  loop {
    page = operator().get("{path}limit=2&cursor={cursor}")
    for i in 0..page.int_at("items.size") { numbers.push(page.int_at("items.{i}.bag")) }
    if page.json_at("next") == "null" { return numbers }
    cursor = page.text_at("next")
  }
}

pub fn head_1_limits(baseline: Reply) -> Text {
  fields(baseline, "heads.0.lower_grams heads.0.upper_grams")
}

// For each of the line's baselines, by product and then number.
pub fn voided_since() -> List<Int> {
  listed = operator().get("/lines/north/baselines")
  List.filled_by(listed.int_at("items.size"), i => listed.int_at("items.{i}.voided_since"))
}

test "a line isn't called steady until it has a baseline for what it's packing" {
  with_server(() => {
    set_up_plant(4, lots: [])
    expect diagnosis() == "no_baseline []"
    for (lot, product) in [("L1", "whole"), ("D", "diced")] { _ = open_lot(lot, product) }
    post_bags(normal_rounds("L1", 20, spread: 1))
    _ = choose_baseline("whole", Clock.now() - 1m)
    expect diagnosis() == "steady []"
    fill("D", [900])
    expect diagnosis() == "no_baseline []"
    expect operator().get("/lines/north").json_at("heads_without_limits") == "[1,2,3,4]"
  })
}

test "operators are told which head drifts, and the alert is kept once it's over" {
  with_server(() => {
    set_up_watched_line(4, [:diced, :whole], spread: 1)
    for step in 0..7 { fill("L1", [502, 502, Grams(499 + step), 502]) }
    expect diagnosis() == "head_moved [3]"
    ongoing = operator().get("/lines/north/alerts")
    expect ongoing.json_at("items") == operator().get("/lines/north").json_at("alerts")
    expect ongoing.text_at("items.0.kind") == "drift"
      and ongoing.text_at("items.0.direction") == "heavier"

    fill("L1", [502, 502, 502, 502])
    expect diagnosis() == "steady []"
    ended = operator().get("/lines/north/alerts")
    expect ended.json_at("items") == ongoing.json_at("items").replace("true", "false")
    expect ended.int_at("items.0.first_bag") == 183 and ended.int_at("items.0.last_bag") == 187
  })
}

test "operators are told when the whole line moves, and of a head that has moved further" {
  with_server(() => {
    set_up_watched_line(4, [:diced, :whole], spread: 1)
    fill("L1", [492])
    expect diagnosis() == "undecided []"
    fill("L1", [492, 492, 492, 492])
    expect diagnosis() == "line_moved []"
    for _ in 0..2 { fill("L1", [492, 450, 492, 492]) }
    expect diagnosis() == "line_moved [2]"
  })
}

test "a head that stopped during a move of the line doesn't keep the line blamed" {
  with_server(() => {
    set_up_watched_line(4, [:diced, :whole], spread: 1)
    fill("L1", [492, 492, 492, 492])
    for _ in 0..8 { fill("L1", [502, 502, 502]) }
    expect diagnosis() == "line_moved []"  // Head 4 may only be slow.
    fill("L1", [502, 502, 502])
    expect diagnosis() == "steady []"
    for _ in 0..2 { fill("L1", [512, 502, 502]) }
    expect diagnosis() == "head_moved [1]"
  })
}

test "a head that was stopped because it had moved is still named" {
  with_server(() => {
    set_up_watched_line(4, [:diced, :whole], spread: 1)
    fill("L1", [502, 502, 502, 492])
    for _ in 0..12 { fill("L1", [502, 502, 502]) }
    expect diagnosis() == "head_moved [4]"
  })
}

test "a slow head's drift is compared with a fast one's bags from before a power cut" {
  with_server(() => {
    set_up_watched_line(4, [:diced, :whole], spread: 1)
    (others_rise, expected) = each((0, "head_moved [1]"), (1, "line_moved []"))
    for step in -2..=3 {
      if step == 2 {
        power_loss()
        start([])
      }

      fast = List.filled_by(15, i => bag_json("L1", 2 + i % 3, Grams(502 + others_rise * step)))
      _ = scale().post("/bags/batch", batch_json([bag_json("L1", 1, Grams(502 + step))] + fast))
    }

    expect diagnosis() == expected
  })
}

test "a new baseline ends the alerts under the old one" {
  with_server(() => {
    set_up_watched_line(4, [:diced, :whole], spread: 1)
    to = Clock.now()
    wait(1m)
    fill("L1", [520, 520, 520, 520])
    _ = choose_baseline("whole", to - 1m, to)
    expect diagnosis() == "steady []"
    expect not operator().get("/lines/north/alerts").contains(`"is_ongoing":true`)
  })
}

test "a line that packs two products at once is unwatched" {
  with_server(() => {
    set_up_watched_line(4, [:whole, :diced])
    expect diagnosis() == "steady []"
    for round in 0..20 {
      grams = normal_grams(round)
      post_bags([
        bag_json("L1", 1, 560),
        bag_json("D", 3, grams),
        bag_json("L1", 2, grams),
        bag_json("D", 4, grams),
      ])
    }

    expect diagnosis() == "unwatched []"
      and operator().get("/lines/north").json_at("alerts") == "[]"
    listed = operator().get("/lines/north/alerts")
    expect listed.int_at("items.size") == 20
    for i in 0..20 {
      expect listed.int_at("items.{i}.head") == 1 and listed.text_at("items.{i}.kind") == "outlier"
    }
  })
}

test "a late bag of another product leaves the line unwatched for nine bags a head" {
  with_server(() => {
    set_up_watched_line(4, [:whole, :diced])
    fill("L1", [502])
    expect diagnosis() == "steady []"
    bags = normal_rounds("D", 9)
    post_bags(bags[..35])
    expect diagnosis() == "unwatched []"
    post_bags(bags[35..])
    expect diagnosis() == "steady []"
  })
}

test "a head that moves is named, even while the product keeps changing" {
  with_server(() => {
    set_up_watched_line(4, [:whole, :diced])
    fill("L1", [502])
    fill("D", [500, 560, 500, 500, 504], heads: 4)
    expect diagnosis() == "head_moved [2]"
  })
}

test "a line is unwatched from when heads without limits fill, until they've stopped" {
  with_server(() => {
    set_up_plant(4)
    _ = fill_baseline("whole", normal_rounds("L1", 20, [1, 2]))
    expect diagnosis() == "steady []"
    expect operator().get("/lines/north").json_at("heads_without_limits") == "[3,4]"

    post_bags(List.filled_by(100, i => bag_json("L1", 3 + i % 2, 400)))
    expect diagnosis() == "unwatched []"
    kill()
    start([])
    expect diagnosis() == "unwatched []"

    post_bags(normal_rounds("L1", 8, [1, 2]))
    expect diagnosis() == "unwatched []"
    fill("L1", [500])
    expect diagnosis() == "steady []"
  })
}

test "an alert comes before a head without limits, and a new baseline forgets that head's bags" {
  with_server(() => {
    set_up_plant(4)
    _ = fill_baseline("whole", normal_rounds("L1", 20, [1, 2]))
    to = latest_time()
    fill("L1", [560, 500, 400])
    expect diagnosis() == "head_moved [1]"
    fill("L1", [500, 560, 400])
    expect diagnosis() == "undecided []"
    fill("L1", [560, 560, 400])
    expect diagnosis() == "line_moved []"

    expect choose_baseline("whole", Moment.epoch(), to).json_at("heads_without_limits") == "[3,4]"
    expect diagnosis() == "steady []"
    fill("L1", [500, 500, 400])
    expect diagnosis() == "unwatched []"
  })
}

test "a precise head that moves alone doesn't get the line blamed, until the others move too" {
  with_server(() => {
    set_up_plant(4)
    spreads: List<Grams> = [0.2, 2, 2, 2]
    bags = List.filled_by(80, i => bag_json("L1", i % 4 + 1, normal_grams(i / 4, spreads[i % 4])))
    _ = fill_baseline("whole", bags)
    for round in 0..12 {
      others = normal_grams(round)
      fill("L1", [504.5, others, others, others])
    }

    status = operator().get("/lines/north")
    scopes = List.filled_by(status.int_at("alerts.size"), i => {
      ["head", "kind", "scope"].map(field => status.json_at("alerts.{i}.{field}")).join(" ")
    })

    expect scopes == [`1 "outlier" "line"`, `1 "run" "head"`]
    expect diagnosis() == "head_moved [1]"
    fill("L1", [530, 530, 530, 530])
    expect diagnosis() == "line_moved []"
  })
}

// The next test compares the diagnosis with a model that keeps every bag, and works it out from the
// words of README.md. Its bags are on target, so that they raise no alerts.
type FewHeads = Int where 1 <= it <= 3
type Length = Int where 1 <= it <= 14

// A head fills some bags. First the line may switch to the other product, and the manager may give
// one a new baseline, with limits for the heads from 1 to `covers`.
data Streak { switches: Bool, choice: Choice?, head: FewHeads, length: Length }
data Choice { product: TestProduct, covers: FewHeads }
type Streaks = List<Streak> where it.size <= 12

// `baselines` has what each of a product's baselines covers, and a bag has the count of those then.
data ModelBag { product: TestProduct, head: Int, baseline: Int }
data Model { heads: Int, bags: List<ModelBag> = [], baselines: List<List<Int>> = [[], []] }

fn Model.add(edit self, product: TestProduct, head: Int) {
  @bags.push(ModelBag { product, head, baseline: @baselines[Int(product)].size })
}

fn Model.expected(self) -> Str {
  product = @bags[@bags.size - 1].product
  chosen = @baselines[Int(product)]
  covers = chosen.last() else return "no_baseline"

  is_change = List.filled_by(@bags.size, i => i > 0 and @bags[i].product != @bags[i - 1].product)
  if is_change.last_items(9 * @heads).count(it => it) >= 2 { return "unwatched" }

  last_other = @bags.find_last_where(bag => bag.product != product or bag.baseline != chosen.size)
  since_change = @bags[(last_other else -1) + 1..].map(bag => bag.head)
  for head in covers + 1..=@heads {
    later = since_change[(since_change.find_last_where(it => it == head) else continue) + 1..]
    has_stopped = later.any(other => later.count(it => it == other) >= 9)
    if not has_stopped { return "unwatched" }
  }

  "steady"
}

// `filled_at` has when each head filled its first bags, for one product and then the other.
fn Model.choose(edit self, choice: Choice, filled_at: [Moment]) {
  covers = min(choice.covers, @heads)
  to = filled_at[Int(choice.product) * @heads + covers - 1]
  expect choose_baseline(choice.product.name, Moment.epoch(), to).status() == 201
  @baselines[Int(choice.product)].push(covers)
  expect diagnosis() == "{@expected()} []"
}

test "a line without alerts is steady just when a fault would have been seen" (
  heads: FewHeads,
  covers: FewHeads,
  streaks: Streaks,
) {
  with_server(() => {
    set_up_plant(heads, lots: [])
    var model = Model { heads }, filled_at = List<Moment>()
    for product in TestProduct.all {
      _ = open_lot(product.lot, product.name)

      // One head fills after another, so that a period can leave out the last ones.
      for head in 1..=heads {
        wait(1s)
        post_bags(normal_rounds(product.lot, 20, [head]))
        for _ in 0..20 { model.add(product, head) }
        filled_at.push(latest_time())
      }
    }

    for product in TestProduct.all { model.choose(Choice { product, covers }, filled_at) }
    var product = TestProduct.diced
    for streak in streaks {
      if streak.switches {
        product = if product is :whole { :diced } else { :whole }
      }

      if streak.choice is some(choice) { model.choose(choice, filled_at) }
      for _ in 0..streak.length {
        expect weigh(product.lot, min(streak.head, heads), 502) == ""
        model.add(product, min(streak.head, heads))
        expect diagnosis() == "{model.expected()} []"
      }
    }
  })
}

test "a voided bag leaves its open lot, and stays on the chart with its first void" {
  with_server(() => {
    set_up_plant(2)
    fill("L1", [498, 499, 5_000, 498], heads: 2)
    wait(1m)
    began = Clock.now() - 1ms
    report = void("L1", [3, 3])
    ended = Clock.now()
    expect fields(report, "bags average_grams excess_grams shortfall_grams") == "3 498.33 0.00 5.00"
    expect fields(report, "voided_bags rests_on_voids") == "1 false"
    expect fields(report, "heads.0.bags heads.0.voided_bags heads.1.voided_bags") == "1 1 0"
    expect fields(operator().get("/giveaway"), "products.0.bags excess_grams") == "3 0.00"

    wait(1m)
    again = void("L1", [3], "another reason")
    expect again.status() == 200 and again.body == report.body

    power_loss()
    start([])
    chart = operator().get("/lines/north/chart")
    expect fields(chart, "items.0.void items.2.void items.3.void") == "null null null"
    expect fields(chart, "items.1.grams items.1.void.by items.1.void.reason")
      == `5000.00 "mara" "hand on the pan"`
    expect began <= time_at(chart, "items.1.void.at") <= ended
    expect listed_bags("/lots/L1/bags?") == [1, 4, 2, 3]
    expect operator().post("/lots/L1/close", "").text_at("status") == "failed"
  })
}

test "a pass that rests on a void says so, and a void after closing changes no figure" {
  with_server(() => {
    set_up_plant(2)
    fill("L1", [510, 480, 510, 480, 525], heads: 2)
    expect fields(void("L1", [4]), "bags average_grams light_bags rests_on_voids")
      == "4 506.25 1 true"

    closed = operator().post("/lots/L1/close", "")
    expect fields(closed, "status voided_bags rests_on_voids") == `"passed" 1 true`
    late = void("L1", [2, 4])
    expect late.status() == 200 and late.body == with_corrections(closed, 1)
    expect fields(operator().get("/giveaway"), "products.0.bags excess_grams") == "4 45.00"

    voids = operator().get("/lots/L1/voids")
    expect fields(voids, "items.size items.0.bag items.1.bag") == "2 2 4"
    expect fields(voids, "items.0.void.after_close items.1.void.after_close") == "true false"
  })
}

test "a lot whose bags are all voided fails" {
  with_server(() => {
    set_up_plant(2)
    fill("L1", [510, 510])
    _ = void("L1", [1, 2])
    expect fields(operator().post("/lots/L1/close", ""), "status bags average_grams rests_on_voids")
      == `"failed" 0 null false`
  })
}

// Bodies that are refused, as a void and as a restore.
fn bad_corrections() -> List<Text> {
  [
    correction_json([]),
    correction_json([1; 1_001]),
    correction_json([1], ""),
    correction_json([1], "   "),
    correction_json([1], "\t\n\u{a0}\u{3000}"),
    correction_json([1], "x".repeat(201)),
    `{"bags":[1]}`,
    `{"reason":"wet"}`,
    `{"bags":[1.5],"reason":"wet"}`,
  ]
}

test "a bad void is refused, along with the rest of its bags" {
  with_server(() => {
    set_up_plant(2, lots: ["L1", "L2"])
    for lot in ["L1", "L2"] { fill(lot, [500]) }
    for caller in [operator(), scale()] {
      expect caller.post("/lots/L1/voids", correction_json([1])).status() == 403
    }

    for bad in bad_corrections() { expect manager().post("/lots/L1/voids", bad).status() == 400 }
    for other in [2, 3, 0, -1, Int.max_value()] {
      refused = void("L1", [1, other])
      expect refused.status() == 404 and refused.text_at("error") == "unknown_bag"
    }

    expect void("L3", [1]).text_at("error") == "unknown_lot"
    expect operator().get("/lots/L1/bags").json_at("items.0.void") == "null"
    expect operator().get("/lots/L1/voids").body == `{"items":[],"next":null}`
    expect void("L1", [1; 1_000], "🍑".repeat(200)).int_at("voided_bags") == 1
  })
}

test "a lot's voids are listed by number, without another lot's" {
  with_server(() => {
    set_up_plant(2, lots: ["L1", "L10"])
    for lot in ["L1", "L10", "L1"] { fill(lot, [503, 502, 501, 500], heads: 2) }
    for (lot, bag) in [("L1", 12), ("L10", 6), ("L1", 2), ("L1", 10), ("L1", 1), ("L1", 9)] {
      expect void(lot, [bag]).status() == 200
    }

    expect listed_bags("/lots/L1/voids?") == [1, 2, 9, 10, 12]
    expect listed_bags("/lots/L10/voids?") == [6]
    expect operator().get("/lots/L2/voids").text_at("error") == "unknown_lot"
  })
}

test "when a lot is closed as its bag is voided twice, the one void agrees with the verdict" {
  with_server(() => {
    set_up_plant(2)
    fill("L1", [498, 5_000])
    replies = simulate(only: [], () => tasks.map_index(3, i => {
      if i == 0 { operator().post("/lots/L1/close", "") } else { void("L1", [2], "reason {i}") }
    }))

    expect replies.all(reply => reply.status() == 200)
    expect listed_bags("/lots/L1/voids?") == [2]
    was_late = operator().get("/lots/L1/voids").json_at("items.0.void.after_close") == "true"
    expect operator().get("/lots/L1").body
      == with_corrections(replies[0], if was_late { 1 } else { 0 })
    expect fields(replies[0], "status bags voided_bags")
      == if was_late { `"passed" 2 0` } else { `"failed" 1 1` }
  })
}

test "whatever fails, an acknowledged void is kept, and its bags are voided all or none" {
  with_server(() => {
    set_up_plant(2)
    fill("L1", [501, 5_000, 5_000], heads: 2)
    reply = simulate(() => void("L1", [2, 3]))

    voided = listed_bags("/lots/L1/voids?")
    expect voided == [2, 3] or (voided.is_empty() and reply.end is not :status(200))
    expect operator().get("/lots/L1").int_at("voided_bags") == voided.size
    expect fields(void("L1", [2, 3]), "bags voided_bags excess_grams") == "1 2 1.00"
  })
}

// Head 1 fills 505 g and head 2 a normal bag. Returns the kinds of head 1's signals.
fn heavy_round(round: Int) -> Text {
  kinds = weigh("L1", 1, 505)
  expect weigh("L1", 2, normal_grams(round)) == ""
  kinds
}

test "a run ends when one of its last nine bags is voided, and the next starts after that bag" {
  is_closed = each(false, true)
  with_server(() => {
    set_up_watched_line(2)
    _ = open_lot("L2", "whole")
    for round in 0..10 { fill("L2", [505, normal_grams(round)]) }
    if is_closed { _ = operator().post("/lots/L2/close", "") }
    expect diagnosis() == "head_moved [1]"
    _ = void("L2", [41])
    expect diagnosis() == "head_moved [1]"
    _ = void("L2", [51])
    expect diagnosis() == "steady []"
    expect fields(
      operator().get("/lines/north/alerts"),
      "items.size items.0.scope items.0.is_ongoing",
    ) == `1 "head" false`
    expect operator().get("/lines/north/chart?head=1").text_at("items.0.signals.0.kind") == "run"

    for round in 10..14 { expect heavy_round(round) == "" }
    expect heavy_round(14) == "run"
  })
}

test "a voided outlier ends, and its weight isn't compared with another head's" {
  is_voided = each(true, false)
  with_server(() => {
    set_up_watched_line(2)
    expect weigh("L1", 2, 5_000) == "outlier" and diagnosis() == "undecided []"
    if is_voided {
      _ = void("L1", [41])
      expect fields(operator().get("/lines/north"), "diagnosis bags") == `"steady" 41`
      expect fields(operator().get("/lines/north/alerts"), "items.0.kind items.0.is_ongoing")
        == `"outlier" false`
    }

    _ = weigh("L1", 1, 560)
    expect diagnosis() == if is_voided { "undecided []" } else { "line_moved [2]" }
    _ = weigh("L1", 2, 500)
    expect diagnosis() == if is_voided { "head_moved [1]" } else { "line_moved []" }
  })
}

test "another head's alert keeps its scope after a void, until the next bag decides it afresh" {
  with_server(() => {
    set_up_watched_line(2)
    fill("L1", [560, 5_000])
    _ = void("L1", [42])
    kill()
    start([])
    expect diagnosis() == "line_moved []"
    _ = weigh("L1", 1, 560)
    expect diagnosis() == "undecided []"
    _ = weigh("L1", 2, 500)
    expect diagnosis() == "head_moved [1]"
  })
}

test "a voided bag of another product is still a product change" {
  with_server(() => {
    set_up_watched_line(2)
    _ = open_lot("D", "diced")
    for _ in 0..5 { expect weigh("L1", 1, 505) == "" }
    expect weigh("D", 2, 500) == "" and void("D", [46]).status() == 200
    for _ in 0..4 { expect weigh("L1", 1, 505) == "" }
    expect diagnosis() == "unwatched []"
  })
}

test "a voided bag still counts in whether a head is filling or has stopped" {
  with_server(() => {
    set_up_plant(4)
    _ = fill_baseline("whole", normal_rounds("L1", 20, [1, 2]))
    _ = weigh("L1", 3, 400)
    _ = void("L1", [41])
    expect diagnosis() == "unwatched []"
    post_bags(normal_rounds("L1", 9, [1]))
    _ = void("L1", [43, 50])
    expect diagnosis() == "steady []"
  })
}

test "a restored bag counts in its lot again, and its void stays on record" {
  with_server(() => {
    set_up_plant(2)
    fill("L1", [510, 480, 510, 480, 525], heads: 2)
    unvoided = operator().get("/lots/L1")
    expect fields(void("L1", [4]), "rests_on_voids") == "true"
    first = operator().get("/lots/L1/voids").json_at("items.0.void")

    wait(1m)
    began = Clock.now() - 1ms
    report = restore("L1", [4, 4])
    ended = Clock.now()
    expect report.status() == 200 and report.body == unvoided.body
    expect fields(report, "bags average_grams light_bags excess_grams shortfall_grams")
      == "5 501.00 2 45.00 40.00"
    expect fields(report, "voided_bags rests_on_voids heads.1.bags") == "0 false 2"
    expect operator().get("/giveaway").int_at("products.0.bags") == 5

    wait(1m)
    again = restore("L1", [1, 4], "another reason")
    expect again.status() == 200 and again.body == report.body

    power_loss()
    start([])
    chart = operator().get("/lines/north/chart")
    at = "items.1.past_voids.0.restored.at"
    restored = `"restored":{"by":"mara","at":` + chart.json_at(at) + `,"reason":"wrong number"}`
    expect chart.json_at("items.1.void") == "null" and began <= time_at(chart, at) <= ended
    expect chart.json_at("items.1.past_voids") == "[" + first.trim_suffix("}") + ",{restored}}]"
    for i in [0, 2, 3, 4] { expect chart.json_at("items.{i}.past_voids") == "[]" }
    expect operator().get("/lots/L1/voids").json_at("items") == "[{chart.json_at("items.1")}]"
    expect operator().post("/lots/L1/close", "").text_at("status") == "failed"
  })
}

test "a restored bag can be voided again, and its past voids come oldest first" {
  with_server(() => {
    set_up_plant(2)
    fill("L1", [498, 5_000, 499], heads: 2)
    _ = void("L1", [2], "first")
    _ = restore("L1", [2])
    expect fields(void("L1", [2], "second"), "bags average_grams voided_bags") == "2 498.50 1"
    expect fields(
      operator().get("/lots/L1/voids"),
      "items.size items.0.void.reason items.0.past_voids.size items.0.past_voids.0.reason",
    ) == `1 "second" 1 "first"`

    expect fields(restore("L1", [2]), "bags average_grams voided_bags") == "3 1999.00 0"
    expect fields(
      operator().get("/lots/L1/voids"),
      "items.0.void items.0.past_voids.0.reason items.0.past_voids.1.reason",
    ) == `null "first" "second"`
  })
}

test "a bad restore is refused, along with the rest of its bags" {
  with_server(() => {
    set_up_plant(2, lots: ["L1", "L2"])
    for lot in ["L1", "L2"] { fill(lot, [500]) }
    _ = void("L1", [1])
    voided = operator().get("/lots/L1/voids")
    for caller in [operator(), scale()] {
      expect caller.post("/lots/L1/restores", correction_json([1])).status() == 403
    }

    for bad in bad_corrections() {
      expect manager().post("/lots/L1/restores", bad).status() == 400
    }

    for other in [2, 3, 0, -1, Int.max_value()] {
      refused = restore("L1", [1, other])
      expect refused.status() == 404 and refused.text_at("error") == "unknown_bag"
    }

    expect restore("L3", [1]).text_at("error") == "unknown_lot"
    expect operator().get("/lots/L1/voids").body == voided.body
    expect voided.json_at("items.0.past_voids") == "[]"
    expect restore("L1", [1; 1_000], "🍑".repeat(200)).int_at("bags") == 1
  })
}

test "a restore changes no figure of a closed lot, whenever the bag was voided" {
  with_server(() => {
    set_up_plant(2)
    fill("L1", [510, 480, 510, 480, 525], heads: 2)
    _ = void("L1", [4])
    closed = operator().post("/lots/L1/close", "")
    giveaway = operator().get("/giveaway")
    expect fields(closed, "status voided_bags rests_on_voids") == `"passed" 1 true`
    for _ in 0..2 {
      expect void("L1", [2, 4]).body == with_corrections(closed, 1)
      expect restore("L1", [2, 4]).body == with_corrections(closed, 1)
    }

    expect operator().get("/giveaway").body == giveaway.body
    voids = operator().get("/lots/L1/voids")
    expect fields(voids, "items.0.void items.0.past_voids.0.after_close") == "null true"
    expect fields(
      voids,
      "items.1.void items.1.past_voids.0.after_close items.1.past_voids.1.after_close",
    ) == "null false true"
  })
}

test "a restore brings back no alert, and the next run still starts after that bag" {
  with_server(() => {
    set_up_watched_line(2)
    for round in 0..10 { _ = heavy_round(round) }
    expect diagnosis() == "head_moved [1]"
    _ = void("L1", [51])
    expect diagnosis() == "steady []"
    alerts = operator().get("/lines/north/alerts")
    expect restore("L1", [51]).int_at("bags") == 60 and diagnosis() == "steady []"
    expect operator().get("/lines/north/alerts").body == alerts.body

    for round in 10..14 { expect heavy_round(round) == "" }
    expect heavy_round(14) == "run"
  })
}

test "a restored bag's weight isn't compared with another head's" {
  with_server(() => {
    set_up_watched_line(2)
    _ = weigh("L1", 2, 5_000)
    _ = void("L1", [41])
    _ = restore("L1", [41])
    _ = weigh("L1", 1, 560)
    expect diagnosis() == "undecided []"
    _ = weigh("L1", 2, 500)
    expect diagnosis() == "head_moved [1]"
  })
}

test "voiding a restored bag again doesn't unsettle an alert that it had no say in" {
  with_server(() => {
    set_up_watched_line(2)
    fill("L1", [500, 5_000])
    _ = void("L1", [42])
    _ = restore("L1", [42])
    fill("L1", [560, 500])

    // Head 2 then stops, so nobody could answer if the scope were decided afresh.
    for _ in 0..10 { _ = weigh("L1", 1, 560) }
    expect diagnosis() == "head_moved [1]"
    expect void("L1", [42]).int_at("voided_bags") == 1
    _ = weigh("L1", 1, 560)
    expect diagnosis() == "head_moved [1]"
  })
}

test "when a lot is closed as its bag is restored twice and voided, its report has the bag at most once" {
  with_server(() => {
    set_up_plant(2)
    fill("L1", [498, 5_000])
    _ = void("L1", [2])
    replies = simulate(only: [], () => tasks.map_index(4, i => match i {
      0 => operator().post("/lots/L1/close", "")
      1 => void("L1", [2], "again")
      else => restore("L1", [2], "reason {i}")
    }))

    expect replies.all(reply => reply.status() == 200)
    expect fields(replies[0], "status bags voided_bags") is `"passed" 2 0` | `"failed" 1 1`

    // The second void may come before both restores, between them or after them.
    point = operator().get("/lots/L1/voids")
    is_voided = point.json_at("items.0.void") != "null"
    expect (point.int_at("items.0.past_voids.size"), is_voided) is (1, _) | (2, false)

    was_voided = replies[0].int_at("voided_bags") == 1
    expect operator().get("/lots/L1").body
      == with_corrections(replies[0], if is_voided == was_voided { 0 } else { 1 })
  })
}

test "whatever fails, an acknowledged restore is kept, and its bags are restored all or none" {
  with_server(() => {
    set_up_plant(2)
    fill("L1", [501, 502, 503], heads: 2)
    _ = void("L1", [2, 3])
    reply = simulate(() => restore("L1", [2, 3]))

    records =
      fields(operator().get("/lots/L1/voids"), "items.0.past_voids.size items.1.past_voids.size")
    found = "{records} {operator().get("/lots/L1").int_at("bags")}"
    expect found == "1 1 3" or (found == "0 0 1" and reply.end is not :status(200))
    expect fields(restore("L1", [2, 3]), "bags voided_bags excess_grams") == "3 0 6.00"
  })
}

test "with nothing to upgrade, the server starts on a full disk" {
  with_server(() => {
    set_up_watched_line(2)
    kill()
    scenarios.set_disk_fault(:full)
    start([])
    expect voided_since() == [0]
  })
}

test "a head that drifts is named, while the others fill as they did in the baseline" {
  heads = each(2, 24)
  (rounds, first, step) = each<(Int, Grams, Grams)>((6, 501, 1), (16, 492, 1.5), (13, 503, -1))
  with_server(() => {
    set_up_watched_line(heads)
    for round in 0..rounds {
      fill("L1", [first + step * round] + List.filled(heads - 1, normal_grams(round)))
      if round >= 5 { expect diagnosis() == "head_moved [1]" }
    }
  })
}

test "a drift of the whole line names no head, even if one rises unevenly" {
  (rounds, first, step, wobble) =
    each<(Int, Grams, Grams, Grams)>((6, 501, 1, 0), (16, 498, 1.5, 2))
  with_server(() => {
    set_up_watched_line(2)
    for round in 0..rounds {
      grams = first + step * round
      fill("L1", [grams, if round % 2 == 0 { grams - wobble } else { grams + wobble }])
      if round >= 5 { expect diagnosis() == "line_moved []" }
    }
  })
}

test "the blame goes by the heads that are filling, and is undecided if no other is" {
  // A head that has no weight here fills normal bags.
  (heads, filling, expected) = each<(Int, List<Grams?>, Str)>(
    (3, [560, 560], "line_moved []"),
    (4, [560, none], "head_moved [1]"),
    (3, [560], "undecided []"),
  )

  with_server(() => {
    set_up_watched_line(heads)
    for round in 0..100 {
      fill("L1", filling.map(grams => grams else normal_grams(round)))
      if round >= 9 { expect diagnosis() == expected }
    }
  })
}

test "a closed lot's report says that a bag has since been voided, until it's restored" {
  with_server(() => {
    set_up_plant(2)
    fill("L1", [498, 499, 5_000, 498], heads: 2)
    shown = "corrected_since_close status bags excess_grams voided_bags"
    expect fields(operator().post("/lots/L1/close", ""), shown) == `0 "passed" 4 4500.00 0`
    report = void("L1", [3])
    expect fields(report, shown) == `1 "passed" 4 4500.00 0`
    expect operator().get("/lots").json_at("items") == "[{report.body}]"
    expect fields(restore("L1", [3]), shown) == `0 "passed" 4 4500.00 0`
  })
}

// What a lot's report was at closing, but for this many corrections since.
fn with_corrections(closed: Reply, count: Int) -> Text {
  expect closed.int_at("corrected_since_close") == 0
  closed.body.replace(`"corrected_since_close":0`, `"corrected_since_close":` + "{count}")
}

test "a restore after closing is a correction too, until the bag is voided again" {
  with_server(() => {
    set_up_plant(2)
    fill("L1", [510, 480, 510, 480, 525], heads: 2)
    expect void("L1", [4]).int_at("corrected_since_close") == 0
    closed = operator().post("/lots/L1/close", "")
    expect closed.text_at("status") == "passed"
    expect restore("L1", [4]).body == with_corrections(closed, 1)
    expect void("L1", [1]).body == with_corrections(closed, 2)
    expect void("L1", [4]).body == with_corrections(closed, 1)
    kill()
    start([])
    expect operator().get("/lots/L1").body == with_corrections(closed, 1)
  })
}

// Bags 1 to 3 are in L1, and 4 to 6 in L10.
type SixBags = Int where 1 <= it <= 6
data Correction { bag: SixBags, is_void: Bool }
type Corrections = List<Correction> where it.size <= 10

test "a closed lot's report differs from the one at closing by just its count of corrected bags" (
  earlier: Corrections,
  later: Corrections,
) {
  with_server(() => {
    set_up_plant(2, lots: ["L1", "L10"])
    for lot in ["L1", "L10"] { fill(lot, [510, 480, 525], heads: 2) }

    var is_voided = [false; 6]
    for it in earlier {
      expect it.make(edit is_voided).int_at("corrected_since_close") == 0
    }

    closed = operator().post("/lots/L1/close", "")
    was_voided = copy is_voided
    for it in later {
      reply = it.make(edit is_voided)
      count = [0, 1, 2].count(i => is_voided[i] != was_voided[i])
      (report, still_open) = (with_corrections(closed, count), operator().get("/lots/L10"))
      expect operator().get("/lots/L1").body == report
      expect operator().post("/lots/L1/close", "").body == report
      expect still_open.int_at("corrected_since_close") == 0
      expect reply.body == if it.bag <= 3 { report } else { still_open.body }
      expect operator().get("/lots").json_at("items") == "[{still_open.body},{report}]"
    }
  })
}

fn Correction.make(self, edit is_voided: [Bool; 6]) -> Reply {
  is_voided[@bag - 1] = @is_void
  lot = if @bag <= 3 { "L1" } else { "L10" }
  if @is_void { void(lot, [@bag]) } else { restore(lot, [@bag]) }
}

// The diagnosis, the named heads and each ongoing alert's scope.
fn blame() -> Text {
  status = operator().get("/lines/north")
  scopes = List.filled_by(status.int_at("alerts.size"), i => {
    fields(status, "alerts.{i}.head alerts.{i}.kind alerts.{i}.scope").replace(`"`, "")
  })

  "{diagnosis()}: {scopes.join(", ")}"
}

// Each of these bags has a head and a weight, but for the wrong reading, which has none. That's
// voided, and may be restored, before the `later` bags. Expects the same blame after each of those,
// whatever it was, and returns the last.
fn blame_after_void(bags: [(Int, Grams?)], later: [(Int, Grams)]) -> Text {
  number = 41 + (bags.find_where(bag => bag.1 is none) else panic("one reading is wrong"))
  var seen = List<List<Text>>()
  for wrong in [Grams(0), Grams(502), Grams(5_000)] {
    for is_restored in [false, true] {
      with_server(() => {
        set_up_watched_line(2)
        post_bags(bags.map(((head, grams)) => bag_json("L1", head, grams else wrong)))
        expect void("L1", [number]).status() == 200
        if is_restored { expect restore("L1", [number]).status() == 200 }
        seen.push(later.map(((head, grams)) => {
          _ = weigh("L1", head, grams)
          blame()
        }))
      })
    }
  }

  expect seen.size == 6
  for blames in seen { expect blames == seen[0] }
  seen[0][later.size - 1]
}

test "what a voided bag weighed doesn't decide the scope of its own head's next outlier" {
  expect blame_after_void([(1, 552), (2, none), (2, 520)], [(2, 520)])
    == "head_moved [1]: 1 outlier head, 2 outlier undecided"
  expect blame_after_void([(1, 520), (2, none), (2, 520)], [(1, 502)])
    == "undecided []: 2 outlier undecided"
}

test "what a voided bag weighed doesn't decide the scope of its own head's run" {
  var bags: List<(Int, Grams?)> = [(2, none), (2, 505), (1, 502)]
  bags.grow_by(8, (2, 505))
  bags.append([(1, 502), (2, 505)])
  expect blame_after_void(bags, [(2, 505), (1, 502)]) == "head_moved [2]: 2 run head"
}

test "the server doesn't start if two roles share a name or a token" {
  clash = each(
    "OPERATOR_TOKENS=mara:a-token-of-its-own-for-tests",
    "OPERATOR_TOKENS=omar:token-of-scale-1-for-tests",
  )
  scenarios.run(main, autostart: false, settings: [tokens[0], clash, tokens[2]], () => {
    ended = scenarios.run_command("")
    expect ended.exit_code == 2 and ended.stderr.contains("shares a name or a token")
  })
}
