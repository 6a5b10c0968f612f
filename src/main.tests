// The tests in scenes/ run the real server on a simulated network, disk and clock, with a file for
// each subject. This one has the helpers that they share, and the tests of starting the server.
import json
import tasks
import time
import server/scenarios { Reply, TestClient, as_user, kill, power_loss, start, wait }
import ./units { Grams }

with scenarios

const tokens: List<Text> = [
  "MANAGER_TOKENS=mara:token-of-mara-for-tests",
  "OPERATOR_TOKENS=omar:token-of-omar-for-tests",
  "SCALE_TOKENS=scale-1:token-of-scale-1-for-tests,scale-2:token-of-scale-2-for-tests",
]

pub fn with_server(scene: fn()) { scenarios.run(main, settings: tokens, scene) }

pub fn with_scale_tokens(setting: Text, scene: fn()) {
  scenarios.run(main, settings: [tokens[0], tokens[1], setting], scene)
}

pub fn client(name: Str) -> TestClient {
  as_user(name).with_header("authorization", "Bearer token-of-{name}-for-tests")
}

pub fn manager() -> TestClient { client("mara") }
pub fn operator() -> TestClient { client("omar") }
pub fn scale() -> TestClient { client("scale-1") }

pub const usual_limits: Str =
  `{"min_average_grams":500.00,"light_below_grams":485.00,"max_light_bags":1}`

pub fn product_json(code: Str) -> Text {
  `{"product":"CODE","label_grams":500.00,"limits":LIMITS}`
    .replace("CODE", code)
    .replace("LIMITS", usual_limits)
}

// Each product's usual lot.
pub table TestProduct | lot: Str {
  whole               | "L1"
  diced               | "D"
}

pub fn add_line(line: Str, heads: Int) {
  body = json.object().put("line", line).put("heads", heads).finish()
  expect manager().post("/lines", body).status() == 201
}

pub fn open_lot(lot: Str, product: Str, line: Str = "north") -> Reply {
  operator()
    .post("/lots", json.object().put("lot", lot).put("line", line).put("product", product).finish())
}

pub fn bag_json(lot: Str, head: Int, grams: Grams) -> Text {
  json.object().put("lot", lot).put("head", head).put("grams", grams).finish()
}

pub fn batch_json(bags: [Text]) -> Text { `{"bags":[` + bags.join(",") + "]}" }

pub fn post_bags(bags: [Text]) {
  expect scale().post("/bags/batch", batch_json(bags)).status() == 201
}

// Posts these weights as one batch, from head 1 up. If `heads` is given, that many take turns.
pub fn fill(lot: Str, weights: [Grams], heads: Int? = none) {
  turn = heads else weights.size
  post_bags(List.filled_by(weights.size, i => bag_json(lot, i % turn + 1, weights[i])))
}

// Posts one bag, and returns the kinds of its signals.
pub fn weigh(lot: Str, head: Int, grams: Grams) -> Text {
  receipt = scale().post("/bags", bag_json(lot, head, grams))
  List.filled_by(receipt.int_at("signals.size"), i => receipt.text_at("signals.{i}.kind")).join(" ")
}

// Normal rounds are `spread` below and above 502 g by turns. As a baseline, the usual 500 g and
// 504 g give limits of 502 g ± 10.64 g, and a spread of 1 g gives 502 g ± 5.32 g.
pub fn normal_grams(round: Int, spread: Grams = 2) -> Grams {
  if round % 2 == 0 { 502 - spread } else { 502 + spread }
}

pub fn normal_rounds(
  lot: Str,
  count: Int,
  heads: [Int] = [1, 2, 3, 4],
  spread: Grams = 2,
) -> List<Text> {
  List.filled_by(
    count * heads.size,
    i => bag_json(lot, heads[i % heads.size], normal_grams(i / heads.size, spread)),
  )
}

pub fn period_json(product: Str, from: Moment, to: Moment? = none) -> Text {
  json.object().put("product", product).put("from", from).put("to", to).finish()
}

pub fn choose_baseline(product: Str, from: Moment, to: Moment? = none) -> Reply {
  manager().post("/lines/north/baselines", period_json(product, from, to))
}

// Posts these bags, and makes a baseline of all that the line has filled with the product.
pub fn fill_baseline(product: Str, bags: [Text]) -> Reply {
  post_bags(bags)
  chosen = choose_baseline(product, Moment.epoch())
  expect chosen.status() == 201
  chosen
}

// The body of a void or a restore.
fn correction_json(bags: [Int], reason: Str = "hand on the pan") -> Text {
  json.object().put("bags", copy bags).put("reason", reason).finish()
}

pub fn void(lot: Str, bags: [Int], reason: Str = "hand on the pan") -> Reply {
  manager().post("/lots/{lot}/voids", correction_json(bags, reason))
}

pub fn restore(lot: Str, bags: [Int], reason: Str = "wrong number") -> Reply {
  manager().post("/lots/{lot}/restores", correction_json(bags, reason))
}

// Adds both products and the line "north", and opens these lots of whole fruit on it.
pub fn set_up_plant(heads: Int, lots: [Str] = ["L1"]) {
  for product in TestProduct.all {
    expect manager().post("/products", product_json(product.name)).status() == 201
  }

  add_line("north", heads)
  for lot in lots { expect open_lot(lot, "whole").status() == 201 }
}

// Sets up the plant, and gives each of these products in turn its usual lot, with 20 normal rounds
// as its baseline. So on two heads, the first bag after one product's baseline is bag 41.
pub fn set_up_watched_line(heads: Int, products: [TestProduct] = [:whole], spread: Int = 2) {
  set_up_plant(heads, lots: [])
  (all_heads, width) = (List.filled_by(heads, i => i + 1), Grams(5.32) * spread)
  for product in products {
    expect open_lot(product.lot, product.name).status() == 201
    chosen = fill_baseline(product.name, normal_rounds(product.lot, 20, all_heads, Grams(spread)))
    expect head_1_limits(chosen) == "{502 - width} {502 + width}"
  }
}

// Some fields of a reply, as JSON, with spaces between.
pub fn fields(reply: Reply, paths: Str) -> Text {
  paths.words().map(it => reply.json_at(it)).join(" ")
}

pub fn time_at(reply: Reply, path: Str) -> Moment {
  time.parse(reply.text_at(path)) else panic("the server sends RFC 3339")
}

// When the line's latest bag was weighed, as the manager reads it from the chart.
pub fn latest_time() -> Moment { time_at(manager().get("/lines/north/chart"), "items.0.at") }

pub fn diagnosis() -> Text {
  status = operator().get("/lines/north")
  "{status.text_at("diagnosis")} {status.json_at("moved_heads")}"
}

// The numbers of a list's bags, which it reads two to a page. `path` ends in "?" or "&".
pub fn listed_bags(path: Str) -> List<Int> {
  var numbers = List<Int>(), cursor = ""
  loop {
    page = operator().get("{path}limit=2&cursor={cursor}")
    for i in 0..page.int_at("items.size") { numbers.push(page.int_at("items.{i}.bag")) }
    if page.json_at("next") == "null" { return numbers }
    cursor = page.text_at("next")
  }
}

pub fn head_1_limits(baseline: Reply) -> Text {
  fields(baseline, "heads.0.lower_grams heads.0.upper_grams")
}

// For each of the line's baselines, by product and then number.
pub fn voided_since() -> List<Int> {
  listed = operator().get("/lines/north/baselines")
  List.filled_by(listed.int_at("items.size"), i => listed.int_at("items.{i}.voided_since"))
}

test "a voided bag leaves its open lot, and stays on the chart with its first void" {
  with_server(() => {
    set_up_plant(2)
    fill("L1", [498, 499, 5_000, 498], heads: 2)
    wait(1m)
    began = Clock.now() - 1ms
    report = void("L1", [3, 3])
    ended = Clock.now()
    expect fields(report, "bags average_grams excess_grams shortfall_grams") == "3 498.33 0.00 5.00"
    expect fields(report, "voided_bags rests_on_voids") == "1 false"
    expect fields(report, "heads.0.bags heads.0.voided_bags heads.1.voided_bags") == "1 1 0"
    expect fields(operator().get("/giveaway"), "products.0.bags excess_grams") == "3 0.00"

    wait(1m)
    again = void("L1", [3], "another reason")
    expect again.status() == 200 and again.body == report.body

    power_loss()
    start([])
    chart = operator().get("/lines/north/chart")
    expect fields(chart, "items.0.void items.2.void items.3.void") == "null null null"
    expect fields(chart, "items.1.grams items.1.void.by items.1.void.reason")
      == `5000.00 "mara" "hand on the pan"`
    expect began <= time_at(chart, "items.1.void.at") <= ended
    expect listed_bags("/lots/L1/bags?") == [1, 4, 2, 3]
    expect operator().post("/lots/L1/close", "").text_at("status") == "failed"
  })
}

test "a pass that rests on a void says so, and a void after closing changes no figure" {
  with_server(() => {
    set_up_plant(2)
    fill("L1", [510, 480, 510, 480, 525], heads: 2)
    expect fields(void("L1", [4]), "bags average_grams light_bags rests_on_voids")
      == "4 506.25 1 true"

    closed = operator().post("/lots/L1/close", "")
    expect fields(closed, "status voided_bags rests_on_voids") == `"passed" 1 true`
    late = void("L1", [2, 4])
    expect late.status() == 200 and late.body == with_corrections(closed, 1)
    expect fields(operator().get("/giveaway"), "products.0.bags excess_grams") == "4 45.00"

    voids = operator().get("/lots/L1/voids")
    expect fields(voids, "items.size items.0.bag items.1.bag") == "2 2 4"
    expect fields(voids, "items.0.void.after_close items.1.void.after_close") == "true false"
  })
}

test "a lot whose bags are all voided fails" {
  with_server(() => {
    set_up_plant(2)
    fill("L1", [510, 510])
    _ = void("L1", [1, 2])
    expect fields(operator().post("/lots/L1/close", ""), "status bags average_grams rests_on_voids")
      == `"failed" 0 null false`
  })
}

// Bodies that are refused, as a void and as a restore.
fn bad_corrections() -> List<Text> {
  [
    correction_json([]),
    correction_json([1; 1_001]),
    correction_json([1], ""),
    correction_json([1], "   "),
    correction_json([1], "\t\n\u{a0}\u{3000}"),
    correction_json([1], "x".repeat(201)),
    `{"bags":[1]}`,
    `{"reason":"wet"}`,
    `{"bags":[1.5],"reason":"wet"}`,
  ]
}

test "a bad void is refused, along with the rest of its bags" {
  with_server(() => {
    set_up_plant(2, lots: ["L1", "L2"])
    for lot in ["L1", "L2"] { fill(lot, [500]) }
    for caller in [operator(), scale()] {
      expect caller.post("/lots/L1/voids", correction_json([1])).status() == 403
    }

    for bad in bad_corrections() { expect manager().post("/lots/L1/voids", bad).status() == 400 }
    for other in [2, 3, 0, -1, Int.max_value()] {
      refused = void("L1", [1, other])
      expect refused.status() == 404 and refused.text_at("error") == "unknown_bag"
    }

    expect void("L3", [1]).text_at("error") == "unknown_lot"
    expect operator().get("/lots/L1/bags").json_at("items.0.void") == "null"
    expect operator().get("/lots/L1/voids").body == `{"items":[],"next":null}`
    expect void("L1", [1; 1_000], "🍑".repeat(200)).int_at("voided_bags") == 1
  })
}

test "a lot's voids are listed by number, without another lot's" {
  with_server(() => {
    set_up_plant(2, lots: ["L1", "L10"])
    for lot in ["L1", "L10", "L1"] { fill(lot, [503, 502, 501, 500], heads: 2) }
    for (lot, bag) in [("L1", 12), ("L10", 6), ("L1", 2), ("L1", 10), ("L1", 1), ("L1", 9)] {
      expect void(lot, [bag]).status() == 200
    }

    expect listed_bags("/lots/L1/voids?") == [1, 2, 9, 10, 12]
    expect listed_bags("/lots/L10/voids?") == [6]
    expect operator().get("/lots/L2/voids").text_at("error") == "unknown_lot"
  })
}

test "when a lot is closed as its bag is voided twice, the one void agrees with the verdict" {
  with_server(() => {
    set_up_plant(2)
    fill("L1", [498, 5_000])
    replies = simulate(only: [], () => tasks.map_index(3, i => {
      if i == 0 { operator().post("/lots/L1/close", "") } else { void("L1", [2], "reason {i}") }
    }))

    expect replies.all(reply => reply.status() == 200)
    expect listed_bags("/lots/L1/voids?") == [2]
    was_late = operator().get("/lots/L1/voids").json_at("items.0.void.after_close") == "true"
    expect operator().get("/lots/L1").body
      == with_corrections(replies[0], if was_late { 1 } else { 0 })
    expect fields(replies[0], "status bags voided_bags")
      == if was_late { `"passed" 2 0` } else { `"failed" 1 1` }
  })
}

test "whatever fails, an acknowledged void is kept, and its bags are voided all or none" {
  with_server(() => {
    set_up_plant(2)
    fill("L1", [501, 5_000, 5_000], heads: 2)
    reply = simulate(() => void("L1", [2, 3]))

    voided = listed_bags("/lots/L1/voids?")
    expect voided == [2, 3] or (voided.is_empty() and reply.end is not :status(200))
    expect operator().get("/lots/L1").int_at("voided_bags") == voided.size
    expect fields(void("L1", [2, 3]), "bags voided_bags excess_grams") == "1 2 1.00"
  })
}

test "a restored bag counts in its lot again, and its void stays on record" {
  with_server(() => {
    set_up_plant(2)
    fill("L1", [510, 480, 510, 480, 525], heads: 2)
    unvoided = operator().get("/lots/L1")
    expect fields(void("L1", [4]), "rests_on_voids") == "true"
    first = operator().get("/lots/L1/voids").json_at("items.0.void")

    wait(1m)
    began = Clock.now() - 1ms
    report = restore("L1", [4, 4])
    ended = Clock.now()
    expect report.status() == 200 and report.body == unvoided.body
    expect fields(report, "bags average_grams light_bags excess_grams shortfall_grams")
      == "5 501.00 2 45.00 40.00"
    expect fields(report, "voided_bags rests_on_voids heads.1.bags") == "0 false 2"
    expect operator().get("/giveaway").int_at("products.0.bags") == 5

    wait(1m)
    again = restore("L1", [1, 4], "another reason")
    expect again.status() == 200 and again.body == report.body

    power_loss()
    start([])
    chart = operator().get("/lines/north/chart")
    at = "items.1.past_voids.0.restored.at"
    restored = `"restored":{"by":"mara","at":` + chart.json_at(at) + `,"reason":"wrong number"}`
    expect chart.json_at("items.1.void") == "null" and began <= time_at(chart, at) <= ended
    expect chart.json_at("items.1.past_voids") == "[" + first.trim_suffix("}") + ",{restored}}]"
    for i in [0, 2, 3, 4] { expect chart.json_at("items.{i}.past_voids") == "[]" }
    expect operator().get("/lots/L1/voids").json_at("items") == "[{chart.json_at("items.1")}]"
    expect operator().post("/lots/L1/close", "").text_at("status") == "failed"
  })
}

test "a restored bag can be voided again, and its past voids come oldest first" {
  with_server(() => {
    set_up_plant(2)
    fill("L1", [498, 5_000, 499], heads: 2)
    _ = void("L1", [2], "first")
    _ = restore("L1", [2])
    expect fields(void("L1", [2], "second"), "bags average_grams voided_bags") == "2 498.50 1"
    expect fields(
      operator().get("/lots/L1/voids"),
      "items.size items.0.void.reason items.0.past_voids.size items.0.past_voids.0.reason",
    ) == `1 "second" 1 "first"`

    expect fields(restore("L1", [2]), "bags average_grams voided_bags") == "3 1999.00 0"
    expect fields(
      operator().get("/lots/L1/voids"),
      "items.0.void items.0.past_voids.0.reason items.0.past_voids.1.reason",
    ) == `null "first" "second"`
  })
}

test "a bad restore is refused, along with the rest of its bags" {
  with_server(() => {
    set_up_plant(2, lots: ["L1", "L2"])
    for lot in ["L1", "L2"] { fill(lot, [500]) }
    _ = void("L1", [1])
    voided = operator().get("/lots/L1/voids")
    for caller in [operator(), scale()] {
      expect caller.post("/lots/L1/restores", correction_json([1])).status() == 403
    }

    for bad in bad_corrections() {
      expect manager().post("/lots/L1/restores", bad).status() == 400
    }

    for other in [2, 3, 0, -1, Int.max_value()] {
      refused = restore("L1", [1, other])
      expect refused.status() == 404 and refused.text_at("error") == "unknown_bag"
    }

    expect restore("L3", [1]).text_at("error") == "unknown_lot"
    expect operator().get("/lots/L1/voids").body == voided.body
    expect voided.json_at("items.0.past_voids") == "[]"
    expect restore("L1", [1; 1_000], "🍑".repeat(200)).int_at("bags") == 1
  })
}

test "a restore changes no figure of a closed lot, whenever the bag was voided" {
  with_server(() => {
    set_up_plant(2)
    fill("L1", [510, 480, 510, 480, 525], heads: 2)
    _ = void("L1", [4])
    closed = operator().post("/lots/L1/close", "")
    giveaway = operator().get("/giveaway")
    expect fields(closed, "status voided_bags rests_on_voids") == `"passed" 1 true`
    for _ in 0..2 {
      expect void("L1", [2, 4]).body == with_corrections(closed, 1)
      expect restore("L1", [2, 4]).body == with_corrections(closed, 1)
    }

    expect operator().get("/giveaway").body == giveaway.body
    voids = operator().get("/lots/L1/voids")
    expect fields(voids, "items.0.void items.0.past_voids.0.after_close") == "null true"
    expect fields(
      voids,
      "items.1.void items.1.past_voids.0.after_close items.1.past_voids.1.after_close",
    ) == "null false true"
  })
}

test "when a lot is closed as its bag is restored twice and voided, its report has the bag at most once" {
  with_server(() => {
    set_up_plant(2)
    fill("L1", [498, 5_000])
    _ = void("L1", [2])
    replies = simulate(only: [], () => tasks.map_index(4, i => match i {
      0 => operator().post("/lots/L1/close", "")
      1 => void("L1", [2], "again")
      else => restore("L1", [2], "reason {i}")
    }))

    expect replies.all(reply => reply.status() == 200)
    expect fields(replies[0], "status bags voided_bags") is `"passed" 2 0` | `"failed" 1 1`

    // The second void may come before both restores, between them or after them.
    point = operator().get("/lots/L1/voids")
    is_voided = point.json_at("items.0.void") != "null"
    expect (point.int_at("items.0.past_voids.size"), is_voided) is (1, _) | (2, false)

    was_voided = replies[0].int_at("voided_bags") == 1
    expect operator().get("/lots/L1").body
      == with_corrections(replies[0], if is_voided == was_voided { 0 } else { 1 })
  })
}

test "whatever fails, an acknowledged restore is kept, and its bags are restored all or none" {
  with_server(() => {
    set_up_plant(2)
    fill("L1", [501, 502, 503], heads: 2)
    _ = void("L1", [2, 3])
    reply = simulate(() => restore("L1", [2, 3]))

    records =
      fields(operator().get("/lots/L1/voids"), "items.0.past_voids.size items.1.past_voids.size")
    found = "{records} {operator().get("/lots/L1").int_at("bags")}"
    expect found == "1 1 3" or (found == "0 0 1" and reply.end is not :status(200))
    expect fields(restore("L1", [2, 3]), "bags voided_bags excess_grams") == "3 0 6.00"
  })
}

test "with nothing to upgrade, the server starts on a full disk" {
  with_server(() => {
    set_up_watched_line(2)
    kill()
    scenarios.set_disk_fault(:full)
    start([])
    expect voided_since() == [0]
  })
}

test "a closed lot's report says that a bag has since been voided, until it's restored" {
  with_server(() => {
    set_up_plant(2)
    fill("L1", [498, 499, 5_000, 498], heads: 2)
    shown = "corrected_since_close status bags excess_grams voided_bags"
    expect fields(operator().post("/lots/L1/close", ""), shown) == `0 "passed" 4 4500.00 0`
    report = void("L1", [3])
    expect fields(report, shown) == `1 "passed" 4 4500.00 0`
    expect operator().get("/lots").json_at("items") == "[{report.body}]"
    expect fields(restore("L1", [3]), shown) == `0 "passed" 4 4500.00 0`
  })
}

// What a lot's report was at closing, but for this many corrections since.
fn with_corrections(closed: Reply, count: Int) -> Text {
  expect closed.int_at("corrected_since_close") == 0
  closed.body.replace(`"corrected_since_close":0`, `"corrected_since_close":` + "{count}")
}

test "a restore after closing is a correction too, until the bag is voided again" {
  with_server(() => {
    set_up_plant(2)
    fill("L1", [510, 480, 510, 480, 525], heads: 2)
    expect void("L1", [4]).int_at("corrected_since_close") == 0
    closed = operator().post("/lots/L1/close", "")
    expect closed.text_at("status") == "passed"
    expect restore("L1", [4]).body == with_corrections(closed, 1)
    expect void("L1", [1]).body == with_corrections(closed, 2)
    expect void("L1", [4]).body == with_corrections(closed, 1)
    kill()
    start([])
    expect operator().get("/lots/L1").body == with_corrections(closed, 1)
  })
}

// Bags 1 to 3 are in L1, and 4 to 6 in L10.
type SixBags = Int where 1 <= it <= 6
data Correction { bag: SixBags, is_void: Bool }
type Corrections = List<Correction> where it.size <= 10

test "a closed lot's report differs from the one at closing by just its count of corrected bags" (
  earlier: Corrections,
  later: Corrections,
) {
  with_server(() => {
    set_up_plant(2, lots: ["L1", "L10"])
    for lot in ["L1", "L10"] { fill(lot, [510, 480, 525], heads: 2) }

    var is_voided = [false; 6]
    for it in earlier {
      expect it.make(edit is_voided).int_at("corrected_since_close") == 0
    }

    closed = operator().post("/lots/L1/close", "")
    was_voided = copy is_voided
    for it in later {
      reply = it.make(edit is_voided)
      count = [0, 1, 2].count(i => is_voided[i] != was_voided[i])
      (report, still_open) = (with_corrections(closed, count), operator().get("/lots/L10"))
      expect operator().get("/lots/L1").body == report
      expect operator().post("/lots/L1/close", "").body == report
      expect still_open.int_at("corrected_since_close") == 0
      expect reply.body == if it.bag <= 3 { report } else { still_open.body }
      expect operator().get("/lots").json_at("items") == "[{still_open.body},{report}]"
    }
  })
}

fn Correction.make(self, edit is_voided: [Bool; 6]) -> Reply {
  is_voided[@bag - 1] = @is_void
  lot = if @bag <= 3 { "L1" } else { "L10" }
  if @is_void { void(lot, [@bag]) } else { restore(lot, [@bag]) }
}

test "the server doesn't start if two roles share a name or a token" {
  clash = each(
    "OPERATOR_TOKENS=mara:a-token-of-its-own-for-tests",
    "OPERATOR_TOKENS=omar:token-of-scale-1-for-tests",
  )
  scenarios.run(main, autostart: false, settings: [tokens[0], clash, tokens[2]], () => {
    ended = scenarios.run_command("")
    expect ended.exit_code == 2 and ended.stderr.contains("shares a name or a token")
  })
}
