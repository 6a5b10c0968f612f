// The tests in scenes/ run the real server on a simulated network, disk and clock, with a file for
// each subject. This one has the helpers that they share, and the tests of starting the server.
import json
import time
import server/scenarios { Reply, TestClient, as_user, kill, start }
import ./units { Grams }

with scenarios

// The server and its callers

const tokens: List<Text> = [
  "MANAGER_TOKENS=mara:token-of-mara-for-tests",
  "OPERATOR_TOKENS=omar:token-of-omar-for-tests",
  "SCALE_TOKENS=scale-1:token-of-scale-1-for-tests,scale-2:token-of-scale-2-for-tests",
]

pub fn with_server(scene: fn()) { scenarios.run(main, settings: tokens, scene) }

pub fn with_scale_tokens(setting: Text, scene: fn()) {
  scenarios.run(main, settings: [tokens[0], tokens[1], setting], scene)
}

pub fn client(name: Str) -> TestClient {
  as_user(name).with_header("authorization", "Bearer token-of-{name}-for-tests")
}

pub fn manager() -> TestClient { client("mara") }
pub fn operator() -> TestClient { client("omar") }
pub fn scale() -> TestClient { client("scale-1") }

// Requests

pub const usual_limits: Str =
  `{"min_average_grams":500.00,"light_below_grams":485.00,"max_light_bags":1}`

pub fn product_json(code: Str) -> Text {
  `{"product":"CODE","label_grams":500.00,"limits":LIMITS}`
    .replace("CODE", code)
    .replace("LIMITS", usual_limits)
}

pub fn add_line(line: Str, heads: Int) {
  body = json.object().put("line", line).put("heads", heads).finish()
  expect manager().post("/lines", body).status() == 201
}

pub fn open_lot(lot: Str, product: Str, line: Str = "north") -> Reply {
  operator()
    .post("/lots", json.object().put("lot", lot).put("line", line).put("product", product).finish())
}

pub fn bag_json(lot: Str, head: Int, grams: Grams) -> Text {
  json.object().put("lot", lot).put("head", head).put("grams", grams).finish()
}

pub fn batch_json(bags: [Text]) -> Text { `{"bags":[` + bags.join(",") + "]}" }

pub fn post_bags(bags: [Text]) {
  expect scale().post("/bags/batch", batch_json(bags)).status() == 201
}

// Posts these weights as one batch, from head 1 up. If `heads` is given, that many take turns.
pub fn fill(lot: Str, weights: [Grams], heads: Int? = none) {
  turn = heads else weights.size
  post_bags(List.filled_by(weights.size, i => bag_json(lot, i % turn + 1, weights[i])))
}

// Posts one bag, and returns the kinds of its signals.
pub fn weigh(lot: Str, head: Int, grams: Grams) -> Text {
  receipt = scale().post("/bags", bag_json(lot, head, grams))
  List.filled_by(receipt.int_at("signals.size"), i => receipt.text_at("signals.{i}.kind")).join(" ")
}

// Normal rounds are `spread` below and above 502 g by turns. As a baseline, the usual 500 g and
// 504 g give limits of 502 g ± 10.64 g, and a spread of 1 g gives 502 g ± 5.32 g.
pub fn normal_grams(round: Int, spread: Grams = 2) -> Grams {
  if round % 2 == 0 { 502 - spread } else { 502 + spread }
}

pub fn normal_rounds(
  lot: Str,
  count: Int,
  heads: [Int] = [1, 2, 3, 4],
  spread: Grams = 2,
) -> List<Text> {
  List.filled_by(
    count * heads.size,
    i => bag_json(lot, heads[i % heads.size], normal_grams(i / heads.size, spread)),
  )
}

pub fn period_json(product: Str, from: Moment, to: Moment? = none) -> Text {
  json.object().put("product", product).put("from", from).put("to", to).finish()
}

pub fn choose_baseline(product: Str, from: Moment, to: Moment? = none) -> Reply {
  manager().post("/lines/north/baselines", period_json(product, from, to))
}

// Posts these bags, and makes a baseline of all that the line has filled with the product.
pub fn fill_baseline(product: Str, bags: [Text]) -> Reply {
  post_bags(bags)
  chosen = choose_baseline(product, Moment.epoch())
  expect chosen.status() == 201
  chosen
}

// The body of a void or a restore.
pub fn correction_json(bags: [Int], reason: Str = "hand on the pan") -> Text {
  json.object().put("bags", copy bags).put("reason", reason).finish()
}

pub fn void(lot: Str, bags: [Int], reason: Str = "hand on the pan") -> Reply {
  manager().post("/lots/{lot}/voids", correction_json(bags, reason))
}

pub fn restore(lot: Str, bags: [Int], reason: Str = "wrong number") -> Reply {
  manager().post("/lots/{lot}/restores", correction_json(bags, reason))
}

// Reading replies

// Some fields of a reply, as JSON, with spaces between.
pub fn fields(reply: Reply, paths: Str) -> Text {
  paths.words().map(it => reply.json_at(it)).join(" ")
}

pub fn time_at(reply: Reply, path: Str) -> Moment {
  time.parse(reply.text_at(path)) else panic("the server sends RFC 3339")
}

// When the line's latest bag was weighed, as the manager reads it from the chart.
pub fn latest_time() -> Moment { time_at(manager().get("/lines/north/chart"), "items.0.at") }

pub fn diagnosis() -> Text {
  status = operator().get("/lines/north")
  "{status.text_at("diagnosis")} {status.json_at("moved_heads")}"
}

// The numbers of a list's bags, which it reads two to a page. `path` ends in "?" or "&".
pub fn listed_bags(path: Str) -> List<Int> {
  var numbers = List<Int>(), cursor = ""
  loop {
    page = operator().get("{path}limit=2&cursor={cursor}")
    for i in 0..page.int_at("items.size") { numbers.push(page.int_at("items.{i}.bag")) }
    if page.json_at("next") == "null" { return numbers }
    cursor = page.text_at("next")
  }
}

pub fn head_1_limits(baseline: Reply) -> Text {
  fields(baseline, "heads.0.lower_grams heads.0.upper_grams")
}

// For each of the line's baselines, by product and then number.
pub fn voided_since() -> List<Int> {
  listed = operator().get("/lines/north/baselines")
  List.filled_by(listed.int_at("items.size"), i => listed.int_at("items.{i}.voided_since"))
}

// Setting up a plant

// Adds both products and the line "north", and opens these lots of whole fruit on it.
pub fn set_up_plant(heads: Int, lots: [Str] = ["L1"]) {
  for product in TestProduct.all {
    expect manager().post("/products", product_json(product.name)).status() == 201
  }

  add_line("north", heads)
  for lot in lots { expect open_lot(lot, "whole").status() == 201 }
}

// Each product's usual lot.
pub table TestProduct | lot: Str {
  whole               | "L1"
  diced               | "D"
}

// Sets up the plant, and gives each of these products in turn its usual lot, with 20 normal rounds
// as its baseline. So on two heads, the first bag after one product's baseline is bag 41.
pub fn set_up_watched_line(heads: Int, products: [TestProduct] = [:whole], spread: Int = 2) {
  set_up_plant(heads, lots: [])
  (all_heads, width) = (List.filled_by(heads, i => i + 1), Grams(5.32) * spread)
  for product in products {
    expect open_lot(product.lot, product.name).status() == 201
    chosen = fill_baseline(product.name, normal_rounds(product.lot, 20, all_heads, Grams(spread)))
    expect head_1_limits(chosen) == "{502 - width} {502 + width}"
  }
}

// Starting the server

test "with nothing to upgrade, the server starts on a full disk" {
  with_server(() => {
    set_up_watched_line(2)
    kill()
    scenarios.set_disk_fault(:full)
    start([])
    expect voided_since() == [0]
  })
}

test "the server doesn't start if two roles share a name or a token" {
  clash = each(
    "OPERATOR_TOKENS=mara:a-token-of-its-own-for-tests",
    "OPERATOR_TOKENS=omar:token-of-scale-1-for-tests",
  )
  scenarios.run(main, autostart: false, settings: [tokens[0], clash, tokens[2]], () => {
    ended = scenarios.run_command("")
    expect ended.exit_code == 2 and ended.stderr.contains("shares a name or a token")
  })
}
