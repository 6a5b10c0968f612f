// These tests run the real server on a simulated network, disk and clock.
import json
import server/scenarios { Reply, TestClient, anonymous, as_user, kill, start, wait }

with scenarios

const tokens: List<Text> = [
  "MANAGER_TOKENS=mara:token-of-mara-for-tests",
  "OPERATOR_TOKENS=omar:token-of-omar-for-tests",
  "SCALE_TOKENS=scale-1:token-of-scale-1-for-tests,scale-2:token-of-scale-2-for-tests",
]

fn with_server(scene: fn()) { scenarios.run(main, settings: tokens, scene) }

fn client(name: Str) -> TestClient {
  as_user(name).with_header("authorization", "Bearer token-of-{name}-for-tests")
}

fn manager() -> TestClient { client("mara") }
fn operator() -> TestClient { client("omar") }
fn scale() -> TestClient { client("scale-1") }

const usual_limits: Str =
  `{"min_average_grams":500.00,"light_below_grams":485.00,"max_light_bags":1}`

fn product_json(code: Str) -> Text {
  `{"product":"CODE","label_grams":500.00,"limits":LIMITS}`
    .replace("CODE", code)
    .replace("LIMITS", usual_limits)
}

test "a product survives a crash, and its code can't be used again" {
  with_server(() => {
    added = manager().post("/products", product_json("whole"))
    expect added.status() == 201 and added.body == product_json("whole")
    kill()
    start([])
    expect manager().post("/products", product_json("whole")).text_at("error") == "product_exists"
  })
}

test "only the manager adds products" {
  with_server(() => {
    expect anonymous().post("/products", product_json("whole")).status() == 401
    expect client("stranger").post("/products", product_json("whole")).status() == 401
    expect scale().post("/products", product_json("whole")).status() == 403
    expect operator().post("/products", product_json("whole")).status() == 403
  })
}

test "the manager changes a product's limits, and operators can read them" {
  with_server(() => {
    _ = manager().post("/products", product_json("whole"))
    stricter = usual_limits.replace("485", "490")
    expect operator().put("/products/whole/limits", stricter).status() == 403
    expect manager().put("/products/diced/limits", stricter).status() == 404
    expect manager().put("/products/whole/limits", stricter).status() == 200
    expect operator().get("/products").json_at("items.0.limits") == stricter
    expect scale().get("/products").status() == 403
  })
}

test "lines have 1 to 64 heads, and are listed a page at a time" {
  with_server(() => {
    expect manager().post("/lines", `{"line":"a","heads":0}`).status() == 400
    expect manager().post("/lines", `{"line":"a","heads":65}`).status() == 400
    expect manager().post("/lines", `{"line":"a/b","heads":4}`).status() == 400
    expect manager().post("/lines", `{"line":"b","heads":64}`).status() == 201
    expect manager().post("/lines", `{"line":"a","heads":1}`).status() == 201
    expect manager().post("/lines", `{"line":"a","heads":2}`).status() == 409

    first = operator().get("/lines?limit=1")
    expect first.json_at("items") == `[{"line":"a","heads":1}]`
    expect operator().get("/lines?limit=1&cursor={first.text_at("next")}").body
      == `{"items":[{"line":"b","heads":64}],"next":null}`
  })
}

// Adds two products, and the line "north" with four heads.
fn set_up_plant() {
  for code in ["whole", "diced"] {
    expect manager().post("/products", product_json(code)).status() == 201
  }

  expect manager().post("/lines", `{"line":"north","heads":4}`).status() == 201
}

fn open_lot(lot: Str, product: Str, line: Str = "north") -> Reply {
  operator()
    .post("/lots", json.object().put("lot", lot).put("line", line).put("product", product).finish())
}

test "a lot needs a known line and product, and a code of its own" {
  with_server(() => {
    set_up_plant()
    expect open_lot("L1", "plums").text_at("error") == "unknown_product"
    expect open_lot("L1", "whole", "south").text_at("error") == "unknown_line"
    expect open_lot("L1", "whole").text_at("status") == "open"
    expect open_lot("L1", "diced").text_at("error") == "lot_exists"
    expect operator().get("/lots/L2").status() == 404
  })
}

test "a lot keeps the limits that it was opened with, and the newest lot is listed first" {
  with_server(() => {
    set_up_plant()
    _ = open_lot("old", "whole")
    stricter = usual_limits.replace("485", "490")
    _ = manager().put("/products/whole/limits", stricter)
    wait(1m)
    _ = open_lot("new", "whole")
    listed = operator().get("/lots")
    expect listed.json_at("items.0.limits") == stricter
    expect listed.json_at("items.1.limits") == usual_limits
  })
}

test "a lot that's closed with no bags fails, and closing it again changes nothing" {
  with_server(() => {
    set_up_plant()
    _ = open_lot("L1", "whole")
    closed = operator().post("/lots/L1/close", "")
    expect closed.text_at("status") == "failed" and closed.json_at("average_grams") == "null"
    wait(1h)
    expect operator().post("/lots/L1/close", "").body == closed.body
  })
}
