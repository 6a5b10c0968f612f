// These tests run the real server on a simulated network, disk and clock.
import server/scenarios { TestClient, anonymous, as_user, kill, start }

with scenarios

const tokens: List<Text> = [
  "MANAGER_TOKENS=mara:token-of-mara-for-tests",
  "OPERATOR_TOKENS=omar:token-of-omar-for-tests",
  "SCALE_TOKENS=scale-1:token-of-scale-1-for-tests,scale-2:token-of-scale-2-for-tests",
]

fn with_server(scene: fn()) { scenarios.run(main, settings: tokens, scene) }

fn client(name: Str) -> TestClient {
  as_user(name).with_header("authorization", "Bearer token-of-{name}-for-tests")
}

fn manager() -> TestClient { client("mara") }
fn operator() -> TestClient { client("omar") }
fn scale() -> TestClient { client("scale-1") }

const usual_limits: Str =
  `{"min_average_grams":500.00,"light_below_grams":485.00,"max_light_bags":1}`

fn product_json(code: Str) -> Text {
  `{"product":"CODE","label_grams":500.00,"limits":LIMITS}`
    .replace("CODE", code)
    .replace("LIMITS", usual_limits)
}

test "a product survives a crash, and its code can't be used again" {
  with_server(() => {
    added = manager().post("/products", product_json("whole"))
    expect added.status() == 201 and added.body == product_json("whole")
    kill()
    start([])
    expect manager().post("/products", product_json("whole")).text_at("error") == "product_exists"
  })
}

test "only the manager adds products" {
  with_server(() => {
    expect anonymous().post("/products", product_json("whole")).status() == 401
    expect client("stranger").post("/products", product_json("whole")).status() == 401
    expect scale().post("/products", product_json("whole")).status() == 403
    expect operator().post("/products", product_json("whole")).status() == 403
  })
}

test "the manager changes a product's limits, and operators can read them" {
  with_server(() => {
    _ = manager().post("/products", product_json("whole"))
    stricter = usual_limits.replace("485", "490")
    expect operator().put("/products/whole/limits", stricter).status() == 403
    expect manager().put("/products/diced/limits", stricter).status() == 404
    expect manager().put("/products/whole/limits", stricter).status() == 200
    expect operator().get("/products").json_at("items.0.limits") == stricter
    expect scale().get("/products").status() == 403
  })
}

test "lines have 1 to 64 heads, and are listed a page at a time" {
  with_server(() => {
    expect manager().post("/lines", `{"line":"a","heads":0}`).status() == 400
    expect manager().post("/lines", `{"line":"a","heads":65}`).status() == 400
    expect manager().post("/lines", `{"line":"a/b","heads":4}`).status() == 400
    expect manager().post("/lines", `{"line":"b","heads":64}`).status() == 201
    expect manager().post("/lines", `{"line":"a","heads":1}`).status() == 201
    expect manager().post("/lines", `{"line":"a","heads":2}`).status() == 409

    first = operator().get("/lines?limit=1")
    expect first.json_at("items") == `[{"line":"a","heads":1}]`
    expect operator().get("/lines?limit=1&cursor={first.text_at("next")}").body
      == `{"items":[{"line":"b","heads":64}],"next":null}`
  })
}
