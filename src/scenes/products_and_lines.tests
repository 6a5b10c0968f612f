// Adding products and lines, and listing them.
import server/scenarios { anonymous, kill, start }
import ../main { client, manager, operator, product_json, scale, usual_limits, with_server }

with scenarios

test "a product survives a crash, and its code can't be used again" {
  with_server(() => {
    added = manager().post("/products", product_json("whole"))
    expect added.status() == 201 and added.body == product_json("whole")
    kill()
    start([])
    expect manager().post("/products", product_json("whole")).text_at("error") == "product_exists"
  })
}

test "only the manager adds products" {
  with_server(() => {
    expect anonymous().post("/products", product_json("whole")).status() == 401
    expect client("stranger").post("/products", product_json("whole")).status() == 401
    expect scale().post("/products", product_json("whole")).status() == 403
    expect operator().post("/products", product_json("whole")).status() == 403
  })
}

test "the manager changes a product's limits, and operators can read them" {
  with_server(() => {
    _ = manager().post("/products", product_json("whole"))
    stricter = usual_limits.replace("485", "490")
    expect operator().put("/products/whole/limits", stricter).status() == 403
    expect manager().put("/products/diced/limits", stricter).status() == 404
    expect manager().put("/products/whole/limits", stricter).status() == 200
    expect operator().get("/products").json_at("items.0.limits") == stricter
    expect scale().get("/products").status() == 403
  })
}

test "lines have 1 to 64 heads, and are listed a page at a time" {
  with_server(() => {
    expect manager().post("/lines", `{"line":"a","heads":0}`).status() == 400
    expect manager().post("/lines", `{"line":"a","heads":65}`).status() == 400
    expect manager().post("/lines", `{"line":"a/b","heads":4}`).status() == 400
    expect manager().post("/lines", `{"line":"b","heads":64}`).status() == 201
    expect manager().post("/lines", `{"line":"a","heads":1}`).status() == 201
    expect manager().post("/lines", `{"line":"a","heads":2}`).status() == 409

    first = operator().get("/lines?limit=1")
    expect first.json_at("items") == `[{"line":"a","heads":1}]`
    expect operator().get("/lines?limit=1&cursor={first.text_at("next")}").body
      == `{"items":[{"line":"b","heads":64}],"next":null}`
  })
}
