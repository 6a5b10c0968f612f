// Who may use each route, and what no request may do.
import server/access_test { Customer }
import server/request_search
import server/scenarios
import ../main {
  add_line, bag_json, batch_json, manager, open_lot, operator, period_json, product_json, restore,
  scale, usual_limits, void, with_server,
}
import ../units { Grams }

with scenarios

// There's one plant, whose people share all of its data, so these only have roles to test.
fn set_up_people(name: Str) -> Customer {
  (product, line, lot) = ("{name}-whole", "{name}-north", "{name}-1")
  _ = manager().post("/products", product_json(product))
  _ = manager().put("/products/{product}/limits", usual_limits)
  add_line(line, 2)
  for code in [lot, "{name}-2"] { _ = open_lot(code, product, line) }
  _ = scale()
    .post("/bags/batch", batch_json(List.filled_by(20, i => bag_json(lot, 1, Grams(501 + i % 2)))))
  _ = manager().post("/lines/{line}/baselines", period_json(product, Moment.epoch()))
  _ = scale().post("/bags", bag_json(lot, 1, 520))
  _ = void(lot, [1, 2])
  _ = restore(lot, [2])
  _ = operator().post("/lots/{name}-2/close", "")
  Customer {
    people: [manager(), operator(), scale()],
    refused: [
      (scale(), "/* except /bags/* /healthz"),
      (operator(), "POST PUT /* except /lots/*"),
      (operator(), "POST /lots/:lot/voids"),
      (operator(), "POST /lots/:lot/restores"),
      (manager(), "/bags/*"),
    ],
  }
}

test "each route is refused to strangers, and to roles that don't need it" {
  set_time_limit(5m)
  access_test.run(with_server, set_up_people, [:shared("/*")])
}

// This sends thousands of generated requests, and fails if any breaks one of `State.rules`, causes
// a panic or gets a 500.
test "no sequence of requests breaks a rule" (seed: request_search.Seed) {
  request_search.run(with_server, seed, set_up_people)
}
