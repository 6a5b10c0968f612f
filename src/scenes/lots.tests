// Opening and closing lots, and what their reports and lists show.
import tasks
import server/scenarios { wait }
import ../main {
  bag_json, client, fill, listed_bags, manager, open_lot, operator, set_up_plant, usual_limits,
  with_server,
}

with scenarios

test "a lot needs a known line and product, and a code of its own" {
  with_server(() => {
    set_up_plant(4, lots: [])
    expect open_lot("L1", "plums").text_at("error") == "unknown_product"
    expect open_lot("L1", "whole", "south").text_at("error") == "unknown_line"
    expect open_lot("L1", "whole").text_at("status") == "open"
    expect open_lot("L1", "diced").text_at("error") == "lot_exists"
    expect operator().get("/lots/L2").status() == 404
  })
}

test "a lot keeps the limits that it was opened with, and the newest lot is listed first" {
  with_server(() => {
    set_up_plant(4, lots: ["old"])
    stricter = usual_limits.replace("485", "490")
    _ = manager().put("/products/whole/limits", stricter)
    wait(1m)
    _ = open_lot("new", "whole")
    listed = operator().get("/lots")
    expect listed.json_at("items.0.limits") == stricter
    expect listed.json_at("items.1.limits") == usual_limits
  })
}

test "a lot that's closed with no bags fails, and closing it again changes nothing" {
  with_server(() => {
    set_up_plant(4)
    closed = operator().post("/lots/L1/close", "")
    expect closed.text_at("status") == "failed" and closed.json_at("average_grams") == "null"
    wait(1h)
    expect operator().post("/lots/L1/close", "").body == closed.body
  })
}

test "a lot's report has its excess grams, in all and for each head" {
  with_server(() => {
    set_up_plant(4)
    fill("L1", [501, 498, 512.5, 484, 503, 500, 514.25, 499], heads: 4)
    report = operator().post("/lots/L1/close", "")
    expect report.text_at("status") == "passed"
    expect report.int_at("bags") == 8 and report.int_at("light_bags") == 1
    expect report.json_at("average_grams") == "501.46"
    expect report.json_at("excess_grams") == "30.75"
      and report.json_at("shortfall_grams") == "19.00"
    expect report.json_at("heads.2")
      == `{"head":3,"bags":2,"average_grams":513.37,"light_bags":0,"excess_grams":26.75,"shortfall_grams":0.00,"voided_bags":0}`
    expect report.int_at("voided_bags") == 0 and report.json_at("rests_on_voids") == "false"
  })
}

test "a lot fails on its average alone, or on its light bags alone" {
  with_server(() => {
    set_up_plant(4, lots: ["low", "uneven"])
    fill("low", [500, 499.99])
    fill("uneven", [484, 484, 600])

    low = operator().post("/lots/low/close", "")
    expect low.text_at("status") == "failed"
    expect low.json_at("meets_average") == "false" and low.json_at("meets_light_count") == "true"

    uneven = operator().post("/lots/uneven/close", "")
    expect uneven.text_at("status") == "failed"
    expect uneven.json_at("meets_average") == "true"
      and uneven.json_at("meets_light_count") == "false"
  })
}

test "when a lot is closed as two scales post, its report has just the bags that were accepted" {
  with_server(() => {
    set_up_plant(4)
    replies = simulate(only: [], () => tasks.map_index(3, i => {
      if i == 0 { return operator().post("/lots/L1/close", "") }
      client("scale-{i}").post("/bags", bag_json("L1", i, 500))
    }))

    expect replies[1..].all(reply => reply.status() is 201 | 409)
    expect replies[0].int_at("bags") == replies[1..].count(reply => reply.status() == 201)
    expect operator().get("/lots/L1").body == replies[0].body
  })
}

test "a lot's bags are listed by weight, and the heaviest first is the exact reverse" {
  with_server(() => {
    set_up_plant(2, lots: ["L1", "L10"])
    fill("L1", [498, 499, 5_000, 498], heads: 2)
    fill("L10", [500.01, 500, 0, 500, 500, 100_000], heads: 2)
    expect listed_bags("/lots/L1/bags?") == [1, 4, 2, 3]
    expect listed_bags("/lots/L1/bags?order=heaviest&") == [3, 2, 4, 1]
    expect listed_bags("/lots/L10/bags?order=lightest&") == [7, 6, 8, 9, 5, 10]
    expect listed_bags("/lots/L10/bags?order=heaviest&") == [10, 5, 9, 8, 6, 7]
    expect operator().get("/lots/L10/bags?order=heaviest").json_at("items.0")
      == operator().get("/lines/north/chart").json_at("items.0")

    for order in ["newest", "Heaviest", ""] {
      expect operator().get("/lots/L1/bags?order={order}").status() == 400
    }

    expect operator().get("/lots/L2/bags").text_at("error") == "unknown_lot"
  })
}
