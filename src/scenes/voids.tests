// Voiding and restoring an open lot's bags.
import server/scenarios { power_loss, start, wait }
import ../main {
  correction_json, fields, fill, listed_bags, manager, operator, restore, scale, set_up_plant,
  time_at, void, with_server,
}

with scenarios

// Bodies that are refused, as a void and as a restore.
fn bad_corrections() -> List<Text> {
  [
    correction_json([]),
    correction_json([1; 1_001]),
    correction_json([1], ""),
    correction_json([1], "   "),
    correction_json([1], "\t\n\u{a0}\u{3000}"),
    correction_json([1], "x".repeat(201)),
    `{"bags":[1]}`,
    `{"reason":"wet"}`,
    `{"bags":[1.5],"reason":"wet"}`,
  ]
}

// Voids

test "a voided bag leaves its open lot, and stays on the chart with its first void" {
  with_server(() => {
    set_up_plant(2)
    fill("L1", [498, 499, 5_000, 498], heads: 2)
    wait(1m)
    began = Clock.now() - 1ms
    report = void("L1", [3, 3])
    ended = Clock.now()
    expect fields(report, "bags average_grams excess_grams shortfall_grams") == "3 498.33 0.00 5.00"
    expect fields(report, "voided_bags rests_on_voids") == "1 false"
    expect fields(report, "heads.0.bags heads.0.voided_bags heads.1.voided_bags") == "1 1 0"
    expect fields(operator().get("/giveaway"), "products.0.bags excess_grams") == "3 0.00"

    wait(1m)
    again = void("L1", [3], "another reason")
    expect again.status() == 200 and again.body == report.body

    power_loss()
    start([])
    chart = operator().get("/lines/north/chart")
    expect fields(chart, "items.0.void items.2.void items.3.void") == "null null null"
    expect fields(chart, "items.1.grams items.1.void.by items.1.void.reason")
      == `5000.00 "mara" "hand on the pan"`
    expect began <= time_at(chart, "items.1.void.at") <= ended
    expect listed_bags("/lots/L1/bags?") == [1, 4, 2, 3]
    expect operator().post("/lots/L1/close", "").text_at("status") == "failed"
  })
}

test "a lot whose bags are all voided fails" {
  with_server(() => {
    set_up_plant(2)
    fill("L1", [510, 510])
    _ = void("L1", [1, 2])
    expect fields(operator().post("/lots/L1/close", ""), "status bags average_grams rests_on_voids")
      == `"failed" 0 null false`
  })
}

test "a bad void is refused, along with the rest of its bags" {
  with_server(() => {
    set_up_plant(2, lots: ["L1", "L2"])
    for lot in ["L1", "L2"] { fill(lot, [500]) }
    for caller in [operator(), scale()] {
      expect caller.post("/lots/L1/voids", correction_json([1])).status() == 403
    }

    for bad in bad_corrections() { expect manager().post("/lots/L1/voids", bad).status() == 400 }
    for other in [2, 3, 0, -1, Int.max_value()] {
      refused = void("L1", [1, other])
      expect refused.status() == 404 and refused.text_at("error") == "unknown_bag"
    }

    expect void("L3", [1]).text_at("error") == "unknown_lot"
    expect operator().get("/lots/L1/bags").json_at("items.0.void") == "null"
    expect operator().get("/lots/L1/voids").body == `{"items":[],"next":null}`
    expect void("L1", [1; 1_000], "🍑".repeat(200)).int_at("voided_bags") == 1
  })
}

test "a lot's voids are listed by number, without another lot's" {
  with_server(() => {
    set_up_plant(2, lots: ["L1", "L10"])
    for lot in ["L1", "L10", "L1"] { fill(lot, [503, 502, 501, 500], heads: 2) }
    for (lot, bag) in [("L1", 12), ("L10", 6), ("L1", 2), ("L1", 10), ("L1", 1), ("L1", 9)] {
      expect void(lot, [bag]).status() == 200
    }

    expect listed_bags("/lots/L1/voids?") == [1, 2, 9, 10, 12]
    expect listed_bags("/lots/L10/voids?") == [6]
    expect operator().get("/lots/L2/voids").text_at("error") == "unknown_lot"
  })
}

test "whatever fails, an acknowledged void is kept, and its bags are voided all or none" {
  with_server(() => {
    set_up_plant(2)
    fill("L1", [501, 5_000, 5_000], heads: 2)
    reply = simulate(() => void("L1", [2, 3]))

    voided = listed_bags("/lots/L1/voids?")
    expect voided == [2, 3] or (voided.is_empty() and reply.end is not :status(200))
    expect operator().get("/lots/L1").int_at("voided_bags") == voided.size
    expect fields(void("L1", [2, 3]), "bags voided_bags excess_grams") == "1 2 1.00"
  })
}

// Restores

test "a restored bag counts in its lot again, and its void stays on record" {
  with_server(() => {
    set_up_plant(2)
    fill("L1", [510, 480, 510, 480, 525], heads: 2)
    unvoided = operator().get("/lots/L1")
    expect fields(void("L1", [4]), "rests_on_voids") == "true"
    first = operator().get("/lots/L1/voids").json_at("items.0.void")

    wait(1m)
    began = Clock.now() - 1ms
    report = restore("L1", [4, 4])
    ended = Clock.now()
    expect report.status() == 200 and report.body == unvoided.body
    expect fields(report, "bags average_grams light_bags excess_grams shortfall_grams")
      == "5 501.00 2 45.00 40.00"
    expect fields(report, "voided_bags rests_on_voids heads.1.bags") == "0 false 2"
    expect operator().get("/giveaway").int_at("products.0.bags") == 5

    wait(1m)
    again = restore("L1", [1, 4], "another reason")
    expect again.status() == 200 and again.body == report.body

    power_loss()
    start([])
    chart = operator().get("/lines/north/chart")
    at = "items.1.past_voids.0.restored.at"
    restored = `"restored":{"by":"mara","at":` + chart.json_at(at) + `,"reason":"wrong number"}`
    expect chart.json_at("items.1.void") == "null" and began <= time_at(chart, at) <= ended
    expect chart.json_at("items.1.past_voids") == "[" + first.trim_suffix("}") + ",{restored}}]"
    for i in [0, 2, 3, 4] { expect chart.json_at("items.{i}.past_voids") == "[]" }
    expect operator().get("/lots/L1/voids").json_at("items") == "[{chart.json_at("items.1")}]"
    expect operator().post("/lots/L1/close", "").text_at("status") == "failed"
  })
}

test "a restored bag can be voided again, and its past voids come oldest first" {
  with_server(() => {
    set_up_plant(2)
    fill("L1", [498, 5_000, 499], heads: 2)
    _ = void("L1", [2], "first")
    _ = restore("L1", [2])
    expect fields(void("L1", [2], "second"), "bags average_grams voided_bags") == "2 498.50 1"
    expect fields(
      operator().get("/lots/L1/voids"),
      "items.size items.0.void.reason items.0.past_voids.size items.0.past_voids.0.reason",
    ) == `1 "second" 1 "first"`

    expect fields(restore("L1", [2]), "bags average_grams voided_bags") == "3 1999.00 0"
    expect fields(
      operator().get("/lots/L1/voids"),
      "items.0.void items.0.past_voids.0.reason items.0.past_voids.1.reason",
    ) == `null "first" "second"`
  })
}

test "a bad restore is refused, along with the rest of its bags" {
  with_server(() => {
    set_up_plant(2, lots: ["L1", "L2"])
    for lot in ["L1", "L2"] { fill(lot, [500]) }
    _ = void("L1", [1])
    voided = operator().get("/lots/L1/voids")
    for caller in [operator(), scale()] {
      expect caller.post("/lots/L1/restores", correction_json([1])).status() == 403
    }

    for bad in bad_corrections() {
      expect manager().post("/lots/L1/restores", bad).status() == 400
    }

    for other in [2, 3, 0, -1, Int.max_value()] {
      refused = restore("L1", [1, other])
      expect refused.status() == 404 and refused.text_at("error") == "unknown_bag"
    }

    expect restore("L3", [1]).text_at("error") == "unknown_lot"
    expect operator().get("/lots/L1/voids").body == voided.body
    expect voided.json_at("items.0.past_voids") == "[]"
    expect restore("L1", [1; 1_000], "🍑".repeat(200)).int_at("bags") == 1
  })
}

test "whatever fails, an acknowledged restore is kept, and its bags are restored all or none" {
  with_server(() => {
    set_up_plant(2)
    fill("L1", [501, 502, 503], heads: 2)
    _ = void("L1", [2, 3])
    reply = simulate(() => restore("L1", [2, 3]))

    records =
      fields(operator().get("/lots/L1/voids"), "items.0.past_voids.size items.1.past_voids.size")
    found = "{records} {operator().get("/lots/L1").int_at("bags")}"
    expect found == "1 1 3" or (found == "0 0 1" and reply.end is not :status(200))
    expect fields(restore("L1", [2, 3]), "bags voided_bags excess_grams") == "3 0 6.00"
  })
}
