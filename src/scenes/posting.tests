// How scales post bags: what's refused, and what a retry does.
import tasks
import server/scenarios { Reply, kill, start }
import ../main {
  add_line, bag_json, batch_json, client, fields, manager, open_lot, operator, scale, set_up_plant,
  with_scale_tokens, with_server,
}

with scenarios

test "a bad bag is refused, along with the rest of its batch" {
  with_server(() => {
    set_up_plant(4, lots: ["L1", "done"])
    _ = operator().post("/lots/done/close", "")
    for (bad, status) in [
      (bag_json("done", 1, 500), 409),
      (bag_json("L9", 1, 500), 404),
      (bag_json("L1", 0, 500), 400),
      (bag_json("L1", 5, 500), 400),
      (bag_json("L1", 1, -0.01), 400),
      (bag_json("L1", 1, 100_000.01), 400),
      (`{"lot":"L1","head":1,"grams":500.001}`, 400),
    ] {
      expect scale().post("/bags", bad).status() == status
      refused = scale().post("/bags/batch", batch_json([bag_json("L1", 1, 500), bad]))
      expect refused.status() == status and refused.text_at("field").starts_with("bags[1]")
    }

    expect operator().post("/bags", bag_json("L1", 1, 500)).status() == 403
    expect manager().post("/bags", bag_json("L1", 1, 500)).status() == 403
    expect operator().get("/lots/L1").int_at("bags") == 0
  })
}

test "a batch may be empty, or have bags of several lines, which each number their own" {
  with_server(() => {
    set_up_plant(2)
    add_line("south", 2)
    _ = open_lot("S", "whole", "south")
    empty = scale().post("/bags/batch", batch_json([]))
    expect empty.status() == 201 and empty.body == `{"bags":[]}`

    bags = [bag_json("L1", 1, 501), bag_json("S", 1, 502), bag_json("L1", 1, 503)]
    receipts = scale().post("/bags/batch", batch_json(bags))
    expect List.filled_by(3, i => fields(receipts, "bags.{i}.line bags.{i}.bag"))
      == [`"north" 1`, `"south" 1`, `"north" 2`]

    report = operator().get("/lots/L1")
    expect fields(report, "heads.0.bags heads.0.average_grams") == "2 502.00"
    expect fields(report, "heads.1.bags heads.1.average_grams") == "0 null"
  })
}

test "a key is refused for another bag, and gets its first reply even after a restart" {
  with_server(() => {
    set_up_plant(2)
    keyed = scale().with_header("idempotency-key", "bag-1")
    first = keyed.post("/bags", bag_json("L1", 1, 502))
    expect first.status() == 201 and first.int_at("bag") == 1
    reused = keyed.post("/bags", bag_json("L1", 1, 503))
    expect reused.status() == 409 and reused.text_at("error") == "key_reused"

    kill()
    start([])
    again = keyed.post("/bags", bag_json("L1", 1, 502))
    expect again.status() == 201 and again.body == first.body
    expect fields(operator().get("/lots/L1"), "bags excess_grams") == "1 2.00"
  })
}

fn post_with_key(i: Int) -> Reply {
  scale().with_header("idempotency-key", "bag-{i}").post("/bags", bag_json("L1", i + 1, 502))
}

// This runs many times, each with a different fault: a crash, a power loss, a full disk or a failed
// sync, at each write and sync in turn.
test "whatever fails, an acknowledged bag is kept and a retry doesn't count it twice" {
  with_server(() => {
    set_up_plant(4)
    replies = simulate(() => tasks.map_index(3, i => post_with_key(i)))

    saved = operator().get("/lots/L1")
    for i, reply in replies {
      if reply.end is :status(201) { expect saved.int_at("heads.{i}.bags") == 1 }
    }

    for i in 0..3 { expect post_with_key(i).status() == 201 }
    report = operator().get("/lots/L1")
    expect report.int_at("bags") == 3 and report.json_at("excess_grams") == "6.00"
  })
}

test "scales share their idempotency keys only if they share a name" {
  (name, counted) = each(("scale-1", 1), ("scale-2", 2))
  scales = "SCALE_TOKENS=scale-1:token-of-scale-1-for-tests,{name}:token-of-scale-2-for-tests"
  with_scale_tokens(scales, () => {
    set_up_plant(4)
    for each_scale in [client("scale-1"), client("scale-2")] {
      keyed = each_scale.with_header("idempotency-key", "bag-1")
      expect keyed.post("/bags", bag_json("L1", 1, 502)).status() == 201
    }

    expect operator().get("/lots/L1").int_at("bags") == counted
  })
}
