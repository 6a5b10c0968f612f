// Voids and restores that come after a lot is closed, or just as it is.
import tasks
import server/scenarios { Reply, kill, start }
import ../main { fields, fill, listed_bags, operator, restore, set_up_plant, void, with_server }

with scenarios

// What a lot's report was at closing, but for this many corrections since.
fn with_corrections(closed: Reply, count: Int) -> Text {
  expect closed.int_at("corrected_since_close") == 0
  closed.body.replace(`"corrected_since_close":0`, `"corrected_since_close":` + "{count}")
}

test "a pass that rests on a void says so, and a void after closing changes no figure" {
  with_server(() => {
    set_up_plant(2)
    fill("L1", [510, 480, 510, 480, 525], heads: 2)
    expect fields(void("L1", [4]), "bags average_grams light_bags rests_on_voids")
      == "4 506.25 1 true"

    closed = operator().post("/lots/L1/close", "")
    expect fields(closed, "status voided_bags rests_on_voids") == `"passed" 1 true`
    late = void("L1", [2, 4])
    expect late.status() == 200 and late.body == with_corrections(closed, 1)
    expect fields(operator().get("/giveaway"), "products.0.bags excess_grams") == "4 45.00"

    voids = operator().get("/lots/L1/voids")
    expect fields(voids, "items.size items.0.bag items.1.bag") == "2 2 4"
    expect fields(voids, "items.0.void.after_close items.1.void.after_close") == "true false"
  })
}

test "a failed lot stays failed when one of its light bags is voided" {
  with_server(() => {
    set_up_plant(2)
    fill("L1", [484, 484, 600], heads: 2)
    expect operator().post("/lots/L1/close", "").text_at("status") == "failed"
    expect fields(void("L1", [1]), "status light_bags corrected_since_close") == `"failed" 2 1`
    expect fields(operator().get("/giveaway"), "products.0.bags excess_grams") == "3 100.00"
  })
}

test "a restore changes no figure of a closed lot, whenever the bag was voided" {
  with_server(() => {
    set_up_plant(2)
    fill("L1", [510, 480, 510, 480, 525], heads: 2)
    _ = void("L1", [4])
    closed = operator().post("/lots/L1/close", "")
    giveaway = operator().get("/giveaway")
    expect fields(closed, "status voided_bags rests_on_voids") == `"passed" 1 true`
    for _ in 0..2 {
      expect void("L1", [2, 4]).body == with_corrections(closed, 1)
      expect restore("L1", [2, 4]).body == with_corrections(closed, 1)
    }

    expect operator().get("/giveaway").body == giveaway.body
    voids = operator().get("/lots/L1/voids")
    expect fields(voids, "items.0.void items.0.past_voids.0.after_close") == "null true"
    expect fields(
      voids,
      "items.1.void items.1.past_voids.0.after_close items.1.past_voids.1.after_close",
    ) == "null false true"
  })
}

test "a closed lot's report says that a bag has since been voided, until it's restored" {
  with_server(() => {
    set_up_plant(2)
    fill("L1", [498, 499, 5_000, 498], heads: 2)
    shown = "corrected_since_close status bags excess_grams voided_bags"
    expect fields(operator().post("/lots/L1/close", ""), shown) == `0 "passed" 4 4500.00 0`
    report = void("L1", [3])
    expect fields(report, shown) == `1 "passed" 4 4500.00 0`
    expect operator().get("/lots").json_at("items") == "[{report.body}]"
    expect fields(restore("L1", [3]), shown) == `0 "passed" 4 4500.00 0`
  })
}

test "a restore after closing is a correction too, until the bag is voided again" {
  with_server(() => {
    set_up_plant(2)
    fill("L1", [510, 480, 510, 480, 525], heads: 2)
    expect void("L1", [4]).int_at("corrected_since_close") == 0
    closed = operator().post("/lots/L1/close", "")
    expect closed.text_at("status") == "passed"
    expect restore("L1", [4]).body == with_corrections(closed, 1)
    expect void("L1", [1]).body == with_corrections(closed, 2)
    expect void("L1", [4]).body == with_corrections(closed, 1)
    kill()
    start([])
    expect operator().get("/lots/L1").body == with_corrections(closed, 1)
  })
}

// Bags 1 to 3 are in L1, and 4 to 6 in L10.
type SixBags = Int where 1 <= it <= 6
data Correction { bag: SixBags, is_void: Bool }
type Corrections = List<Correction> where it.size <= 10

fn Correction.make(self, edit is_voided: [Bool; 6]) -> Reply {
  is_voided[@bag - 1] = @is_void
  lot = if @bag <= 3 { "L1" } else { "L10" }
  if @is_void { void(lot, [@bag]) } else { restore(lot, [@bag]) }
}

test "a closed lot's report differs from the one at closing by just its count of corrected bags" (
  earlier: Corrections,
  later: Corrections,
) {
  with_server(() => {
    set_up_plant(2, lots: ["L1", "L10"])
    for lot in ["L1", "L10"] { fill(lot, [510, 480, 525], heads: 2) }

    var is_voided = [false; 6]
    for it in earlier {
      expect it.make(edit is_voided).int_at("corrected_since_close") == 0
    }

    closed = operator().post("/lots/L1/close", "")
    was_voided = copy is_voided
    for it in later {
      reply = it.make(edit is_voided)
      count = [0, 1, 2].count(i => is_voided[i] != was_voided[i])
      (report, still_open) = (with_corrections(closed, count), operator().get("/lots/L10"))
      expect operator().get("/lots/L1").body == report
      expect operator().post("/lots/L1/close", "").body == report
      expect still_open.int_at("corrected_since_close") == 0
      expect reply.body == if it.bag <= 3 { report } else { still_open.body }
      expect operator().get("/lots").json_at("items") == "[{still_open.body},{report}]"
    }
  })
}

test "when a lot is closed as its bag is voided twice, the one void agrees with the verdict" {
  with_server(() => {
    set_up_plant(2)
    fill("L1", [498, 5_000])
    replies = simulate(only: [], () => tasks.map_index(3, i => {
      if i == 0 { operator().post("/lots/L1/close", "") } else { void("L1", [2], "reason {i}") }
    }))

    expect replies.all(reply => reply.status() == 200)
    expect listed_bags("/lots/L1/voids?") == [2]
    was_late = operator().get("/lots/L1/voids").json_at("items.0.void.after_close") == "true"
    expect operator().get("/lots/L1").body
      == with_corrections(replies[0], if was_late { 1 } else { 0 })
    expect fields(replies[0], "status bags voided_bags")
      == if was_late { `"passed" 2 0` } else { `"failed" 1 1` }
  })
}

test "when a lot is closed as its bag is restored twice and voided, its report has the bag at most once" {
  with_server(() => {
    set_up_plant(2)
    fill("L1", [498, 5_000])
    _ = void("L1", [2])
    replies = simulate(only: [], () => tasks.map_index(4, i => match i {
      0 => operator().post("/lots/L1/close", "")
      1 => void("L1", [2], "again")
      else => restore("L1", [2], "reason {i}")
    }))

    expect replies.all(reply => reply.status() == 200)
    expect fields(replies[0], "status bags voided_bags") is `"passed" 2 0` | `"failed" 1 1`

    // The second void may come before both restores, between them or after them.
    point = operator().get("/lots/L1/voids")
    is_voided = point.json_at("items.0.void") != "null"
    expect (point.int_at("items.0.past_voids.size"), is_voided) is (1, _) | (2, false)

    was_voided = replies[0].int_at("voided_bags") == 1
    expect operator().get("/lots/L1").body
      == with_corrections(replies[0], if is_voided == was_voided { 0 } else { 1 })
  })
}
