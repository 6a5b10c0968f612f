// What voids and restores do to alerts, and to the blame.
import server/scenarios { kill, start }
import ../main {
  bag_json, diagnosis, fields, fill, normal_grams, open_lot, operator, post_bags, restore,
  set_up_watched_line, void, weigh, with_server,
}
import ../units { Grams }

with scenarios

// Which alerts end

// Head 1 fills 505 g and head 2 a normal bag. Returns the kinds of head 1's signals.
fn heavy_round(round: Int) -> Text {
  kinds = weigh("L1", 1, 505)
  expect weigh("L1", 2, normal_grams(round)) == ""
  kinds
}

test "a run ends when one of its last nine bags is voided, and the next starts after that bag" {
  is_closed = each(false, true)
  with_server(() => {
    set_up_watched_line(2)
    _ = open_lot("L2", "whole")
    for round in 0..10 { fill("L2", [505, normal_grams(round)]) }
    if is_closed { _ = operator().post("/lots/L2/close", "") }
    expect diagnosis() == "head_moved [1]"
    _ = void("L2", [41])
    expect diagnosis() == "head_moved [1]"
    _ = void("L2", [51])
    expect diagnosis() == "steady []"
    expect fields(
      operator().get("/lines/north/alerts"),
      "items.size items.0.scope items.0.is_ongoing",
    ) == `1 "head" false`
    expect operator().get("/lines/north/chart?head=1").text_at("items.0.signals.0.kind") == "run"

    for round in 10..14 { expect heavy_round(round) == "" }
    expect heavy_round(14) == "run"
  })
}

test "a restore brings back no alert, and the next run still starts after that bag" {
  with_server(() => {
    set_up_watched_line(2)
    for round in 0..10 { _ = heavy_round(round) }
    expect diagnosis() == "head_moved [1]"
    _ = void("L1", [51])
    expect diagnosis() == "steady []"
    alerts = operator().get("/lines/north/alerts")
    expect restore("L1", [51]).int_at("bags") == 60 and diagnosis() == "steady []"
    expect operator().get("/lines/north/alerts").body == alerts.body

    for round in 10..14 { expect heavy_round(round) == "" }
    expect heavy_round(14) == "run"
  })
}

// Other heads' alerts

test "a voided outlier ends, and its weight isn't compared with another head's" {
  is_voided = each(true, false)
  with_server(() => {
    set_up_watched_line(2)
    expect weigh("L1", 2, 5_000) == "outlier" and diagnosis() == "undecided []"
    if is_voided {
      _ = void("L1", [41])
      expect fields(operator().get("/lines/north"), "diagnosis bags") == `"steady" 41`
      expect fields(operator().get("/lines/north/alerts"), "items.0.kind items.0.is_ongoing")
        == `"outlier" false`
    }

    _ = weigh("L1", 1, 560)
    expect diagnosis() == if is_voided { "undecided []" } else { "line_moved [2]" }
    _ = weigh("L1", 2, 500)
    expect diagnosis() == if is_voided { "head_moved [1]" } else { "line_moved []" }
  })
}

test "another head's alert keeps its scope after a void, until the next bag decides it afresh" {
  with_server(() => {
    set_up_watched_line(2)
    fill("L1", [560, 5_000])
    _ = void("L1", [42])
    kill()
    start([])
    expect diagnosis() == "line_moved []"
    _ = weigh("L1", 1, 560)
    expect diagnosis() == "undecided []"
    _ = weigh("L1", 2, 500)
    expect diagnosis() == "head_moved [1]"
  })
}

test "a restored bag's weight isn't compared with another head's" {
  with_server(() => {
    set_up_watched_line(2)
    _ = weigh("L1", 2, 5_000)
    _ = void("L1", [41])
    _ = restore("L1", [41])
    _ = weigh("L1", 1, 560)
    expect diagnosis() == "undecided []"
    _ = weigh("L1", 2, 500)
    expect diagnosis() == "head_moved [1]"
  })
}

test "voiding a restored bag again doesn't unsettle an alert that it had no say in" {
  with_server(() => {
    set_up_watched_line(2)
    fill("L1", [500, 5_000])
    _ = void("L1", [42])
    _ = restore("L1", [42])
    fill("L1", [560, 500])

    // Head 2 then stops, so nobody could answer if the scope were decided afresh.
    for _ in 0..10 { _ = weigh("L1", 1, 560) }
    expect diagnosis() == "head_moved [1]"
    expect void("L1", [42]).int_at("voided_bags") == 1
    _ = weigh("L1", 1, 560)
    expect diagnosis() == "head_moved [1]"
  })
}

// The voided bag's own head's alerts

// The diagnosis, the named heads and each ongoing alert's scope.
fn blame() -> Text {
  status = operator().get("/lines/north")
  scopes = List.filled_by(status.int_at("alerts.size"), i => {
    fields(status, "alerts.{i}.head alerts.{i}.kind alerts.{i}.scope").replace(`"`, "")
  })

  "{diagnosis()}: {scopes.join(", ")}"
}

// Each of these bags has a head and a weight, but for the wrong reading, which has none. That's
// voided, and may be restored, before the `later` bags. Expects the same blame after each of those,
// whatever it was, and returns the last.
fn blame_after_void(bags: [(Int, Grams?)], later: [(Int, Grams)]) -> Text {
  number = 41 + (bags.find_where(bag => bag.1 is none) else panic("one reading is wrong"))
  var seen = List<List<Text>>()
  for wrong in [Grams(0), Grams(502), Grams(5_000)] {
    for is_restored in [false, true] {
      with_server(() => {
        set_up_watched_line(2)
        post_bags(bags.map(((head, grams)) => bag_json("L1", head, grams else wrong)))
        expect void("L1", [number]).status() == 200
        if is_restored { expect restore("L1", [number]).status() == 200 }
        seen.push(later.map(((head, grams)) => {
          _ = weigh("L1", head, grams)
          blame()
        }))
      })
    }
  }

  expect seen.size == 6
  for blames in seen { expect blames == seen[0] }
  seen[0][later.size - 1]
}

test "what a voided bag weighed doesn't decide the scope of its own head's next outlier" {
  expect blame_after_void([(1, 552), (2, none), (2, 520)], [(2, 520)])
    == "head_moved [1]: 1 outlier head, 2 outlier undecided"
  expect blame_after_void([(1, 520), (2, none), (2, 520)], [(1, 502)])
    == "undecided []: 2 outlier undecided"
}

test "what a voided bag weighed doesn't decide the scope of its own head's run" {
  var bags: List<(Int, Grams?)> = [(2, none), (2, 505), (1, 502)]
  bags.grow_by(8, (2, 505))
  bags.append([(1, 502), (2, 505)])
  expect blame_after_void(bags, [(2, 505), (1, 502)]) == "head_moved [2]: 2 run head"
}

test "once an alert's own bag is voided, any older bag's void reaches it, but no later bag's does" {
  (second, expected) = each((2, "undecided []"), (200, "head_moved [1]"))
  with_server(() => {
    set_up_watched_line(2)
    for _ in 0..3 { fill("L1", [560, 502]) }
    expect void("L1", [41]).status() == 200
    post_bags(List.filled(200, bag_json("L1", 2, 502)))
    expect void("L1", [second]).status() == 200
    _ = weigh("L1", 2, 502)
    expect diagnosis() == expected
  })
}
