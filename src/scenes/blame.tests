// Whether a head or the whole line is blamed. blame_after_voids.tests has what voids add.
import server/scenarios { power_loss, start, wait }
import ../main {
  bag_json, batch_json, choose_baseline, diagnosis, fields, fill, fill_baseline, normal_grams,
  normal_rounds, open_lot, operator, post_bags, scale, set_up_plant, set_up_watched_line,
  with_server,
}
import ../units { Grams }

with scenarios

test "operators are told which head drifts, and the alert is kept once it's over" {
  with_server(() => {
    set_up_watched_line(4, [:diced, :whole], spread: 1)
    for step in 0..7 { fill("L1", [502, 502, Grams(499 + step), 502]) }
    expect diagnosis() == "head_moved [3]"
    ongoing = operator().get("/lines/north/alerts")
    expect ongoing.json_at("items") == operator().get("/lines/north").json_at("alerts")
    expect ongoing.text_at("items.0.kind") == "drift"
      and ongoing.text_at("items.0.direction") == "heavier"

    fill("L1", [502, 502, 502, 502])
    expect diagnosis() == "steady []"
    ended = operator().get("/lines/north/alerts")
    expect ended.json_at("items") == ongoing.json_at("items").replace("true", "false")
    expect ended.int_at("items.0.first_bag") == 183 and ended.int_at("items.0.last_bag") == 187
  })
}

test "operators are told when the whole line moves, and of a head that has moved further" {
  with_server(() => {
    set_up_watched_line(4, [:diced, :whole], spread: 1)
    fill("L1", [492])
    expect diagnosis() == "undecided []"
    fill("L1", [492, 492, 492, 492])
    expect diagnosis() == "line_moved []"
    for _ in 0..2 { fill("L1", [492, 450, 492, 492]) }
    expect diagnosis() == "line_moved [2]"
  })
}

test "a new baseline ends the alerts under the old one" {
  with_server(() => {
    set_up_watched_line(4, [:diced, :whole], spread: 1)
    to = Clock.now()
    wait(1m)
    fill("L1", [520, 520, 520, 520])
    _ = choose_baseline("whole", to - 1m, to)
    expect diagnosis() == "steady []"
    expect not operator().get("/lines/north/alerts").contains(`"is_ongoing":true`)
  })
}

test "a baseline for a product that the line isn't packing leaves its alerts alone" {
  with_server(() => {
    set_up_plant(2)
    _ = open_lot("D", "diced")
    post_bags(normal_rounds("D", 20, [1, 2]))
    _ = fill_baseline("whole", normal_rounds("L1", 20, [1, 2]))
    fill("L1", [560, 500])
    expect diagnosis() == "head_moved [1]"

    before = operator().get("/lines/north")
    expect choose_baseline("diced", Moment.epoch()).status() == 201
    expect operator().get("/lines/north").body == before.body
    expect fields(operator().get("/lines/north/alerts"), "items.size items.0.is_ongoing")
      == "1 true"
  })
}

test "a precise head that moves alone doesn't get the line blamed, until the others move too" {
  with_server(() => {
    set_up_plant(4)
    spreads: List<Grams> = [0.2, 2, 2, 2]
    bags = List.filled_by(80, i => bag_json("L1", i % 4 + 1, normal_grams(i / 4, spreads[i % 4])))
    _ = fill_baseline("whole", bags)
    for round in 0..12 {
      others = normal_grams(round)
      fill("L1", [504.5, others, others, others])
    }

    status = operator().get("/lines/north")
    scopes = List.filled_by(status.int_at("alerts.size"), i => {
      ["head", "kind", "scope"].map(field => status.json_at("alerts.{i}.{field}")).join(" ")
    })

    expect scopes == [`1 "outlier" "line"`, `1 "run" "head"`]
    expect diagnosis() == "head_moved [1]"
    fill("L1", [530, 530, 530, 530])
    expect diagnosis() == "line_moved []"
  })
}

// Drifts

test "a head that drifts is named, while the others fill as they did in the baseline" {
  heads = each(2, 24)
  (rounds, first, step) = each<(Int, Grams, Grams)>((6, 501, 1), (16, 492, 1.5), (13, 503, -1))
  with_server(() => {
    set_up_watched_line(heads)
    for round in 0..rounds {
      fill("L1", [first + step * round] + List.filled(heads - 1, normal_grams(round)))
      if round >= 5 { expect diagnosis() == "head_moved [1]" }
    }
  })
}

test "a drift of the whole line names no head, even if one rises unevenly" {
  (rounds, first, step, wobble) =
    each<(Int, Grams, Grams, Grams)>((6, 501, 1, 0), (16, 498, 1.5, 2))
  with_server(() => {
    set_up_watched_line(2)
    for round in 0..rounds {
      grams = first + step * round
      fill("L1", [grams, if round % 2 == 0 { grams - wobble } else { grams + wobble }])
      if round >= 5 { expect diagnosis() == "line_moved []" }
    }
  })
}

test "a slow head's drift is compared with a fast one's bags from before a power cut" {
  with_server(() => {
    set_up_watched_line(4, [:diced, :whole], spread: 1)
    (others_rise, expected) = each((0, "head_moved [1]"), (1, "line_moved []"))
    for step in -2..=3 {
      if step == 2 {
        power_loss()
        start([])
      }

      fast = List.filled_by(15, i => bag_json("L1", 2 + i % 3, Grams(502 + others_rise * step)))
      _ = scale().post("/bags/batch", batch_json([bag_json("L1", 1, Grams(502 + step))] + fast))
    }

    expect diagnosis() == expected
  })
}

// Stopped heads

test "a head that stopped during a move of the line doesn't keep the line blamed" {
  with_server(() => {
    set_up_watched_line(4, [:diced, :whole], spread: 1)
    fill("L1", [492, 492, 492, 492])
    for _ in 0..8 { fill("L1", [502, 502, 502]) }
    expect diagnosis() == "line_moved []"  // Head 4 may only be slow.
    fill("L1", [502, 502, 502])
    expect diagnosis() == "steady []"
    for _ in 0..2 { fill("L1", [512, 502, 502]) }
    expect diagnosis() == "head_moved [1]"
  })
}

test "a head that was stopped because it had moved is still named" {
  with_server(() => {
    set_up_watched_line(4, [:diced, :whole], spread: 1)
    fill("L1", [502, 502, 502, 492])
    for _ in 0..12 { fill("L1", [502, 502, 502]) }
    expect diagnosis() == "head_moved [4]"
  })
}

test "the blame goes by the heads that are filling, and is undecided if no other is" {
  // A head that has no weight here fills normal bags.
  (heads, filling, expected) = each<(Int, List<Grams?>, Str)>(
    (3, [560, 560], "line_moved []"),
    (4, [560, none], "head_moved [1]"),
    (3, [560], "undecided []"),
  )

  with_server(() => {
    set_up_watched_line(heads)
    for round in 0..100 {
      fill("L1", filling.map(grams => grams else normal_grams(round)))
      if round >= 9 { expect diagnosis() == expected }
    }
  })
}
