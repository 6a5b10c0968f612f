// Which limits a bag is judged by, and which signals it gets.
import server/scenarios { power_loss, start, wait }
import ../main {
  add_line, choose_baseline, fill, manager, open_lot, operator, period_json, set_up_plant,
  set_up_watched_line, weigh, with_server,
}
import ../units { Grams }

with scenarios

test "the chart shows each bag against the limits that it was weighed under" {
  with_server(() => {
    set_up_watched_line(4, [:diced, :whole], spread: 1)
    expect weigh("L1", 2, 507.33) == "outlier" and weigh("L1", 1, 507.32) == ""

    chart = operator().get("/lines/north/chart?limit=3")
    expect chart.int_at("items.0.bag") == 162 and chart.int_at("items.1.head") == 2
    expect chart.json_at("items.1.signals") == `[{"kind":"outlier","direction":"heavier"}]`
    expect chart.json_at("items.1.upper_grams") == "507.32"
    expect chart.json_at("items.2.upper_grams") == "null"  // It came before the baseline.

    first = operator().get("/lines/north/chart?head=2&limit=1")
    second = operator().get("/lines/north/chart?head=2&limit=1&cursor={first.text_at("next")}")
    expect first.int_at("items.0.bag") == 161 and second.int_at("items.0.bag") == 158
    expect operator().get("/lines/north/chart?head=5").status() == 400
    expect operator().get("/lines/south/chart").status() == 404
  })
}

test "each line, product and head is judged by limits of its own" {
  with_server(() => {
    set_up_plant(4, lots: [])
    add_line("south", 4)
    lots = [("NW", "north", "whole"), ("ND", "north", "diced"), ("SW", "south", "whole")]

    // The centers are 20 g apart, which is far more than any head's limits allow.
    for index, (lot, line, product) in lots {
      _ = open_lot(lot, product, line)
      fill(
        lot,
        List.filled_by(80, i => Grams(499 + 80 * index + 20 * (i % 4) + 2 * (i / 4 % 2))),
        heads: 4,
      )
      chosen = manager().post("/lines/{line}/baselines", period_json(product, Moment.epoch()))
      expect chosen.json_at("heads.3.center_grams") == "{560 + 80 * index}.00"
    }

    for head in 1..=4 {
      for index, (lot, line, _) in lots {
        center = Grams(480 + 80 * index + 20 * head)
        expect weigh(lot, head, center + 5.32) == ""
          and weigh(lot, head, center - 5.33) == "outlier"
        expect operator().get("/lines/{line}/chart?limit=1").json_at("items.0.center_grams")
          == center.text()
      }
    }
  })
}

test "limits don't follow a drift, until the manager chooses a new baseline" {
  with_server(() => {
    set_up_watched_line(4, [:diced, :whole], spread: 1)
    wait(1m)
    from = Clock.now()
    fill("L1", List.filled_by(400, i => Grams(520 + i / 4 % 2)), heads: 4)
    expect weigh("L1", 1, 520) == "outlier run"
    expect operator().get("/lines/north/chart").json_at("items.0.upper_grams") == "507.32"

    expect choose_baseline("whole", from).int_at("baseline") == 2
    expect weigh("L1", 1, 520) == ""
    chart = operator().get("/lines/north/chart")
    expect chart.json_at("items.0.center_grams") == "520.50"
    expect chart.json_at("items.1.center_grams") == "502.00"
  })
}

test "a run goes on through a new lot of the same product, and a power cut" {
  with_server(() => {
    set_up_watched_line(4, [:diced, :whole], spread: 1)
    for _ in 0..8 { expect weigh("L1", 1, 503) == "" }
    _ = open_lot("L2", "whole")
    power_loss()
    start([])
    expect weigh("L2", 1, 503) == "run"
  })
}

test "a run starts again after a product change, even one that its head took no part in" {
  with_server(() => {
    set_up_watched_line(4, [:diced, :whole], spread: 1)
    for _ in 0..8 { expect weigh("L1", 1, 503) == "" }
    expect weigh("D", each(1, 2), 503) == ""
    for _ in 0..8 { expect weigh("L1", 1, 503) == "" }
    expect weigh("L1", 1, 503) == "run"
  })
}

test "a drift isn't counted across a product change" {
  with_server(() => {
    set_up_watched_line(4, [:diced, :whole], spread: 1)
    for grams in 498..=502 { expect weigh("L1", 1, Grams(grams)) == "" }
    for grams in 503..=507 { expect weigh("D", 1, Grams(grams)) == "" }
    expect weigh("D", 1, 507.1) == "drift"
  })
}
