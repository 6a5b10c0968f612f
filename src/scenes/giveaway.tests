// The total of the fruit that's given away.
import server/scenarios { wait }
import ../main { fill, open_lot, operator, set_up_plant, with_server }

with scenarios

test "giveaway is totaled by product, and a lot is in just one of two adjoining periods" {
  with_server(() => {
    set_up_plant(4, lots: [])
    expect operator().get("/giveaway").body == `{"excess_grams":0.00,"products":[]}`
    _ = open_lot("L1", "whole")
    wait(1h)
    boundary = open_lot("L2", "whole").text_at("opened_at")
    _ = open_lot("D1", "diced")
    fill("L1", [501, 490])
    fill("L2", [502.5])
    fill("D1", [510])

    all = operator().get("/giveaway")
    expect all.json_at("excess_grams") == "13.50" and all.text_at("products.0.product") == "diced"
    expect all.json_at("products.1") == `{"product":"whole","lots":2,"bags":3,"excess_grams":3.50}`
    expect operator().get("/giveaway?before={boundary}").json_at("excess_grams") == "1.00"
    expect operator().get("/giveaway?from={boundary}").json_at("excess_grams") == "12.50"
    expect operator().get("/giveaway?from={boundary}&before=2020-01-01T00:00:00Z").status() == 400
  })
}

test "the giveaway refuses `to`, and says to use `before`" {
  with_server(() => {
    set_up_plant(4)
    fill("L1", [510])
    refused = operator().get("/giveaway?to=2020-01-01T00:00:00Z")
    expect refused.status() == 400 and refused.text_at("message").contains("before")
    expect operator().get("/giveaway?before=2020-01-01T00:00:00Z").body
      == `{"excess_grams":0.00,"products":[]}`
  })
}

test "any `to` is refused by the giveaway, and no other unknown name changes its answer" {
  with_server(() => {
    set_up_plant(4)
    fill("L1", [510])
    for rest in ["", "&from=2020-01-01T00:00:00Z", "&before=2020-01-01T00:00:00Z"] {
      usual = operator().get("/giveaway?{rest.trim_prefix("&")}")
      expect usual.status() == 200
      for value in ["=2030-01-01T00:00:00Z", "=2020-01-01", "=now", "=", ""] {
        for query in ["to{value}{rest}", "to{value}{rest}&to{value}"] {
          refused = operator().get("/giveaway?{query}")
          expect refused.status() == 400 and refused.text_at("message").contains("before")
        }

        for name in ["until", "total", "t"] {
          expect operator().get("/giveaway?{name}{value}{rest}").body == usual.body
        }
      }
    }
  })
}
