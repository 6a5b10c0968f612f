// The route that totals the fruit given away, over many lots.
import error
import json { Json }
import server/http { Request }
import server/verbs { Verbs }
import ./access { Operator }
import ./state { database }
import ./units { Grams }

pub fn add_routes(edit router: http.Router<Text>) { router.read("GET /giveaway", show) }

// Lots that were opened from `from` on, and before `before`, so that adjoining periods add up.
// `to` is only read to refuse it, since a baseline's period has one. As a list, it takes any
// values.
data Period is http.Query { from: Moment?, before: Moment?, to: List<Text> = [] }

data ProductTotal is Json { product: Text, lots: Int = 0, bags: Int = 0, excess_grams: Grams = 0 }
data Giveaway is Json { excess_grams: Grams, products: List<ProductTotal> }

fn show(_: Operator, request: Request, period: Period) -> Giveaway {
  error.check(period.to.is_empty(), "end the period with `before`, not `to`", code: "bad_period")
  if period.from is some(from) and period.before is some(before) {
    error.check(from <= before, "the period ends before it begins", code: "bad_period")
  }

  database.read(request, state => {
    var lots = state.lots.all_by(it => it.opened_at).before(period.before)
    if period.from is some(from) { lots = lots.from(from) }

    var totals = Map<Text, ProductTotal>()
    for row in take lots {
      lot = row.value()
      edit total = totals.get_or_insert(lot.product, ProductTotal { product: lot.product })
      total.lots += 1
      total.bags += lot.tally.bags
      total.excess_grams += lot.tally.excess
    }

    products = totals.values().sorted_by(total => -total.excess_grams)
    Giveaway { excess_grams: products.sum(total => total.excess_grams), products }
  })
}
