// The routes for lots: opening one, closing it, and its report.
import error
import format
import json { Json }
import server/http { Created, Reply, Request, Response }
import server/verbs { Verbs }
import ./acceptance { Tally }
import ./access { Operator }
import ./paging { Page, Wanted }
import ./state { database, Lot, State }
import ./units { Code, Grams }

pub fn add_routes(edit router: http.Router<Text>) {
  router.read("GET /lots", list)
  router.read("GET /lots/:lot", show)
  router.write("POST /lots", open)
  router.write("POST /lots/:lot/close", close)
}

type Status = open | passed | failed

data Figures {
  bags: Int,
  average_grams: Grams?,
  light_bags: Int,
  excess_grams: Grams,
  shortfall_grams: Grams,
  voided_bags: Int,
}

Figures is Json { writes_null = true }

data HeadReport is Json { head: Int, figures: format.Flat<Figures> }

pub data LotReport {
  lot: Text,
  line: Text,
  product: Text,
  label_grams: Grams,
  limits: acceptance.Limits,
  opened_at: Moment,
  closed_at: Moment?,
  status: Status,
  meets_average: Bool,
  meets_light_count: Bool,
  rests_on_voids: Bool,
  corrected_since_close: Int,
  figures: format.Flat<Figures>,
  heads: List<HeadReport>,
}

pub LotReport is Json { writes_null = true }

fn figures(tally: Tally) -> format.Flat<Figures> {
  format.Flat(Figures {
    bags: tally.bags,
    average_grams: tally.average(),
    light_bags: tally.light_bags,
    excess_grams: tally.excess,
    shortfall_grams: tally.shortfall,
    voided_bags: tally.voided.bags,
  })
}

spec fn shows(shown: Figures, tally: Tally) -> Bool {
  (shown.bags == tally.bags and shown.light_bags == tally.light_bags)
    and (shown.excess_grams == tally.excess and shown.shortfall_grams == tally.shortfall)
    and (shown.average_grams == tally.average() and shown.voided_bags == tally.voided.bags)
}

pub fn report(state: State, code: Code, lot: Lot) -> LotReport {
  claim (result.status is :passed)
    == (lot.closed_at is not none and lot.tally.passes(lot.terms.limits))

  claim result.rests_on_voids == lot.tally.rests_on_voids(lot.terms.limits)
  claim shows(result.figures.value, lot.tally) and result.heads.size == lot.by_head.size
  claim every i, it in result.heads { it.head == i + 1 and shows(it.figures.value, lot.by_head[i]) }

  limits = lot.terms.limits
  LotReport {
    lot: code,
    line: lot.line,
    product: lot.product,
    label_grams: lot.terms.label_grams,
    limits,
    opened_at: lot.opened_at,
    closed_at: lot.closed_at,
    status: if lot.closed_at is none {
      :open
    } else if lot.tally.passes(limits) {
      :passed
    } else {
      :failed
    },
    meets_average: lot.tally.meets_average(limits),
    meets_light_count: lot.tally.meets_light_count(limits),
    rests_on_voids: lot.tally.rests_on_voids(limits),
    corrected_since_close: state.bags.count_by(it => it.corrected, code),
    figures: figures(lot.tally),
    heads: List.filled_by(lot.by_head.size, i => HeadReport {
      head: i + 1,
      figures: figures(lot.by_head[i]),
    }),
  }
}

fn list(_: Operator, request: Request, wanted: Wanted) -> Page<LotReport> {
  database.read(request, state => {
    newest_first = state.lots.all_by(it => it.opened_at).reversed()
    page =
      newest_first.page(wanted.cursor, wanted.limit, (code, lot) => some(report(state, code, lot)))
    Page { items: page.items, next: page.next }
  })
}

fn show(_: Operator, request: Request, lot: Code) -> LotReport {
  database.read(request, state => report(state, lot, state.lot(lot)))
}

data NewLot is Json { lot: Code, line: Code, product: Code }

fn open(operator: Operator, request: Request, new: NewLot) -> Response {
  database.write(request, operator.caller, (state, tx) => {
    if state.lots.has(new.lot) {
      fail error.conflict("there's already a lot with that code", code: "lot_exists")
    }

    lot = Lot {
      line: new.line,
      product: new.product,
      terms: state.product(new.product),
      opened_at: tx.now,
      by_head: List.filled(state.line(new.line).heads, Tally {}),
    }

    state.lots.insert(new.lot, lot)
    Created(report(state, new.lot, lot)).respond()
  })
}

// Closing a lot again changes nothing, and gives the same report.
fn close(operator: Operator, request: Request, lot: Code) -> Response {
  database.write(request, operator.caller, (state, tx) => {
    var found = state.lot(lot)
    if found.closed_at is none {
      found.closed_at = tx.now
      state.lots.put(lot, found)
    }

    http.json_of(200, report(state, lot, found))
  })
}
