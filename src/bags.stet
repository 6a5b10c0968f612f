// The routes by which scales post weights.
import error
import json { Json }
import server/http { Created, Reply, Request, Response }
import server/verbs { Verbs }
import ./access { Scale }
import ./alerts
import ./history { lines_remember_their_bags }
import ./ledger { lots_add_up, only_changes_open_lots }
import ./patterns { Signal }
import ./state { database, Bag, State }
import ./units { Code, Head, Weight }
import ./watch { Setup }

const max_batch = 1_000

pub fn add_routes(edit router: http.Router<Text>) {
  // A bag has been packed whether or not its scale waits for the reply, so these always finish.
  router.with(http.Options { max_body: 256 << 10, slow: :finish }, group => {
    group.write("POST /bags", add)
    group.write("POST /bags/batch", add_batch)
  })
}

data NewBag is Json { lot: Code, head: Head, grams: Weight }
data Receipt is Json { line: Text, bag: Int, has_limits: Bool, signals: List<Signal> }

fn record(edit state: State, new: NewBag, now: Moment) -> Receipt {
  // The bag is saved as the next on its lot's line, under its product's latest baseline.
  claim if succeeds { is_saved(old state, state, new, result) }

  // It's judged by that baseline's limits for its own head, and only by bags since the last change.
  claim if succeeds and lines_remember_their_bags(old state) {
    is_judged_rightly(state, new, result) and lines_remember_their_bags(state)
  }

  // It counts once in each figure of its lot and its head.
  claim if succeeds and lots_add_up(old state) { lots_add_up(state) }

  // A valid bag is never refused, and no bag moves a limit.
  claim succeeds == is_acceptable(old state, new)
  claim identical(state.baselines, (old state).baselines)
  claim only_changes_open_lots(old state, state)

  var lot = state.lot(new.lot)
  if lot.closed_at is not none {
    fail error.conflict("that lot is closed", code: "lot_closed")
  }

  var line = state.line(lot.line)
  if new.head > line.heads {
    fail error.bad_request("that lot's line has {line.heads} heads", code: "unknown_head")
  }

  line.bags += 1
  lot.tally.add(new.grams, lot.terms)
  lot.by_head[new.head - 1].add(new.grams, lot.terms)

  setup = state.current_setup(lot.line, lot.product)
  limits = state.control_limits(lot.line, line.heads, setup)
  line.watch.add(setup, line.bags, new.head, new.grams)
  reading = alerts.Reading {
    number: line.bags,
    at: now,
    setup,
    head: new.head,
    line: alerts.LineView(line.watch, limits),
  }

  signals = reading.signals()
  for alert in alerts.observe(edit line.ongoing, reading) { state.save_alert(lot.line, alert) }

  has_limits = limits[new.head - 1] is not none
  receipt = Receipt { line: lot.line, bag: line.bags, has_limits, signals }
  bag = Bag {
    lot: new.lot,
    product: lot.product,
    head: new.head,
    grams: new.grams,
    at: now,
    baseline: setup.baseline,
    signals,
  }

  state.bags.insert((lot.line, line.bags), bag)
  state.lines.put(lot.line, line)
  state.lots.put(new.lot, lot)
  proof history.lines_keep_up(old state, state, receipt.line)
  proof ledger.lots_keep_up(old state, state, (receipt.line, receipt.bag))
  receipt
}

spec fn is_acceptable(state: State, new: NewBag) -> Bool {
  lot = state.lots.row(new.lot) else return false
  lot.closed_at is none and state.lines.row(lot.line) is some(line) and new.head <= line.heads
}

spec fn is_saved(before: State, after: State, new: NewBag, receipt: Receipt) -> Bool {
  lot = before.lots.row(new.lot) else return false
  line = before.lines.row(lot.line) else return false
  bag = after.bags.row((lot.line, receipt.bag)) else return false
  (receipt.line == lot.line and receipt.bag == line.bags + 1)
    and after.bags.differs_only_at(before.bags, (lot.line, receipt.bag))
    and (bag.lot == new.lot and bag.head == new.head and bag.grams == new.grams)
    and bag.product == lot.product
    and bag.baseline == history.latest_baseline(before, lot.line, lot.product)
    and (bag.signals == receipt.signals and bag.void is none)
    and (bag.restores == 0 and not bag.stays_out)
}

spec fn is_judged_rightly(state: State, new: NewBag, receipt: Receipt) -> Bool {
  lot = state.lots.row(new.lot) else return false
  bag = state.bags.row((lot.line, receipt.bag)) else return false
  setup = Setup { product: bag.product, baseline: bag.baseline }
  limits = history.saved_limits(state, lot.line, setup, new.head)
    else return not receipt.has_limits and receipt.signals.is_empty()

  weights = history.weights_since_change(state.bags, lot.line, receipt.bag, setup, new.head)
  receipt.has_limits and every signal: Signal {
    receipt.signals.has(signal) == patterns.ends_in(weights, signal, limits)
  }
}

fn add(scale: Scale, request: Request, new: NewBag) -> Response {
  database.write(
    request,
    scale.caller,
    (state, tx) => Created(record(edit state, new, tx.now)).respond(),
  )
}

type NewBags = List<NewBag> where it.size <= max_batch
data Batch is Json { bags: NewBags }
data Receipts is Json { bags: List<Receipt> }

fn record_all(edit state: State, bags: [NewBag], now: Moment) -> List<Receipt> {
  claim only_changes_open_lots(old state, state)
  claim if succeeds { result.size == bags.size }
  claim if succeeds and lines_remember_their_bags(old state) { lines_remember_their_bags(state) }
  claim if succeeds and lots_add_up(old state) { lots_add_up(state) }

  var receipts = List<Receipt>()
  for index, new in bags {
    // This also covers a batch that fails partway.
    invariant only_changes_open_lots(old state, state)

    // Each bag of a batch is judged as it would be by itself.
    invariant if lines_remember_their_bags(old state) { lines_remember_their_bags(state) }

    // The lots add up after each bag, and not just at the end.
    invariant if lots_add_up(old state) { lots_add_up(state) }

    receipt = record(edit state, new, now) catch e { fail error.with_field(e, "bags[{index}]") }
    receipts.push(receipt)
  }

  receipts
}

// The bags are in the order that they were filled. If one is refused, none is saved.
fn add_batch(scale: Scale, request: Request, batch: Batch) -> Response {
  database.write(request, scale.caller, (state, tx) => {
    Created(Receipts { bags: record_all(edit state, batch.bags, tx.now) }).respond()
  })
}
