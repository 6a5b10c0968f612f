// The routes by which scales post weights.
import error
import json { Json }
import server/http { Created, Reply, Request, Response }
import server/verbs { Verbs }
import ./access { Scale }
import ./alerts
import ./patterns { Signal }
import ./state { database, Bag, State }
import ./units { Code, Head, Weight }

const max_batch = 1_000

pub fn add_routes(edit router: http.Router<Text>) {
  // A bag has been packed whether or not its scale waits for the reply, so these always finish.
  router.with(http.Options { max_body: 256 << 10, slow: :finish }, group => {
    group.write("POST /bags", add)
    group.write("POST /bags/batch", add_batch)
  })
}

data NewBag is Json { lot: Code, head: Head, grams: Weight }
data Receipt is Json { line: Text, bag: Int, has_limits: Bool, signals: List<Signal> }

fn record(edit state: State, new: NewBag, now: Moment) -> Receipt {
  var lot = state.lot(new.lot)
  if lot.closed_at is not none {
    fail error.conflict("that lot is closed", code: "lot_closed")
  }

  var line = state.line(lot.line)
  if new.head > line.heads {
    fail error.bad_request("that lot's line has {line.heads} heads", code: "unknown_head")
  }

  line.bags += 1
  lot.tally.add(new.grams, lot.terms)
  lot.by_head[new.head - 1].add(new.grams, lot.terms)

  setup = state.current_setup(lot.line, lot.product)
  limits = state.control_limits(lot.line, line.heads, setup)
  line.watch.add(setup, line.bags, new.head, new.grams)
  reading = alerts.Reading {
    number: line.bags,
    at: now,
    setup,
    head: new.head,
    recent: line.watch.by_head,
    trails: line.watch.trails,
    limits,
  }

  signals = reading.signals()
  for alert in alerts.observe(edit line.ongoing, reading) { state.save_alert(lot.line, alert) }

  has_limits = limits[new.head - 1] is not none
  receipt = Receipt { line: lot.line, bag: line.bags, has_limits, signals }
  bag = Bag {
    lot: new.lot,
    product: lot.product,
    head: new.head,
    grams: new.grams,
    at: now,
    baseline: setup.baseline,
    signals,
  }

  state.bags.insert((lot.line, line.bags), bag)
  state.lines.put(lot.line, line)
  state.lots.put(new.lot, lot)
  receipt
}

fn add(scale: Scale, request: Request, new: NewBag) -> Response {
  database.write(
    request,
    scale.caller,
    (state, tx) => Created(record(edit state, new, tx.now)).respond(),
  )
}

type NewBags = List<NewBag> where it.size <= max_batch
data Batch is Json { bags: NewBags }
data Receipts is Json { bags: List<Receipt> }

fn record_all(edit state: State, bags: [NewBag], now: Moment) -> List<Receipt> {
  claim only_adds_to_open_lots(old state, state)

  var receipts = List<Receipt>()
  for index, new in bags {
    receipt = record(edit state, new, now) catch e { fail error.with_field(e, "bags[{index}]") }
    receipts.push(receipt)
  }

  receipts
}

// What the store's rules about lots need to know of a batch.
spec fn only_adds_to_open_lots(before: State, after: State) -> Bool {
  every code: Code {
    match (before.lots.row(code), after.lots.row(code)) {
      (some(was), some(lot)) => lot.terms == was.terms and (was.closed_at is none or lot == was)
      (none, none) => true
      else => false
    }
  }
}

// The bags are in the order that they were filled. If one is refused, none is saved.
fn add_batch(scale: Scale, request: Request, batch: Batch) -> Response {
  database.write(request, scale.caller, (state, tx) => {
    Created(Receipts { bags: record_all(edit state, batch.bags, tx.now) }).respond()
  })
}
