// The routes by which the quality manager takes back wrong readings, and voids that were mistakes.
import error
import json { Json }
import server/http { Request, Response }
import server/saved_state { Tx }
import server/verbs { Verbs }
import ./access { Manager }
import ./alerts
import ./history { lines_remember_their_bags }
import ./ledger { lots_add_up, only_changes_open_lots }
import ./lots
import ./patterns { longest_span }
import ./state { database, Bag, Lot, PastVoid, Signoff, State, Void }
import ./units { Code, Head }
import ./voided_since

const max_bags = 1_000
const max_reason_chars = 200

pub fn add_routes(edit router: http.Router<Text>) {
  router.write("POST /lots/:lot/voids", void)
  router.write("POST /lots/:lot/restores", restore)
}

type Numbers = List<Int> where 1 <= it.size <= max_bags

type Reason = Text
  where it.char_count() <= max_reason_chars and not it.is_blank(),
    "must be 1 to 200 characters, and not all white space"

data Chosen is Json { bags: Numbers, reason: Reason }

fn Chosen.signoff(self, tx: Tx) -> Signoff {
  Signoff { by: tx.user_id, at: tx.now, reason: @reason }
}

// If one bag is refused, none is voided.
fn void(manager: Manager, request: Request, lot: Code, chosen: Chosen) -> Response {
  database.write(request, manager, (state, tx) => {
    void_all(edit state, lot, chosen.bags, chosen.signoff(tx))
    http.json_of(200, lots.report(state, lot, state.lot(lot)))
  })
}

pub fn void_all(edit state: State, lot_code: Code, numbers: [Int], signoff: Signoff) {
  // No void changes a closed lot or a saved baseline.
  claim only_changes_open_lots(old state, state)
  claim identical(state.baselines, (old state).baselines)
  claim if succeeds and lines_remember_their_bags(old state) { lines_remember_their_bags(state) }
  claim if succeeds and lots_add_up(old state) { lots_add_up(state) }

  lot = state.lot(lot_code)
  var voided = List<(Int, Bag)>()
  for number in numbers {
    invariant only_changes_open_lots(old state, state)
    invariant identical(state.baselines, (old state).baselines)
    invariant if lines_remember_their_bags(old state) { lines_remember_their_bags(state) }
    invariant if lots_add_up(old state) { lots_add_up(state) }

    if void_bag(edit state, lot_code, number, signoff) is some(bag) { voided.push((number, bag)) }
  }

  voided_since.record_voids(edit state, lot.line, lot.product, voided)

  // A bag that was restored has had no say in any alert since its first void.
  revise_alerts(edit state, lot.line, voided.filter(((_, bag)) => bag.restores == 0))
}

// Returns the bag, or none if it was already voided, and so keeps that void.
fn void_bag(edit state: State, lot_code: Code, number: Int, signoff: Signoff) -> Bag? {
  claim if succeeds {
    is_void_on_record(old state, state, lot_code, number, signoff)
  }

  // It leaves each figure of an open lot and its head, and no later run or drift reaches past it.
  claim if succeeds and lots_add_up(old state) { lots_add_up(state) }
  claim if succeeds and lines_remember_their_bags(old state) { lines_remember_their_bags(state) }
  claim only_changes_open_lots(old state, state)
  claim identical(state.baselines, (old state).baselines)

  // Any bag of the lot can be voided, and no other.
  claim succeeds == is_in_lot(old state, lot_code, number)

  lot = state.lot(lot_code)
  var line = state.line(lot.line)
  was = bag_of_lot(state, lot_code, lot.line, line.bags, number)
  if was.void is not none { return none }

  // Only a line from before there were trails needs the saved bags for this.
  filled_since = line.watch.count_filled_since(number, was.head)
    else filled_after(state, lot.line, number, was.head, most: longest_span).size
  line.watch.void(number, was.head, filled_since)
  state.lines.put(lot.line, line)

  spec line_code = lot.line
  Signoff { by, at, reason } = signoff
  bag = Bag { ..was, void: Void { by, at, reason, after_close: lot.closed_at is not none } }
  save_change(edit state, lot, number, was, bag)

  proof if lines_remember_their_bags(old state) {
    history.a_line_can_count_since(old state, line_code, number, was.head)
    history.lines_follow_a_void(old state, state, line_code, number)
  }

  bag
}

spec fn is_in_lot(state: State, lot_code: Code, number: Int) -> Bool {
  lot = state.lots.row(lot_code) else return false
  line = state.lines.row(lot.line) else return false
  1 <= number <= line.bags and state.bags.row((lot.line, number))?.lot == some(lot_code)
}

// Whether that bag is as it was but for its void, and no other has changed.
spec fn is_void_on_record(
  before: State,
  after: State,
  lot_code: Code,
  number: Int,
  signoff: Signoff,
) -> Bool {
  lot = before.lots.row(lot_code) else return false
  was = before.bags.row((lot.line, number)) else return false
  bag = after.bags.row((lot.line, number)) else return false
  void = bag.void else return false
  after.bags.differs_only_at(before.bags, (lot.line, number))
    and bag == Bag { ..was, void }
    and if was.void is some(first) {
      void == first
    } else {
      (void.by == signoff.by and void.at == signoff.at and void.reason == signoff.reason)
        and void.after_close == (lot.closed_at is not none)
    }
}

// This is done once for all of a request's bags, since each alert may have to ask every head again.
fn revise_alerts(edit state: State, line_code: Code, voided: [(Int, Bag)]) {
  bags = voided.map(((number, bag)) => alerts.VoidedBag {
    bag: number,
    head: bag.head,
    next_bag: filled_after(state, line_code, number, bag.head, most: 1).first(),
  })

  var line = state.line(line_code)
  setup = line.watch.setup else panic("a line that has filled a bag has a setup")
  limits = state.control_limits(line_code, line.heads, setup)
  ended = alerts.observe_void(edit line.ongoing, bags, alerts.LineView(line.watch, limits))
  for alert in ended { state.save_alert(line_code, alert) }
  state.lines.put(line_code, line)
}

// The numbers of the next bags that a head filled after this one.
fn filled_after(state: State, line_code: Code, number: Int, head: Head, most: Size) -> List<Int> {
  own = state.bags.all_with_key(it => it.head, (line_code, head))
  own.after((line_code, number)).limit(most).keys().map(key => key.1)
}

// If one bag is refused, none is restored.
fn restore(manager: Manager, request: Request, lot: Code, chosen: Chosen) -> Response {
  database.write(request, manager, (state, tx) => {
    restore_all(edit state, lot, chosen.bags, chosen.signoff(tx))
    http.json_of(200, lots.report(state, lot, state.lot(lot)))
  })
}

// The line isn't told, so its runs, drifts and alerts go on treating the bags as voided.
pub fn restore_all(edit state: State, lot_code: Code, numbers: [Int], signoff: Signoff) {
  // No restore changes a closed lot, a saved baseline or an alert.
  claim only_changes_open_lots(old state, state)
  claim identical(state.baselines, (old state).baselines)
  claim identical(state.lines, (old state).lines) and identical(state.alerts, (old state).alerts)
  claim if succeeds and lines_remember_their_bags(old state) { lines_remember_their_bags(state) }
  claim if succeeds and lots_add_up(old state) { lots_add_up(state) }

  lot = state.lot(lot_code)
  var restored = List<(Int, Bag)>()
  for number in numbers {
    if restore_bag(edit state, lot_code, number, signoff) is some(bag) {
      restored.push((number, bag))
    }
  }

  voided_since.record_restores(edit state, lot.line, lot.product, restored)
}

// Returns the bag, or none if it wasn't voided.
fn restore_bag(edit state: State, lot_code: Code, number: Int, signoff: Signoff) -> Bag? {
  claim if succeeds {
    is_restore_on_record(old state, state, lot_code, number, signoff)
  }

  // It counts once in an open lot again, and still no run or drift reaches past it.
  claim if succeeds and lots_add_up(old state) { lots_add_up(state) }
  claim if succeeds and lines_remember_their_bags(old state) { lines_remember_their_bags(state) }
  claim only_changes_open_lots(old state, state)
  claim identical(state.baselines, (old state).baselines)

  // It's refused for just the bags that a void is.
  claim succeeds == is_in_lot(old state, lot_code, number)

  lot = state.lot(lot_code)
  was = bag_of_lot(state, lot_code, lot.line, state.line(lot.line).bags, number)
  void = was.void else return none

  spec key = (lot.line, number)
  stays_out = lot.closed_at is not none and not was.standing().counts_in_lot
  bag = Bag { ..was, void: none, restores: was.restores + 1, stays_out }
  state.past_voids.insert((lot.line, number, bag.restores), PastVoid { void, restored: signoff })
  save_change(edit state, lot, number, was, bag)

  proof if lines_remember_their_bags(old state) {
    history.lines_ignore_a_restore(old state, state, key)
  }

  bag
}

// Whether that bag's void, if it had one, has become its latest past void, and no other bag or past
// void has changed. Only a closed lot goes on leaving it out.
spec fn is_restore_on_record(
  before: State,
  after: State,
  lot_code: Code,
  number: Int,
  signoff: Signoff,
) -> Bool {
  lot = before.lots.row(lot_code) else return false
  was = before.bags.row((lot.line, number)) else return false
  bag = after.bags.row((lot.line, number)) else return false
  void = was.void else return identical(after, before)
  key = (lot.line, number, bag.restores)
  after.bags.differs_only_at(before.bags, (lot.line, number))
    and bag == Bag { ..was, void: none, restores: bag.restores, stays_out: bag.stays_out }
    and bag.restores == was.restores + 1
    and bag.stays_out == (lot.closed_at is not none and (was.stays_out or not void.after_close))
    and after.past_voids.differs_only_at(before.past_voids, key)
    and before.past_voids.row(key) is none
    and after.past_voids.row(key) == some(PastVoid { void, restored: signoff })
}

// Saves and logs a bag that has been voided or restored. If that takes it out of its lot's figures,
// or puts it back, they follow.
fn save_change(edit state: State, take lot: Lot, number: Int, was: Bag, bag: Bag) {
  proved require state.lots.row(was.lot) == some(lot)
  proved require state.bags.row((lot.line, number)) == some(was)
  proved require bag.lot == was.lot and bag.head == was.head and bag.grams == was.grams

  spec key = (lot.line, number)
  state.bags.put((lot.line, number), bag)
  state.log_void_or_restore(lot.line, number)

  counts = bag.standing().counts_in_lot
  if counts == was.standing().counts_in_lot { return }
  if counts {
    lot.tally.restore(bag.grams, lot.terms)
    lot.by_head[bag.head - 1].restore(bag.grams, lot.terms)
  } else {
    lot.tally.void(bag.grams, lot.terms)
    lot.by_head[bag.head - 1].void(bag.grams, lot.terms)
  }

  state.lots.put(bag.lot, lot)
  proof ledger.lots_keep_up(old state, state, key)
}

// `latest` is the number of the line's latest bag.
fn bag_of_lot(state: State, lot_code: Code, line_code: Code, latest: Int, number: Int) -> Bag {
  if not (1 <= number <= latest) { fail unknown_bag(number) }
  bag = state.bag(line_code, number)
  if bag.lot != lot_code { fail unknown_bag(number) }
  bag
}

fn unknown_bag(number: Int) -> error.Error {
  error.new(404, "that lot has no bag {number}", code: "unknown_bag")
}
