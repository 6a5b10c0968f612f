// The route by which the quality manager takes back wrong readings.
import error
import json { Json }
import server/http { Request, Response }
import server/verbs { Verbs }
import ./access { Manager }
import ./alerts
import ./baselines
import ./history { lines_remember_their_bags }
import ./ledger { lots_add_up, only_changes_open_lots }
import ./lots
import ./patterns { longest_span }
import ./state { database, Bag, Line, State, Void }
import ./units { Code, Head }

const max_bags = 1_000
const max_reason_chars = 200

pub fn add_routes(edit router: http.Router<Text>) { router.write("POST /lots/:lot/voids", add) }

type Numbers = List<Int> where 1 <= it.size <= max_bags

type Reason = Text
  where it.char_count() <= max_reason_chars and not it.is_blank(),
    "must be 1 to 200 characters, and not all white space"

data NewVoids is Json { bags: Numbers, reason: Reason }

// If one bag is refused, none is voided.
fn add(manager: Manager, request: Request, lot: Code, new: NewVoids) -> Response {
  database.write(request, manager, (state, tx) => {
    void_all(edit state, lot, new.bags, new.reason, tx.user_id, tx.now)
    http.json_of(200, lots.report(lot, state.lot(lot)))
  })
}

pub fn void_all(edit state: State, code: Code, numbers: [Int], reason: Str, by: Str, now: Moment) {
  // No void changes a closed lot or a saved baseline.
  claim only_changes_open_lots(old state, state)
  claim identical(state.baselines, (old state).baselines)
  claim if succeeds and lines_remember_their_bags(old state) { lines_remember_their_bags(state) }
  claim if succeeds and lots_add_up(old state) { lots_add_up(state) }

  lot = state.lot(code)
  var voided = List<(Int, Bag)>()
  for number in numbers {
    invariant only_changes_open_lots(old state, state)
    invariant identical(state.baselines, (old state).baselines)
    invariant if lines_remember_their_bags(old state) { lines_remember_their_bags(state) }
    invariant if lots_add_up(old state) { lots_add_up(state) }

    if void_bag(edit state, code, number, reason, by, now) is some(bag) {
      voided.push((number, bag))
    }
  }

  baselines.count_voided(edit state, lot.line, lot.product, voided.map(it => it.1))
  revise_alerts(edit state, lot.line, voided.map(((number, bag)) => (number, bag.head)))
}

// Returns the bag, or none if it was already voided, and so keeps its first void.
fn void_bag(edit state: State, code: Code, number: Int, reason: Str, by: Str, now: Moment) -> Bag? {
  claim if succeeds {
    is_on_record(old state, state, code, number, reason, by, now)
  }

  // It leaves each figure of an open lot and its head, and no later run or drift reaches past it.
  claim if succeeds and lots_add_up(old state) { lots_add_up(state) }
  claim if succeeds and lines_remember_their_bags(old state) { lines_remember_their_bags(state) }
  claim only_changes_open_lots(old state, state)
  claim identical(state.baselines, (old state).baselines)

  // Any bag of the lot can be voided, and no other.
  claim succeeds == is_in_lot(old state, code, number)

  var lot = state.lot(code), line = state.line(lot.line)
  if not (1 <= number <= line.bags) { fail unknown_bag(number) }
  bag = state.bag(lot.line, number)
  if bag.lot != code { fail unknown_bag(number) }
  if bag.void is not none { return none }

  spec key = (lot.line, number)
  filled_since = count_filled_since(state, lot.line, line, number, bag.head)
  line.watch.void(number, bag.head, filled_since)
  state.lines.put(lot.line, line)

  void = Void { by, at: now, reason, after_close: lot.closed_at is not none }
  state.bags.put((lot.line, number), Bag { ..bag, void })
  state.void_log.insert((lot.line, state.void_log.count_under(lot.line) + 1), number)
  if not void.after_close {
    lot.tally.void(bag.grams, lot.terms)
    lot.by_head[bag.head - 1].void(bag.grams, lot.terms)
    state.lots.put(code, lot)
  }

  proof if lines_remember_their_bags(old state) {
    history.lines_follow_a_void(old state, state, key.0, number)
  }

  proof if not void.after_close { ledger.lots_keep_up(old state, state, key) }
  bag
}

spec fn is_in_lot(state: State, code: Code, number: Int) -> Bool {
  lot = state.lots.row(code) else return false
  line = state.lines.row(lot.line) else return false
  1 <= number <= line.bags and state.bags.row((lot.line, number))?.lot == some(code)
}

// Whether that bag is as it was but for its first void, and no other has changed.
spec fn is_on_record(
  before: State,
  after: State,
  code: Code,
  number: Int,
  reason: Str,
  by: Str,
  now: Moment,
) -> Bool {
  lot = before.lots.row(code) else return false
  was = before.bags.row((lot.line, number)) else return false
  bag = after.bags.row((lot.line, number)) else return false
  void = bag.void else return false
  after.bags.differs_only_at(before.bags, (lot.line, number))
    and bag == Bag { ..was, void }
    and if was.void is some(first) {
      void == first
    } else {
      (void.by == by and void.at == now and void.reason == reason)
        and void.after_close == (lot.closed_at is not none)
    }
}

// This is done once for all of a request's bags, since each alert may have to ask every head again.
fn revise_alerts(edit state: State, code: Code, bags: [(Int, Head)]) {
  var line = state.line(code)
  setup = line.watch.setup else panic("a line that has filled a bag has a setup")
  limits = state.control_limits(code, line.heads, setup)
  voiding = alerts.Voiding { bags, recent: line.watch.by_head, trails: line.watch.trails, limits }
  for alert in alerts.observe_void(edit line.ongoing, voiding) { state.save_alert(code, alert) }
  state.lines.put(code, line)
}

// How many bags a head has filled after this one, as far back as its line remembers them.
fn count_filled_since(state: State, code: Code, line: Line, number: Int, head: Head) -> Size {
  claim if history.remembers_its_bags(state.bags, code, line) and line.watch.setup is not none {
    result == line.watch.trails.latest_nine(head).count(it => it > number)
  }

  marks = line.watch.trails.of(head).last_items(longest_span)
  prove if history.remembers_its_bags(state.bags, code, line)
      and line.watch.setup is some(setup)
      and head <= line.watch.by_head.size {
    history.numbers_since_change(state.bags, code, line.bags, setup, head).last_items(9).size
        == marks.size
      and history.weights_since_change(state.bags, code, line.bags, setup, head).last_items(9).size
        == line.watch.by_head[head - 1].size
  }

  if marks.size >= line.watch.by_head[head - 1].size { return marks.count(it => it.bag > number) }

  // The line was saved before there were trails, so it has weights without their numbers.
  own = state.bags.all_with_key(it => it.head, (code, head))
  own.after((code, number)).limit(longest_span).keys().size
}

fn unknown_bag(number: Int) -> error.Error {
  error.new(404, "that lot has no bag {number}", code: "unknown_bag")
}
