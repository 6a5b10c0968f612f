// The route by which the quality manager takes back wrong readings.
import error
import json { Json }
import server/http { Request, Response }
import server/verbs { Verbs }
import ./access { Manager }
import ./alerts
import ./baselines
import ./lots
import ./patterns { longest_span }
import ./state { database, Bag, Line, State, Void }
import ./units { Code, Head }

const max_bags = 1_000
const max_reason_chars = 200

pub fn add_routes(edit router: http.Router<Text>) { router.write("POST /lots/:lot/voids", add) }

type Numbers = List<Int> where 1 <= it.size <= max_bags

type Reason = Text
  where it.char_count() <= max_reason_chars and not it.is_blank(),
    "must be 1 to 200 characters, and not all white space"

data NewVoids is Json { bags: Numbers, reason: Reason }

// If one bag is refused, none is voided.
fn add(manager: Manager, request: Request, lot: Code, new: NewVoids) -> Response {
  database.write(request, manager, (state, tx) => {
    void_all(edit state, lot, new.bags, new.reason, tx.user_id, tx.now)
    http.json_of(200, lots.report(lot, state.lot(lot)))
  })
}

pub fn void_all(edit state: State, code: Code, numbers: [Int], reason: Str, by: Str, now: Moment) {
  lot = state.lot(code)
  void = Void { by, at: now, reason, after_close: lot.closed_at is not none }
  var voided = List<(Int, Bag)>()
  for number in numbers {
    if void_bag(edit state, code, number, void) is some(bag) { voided.push((number, bag)) }
  }

  baselines.count_voided(edit state, lot.line, lot.product, voided.map(it => it.1))
  revise_alerts(edit state, lot.line, voided.map(((number, bag)) => (number, bag.head)))
}

// Returns the bag, or none if it was already voided, and so keeps its first void.
fn void_bag(edit state: State, code: Code, number: Int, void: Void) -> Bag? {
  var lot = state.lot(code)
  bag = state.bags.get((lot.line, number)) else fail unknown_bag(number)
  if bag.lot != code { fail unknown_bag(number) }
  if bag.void is not none { return none }

  state.bags.put((lot.line, number), Bag { ..bag, void })
  state.void_log.insert((lot.line, state.void_log.count_under(lot.line) + 1), number)
  if not void.after_close {
    lot.tally.void(bag.grams, lot.terms)
    lot.by_head[bag.head - 1].void(bag.grams, lot.terms)
    state.lots.put(code, lot)
  }

  var line = state.line(lot.line)
  line.watch.void(number, bag.head, count_filled_since(state, lot.line, line, number, bag.head))
  state.lines.put(lot.line, line)
  bag
}

// This is done once for all of a request's bags, since each alert may have to ask every head again.
fn revise_alerts(edit state: State, code: Code, bags: [(Int, Head)]) {
  var line = state.line(code)
  setup = line.watch.setup else panic("a line that has filled a bag has a setup")
  limits = state.control_limits(code, line.heads, setup)
  voiding = alerts.Voiding { bags, recent: line.watch.by_head, trails: line.watch.trails, limits }
  for alert in alerts.observe_void(edit line.ongoing, voiding) { state.save_alert(code, alert) }
  state.lines.put(code, line)
}

// How many bags a head has filled after this one, as far back as its line remembers them.
fn count_filled_since(state: State, code: Code, line: Line, number: Int, head: Head) -> Size {
  marks = line.watch.trails.of(head).last_items(longest_span)
  if marks.size >= line.watch.by_head[head - 1].size { return marks.count(it => it.bag > number) }

  // The line was saved before there were trails, so it has weights without their numbers.
  own = state.bags.all_with_key(it => it.head, (code, head))
  own.after((code, number)).limit(longest_span).keys().size
}

fn unknown_bag(number: Int) -> error.Error {
  error.new(404, "that lot has no bag {number}", code: "unknown_bag")
}
