// The route by which the quality manager takes back wrong readings.
import error
import json { Json }
import server/http { Request, Response }
import server/verbs { Verbs }
import ./access { Manager }
import ./baselines
import ./lots
import ./state { database, Bag, State, Void }
import ./units { Code }

const max_bags = 1_000
const max_reason_chars = 200

pub fn add_routes(edit router: http.Router<Text>) { router.write("POST /lots/:lot/voids", add) }

type Numbers = List<Int> where 1 <= it.size <= max_bags

type Reason = Text
  where it.char_count() <= max_reason_chars and not it.is_blank(),
    "must be 1 to 200 characters, and not all white space"

data NewVoids is Json { bags: Numbers, reason: Reason }

// If one bag is refused, none is voided.
fn add(manager: Manager, request: Request, lot: Code, new: NewVoids) -> Response {
  database.write(request, manager, (state, tx) => {
    void_all(edit state, lot, new, tx.user_id, tx.now)
    http.json_of(200, lots.report(lot, state.lot(lot)))
  })
}

fn void_all(edit state: State, code: Code, new: NewVoids, by: Str, now: Moment) {
  lot = state.lot(code)
  void = Void { by, at: now, reason: new.reason, after_close: lot.closed_at is not none }
  var voided = List<Bag>()
  for number in new.bags {
    if void_bag(edit state, code, number, void) is some(bag) { voided.push(bag) }
  }

  baselines.count_voided(edit state, lot.line, lot.product, voided)
}

// Returns the bag, or none if it was already voided, and so keeps its first void.
fn void_bag(edit state: State, code: Code, number: Int, void: Void) -> Bag? {
  var lot = state.lot(code)
  bag = state.bags.get((lot.line, number)) else fail unknown_bag(number)
  if bag.lot != code { fail unknown_bag(number) }
  if bag.void is not none { return none }

  state.bags.put((lot.line, number), Bag { ..bag, void })
  state.void_log.insert((lot.line, state.void_log.count_under(lot.line) + 1), number)
  if not void.after_close {
    lot.tally.void(bag.grams, lot.terms)
    lot.by_head[bag.head - 1].void(bag.grams, lot.terms)
    state.lots.put(code, lot)
  }

  bag
}

fn unknown_bag(number: Int) -> error.Error {
  error.new(404, "that lot has no bag {number}", code: "unknown_bag")
}
