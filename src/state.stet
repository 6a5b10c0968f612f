// The stored data. Every change to it has to follow the rules in state/rules.stet.
part state/rules

import error
import json { Json }
import server/saved_state { Tx }
import server/store
import ./acceptance { Tally, Terms }
import ./access { manager_role, scale_role }
import ./alerts { Alert, Ongoing }
import ./control
import ./history { lines_remember_their_bags }
import ./ledger { lots_add_up }
import ./patterns { Signal }
import ./recount
import ./units { Code, Head, Weight }
import ./watch { Setup, Watch }

// `bags` is how many it has filled, and so the number of its latest.
pub data Line { heads: Head, bags: Size = 0, watch: Watch, ongoing: List<Ongoing> = [] }

// Who voided or restored a bag, when and why.
pub data Signoff is Json { by: Text, at: Moment, reason: Text }

// The manager's word that a bag's reading was wrong. One that came after its lot was closed leaves
// the lot's figures alone.
pub data Void is Json { by: Text, at: Moment, reason: Text, after_close: Bool }

// A void that the manager took back as a mistake.
pub data PastVoid { void: Void, restored: Signoff }

// `at` is when the server received it, and `baseline` is the number of the one in force then.
// `restores` is how many past voids it has. It `stays_out` of a lot that was closed without it,
// once it's restored.
pub data Bag {
  lot: Code,
  product: Code,
  head: Head,
  grams: Weight,
  at: Moment,
  baseline: Int? = none,
  signals: List<Signal> = [],
  void: Void? = none,
  restores: Size = 0,
  stays_out: Bool = false,
}

// Where a bag stands in its lot's figures. An open lot follows its voids, so its bags are `counted`
// or `voided`. A closed lot keeps its figures, and a bag that has since changed sides is corrected,
// until it's put back as it was.
pub table Standing     | counts_in_lot: Bool | is_corrected: Bool {
  counted              | true                | false
  voided               | false               | false
  voided_since_close   | true                | true
  restored_since_close | false               | true
}

pub fn Bag.standing(self) -> Standing {
  void = @void else return if @stays_out { :restored_since_close } else { :counted }
  if void.after_close and not @stays_out { :voided_since_close } else { :voided }
}

pub fn Bag.was_ever_voided(self) -> Bool { @void is not none or @restores > 0 }

pub data BagIndexes {
  period: store.Index<(Code, Code, Moment)>,  // by line, product and time
  head: store.Index<(Code, Int)>,             // by line and head
  weight: store.Index<(Code, Int)>,           // by lot and hundredths of a gram
  voided: store.Index<Code>,                  // by lot, including those that have been restored
  corrected: store.Index<Code>,               // by lot
}

pub BagIndexes is store.Indexes<(Code, Int), Bag> {
  fn add_keys(edit self, key: (Code, Int), bag: Bag) {
    @period.add((key.0, bag.product, bag.at))
    @head.add((key.0, bag.head))
    @weight.add((bag.lot, bag.grams.units))
    if bag.was_ever_voided() { @voided.add(bag.lot) }
    if bag.standing().is_corrected { @corrected.add(bag.lot) }
  }
}

pub data LogIndexes { bag: store.Index<(Code, Int)> }  // by line and number

pub LogIndexes is store.Indexes<(Code, Int), Int> {
  fn add_keys(edit self, key: (Code, Int), number: Int) { @bag.add((key.0, number)) }
}

// `by_head` starts with head 1, and has none for a head that filled no bags in the period.
pub data Baseline {
  from: Moment,
  to: Moment,
  chosen_by: Text,
  chosen_at: Moment,
  by_head: List<control.Limits?>,
}

// `terms` are the product's as they were when the lot was opened. `by_head` starts with head 1.
pub data Lot {
  line: Code,
  product: Code,
  terms: Terms,
  opened_at: Moment,
  closed_at: Moment? = none,
  tally: Tally = Tally {},
  by_head: List<Tally>,
}

pub data LotIndexes { opened_at: store.Index<Moment> }

pub LotIndexes is store.Indexes<Code, Lot> {
  fn add_keys(edit self, _code: Code, lot: Lot) { @opened_at.add(lot.opened_at) }
}

pub type State {
  pub products: store.Table<Code, Terms> = store.Table(),
  pub lines: store.Table<Code, Line> = store.Table(),
  pub lots: store.Table<Code, Lot, store.InMemory, LotIndexes> = store.Table(),

  // By line and number.
  pub bags: store.Table<(Code, Int), Bag, store.OnDisk, BagIndexes> = store.Table(),

  // By line, bag and the order of restoring, from 1.
  pub past_voids: store.Table<(Code, Int, Int), PastVoid, store.OnDisk> = store.Table(),

  // Despite its saved name, this logs restores as well as voids. Each entry is a bag's number, by
  // line and by their order, from 1. So one bag's entries are voids and restores by turns.
  pub void_log: store.Table<(Code, Int), Int, store.OnDisk, LogIndexes> = store.Table(),

  // By line, product and number. The one with the highest number is in force.
  pub baselines: store.Table<(Code, Code, Int), Baseline> = store.Table(),

  // By a baseline's key: the size of its line's log when it was saved, so restores count too.
  pub voids_seen: store.Table<(Code, Code, Int), Int> = store.Table(),

  // By a baseline's key: how many of the bags that it was made from are voided, if any have been.
  pub voided_since: store.Table<(Code, Code, Int), Int> = store.Table(),

  // By line, first bag and kind. One is saved as it's raised and again as it ends, and in between
  // its line has the latest version.
  pub alerts: store.Table<(Code, Int, Text), Alert, store.OnDisk> = store.Table(),
}

pub State is store.Tables

pub const database = saved_state.Database<State>.new()

pub fn State.product(self, code: Code) -> Terms {
  @products.get(code) else fail error.new(404, "there's no such product", code: "unknown_product")
}

pub fn State.line(self, code: Code) -> Line {
  @lines.get(code) else fail error.new(404, "there's no such line", code: "unknown_line")
}

pub fn State.lot(self, code: Code) -> Lot {
  @lots.get(code) else fail error.new(404, "there's no such lot", code: "unknown_lot")
}

// `number` is from 1 to the line's count of bags.
pub fn State.bag(self, line: Code, number: Int) -> Bag {
  claim @bags.row((line, number)) == some(result)

  @bags.get((line, number)) else panic("a bag is never removed")
}

// How many voids and restores a line has had.
pub fn State.log_size(self, line: Code) -> Int { @void_log.count_under(line) }

pub fn State.log_void_or_restore(edit self, line: Code, number: Int) {
  @void_log.insert((line, @log_size(line) + 1), number)
}

// The number of the bag at this place in a line's log of voids and restores.
pub fn State.logged_bag(self, line: Code, place: Int) -> Int {
  claim @void_log.row((line, place)) == some(result)

  @void_log.get((line, place)) else panic("the log has no gaps")
}

pub fn State.save_alert(edit self, line: Code, alert: Alert) {
  @alerts.put((line, alert.first_bag, alert.signal.kind.name), alert)
}

// What applies to this line's next bag of this product.
pub fn State.current_setup(self, line: Code, product: Code) -> Setup {
  latest = @baselines.count_under((line, product))
  Setup { product, baseline: if latest == 0 { none } else { latest } }
}

// The only source of control limits. The list starts with head 1, and has none for a head that no
// baseline covers.
pub fn State.control_limits(self, line: Code, heads: Head, setup: Setup) -> List<control.Limits?> {
  number = setup.baseline else return List.filled(heads, none)
  baseline = @baselines.get((line, setup.product, number)) else panic("a baseline is never removed")
  baseline.by_head
}
