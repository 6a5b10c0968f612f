// The stored data, and the rules that every change to it has to follow.
import error
import json { Json }
import server/saved_state { Tx }
import server/store
import ./acceptance { Tally, Terms }
import ./access { manager_role, scale_role }
import ./alerts { Alert, Ongoing }
import ./control
import ./history { lines_remember_their_bags }
import ./ledger { lots_add_up }
import ./patterns { Signal }
import ./recount
import ./units { Code, Head, Weight }
import ./watch { Setup, Watch }

// `bags` is how many it has filled, and so the number of its latest.
pub data Line { heads: Head, bags: Size = 0, watch: Watch, ongoing: List<Ongoing> = [] }

// The manager's word that a bag's reading was wrong. One that came after its lot was closed leaves
// the lot's figures alone.
pub data Void is Json { by: Text, at: Moment, reason: Text, after_close: Bool }

// The manager's word that a void was a mistake.
pub data Restore is Json { by: Text, at: Moment, reason: Text }

pub data PastVoid { void: Void, restored: Restore }

// `at` is when the server received it, and `baseline` is the number of the one in force then.
// `restores` is how many past voids it has. It `stays_out` of a lot that was closed without it,
// once it's restored.
pub data Bag {
  lot: Code,
  product: Code,
  head: Head,
  grams: Weight,
  at: Moment,
  baseline: Int? = none,
  signals: List<Signal> = [],
  void: Void? = none,
  restores: Size = 0,
  stays_out: Bool = false,
}

pub fn Bag.counts_in_lot(self) -> Bool { not @stays_out and @void?.after_close != false }

pub fn Bag.was_ever_voided(self) -> Bool { @void is not none or @restores > 0 }

// Whether it has been voided or restored since its lot was closed, and not put back as it was. An
// open lot follows its voids, so none of its bags is.
fn Bag.is_corrected(self) -> Bool { @counts_in_lot() == (@void is not none) }

pub data BagIndexes {
  period: store.Index<(Code, Code, Moment)>,  // by line, product and time
  head: store.Index<(Code, Int)>,             // by line and head
  weight: store.Index<(Code, Int)>,           // by lot and hundredths of a gram
  voided: store.Index<Code>,                  // by lot
  corrected: store.Index<Code>,               // by lot
}

pub BagIndexes is store.Indexes<(Code, Int), Bag> {
  fn add_keys(edit self, key: (Code, Int), bag: Bag) {
    @period.add((key.0, bag.product, bag.at))
    @head.add((key.0, bag.head))
    @weight.add((bag.lot, bag.grams.units))
    if bag.was_ever_voided() { @voided.add(bag.lot) }
    if bag.is_corrected() { @corrected.add(bag.lot) }
  }
}

pub data LogIndexes { bag: store.Index<(Code, Int)> }  // by line and number

pub LogIndexes is store.Indexes<(Code, Int), Int> {
  fn add_keys(edit self, key: (Code, Int), number: Int) { @bag.add((key.0, number)) }
}

// `by_head` starts with head 1, and has none for a head that filled no bags in the period.
pub data Baseline {
  from: Moment,
  to: Moment,
  chosen_by: Text,
  chosen_at: Moment,
  by_head: List<control.Limits?>,
}

// `terms` are the product's as they were when the lot was opened. `by_head` starts with head 1.
pub data Lot {
  line: Code,
  product: Code,
  terms: Terms,
  opened_at: Moment,
  closed_at: Moment? = none,
  tally: Tally = Tally {},
  by_head: List<Tally>,
}

pub data LotIndexes { opened_at: store.Index<Moment> }

pub LotIndexes is store.Indexes<Code, Lot> {
  fn add_keys(edit self, _code: Code, lot: Lot) { @opened_at.add(lot.opened_at) }
}

pub type State {
  pub products: store.Table<Code, Terms> = store.Table(),
  pub lines: store.Table<Code, Line> = store.Table(),
  pub lots: store.Table<Code, Lot, store.InMemory, LotIndexes> = store.Table(),

  // By line and number.
  pub bags: store.Table<(Code, Int), Bag, store.OnDisk, BagIndexes> = store.Table(),

  // By line, bag and the order of restoring, from 1.
  pub past_voids: store.Table<(Code, Int, Int), PastVoid, store.OnDisk> = store.Table(),

  // A bag's number for each void and each restore, by line and by their order, from 1.
  pub void_log: store.Table<(Code, Int), Int, store.OnDisk, LogIndexes> = store.Table(),

  // By line, product and number. The one with the highest number is in force.
  pub baselines: store.Table<(Code, Code, Int), Baseline> = store.Table(),

  // By a baseline's key: how many entries its line's log had when it was saved.
  pub voids_seen: store.Table<(Code, Code, Int), Int> = store.Table(),

  // By a baseline's key: how many of the bags that it was made from are voided, if any have been.
  pub voided_since: store.Table<(Code, Code, Int), Int> = store.Table(),

  // By line, first bag and kind. One is saved as it's raised and again as it ends, and in between
  // its line has the latest version.
  pub alerts: store.Table<(Code, Int, Text), Alert, store.OnDisk> = store.Table(),
}

pub State is store.Tables

pub const database = saved_state.Database<State>.new()

pub fn State.product(self, code: Code) -> Terms {
  @products.get(code) else fail error.new(404, "there's no such product", code: "unknown_product")
}

pub fn State.line(self, code: Code) -> Line {
  @lines.get(code) else fail error.new(404, "there's no such line", code: "unknown_line")
}

pub fn State.lot(self, code: Code) -> Lot {
  @lots.get(code) else fail error.new(404, "there's no such lot", code: "unknown_lot")
}

// `number` is from 1 to the line's count of bags.
pub fn State.bag(self, line: Code, number: Int) -> Bag {
  claim @bags.row((line, number)) == some(result)

  @bags.get((line, number)) else panic("a bag is never removed")
}

// The number of the bag at this place in a line's log of voids and restores.
pub fn State.logged_bag(self, line: Code, place: Int) -> Int {
  claim @void_log.row((line, place)) == some(result)

  @void_log.get((line, place)) else panic("the log has no gaps")
}

pub fn State.save_alert(edit self, line: Code, alert: Alert) {
  @alerts.put((line, alert.first_bag, alert.signal.kind.name), alert)
}

// What applies to this line's next bag of this product.
pub fn State.current_setup(self, line: Code, product: Code) -> Setup {
  latest = @baselines.count_under((line, product))
  Setup { product, baseline: if latest == 0 { none } else { latest } }
}

// The only source of control limits. The list starts with head 1, and has none for a head that no
// baseline covers.
pub fn State.control_limits(self, line: Code, heads: Head, setup: Setup) -> List<control.Limits?> {
  number = setup.baseline else return List.filled(heads, none)
  baseline = @baselines.get((line, setup.product, number)) else panic("a baseline is never removed")
  baseline.by_head
}

pub State is saved_state.Stored {
  fn rules(before: State, after: State, edit tx: Tx) {
    // A new table won't compile until it's listed here.
    State {
      products,
      lines: _,
      lots,
      bags,
      past_voids,
      void_log: _,
      baselines,
      voids_seen: _,
      voided_since: _,
      alerts: _,
    } = after

    by_manager = products.all_changes(before.products, (_, _, _) => tx.role >= manager_role)
      and baselines.all_changes(before.baselines, (_, _, _) => tx.role >= manager_role)

    tx.guard_rule("only the manager sets limits", by_manager)

    only_added = baselines.all_old_rows(before.baselines, _ => false)
    kept_baselines = tx.keeps_rule("a baseline's limits never change", only_added)
    proved require kept_baselines

    // `current_setup` finds the latest by counting them.
    in_order = baselines.all_changes(before.baselines, ((line, product, number), _, _) => {
      before.baselines.count_under((line, product))
        < number
        <= baselines.count_under((line, product))
    })

    kept_order = tx.keeps_rule("baselines are numbered in the order they're chosen", in_order)
    proved require kept_order

    // With the next rule, no bag can join a period once its limits are saved, unless the clock is
    // set back.
    after_its_period = baselines.all_changes(before.baselines, (_, _, new_baseline) => {
      baseline = new_baseline else return true
      baseline.to < tx.now
    })

    tx.guard_rule("a baseline is saved only once its period is over", after_its_period)

    timed_now = bags.all_changes(before.bags, (_, old_bag, new_bag) => {
      old_bag is not none or new_bag?.at == some(tx.now)
    })

    tx.guard_rule("a bag has the time at which it's saved", timed_now)

    only_open_lots = lots.all_old_rows(before.lots, lot => lot.closed_at is none)
    kept_closed_lots = tx.keeps_rule("a closed lot never changes", only_open_lots)
    proved require kept_closed_lots

    same_terms = lots.all_changes(before.lots, (_, old_lot, new_lot) => {
      lot = new_lot else return false
      if old_lot is some(was) { return lot.terms == was.terms }
      before.products.get(lot.product) == some(lot.terms)
    })

    kept_terms = tx.keeps_rule("a lot keeps the limits that its product had", same_terms)
    proved require kept_terms

    added_by_scale = bags.all_changes(before.bags, (_, old_bag, _) => {
      old_bag is not none or tx.role == scale_role
    })

    tx.guard_rule("only a scale adds a bag", added_by_scale)

    only_voided = bags.all_changes(before.bags, ((line, number), old_bag, new_bag) => {
      bag = new_bag else return false
      was = old_bag else return bag.void is none and bag.restores == 0 and not bag.stays_out
      void = was.void else return bag == Bag { ..was, void: bag.void }
      is_closed = before.lots.get(bag.lot)?.closed_at is not none
      stays_out = was.stays_out or (is_closed and not void.after_close)
      bag == Bag { ..was, void: none, restores: was.restores + 1, stays_out }
        and past_voids.get((line, number, bag.restores))?.void == some(void)
    })

    tx.guard_rule("a saved bag never changes, except to be voided or restored", only_voided)

    restored_openly = past_voids.all_changes(
      before.past_voids,
      ((line, number, place), old_row, new_row) => {
        restored = new_row?.restored else return false
        (tx.role >= manager_role and restored.by == tx.user_id and restored.at == tx.now)
          and old_row is none
          and before.bags.get((line, number))?.restores == some(place - 1)
          and bags.get((line, number))?.restores == some(place)
      },
    )

    tx.guard_rule("only the manager restores a bag, and that stays on record", restored_openly)

    voided_openly = bags.all_changes(before.bags, (_, _, new_bag) => {
      bag = new_bag else return true
      void = bag.void else return true
      (tx.role >= manager_role and void.by == tx.user_id and void.at == tx.now)
        and void.after_close == (before.lots.get(bag.lot)?.closed_at is not none)
    })

    tx.guard_rule("only the manager voids a bag, and the void says who and when", voided_openly)

    // A baseline that's being chosen relies on this to find those that came meanwhile.
    tx.guard_rule(
      "each void and restore goes at the end of its line's log",
      recount.log_follows_voids(before, after),
    )

    under_its_setup = bags.all_changes(before.bags, ((line, _), old_bag, new_bag) => {
      if old_bag is not none { return true }
      bag = new_bag else return true
      lot = lots.get(bag.lot) else return false
      line == lot.line
        and before.current_setup(line, lot.product)
          == Setup { product: bag.product, baseline: bag.baseline }
    })

    tx.guard_rule("a bag is saved under its lot's line, product and baseline", under_its_setup)

    tx.guard_rule("each bag counts once in its lot", recount.lots_follow_bags(before, after))

    // Only tests skip these proofs, as package.stet says.
    if not tx.skips_proof {
      proved require if lines_remember_their_bags(before) { lines_remember_their_bags(after) }
      proved require if lots_add_up(before) { lots_add_up(after) }
    }
  }
}
