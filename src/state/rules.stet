// The rules that every change to the stored data has to follow, table by table.
part of state

pub State is saved_state.Stored {
  fn rules(before: State, after: State, edit tx: Tx) {
    // A new table won't compile until it's listed here, as a reminder to give it rules.
    State {
      products: _,
      lines: _,
      lots: _,
      bags: _,
      past_voids: _,
      void_log: _,
      baselines: _,
      voids_seen: _,
      voided_since: _,
      alerts: _,
    } = after

    product_rules(before, after, edit tx)
    baseline_rules(before, after, edit tx)
    bag_rules(before, after, edit tx)
    past_void_rules(before, after, edit tx)
    void_log_rules(before, after, edit tx)
    lot_rules(before, after, edit tx)

    // Only tests skip these proofs, as package.stet says.
    if not tx.skips_proof {
      proved require if lines_remember_their_bags(before) { lines_remember_their_bags(after) }
      proved require if lots_add_up(before) { lots_add_up(after) }
    }
  }
}

fn product_rules(before: State, after: State, edit tx: Tx) {
  by_manager = after.products.all_changes(before.products, (_, _, _) => tx.role >= manager_role)
  tx.guard_rule("only the manager sets limits", by_manager)
}

fn baseline_rules(before: State, after: State, edit tx: Tx) {
  by_manager = after.baselines.all_changes(before.baselines, (_, _, _) => tx.role >= manager_role)
  tx.guard_rule("only the manager chooses a baseline", by_manager)

  only_added = after.baselines.all_old_rows(before.baselines, _ => false)
  kept_baselines = tx.keeps_rule("a baseline's limits never change", only_added)
  proved require kept_baselines

  // `current_setup` finds the latest by counting them.
  in_order = after.baselines.all_changes(before.baselines, ((line, product, number), _, _) => {
    before.baselines.count_under((line, product))
      < number
      <= after.baselines.count_under((line, product))
  })

  kept_order = tx.keeps_rule("baselines are numbered in the order they're chosen", in_order)
  proved require kept_order

  // A bag has the time at which it's saved, so none can join a period once its limits are saved,
  // unless the clock is set back.
  after_its_period = after.baselines.all_changes(before.baselines, (_, _, new_baseline) => {
    baseline = new_baseline else return true
    baseline.to < tx.now
  })

  tx.guard_rule("a baseline is saved only once its period is over", after_its_period)
}

fn bag_rules(before: State, after: State, edit tx: Tx) {
  added_by_scale = after.bags.all_changes(before.bags, (_, old_bag, _) => {
    old_bag is not none or tx.role == scale_role
  })

  tx.guard_rule("only a scale adds a bag", added_by_scale)

  timed_now = after.bags.all_changes(before.bags, (_, old_bag, new_bag) => {
    old_bag is not none or new_bag?.at == some(tx.now)
  })

  tx.guard_rule("a bag has the time at which it's saved", timed_now)

  under_its_setup = after.bags.all_changes(before.bags, ((line, _), old_bag, new_bag) => {
    if old_bag is not none { return true }
    bag = new_bag else return true
    lot = after.lots.get(bag.lot) else return false
    line == lot.line
      and before.current_setup(line, lot.product)
        == Setup { product: bag.product, baseline: bag.baseline }
  })

  tx.guard_rule("a bag is saved under its lot's line, product and baseline", under_its_setup)

  voided_or_restored = after.bags.all_changes(before.bags, ((line, number), old_bag, new_bag) => {
    bag = new_bag else return false
    was = old_bag else return bag.void is none and bag.restores == 0 and not bag.stays_out
    void = was.void else return bag == Bag { ..was, void: bag.void }
    is_closed = before.lots.get(bag.lot)?.closed_at is not none
    stays_out = was.stays_out or (is_closed and not void.after_close)
    bag == Bag { ..was, void: none, restores: was.restores + 1, stays_out }
      and after.past_voids.get((line, number, bag.restores))?.void == some(void)
  })

  tx.guard_rule("a saved bag never changes, except to be voided or restored", voided_or_restored)

  voided_openly = after.bags.all_changes(before.bags, (_, _, new_bag) => {
    bag = new_bag else return true
    void = bag.void else return true
    (tx.role >= manager_role and void.by == tx.user_id and void.at == tx.now)
      and void.after_close == (before.lots.get(bag.lot)?.closed_at is not none)
  })

  tx.guard_rule("only the manager voids a bag, and the void says who and when", voided_openly)
}

fn past_void_rules(before: State, after: State, edit tx: Tx) {
  restored_openly = after.past_voids.all_changes(
    before.past_voids,
    ((line, number, place), old_row, new_row) => {
      restored = new_row?.restored else return false
      (tx.role >= manager_role and restored.by == tx.user_id and restored.at == tx.now)
        and old_row is none
        and before.bags.get((line, number))?.restores == some(place - 1)
        and after.bags.get((line, number))?.restores == some(place)
    },
  )

  tx.guard_rule("only the manager restores a bag, and that stays on record", restored_openly)
}

fn void_log_rules(before: State, after: State, edit tx: Tx) {
  // A baseline that's being chosen relies on this to find the bags that changed meanwhile.
  tx.guard_rule(
    "each void and restore goes at the end of its line's log",
    recount.log_follows_voids(before, after),
  )
}

fn lot_rules(before: State, after: State, edit tx: Tx) {
  only_open_lots = after.lots.all_old_rows(before.lots, lot => lot.closed_at is none)
  kept_closed_lots = tx.keeps_rule("a closed lot never changes", only_open_lots)
  proved require kept_closed_lots

  same_terms = after.lots.all_changes(before.lots, (_, old_lot, new_lot) => {
    lot = new_lot else return false
    if old_lot is some(was) { return lot.terms == was.terms }
    before.products.get(lot.product) == some(lot.terms)
  })

  kept_terms = tx.keeps_rule("a lot keeps the limits that its product had", same_terms)
  proved require kept_terms

  tx.guard_rule("each bag counts once in its lot", recount.lots_follow_bags(before, after))
}
