// These tests break each rule in `State.rules` on purpose. The routes never do, so nothing else
// would notice if a rule were weakened or removed.
import ../access { operator_role }

const terms = Terms {
  label_grams: 500,
  limits: acceptance.Limits { min_average_grams: 500, light_below_grams: 485, max_light_bags: 1 },
}

const laxer_terms = Terms {
  ..terms,
  limits: acceptance.Limits { ..terms.limits, max_light_bags: 9 },
}

fn new_lot() -> Lot {
  by_head: List<Tally> = [Tally {}, Tally {}]
  Lot { line: "north", product: "whole", terms, opened_at: Moment.epoch(), by_head }
}

fn baseline(width: control.Width) -> Baseline {
  Baseline {
    from: Moment.epoch() - 1h,
    to: Moment.epoch() - 1ms,
    chosen_by: "mara",
    chosen_at: Moment.epoch(),
    by_head: [control.Limits { center: 500, width }],
  }
}

// Returns whether the rules let someone in this role make this edit, starting from a State that has
// an open lot, a closed one and a baseline.
fn is_allowed(role: Int, make_edit: fn(edit State)) -> Bool {
  is_allowed_from(new_plant(), role, make_edit)
}

fn new_plant() -> State {
  var plant = State {}
  plant.products.put("whole", terms)
  plant.lots.put("open", new_lot())
  plant.lots.put("closed", Lot { ..new_lot(), closed_at: Moment.epoch() })
  plant.baselines.put(("north", "whole", 1), baseline(5))
  plant
}

fn is_allowed_from(before: State, role: Int, make_edit: fn(edit State)) -> Bool {
  var after = copy before, tx = saved_state.fake_tx("someone", Moment.epoch(), role)
  make_edit(edit after)
  saved_state.run_rules(before, after, edit tx)
  tx.broken_rule is none
}

test "only the manager sets limits" {
  expect is_allowed(manager_role, state => state.products.put("whole", laxer_terms))
  expect not is_allowed(operator_role, state => state.products.put("whole", laxer_terms))
}

test "a closed lot never changes" {
  expect not is_allowed(manager_role, state => state.lots.put("closed", new_lot()))
  expect not is_allowed(manager_role, state => state.lots.remove("closed"))
}

test "a lot keeps the limits that its product had" {
  lax_lot = Lot { ..new_lot(), terms: laxer_terms }
  expect is_allowed(operator_role, state => state.lots.put("new", new_lot()))
  expect not is_allowed(operator_role, state => state.lots.put(each("new", "open"), lax_lot))
}

fn new_bag(grams: Weight = 500) -> Bag {
  Bag { lot: "open", product: "whole", head: 1, grams, at: Moment.epoch(), baseline: 1 }
}

// Saves one bag, and adds the `counted` weights to the open lot and its first head.
fn add_bag(edit state: State, counted: [Weight], bag: Bag = new_bag()) {
  state.bags.put(("north", 1), bag)
  _ = state.lots.update(
    "open",
    lot => for grams in counted {
      lot.tally.add(grams, terms)
      lot.by_head[0].add(grams, terms)
    },
  )
}

test "only a scale adds a bag" {
  expect is_allowed(scale_role, state => add_bag(edit state, [500]))
  expect not is_allowed(each(operator_role, manager_role), state => add_bag(edit state, [500]))
}

test "each bag counts once in its lot" {
  expect not is_allowed(scale_role, state => add_bag(edit state, []))
  expect not is_allowed(scale_role, state => add_bag(edit state, [250, 250]))
  expect not is_allowed(scale_role, state => add_bag(edit state, [501]))
}

test "a bag counts in its own lot and under its own head" {
  stray = each(
    Bag { ..new_bag(), lot: "closed" },
    Bag { ..new_bag(), lot: "unknown" },
    Bag { ..new_bag(), head: 2 },
    Bag { ..new_bag(), head: 3 },
  )

  expect not is_allowed(scale_role, state => add_bag(edit state, [500], stray))
  expect not is_allowed(scale_role, state => state.bags.put(("north", 1), stray))
}

test "a bag is saved under its lot's line and product, and the baseline in force" {
  misfiled = each(
    Bag { ..new_bag(), product: "diced" },
    Bag { ..new_bag(), baseline: none },
    Bag { ..new_bag(), baseline: 2 },
  )

  expect not is_allowed(scale_role, state => add_bag(edit state, [500], misfiled))
  expect not is_allowed(scale_role, state => {
    add_bag(edit state, [500])
    state.bags.remove(("north", 1))
    state.bags.put(("south", 1), new_bag())
  })
}

type Figure = bags | light_bags | total | excess | shortfall | voided | voided_light | voided_total

// Puts one figure out by the least that it can be, in the open lot's own tally or a head's.
fn miscount(edit state: State, head: Head?, figure: Figure) {
  _ = state.lots.update("open", lot => {
    edit tally = if head is some(number) { lot.by_head[number - 1] } else { lot.tally }
    match figure {
      :bags => tally.bags += 1
      :light_bags => tally.light_bags = if tally.light_bags == 0 { 1 } else { 0 }
      :total => tally.total += 0.01
      :excess => tally.excess += 0.01
      :shortfall => tally.shortfall += 0.01
      :voided => tally.voided.bags += 1
      :voided_light => tally.voided.light_bags += 1
      :voided_total => tally.voided.total += 0.01
    }
  })
}

test "every figure of a lot and of its heads moves by just its new bags" {
  grams = each<Weight>(484.99, 485, 500, 500.01)
  (head, figure) = (each<Head?>(none, 1, 2), each(Figure.all))
  expect is_allowed(scale_role, state => add_bag(edit state, [grams], new_bag(grams)))
  expect not is_allowed(scale_role, state => miscount(edit state, head, figure))
  expect not is_allowed(scale_role, state => {
    add_bag(edit state, [grams], new_bag(grams))
    miscount(edit state, head, figure)
  })
}

test "a lot starts with no bags, and keeps its heads" {
  started = Lot { ..new_lot(), by_head: [Tally { bags: 1 }] }
  expect not is_allowed(operator_role, state => state.lots.put("new", started))
  shrunk = Lot { ..new_lot(), by_head: [Tally {}] }
  expect not is_allowed(operator_role, state => state.lots.put("open", shrunk))
}

test "only the manager adds a baseline, and nobody changes one" {
  expect is_allowed(manager_role, state => state.baselines.put(("north", "whole", 2), baseline(9)))
  expect not is_allowed(
    scale_role,
    state => state.baselines.put(("north", "whole", 2), baseline(9)),
  )
  expect not is_allowed(
    manager_role,
    state => state.baselines.put(("north", "whole", 1), baseline(9)),
  )
}

test "a new baseline takes the next number for its line and product" {
  expect is_allowed(manager_role, state => state.baselines.put(("north", "diced", 1), baseline(9)))
  expect not is_allowed(
    manager_role,
    state => state.baselines.put(("north", "whole", each(0, 3)), baseline(9)),
  )
}

test "a baseline isn't saved while a bag could still get a time in its period" {
  early = Baseline { ..baseline(9), to: Moment.epoch() + each(0ms, 1ms) }
  expect not is_allowed(manager_role, state => state.baselines.put(("north", "whole", 2), early))

  mistimed = Bag { ..new_bag(), at: each(Moment.epoch() - 1ms, Moment.epoch() + 1ms) }
  expect not is_allowed(scale_role, state => add_bag(edit state, [500], mistimed))
}

const usual_void = Void { by: "someone", at: Moment.epoch(), reason: "wet", after_close: false }

fn plant_with_a_bag(grams: Weight = 500) -> State {
  var plant = new_plant()
  add_bag(edit plant, [grams], Bag { ..new_bag(grams), at: Moment.epoch() - 1h })
  plant
}

// Voids that bag, and takes it out of its lot unless the void says that the lot was closed.
fn void_bag(edit state: State, void: Void = usual_void) {
  grams = state.bag("north", 1).grams
  _ = state.bags.update(("north", 1), bag => bag.void = copy void)
  state.void_log.put(("north", 1), 1)
  if void.after_close { return }
  _ = state.lots.update("open", lot => {
    lot.tally.void(grams, terms)
    lot.by_head[0].void(grams, terms)
  })
}

test "only the manager voids a bag, and the void says who did, when, and if the lot was closed" {
  plant = plant_with_a_bag()
  expect is_allowed_from(plant, manager_role, state => void_bag(edit state))
  for role in [scale_role, operator_role] {
    expect not is_allowed_from(plant, role, state => void_bag(edit state))
  }

  untrue = each(
    Void { ..usual_void, by: "another" },
    Void { ..usual_void, at: Moment.epoch() - 1ms },
    Void { ..usual_void, after_close: true },
  )

  expect not is_allowed_from(plant, manager_role, state => void_bag(edit state, untrue))
}

test "a void hides nothing, and is never changed or just removed" {
  var plant = plant_with_a_bag()
  _ = plant.lots.update("open", lot => lot.closed_at = Moment.epoch())
  late = Void { ..usual_void, after_close: true }
  expect is_allowed_from(plant, manager_role, state => void_bag(edit state, late))
  expect not is_allowed_from(plant, manager_role, state => void_bag(edit state))
  expect not is_allowed_from(plant, manager_role, state => state.bags.remove(("north", 1)))
  expect not is_allowed_from(plant, manager_role, state => {
    void_bag(edit state, late)
    _ = state.bags.update(("north", 1), bag => bag.grams = 0)
  })

  void_bag(edit plant, late)
  other = each<Void?>(none, Void { ..late, reason: "dry" })
  expect not is_allowed_from(plant, manager_role, state => {
    _ = state.bags.update(("north", 1), bag => bag.void = copy other)
    if other is not none { state.void_log.put(("north", 2), 1) }
  })
}

test "a void moves every figure of an open lot and of its heads by just that bag" {
  plant = plant_with_a_bag(each<Weight>(484.99, 485, 500, 500.01))
  (head, figure) = (each<Head?>(none, 1, 2), each(Figure.all))
  expect is_allowed_from(plant, manager_role, state => void_bag(edit state))
  expect not is_allowed_from(plant, manager_role, state => {
    void_bag(edit state)
    miscount(edit state, head, figure)
  })

  expect not is_allowed_from(plant, manager_role, state => {
    _ = state.bags.update(("north", 1), bag => bag.void = usual_void)
    state.void_log.put(("north", 1), 1)
  })
}

test "each void goes at the end of its line's log, and nothing else does" {
  var plant = plant_with_a_bag()
  entry = each<((Code, Int), Int)?>(none, (("north", 1), 2), (("north", 2), 1), (("south", 1), 1))
  expect not is_allowed_from(plant, manager_role, state => {
    void_bag(edit state)
    state.void_log.remove(("north", 1))
    if entry is some((key, number)) { state.void_log.put(key, number) }
  })

  void_bag(edit plant)
  expect not is_allowed_from(plant, manager_role, state => state.void_log.remove(("north", 1)))
  expect not is_allowed_from(plant, manager_role, state => state.void_log.put(("north", 2), 1))
}

const usual_restore = Signoff { by: "someone", at: Moment.epoch(), reason: "wrong number" }

fn plant_with_a_void(grams: Weight = 500) -> State {
  var plant = plant_with_a_bag(grams)
  void_bag(edit plant)
  plant
}

// Restores that bag, and puts it back in its lot if that's open.
fn restore_bag(edit state: State, restored: Signoff = usual_restore) {
  (was, is_closed) = (state.bag("north", 1), state.lot("open").closed_at is not none)
  state.bags.put(("north", 1), Bag { ..was, void: none, restores: 1, stays_out: is_closed })
  state.past_voids.put(("north", 1, 1), PastVoid { void: usual_void, restored })
  state.void_log.put(("north", 2), 1)
  if is_closed { return }
  _ = state.lots.update("open", lot => {
    lot.tally.restore(was.grams, terms)
    lot.by_head[0].restore(was.grams, terms)
  })
}

test "only the manager restores a bag, and the restore says who did and when" {
  plant = plant_with_a_void()
  expect is_allowed_from(plant, manager_role, state => restore_bag(edit state))
  for role in [scale_role, operator_role] {
    expect not is_allowed_from(plant, role, state => restore_bag(edit state))
  }

  untrue = each(
    Signoff { ..usual_restore, by: "another" },
    Signoff { ..usual_restore, at: Moment.epoch() - 1ms },
  )

  expect not is_allowed_from(plant, manager_role, state => restore_bag(edit state, untrue))
}

type Slip = no_record | other_void | extra_record | no_log | other_weight | other_standing

test "a restore keeps its void on record, is logged, and changes nothing else of the bag" {
  var plant = plant_with_a_void()
  if each(false, true) {
    _ = plant.lots.update("open", lot => lot.closed_at = Moment.epoch())
  }

  expect is_allowed_from(plant, manager_role, state => restore_bag(edit state))

  slip = each(Slip.all)
  expect not is_allowed_from(plant, manager_role, state => {
    restore_bag(edit state)
    match slip {
      :no_record => state.past_voids.remove(("north", 1, 1))
      :other_void => _ = state.past_voids.update(("north", 1, 1), it => it.void.reason = "dry")
      :extra_record => state.past_voids.put(("north", 1, 2), PastVoid {
        void: usual_void,
        restored: usual_restore,
      })
      :no_log => state.void_log.remove(("north", 2))
      :other_weight => _ = state.bags.update(("north", 1), bag => bag.grams = 0)
      :other_standing =>
        _ = state.bags.update(("north", 1), bag => bag.stays_out = not bag.stays_out)
    }
  })
}

test "a past void is never changed or removed, and a new bag has none" {
  var plant = plant_with_a_void()
  restore_bag(edit plant)
  expect not is_allowed_from(plant, manager_role, state => state.past_voids.remove(("north", 1, 1)))
  expect not is_allowed_from(plant, manager_role, state => {
    _ = state.past_voids.update(("north", 1, 1), it => it.restored.reason = "another")
  })

  used = each(Bag { ..new_bag(), restores: 1 }, Bag { ..new_bag(), stays_out: true })
  expect not is_allowed(scale_role, state => add_bag(edit state, [500], used))
}

test "a restore moves every figure of an open lot and of its heads by just that bag" {
  plant = plant_with_a_void(each<Weight>(484.99, 485, 500, 500.01))
  (head, figure) = (each<Head?>(none, 1, 2), each(Figure.all))
  expect is_allowed_from(plant, manager_role, state => restore_bag(edit state))
  expect not is_allowed_from(plant, manager_role, state => {
    restore_bag(edit state)
    miscount(edit state, head, figure)
  })

  expect not is_allowed_from(plant, manager_role, state => {
    restore_bag(edit state)
    state.lots.put("open", plant.lot("open"))
  })
}
