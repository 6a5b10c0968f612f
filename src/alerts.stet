// Turns a head's signals into alerts, and decides whether that head or the whole line moved.
//
// The other heads are the witnesses. Each is asked as of its bag just before the signal, and again
// after its next. Either alone would blame a head for a move of the whole line: the first head to
// show it is ahead of all the rest, and the last is behind them when the line is put right.
//
// Heads fill at different speeds, so a witness is read at the moments of the pattern's own bags.
// Its latest few bags could cover a much longer or shorter time.
import ./control
import ./patterns { Signal }
import ./trail { Trails }
import ./units { Grams, Head, Weight }
import ./watch { Setup }

pub type Scope = undecided | head | line

// One head's signal, from the first bag that showed it to the last in a row that did.
pub data Alert {
  setup: Setup,
  head: Head,
  signal: Signal,
  first_bag: Int,
  last_bag: Int,
  raised_at: Moment,
  scope: Scope = :undecided,
}

// What another head says of the alert's latest bag. A head without limits can't be a witness.
pub type Witness = excluded | waiting | followed | stayed

// An alert whose head hasn't yet filled a bag without the signal. `witnesses` starts with head 1.
pub data Ongoing { alert: Alert, movement: Grams, witnesses: List<Witness> }

proof fn each_witness_is_counted(witnesses: [Witness]) {
  claim witnesses.count(it => it is not :excluded)
    == witnesses.count(it => it is :waiting)
      + witnesses.count(it => it is :followed)
      + witnesses.count(it => it is :stayed)

  if witnesses.size > 0 { each_witness_is_counted(witnesses[..witnesses.size - 1]) }
}

fn verdict(witnesses: [Witness]) -> Scope {
  spec others = witnesses.count(it => it is not :excluded)
  claim (result is :line) == (2 * witnesses.count(it => it is :followed) > others)

  // Nobody is sent to a head unless another stayed put, or to the line unless another moved too.
  claim if result is :head {
    witnesses.has(:stayed) and 2 * witnesses.count(it => it is :stayed) >= others
  }

  claim if result is :line { witnesses.has(:followed) }
  claim if others > 0 and not witnesses.has(:waiting) { result is not :undecided }

  proof each_witness_is_counted(witnesses)
  count = witnesses.count(it => it is not :excluded)
  if 2 * witnesses.count(it => it is :followed) > count { return :line }
  if count > 0 and 2 * witnesses.count(it => it is :stayed) >= count { return :head }
  :undecided
}

// A bag that has just been weighed. `recent` and `trails` have every head's latest bags, including
// this one, and `limits` has every head's limits.
pub type Reading {
  pub number: Int,
  pub at: Moment,
  pub setup: Setup,
  pub head: Head,
  pub recent: [List<Weight>],
  pub trails: read Trails,
  pub limits: [control.Limits?],
}

pub fn Reading.signals(self) -> List<Signal> {
  limits = @limits[@head - 1] else return []
  patterns.signals(@recent[@head - 1], limits)
}

// A witness has followed if it's nearer to having moved as far than to not having moved at all.
// Returns none if it has no bags to tell by.
fn Ongoing.has_followed(self, reading: Reading, witness: Head, side: trail.Side) -> Bool? {
  weights = try reading.trails.alongside(witness, @alert.head, @alert.signal.kind, side)
  other = try @alert.signal.movement(weights, try reading.limits[witness - 1])
  other * 2 >= @movement
}

// Starts asking the witnesses about this bag, which shows the alert's signal.
fn Ongoing.new(take alert: Alert, reading: Reading) -> Ongoing {
  limits = reading.limits[reading.head - 1] else panic("a head that shows a pattern has limits")
  var ongoing = Ongoing {
    alert: Alert { ..alert, last_bag: reading.number },
    movement: alert.signal.movement(reading.recent[reading.head - 1], limits)
      else panic("a head that shows a pattern has enough bags"),
    witnesses: List.filled(reading.limits.size, Witness.waiting),
  }

  for head in 1..=reading.limits.size {
    if head == reading.head or reading.limits[head - 1] is none {
      ongoing.witnesses[head - 1] = :excluded
    } else if ongoing.has_followed(reading, head, :before) == true {
      ongoing.witnesses[head - 1] = :followed
    }
  }

  ongoing.revise_scope()
  ongoing
}

fn Ongoing.hear(edit self, reading: Reading) {
  if @witnesses[reading.head - 1] is not :waiting { return }
  has_followed = @has_followed(reading, reading.head, :after) else return
  @witnesses[reading.head - 1] = if has_followed { :followed } else { :stayed }
  @revise_scope()
}

// The verdict on an earlier bag stands until there's one on the latest.
fn Ongoing.revise_scope(edit self) {
  latest = verdict(@witnesses)
  if latest is not :undecided { @alert.scope = latest }
}

// Brings a line's ongoing alerts up to date with a bag. Returns those that it raised or ended.
pub fn observe(edit ongoing: List<Ongoing>, reading: Reading) -> List<Alert> {
  var changed = List<Alert>(), kept = List<Ongoing>(), new_signals = reading.signals()
  for earlier in ongoing {
    alert = earlier.alert
    if alert.setup != reading.setup {
      changed.push(alert)
    } else if alert.head != reading.head {
      var heard = copy earlier
      heard.hear(reading)
      kept.push(heard)
    } else if new_signals.find(alert.signal) is some(index) {
      _ = new_signals.remove(index)
      kept.push(Ongoing(alert, reading))
    } else {
      changed.push(alert)
    }
  }

  for signal in new_signals {
    alert = Alert {
      setup: reading.setup,
      head: reading.head,
      signal,
      first_bag: reading.number,
      last_bag: reading.number,
      raised_at: reading.at,
    }

    raised = Ongoing(alert, reading)
    changed.push(raised.alert)
    kept.push(raised)
  }

  ongoing = kept
  changed
}
