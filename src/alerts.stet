// An alert's life: a bag that shows a signal raises it, each next bag of that head that shows the
// signal extends it, and the first that doesn't ends it.
//
// alerts/blame.stet decides whether the head or the whole line moved. Read that next, and then
// alerts/voiding.stet, which takes a voided bag's part in the decision back.
part alerts/blame, alerts/voiding, alerts/old_versions

import server/store
import ./control
import ./patterns { Signal }
import ./trail { Trails }
import ./units { max_heads, Grams, Head, Weight }
import ./watch { Setup, Watch }

pub type Scope = undecided | head | line

// One head's signal, from the first bag that showed it to the last in a row that did.
pub data Alert {
  setup: Setup,
  head: Head,
  signal: Signal,
  first_bag: Int,
  last_bag: Int,
  raised_at: Moment,
  scope: Scope = :undecided,
}

// An alert whose head hasn't yet filled a bag without the signal. `movement` is how far that head
// has moved, and `witnesses` starts with head 1. Only voids need `heard`.
pub data Ongoing { alert: Alert, movement: Grams, witnesses: List<Witness>, heard: HeardBags }

// What's known of a line's heads after its latest bag or void. Each list starts with head 1.
// `recent` has the weights that a pattern can be made of, and a head is `watched` if it has limits
// and is filling.
pub type LineView {
  recent: [List<Weight>],
  trails: read Trails,
  limits: [control.Limits?],
  watched: List<Bool>,
}
  claim @watched.size == @limits.size <= max_heads
  claim every index, is_watched in @watched {
    is_watched == (@limits[index] is not none and not @trails.has_stopped(index + 1))
  }

pub fn LineView.new(watch: Watch, limits: [control.Limits?]) -> LineView {
  require limits.size <= max_heads

  horizon = watch.trails.horizon()
  watched = List.filled_by(limits.size, i => {
    limits[i] is not none and watch.trails.latest_bag(i + 1) >= horizon
  })

  LineView { recent: watch.by_head, trails: watch.trails, limits, watched }
}

// A bag that has just been weighed. `line` already includes it.
pub data Reading { number: Int, at: Moment, setup: Setup, head: Head, line: LineView }

pub fn Reading.signals(self) -> List<Signal> {
  limits = @line.limits[@head - 1] else return []
  patterns.signals(@line.recent[@head - 1], limits)
}

// How far the bag's head has moved, by the measure of a signal that the bag shows.
fn Reading.movement(self, signal: Signal) -> Grams {
  limits = @line.limits[@head - 1] else panic("a head that shows a pattern has limits")
  signal.movement(@line.recent[@head - 1], limits)
    else panic("a head that shows a pattern has enough bags")
}

// Brings a line's ongoing alerts up to date with a bag. Returns those that it raised or ended.
// `refreshed` changes an alert only if a void has reached it since the previous bag.
pub fn observe(edit ongoing: List<Ongoing>, reading: Reading) -> List<Alert> {
  claim ongoing.all(it => it.is_fair())

  // "The other heads" are those that are filling, so no alert waits for one that has stopped.
  claim ongoing.all(it => it.goes_by(reading.line.watched))

  // No alert outlasts a change of product or baseline.
  claim ongoing.all(it => it.alert.setup == reading.setup)

  var changed = List<Alert>(), kept = List<Ongoing>(), new_signals = reading.signals()
  for earlier in replace(edit ongoing, []) {
    alert = earlier.alert
    if alert.setup != reading.setup {
      changed.push(alert)
    } else if alert.head != reading.head {
      var heard = earlier.refreshed()
      heard.hear(reading)
      kept.push(heard)
    } else if new_signals.find(alert.signal) is some(index) {
      _ = new_signals.remove(index)
      var extended = earlier.refreshed()
      extended.extend(reading)
      kept.push(extended)
    } else {
      changed.push(alert)
    }
  }

  for signal in new_signals {
    raised = Ongoing.raise(signal, reading)
    changed.push(raised.alert)
    kept.push(raised)
  }

  ongoing = kept
  changed
}

// Begins an alert for a signal that this bag is the first to show.
fn Ongoing.raise(signal: Signal, reading: Reading) -> Ongoing {
  var raised = Ongoing {
    alert: Alert {
      setup: reading.setup,
      head: reading.head,
      signal,
      first_bag: reading.number,
      last_bag: reading.number,
      raised_at: reading.at,
    },
    movement: reading.movement(signal),
    witnesses: List.filled(reading.line.limits.size, Witness.waiting),
    heard: HeardBags { from: :bag(reading.line.trails.oldest_bag()), to: reading.number },
  }

  raised.poll(reading.line)
  raised
}

// Carries the alert on to its head's next bag, which shows the signal too.
fn Ongoing.extend(edit self, reading: Reading) {
  @alert.last_bag = reading.number
  @movement = reading.movement(@alert.signal)
  @heard.to = reading.number
  @poll(reading.line)
}
