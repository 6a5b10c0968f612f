// An alert's life: a bag that shows a signal raises it, each next bag of that head that shows the
// signal extends it, and the first that doesn't ends it.
//
// alerts/blame.stet decides whether the head or the whole line moved. Read that next, and then
// alerts/voiding.stet, which takes a voided bag's part in the decision back.
part alerts/blame, alerts/voiding

import ./control
import ./patterns { Signal }
import ./trail { Trails }
import ./units { max_heads, Grams, Head, Weight }
import ./watch { Setup, Watch }

pub type Scope = undecided | head | line

// One head's signal, from the first bag that showed it to the last in a row that did.
pub data Alert {
  setup: Setup,
  head: Head,
  signal: Signal,
  first_bag: Int,
  last_bag: Int,
  raised_at: Moment,
  scope: Scope = :undecided,
}

// An alert whose head hasn't yet filled a bag without the signal. `witnesses` starts with head 1.
// Only the bags from `heard_from` to `heard_to` can have had a say in its scope, and it's stale if
// one of them has been voided since the line's latest bag. In one that was saved before those were
// kept, any bag may have. A witness `is_settled` if its next bag after the alert's latest gave its
// answer, which then rests on none of the head's bags from before that pattern.
pub data Ongoing {
  alert: Alert,
  movement: Grams,
  witnesses: List<Witness>,
  heard_from: Int = 0,
  heard_to: Int = Int.max_value(),
  is_stale: Bool = false,
  is_settled: [Bool; max_heads] = [false; max_heads],
}

// What's known of a line's heads after its latest bag or void. Each list starts with head 1.
// `recent` has the weights that a pattern can be made of, and a head is `watched` if it has limits
// and is filling.
pub type LineView {
  recent: [List<Weight>],
  trails: read Trails,
  limits: [control.Limits?],
  watched: List<Bool>,
}
  claim @watched.size == @limits.size <= max_heads
  claim every index, is_watched in @watched {
    is_watched == (@limits[index] is not none and not @trails.has_stopped(index + 1))
  }

pub fn LineView.new(watch: Watch, limits: [control.Limits?]) -> LineView {
  require limits.size <= max_heads

  horizon = watch.trails.horizon()
  watched = List.filled_by(limits.size, i => {
    limits[i] is not none and watch.trails.latest_bag(i + 1) >= horizon
  })

  LineView { recent: watch.by_head, trails: watch.trails, limits, watched }
}

// A bag that has just been weighed. `line` already includes it.
pub data Reading { number: Int, at: Moment, setup: Setup, head: Head, line: LineView }

pub fn Reading.signals(self) -> List<Signal> {
  limits = @line.limits[@head - 1] else return []
  patterns.signals(@line.recent[@head - 1], limits)
}

// Brings a line's ongoing alerts up to date with a bag. Returns those that it raised or ended.
pub fn observe(edit ongoing: List<Ongoing>, reading: Reading) -> List<Alert> {
  claim ongoing.all(it => it.is_fair())

  // "The other heads" are those that are filling, so no alert waits for one that has stopped.
  claim ongoing.all(it => it.goes_by(reading.line.watched))

  // No alert outlasts a change of product or baseline.
  claim ongoing.all(it => it.alert.setup == reading.setup)

  var changed = List<Alert>(), kept = List<Ongoing>(), new_signals = reading.signals()
  for earlier in replace(edit ongoing, []) {
    alert = earlier.alert
    if alert.setup != reading.setup {
      changed.push(alert)
    } else if alert.head != reading.head {
      var heard = earlier.refreshed()
      heard.hear(reading)
      kept.push(heard)
    } else if new_signals.find(alert.signal) is some(index) {
      _ = new_signals.remove(index)
      fresh = earlier.refreshed()
      kept.push(Ongoing(fresh.alert, fresh.witnesses, fresh.heard_from, reading))
    } else {
      changed.push(alert)
    }
  }

  for signal in new_signals {
    alert = Alert {
      setup: reading.setup,
      head: reading.head,
      signal,
      first_bag: reading.number,
      last_bag: reading.number,
      raised_at: reading.at,
    }

    raised = Ongoing(alert, [], reading.line.trails.oldest_bag(), reading)
    changed.push(raised.alert)
    kept.push(raised)
  }

  ongoing = kept
  changed
}

// Asks the witnesses about this bag, which shows the alert's signal. `earlier` is what they said of
// the head's previous bag. An answer stands until the witness fills again or stops, since a fast
// head would otherwise ask again before enough of them had answered.
fn Ongoing.new(
  take alert: Alert,
  earlier: [Witness],
  heard_from: Int,
  reading: Reading,
) -> Ongoing {
  claim result.is_fair() and result.witnesses.size == reading.line.limits.size
  claim result.alert.setup == alert.setup

  // A head that has stopped has no say.
  claim result.goes_by(reading.line.watched)

  limits =
    reading.line.limits[reading.head - 1] else panic("a head that shows a pattern has limits")
  var ongoing = Ongoing {
    alert: Alert { ..alert, last_bag: reading.number },
    movement: alert.signal.movement(reading.line.recent[reading.head - 1], limits)
      else panic("a head that shows a pattern has enough bags"),
    witnesses: List.filled(reading.line.limits.size, Witness.waiting),
    heard_from,
    heard_to: reading.number,
  }

  ongoing.call_roll(reading.line.watched)
  since = oldest_evidence(ongoing.alert, reading.line.trails)
  for head in 1..=reading.line.limits.size {
    if ongoing.witnesses[head - 1] is :excluded { continue }
    if ongoing.has_followed(head, :before, reading.line) is some(has_followed) {
      if not reading.line.trails.has_weighed_since(head, since) { continue }
      if has_followed or earlier.get(head - 1) is some(:followed) {
        ongoing.witnesses[head - 1] = :followed
      } else if earlier.get(head - 1) is some(:stayed) {
        ongoing.witnesses[head - 1] = :stayed
      }
    } else if not reading.line.trails.of(head).is_empty() {
      // Its trail doesn't reach back over the pattern, so it may never be able to speak against the
      // earlier verdict. That can't be left standing.
      ongoing.alert.scope = :undecided
    }
  }

  ongoing.revise_scope()
  ongoing
}
