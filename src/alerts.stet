// Turns a head's signals into alerts, and decides whether that head or the whole line moved.
//
// The other heads are the witnesses. Each is asked as of its bag just before the signal, and again
// after its next. Either alone would blame a head for a move of the whole line: the first head to
// show it is ahead of all the rest, and the last is behind them when the line is put right.
//
// Heads fill at different speeds, so a witness is read at the moments of the pattern's own bags.
// Its latest few bags could cover a much longer or shorter time.
import ./control
import ./patterns { Signal }
import ./trail { Trails }
import ./units { max_heads, Grams, Head, Weight }
import ./watch { Setup }

pub type Scope = undecided | head | line

// One head's signal, from the first bag that showed it to the last in a row that did.
pub data Alert {
  setup: Setup,
  head: Head,
  signal: Signal,
  first_bag: Int,
  last_bag: Int,
  raised_at: Moment,
  scope: Scope = :undecided,
}

// What another head last said of the alert. One that has no limits or has stopped is excluded.
pub type Witness = excluded | waiting | followed | stayed

// An alert whose head hasn't yet filled a bag without the signal. `witnesses` starts with head 1.
// Only the bags from `heard_from` to `heard_to` can have had a say in its scope, and it's stale if
// one of them has been voided since the line's latest bag. In one that was saved before those were
// kept, any bag may have. A witness `is_settled` if its next bag after the alert's latest gave its
// answer, which then rests on none of the head's bags from before that pattern.
pub data Ongoing {
  alert: Alert,
  movement: Grams,
  witnesses: List<Witness>,
  heard_from: Int = 0,
  heard_to: Int = Int.max_value(),
  is_stale: Bool = false,
  is_settled: [Bool; max_heads] = [false; max_heads],
}

proof fn each_witness_is_counted(witnesses: [Witness]) {
  claim witnesses.count(it => it is not :excluded)
    == witnesses.count(it => it is :waiting)
      + witnesses.count(it => it is :followed)
      + witnesses.count(it => it is :stayed)

  if witnesses.size > 0 { each_witness_is_counted(witnesses[..witnesses.size - 1]) }
}

fn verdict(witnesses: [Witness]) -> Scope {
  spec others = witnesses.count(it => it is not :excluded)
  claim (result is :line) == (2 * witnesses.count(it => it is :followed) > others)
  claim (result is :head) == (others > 0 and 2 * witnesses.count(it => it is :stayed) >= others)

  // Nobody is sent to a head unless another stayed put, or to the line unless another moved too.
  claim if result is :head { witnesses.has(:stayed) }
  claim if result is :line { witnesses.has(:followed) }
  claim if others > 0 and not witnesses.has(:waiting) { result is not :undecided }

  proof each_witness_is_counted(witnesses)
  count = witnesses.count(it => it is not :excluded)
  if 2 * witnesses.count(it => it is :followed) > count { return :line }
  if count > 0 and 2 * witnesses.count(it => it is :stayed) >= count { return :head }
  :undecided
}

// A bag that has just been weighed. `recent` and `trails` have every head's latest bags, including
// this one, and `limits` has every head's limits.
pub type Reading {
  pub number: Int,
  pub at: Moment,
  pub setup: Setup,
  pub head: Head,
  pub recent: [List<Weight>],
  pub trails: read Trails,
  pub limits: [control.Limits?],
}

pub fn Reading.signals(self) -> List<Signal> {
  limits = @limits[@head - 1] else return []
  patterns.signals(@recent[@head - 1], limits)
}

// Whether each head has limits and is filling, starting with head 1.
fn Reading.watched(self) -> List<Bool> {
  claim result.size == @limits.size
  claim every index, is_watched in result {
    is_watched == (@limits[index] is not none and not @trails.has_stopped(index + 1))
  }

  horizon = @trails.horizon()
  List.filled_by(@limits.size, i => @limits[i] is not none and @trails.latest_bag(i + 1) >= horizon)
}

// A witness has followed if it's nearer to having moved as far than to not having moved at all.
// Returns none if it has no bags to tell by.
fn Ongoing.has_followed(
  self,
  witness: Head,
  side: trail.Side,
  trails: Trails,
  limits: [control.Limits?],
) -> Bool? {
  weights = try trails.alongside(witness, @alert.head, @alert.signal.kind, side)
  other = try @alert.signal.movement(weights, try limits[witness - 1])
  other * 2 >= @movement
}

// Asks the witnesses about this bag, which shows the alert's signal. `earlier` is what they said of
// the head's previous bag. An answer stands until the witness fills again or stops, since a fast
// head would otherwise ask again before enough of them had answered.
fn Ongoing.new(
  take alert: Alert,
  earlier: [Witness],
  heard_from: Int,
  reading: Reading,
  watched: [Bool],
) -> Ongoing {
  claim result.is_fair() and result.witnesses.size == reading.limits.size
  claim result.alert.setup == alert.setup

  // A head that has stopped has no say.
  claim result.goes_by(watched)

  limits = reading.limits[reading.head - 1] else panic("a head that shows a pattern has limits")
  var ongoing = Ongoing {
    alert: Alert { ..alert, last_bag: reading.number },
    movement: alert.signal.movement(reading.recent[reading.head - 1], limits)
      else panic("a head that shows a pattern has enough bags"),
    witnesses: List.filled(reading.limits.size, Witness.waiting),
    heard_from,
    heard_to: reading.number,
  }

  ongoing.call_roll(watched)
  since = oldest_evidence(ongoing.alert, reading.trails)
  for head in 1..=reading.limits.size {
    if ongoing.witnesses[head - 1] is :excluded { continue }
    if ongoing.has_followed(head, :before, reading.trails, reading.limits) is some(has_followed) {
      if not reading.trails.has_weighed_since(head, since) { continue }
      if has_followed or earlier.get(head - 1) is some(:followed) {
        ongoing.witnesses[head - 1] = :followed
      } else if earlier.get(head - 1) is some(:stayed) {
        ongoing.witnesses[head - 1] = :stayed
      }
    } else if not reading.trails.of(head).is_empty() {
      // Its trail doesn't reach back over the pattern, so it may never be able to speak against the
      // earlier verdict. That can't be left standing.
      ongoing.alert.scope = :undecided
    }
  }

  ongoing.revise_scope()
  ongoing
}

// Excludes the witnesses that have stopped, and counts those that have started again. If the
// alert's own head has stopped it can't ask again, so it keeps the answers that it has.
fn Ongoing.call_roll(edit self, watched: [Bool]) {
  claim @goes_by(watched)

  (own, keeps_answers) = (@alert.head - 1, not watched[@alert.head - 1])
  for index, edit witness in @witnesses {
    if watched[index] and index != own {
      if witness is :excluded { witness = :waiting }
    } else if witness is :waiting or not keeps_answers {
      witness = :excluded
    }
  }
}

// A witness has no say until it has filled a bag with this number or a later one. So one that has
// stopped has none, and nor does one whose last bag may belong to an earlier outlier. A voided bag
// is taken to have ended that, whatever it weighed.
fn oldest_evidence(alert: Alert, trails: Trails) -> Int {
  if alert.signal.kind is not :outlier { return trails.horizon() }
  last_good =
    trails.of(alert.head).last_where(mark => mark.bag < alert.first_bag or mark.grams is none)
  max(trails.horizon(), last_good?.bag else 0)
}

// Only a witness's first bag after the alert's latest is heard, not counting voided ones.
fn Ongoing.hear(edit self, reading: Reading, watched: [Bool]) {
  claim @is_fair() and @goes_by(watched) and @alert.setup == old @alert.setup

  @call_roll(watched)
  marks = reading.trails.of(reading.head)
  is_first = (trail.last_weighed(marks[..marks.size - 1])?.bag else 0) < @alert.last_bag
  if @witnesses[reading.head - 1] is not :excluded and is_first {
    if @take_answer(reading.head, reading.trails, reading.limits) { @heard_to = reading.number }
  }

  @revise_scope()
}

// Goes by the witness's first bag after the alert's latest. Returns false if it can't tell by that.
fn Ongoing.take_answer(
  edit self,
  witness: Head,
  trails: Trails,
  limits: [control.Limits?],
) -> Bool {
  follows_now = @has_followed(witness, :after, trails, limits) else return false

  // If its previous bag had followed, it hasn't stayed put, even if that was too long ago to count.
  if follows_now or @has_followed(witness, :before, trails, limits) != true {
    @witnesses[witness - 1] = if follows_now { :followed } else { :stayed }
    @is_settled[witness - 1] = true
  }

  true
}

// A scope that may rest on a voided bag can't be left standing, as an earlier verdict usually is.
fn Ongoing.refreshed(take self) -> Ongoing {
  if not @is_stale { return self }
  var fresh = Ongoing { ..self, is_stale: false }
  fresh.alert.scope = :undecided
  fresh.revise_scope()
  fresh
}

// If too few have answered for a verdict, the earlier one stands, unless those few are against it.
fn Ongoing.revise_scope(edit self) {
  claim @is_fair() and @witnesses == old @witnesses
  claim @alert.scope == verdict(@witnesses)
    or (verdict(@witnesses) is :undecided and @alert.scope == old @alert.scope)

  latest = verdict(@witnesses)
  if latest is not :undecided {
    @alert.scope = latest
    return
  }

  (followed, stayed) =
    (@witnesses.count(it => it is :followed), @witnesses.count(it => it is :stayed))
  leaning = if followed > stayed { Scope.line } else { Scope.head }
  if followed + stayed > 0 and leaning != @alert.scope { @alert.scope = :undecided }
}

// Rule 7, as far as the witnesses have answered. Their verdict holds if they have one. Either way,
// a head isn't blamed while most answers say followed, nor the line while at least half say stayed.
spec fn Ongoing.is_fair(self) -> Bool {
  (followed, stayed) =
    (@witnesses.count(it => it is :followed), @witnesses.count(it => it is :stayed))
  if verdict(@witnesses) is not :undecided and verdict(@witnesses) != @alert.scope { return false }
  match @alert.scope {
    :head => followed <= stayed
    :line => stayed == 0 or stayed < followed
    :undecided => true
  }
}

// Whether it counts each other head that's `watched`, and no more. Once its own head isn't, it may
// also count those that had answered.
spec fn Ongoing.goes_by(self, watched: [Bool]) -> Bool {
  every index, witness in @witnesses {
    if index + 1 != @alert.head and watched.get(index) == true {
      witness is not :excluded
    } else {
      witness is :excluded or (witness is not :waiting and watched.get(@alert.head - 1) == false)
    }
  }
}

// Brings a line's ongoing alerts up to date with a bag. Returns those that it raised or ended.
pub fn observe(edit ongoing: List<Ongoing>, reading: Reading) -> List<Alert> {
  claim ongoing.all(it => it.is_fair())

  // "The other heads" are those that are filling, so no alert waits for one that has stopped.
  claim ongoing.all(it => it.goes_by(reading.watched()))

  // No alert outlasts a change of product or baseline.
  claim ongoing.all(it => it.alert.setup == reading.setup)

  watched = reading.watched()
  var changed = List<Alert>(), kept = List<Ongoing>(), new_signals = reading.signals()
  for earlier in replace(edit ongoing, []) {
    alert = earlier.alert
    if alert.setup != reading.setup {
      changed.push(alert)
    } else if alert.head != reading.head {
      var heard = earlier.refreshed()
      heard.hear(reading, watched)
      kept.push(heard)
    } else if new_signals.find(alert.signal) is some(index) {
      _ = new_signals.remove(index)
      fresh = earlier.refreshed()
      kept.push(Ongoing(fresh.alert, fresh.witnesses, fresh.heard_from, reading, watched))
    } else {
      changed.push(alert)
    }
  }

  for signal in new_signals {
    alert = Alert {
      setup: reading.setup,
      head: reading.head,
      signal,
      first_bag: reading.number,
      last_bag: reading.number,
      raised_at: reading.at,
    }

    raised = Ongoing(alert, [], reading.trails.oldest_bag(), reading, watched)
    changed.push(raised.alert)
    kept.push(raised)
  }

  ongoing = kept
  changed
}

// `next_bag` is the number of the next that its head filled, if there is one.
pub data VoidedBag { bag: Int, head: Head, next_bag: Int? }

// Bags that have just been voided. `recent` and `trails` no longer have their weights.
pub type Voiding {
  pub bags: [VoidedBag],
  pub recent: [List<Weight>],
  pub trails: read Trails,
  pub limits: [control.Limits?],
}

// The bag before a pattern counts too, since its weight decides whether the alert began sooner.
fn Ongoing.may_rest_on(self, voided: VoidedBag) -> Bool {
  reach = if voided.head == @alert.head { voided.next_bag else voided.bag } else { voided.bag }
  @heard_from <= reach and voided.bag <= @heard_to
}

// Replaces all that a voided bag may have had a part in.
fn Ongoing.forget(edit self, voiding: Voiding) {
  claim @alert == old @alert and (@is_stale or self == old self)

  heads = Set.of(voiding.bags.filter(it => @may_rest_on(it)).map(it => it.head))
  if heads.is_empty() { return }

  // One of its own head's bags may have decided when it began, and so which later voids reach it.
  @is_stale = true
  is_own = heads.has(@alert.head)
  if is_own { @heard_from = 0 }
  for witness in 1..=@witnesses.size {
    if heads.has(witness) or (is_own and not @is_settled[witness - 1]) {
      @ask_again(witness, voiding.trails, voiding.limits)
    }
  }
}

// It's asked as of its bags on either side of the alert's latest, as it was the first time. If it
// has stopped, the line's next bag excludes it again.
fn Ongoing.ask_again(edit self, witness: Head, trails: Trails, limits: [control.Limits?]) {
  if witness == @alert.head or limits[witness - 1] is none { return }

  @is_settled[witness - 1] = false
  since = oldest_evidence(@alert, trails)
  had_followed = @has_followed(witness, :before, trails, limits) == true
    and trails.of(witness).any(it => it.grams is not none and since <= it.bag < @alert.last_bag)
  @witnesses[witness - 1] = if had_followed { :followed } else { :waiting }
  if @take_answer(witness, trails, limits) {
    @heard_to = max(@heard_to, trails.latest_bag(witness))
  }
}

// Brings a line's ongoing alerts up to date with voids. Returns those that it ended. The others
// keep their scope until the line's next bag.
pub fn observe_void(edit ongoing: List<Ongoing>, voiding: Voiding) -> List<Alert> {
  // No alert is changed or lost. It ends just when its head no longer has the bags to show it.
  spec was = (old ongoing).map(it => it.alert)
  claim result == was.filter(it => voiding.recent[it.head - 1].size < it.signal.kind.span)
  claim ongoing.map(it => it.alert)
    == was.filter(it => voiding.recent[it.head - 1].size >= it.signal.kind.span)

  // One whose answers have changed is decided afresh by the next bag.
  claim if (old ongoing).all(it => it.is_fair() or it.is_stale) {
    ongoing.all(it => it.is_fair() or it.is_stale)
  }

  var ended = List<Alert>(), kept = List<Ongoing>()
  for earlier in replace(edit ongoing, []) {
    // It was last shown by its head's latest bags, and `recent` stops short at a voided one.
    if voiding.recent[earlier.alert.head - 1].size < earlier.alert.signal.kind.span {
      ended.push(earlier.alert)
    } else {
      var other = earlier
      other.forget(voiding)
      kept.push(other)
    }
  }

  ongoing = kept
  ended
}
