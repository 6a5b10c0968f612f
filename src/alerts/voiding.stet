// What a void adds to the blame. It ends the alerts that its bag last showed. In the others, each
// witness whose answer may rest on that bag is asked again, and the line's next bag decides the
// scope afresh.
part of alerts

// Only the bags numbered `from` to `to` can have had a say in an alert's scope. The scope
// `is_stale` if one of them has been voided since the line's latest bag.
pub data HeardBags { from: Earliest, to: Int, is_stale: Bool = false }
pub type Earliest = bag(Int) | any_earlier_bag

// `next_bag` is the number of the next that its head filled, if there is one.
pub data VoidedBag { bag: Int, head: Head, next_bag: Int? }

// Brings a line's ongoing alerts up to date with the void of these bags, whose weights `line` no
// longer has. Returns the alerts that it ended. The rest keep their scope until the next bag.
pub fn observe_void(edit ongoing: List<Ongoing>, bags: [VoidedBag], line: LineView) -> List<Alert> {
  // No alert is changed or lost. It ends just when its head no longer has the bags to show it.
  spec was = (old ongoing).map(it => it.alert)
  claim result == was.filter(it => line.recent[it.head - 1].size < it.signal.kind.span)
  claim ongoing.map(it => it.alert)
    == was.filter(it => line.recent[it.head - 1].size >= it.signal.kind.span)

  // One whose answers have changed is decided afresh by the next bag.
  claim if (old ongoing).all(it => it.is_fair() or it.heard.is_stale) {
    ongoing.all(it => it.is_fair() or it.heard.is_stale)
  }

  var ended = List<Alert>(), kept = List<Ongoing>()
  for earlier in replace(edit ongoing, []) {
    // It was last shown by its head's latest bags, and `recent` stops short at a voided one.
    if line.recent[earlier.alert.head - 1].size < earlier.alert.signal.kind.span {
      ended.push(earlier.alert)
    } else {
      var other = earlier
      other.forget(bags, line)
      kept.push(other)
    }
  }

  ongoing = kept
  ended
}

// Replaces all that a voided bag may have had a part in.
fn Ongoing.forget(edit self, bags: [VoidedBag], line: LineView) {
  claim @alert == old @alert and (@heard.is_stale or self == old self)

  heads = Set.of(bags.filter(it => @may_rest_on(it)).map(it => it.head))
  if heads.is_empty() { return }
  @heard.is_stale = true

  // One of its own head's bags may have decided when it began, and so which later voids reach it.
  is_own = heads.has(@alert.head)
  if is_own { @heard.from = :any_earlier_bag }

  for witness in 1..=@witnesses.size {
    // A settled answer rests on none of the head's bags from before its latest pattern.
    is_settled = @witnesses[witness - 1].is_settled()
    if heads.has(witness) or (is_own and not is_settled) { @ask_again(witness, line) }
  }
}

// The bag before a pattern counts too, since its weight decides whether the alert began sooner.
fn Ongoing.may_rest_on(self, voided: VoidedBag) -> Bool {
  reach = if voided.head == @alert.head { voided.next_bag else voided.bag } else { voided.bag }
  voided.bag <= @heard.to and match @heard.from {
    :bag(earliest) => earliest <= reach
    :any_earlier_bag => true
  }
}

// It's asked as of its bags on either side of the alert's latest, as it was the first time. If it
// has stopped, the line's next bag excludes it again.
fn Ongoing.ask_again(edit self, witness: Head, line: LineView) {
  if witness == @alert.head or line.limits[witness - 1] is none { return }

  since = oldest_evidence(@alert, line.trails)
  @witnesses[witness - 1] = @first_answer(witness, earlier: :waiting, since, line) else :waiting
  if @settle(witness, line) { @heard.to = max(@heard.to, line.trails.latest_bag(witness)) }
}

// A scope that may rest on a voided bag can't be left standing, as an earlier verdict usually is.
fn Ongoing.refreshed(take self) -> Ongoing {
  if not @heard.is_stale { return self }
  var fresh = self
  fresh.heard.is_stale = false
  fresh.alert.scope = :undecided
  fresh.revise_scope()
  fresh
}
