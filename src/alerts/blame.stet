// Decides whether an alert's head or the whole line moved.
//
// The other heads are the witnesses. Each is asked as of its bag just before the signal, and again
// after its next. Either alone would blame a head for a move of the whole line: the first head to
// show it is ahead of all the rest, and the last is behind them when the line is put right.
//
// Heads fill at different speeds, so a witness is read at the moments of the pattern's own bags.
// Its latest few bags could cover a much longer or shorter time.
part of alerts

// What another head last said of the alert. One that has no limits or has stopped is excluded. An
// answer is provisional until the witness's next bag after the alert's latest settles it. The cases
// hold no values, since that made a batch under many alerts take 70% longer.
pub type Witness =
  | excluded
  | waiting
  | followed_provisional
  | followed_settled
  | stayed_provisional
  | stayed_settled

fn Witness.followed(self) -> Bool { self is :followed_provisional | :followed_settled }
fn Witness.stayed(self) -> Bool { self is :stayed_provisional | :stayed_settled }
fn Witness.is_settled(self) -> Bool { self is :followed_settled | :stayed_settled }

// Asks the witnesses about the alert's latest bag, which has just been weighed.
fn Ongoing.poll(edit self, line: LineView) {
  claim @is_fair() and @witnesses.size == line.limits.size
  claim @alert.setup == old @alert.setup

  // A head that has stopped has no say.
  claim @goes_by(line.watched)

  earlier = replace(edit @witnesses, List.filled(line.limits.size, Witness.waiting))
  @call_roll(line)
  since = oldest_evidence(@alert, line.trails)
  for head in 1..=line.limits.size {
    if @witnesses[head - 1] is :excluded { continue }
    if @first_answer(head, earlier[head - 1], since, line) is some(answer) {
      @witnesses[head - 1] = answer
    } else if not line.trails.of(head).is_empty() {
      // Its trail doesn't reach back over the pattern, so it may never be able to speak against the
      // earlier verdict. That can't be left standing.
      @alert.scope = :undecided
    }
  }

  @revise_scope()
}

// Takes in another head's bag. Only a witness's first bag after the alert's latest gives an answer,
// not counting voided ones.
fn Ongoing.hear(edit self, reading: Reading) {
  claim @is_fair() and @goes_by(reading.line.watched) and @alert.setup == old @alert.setup

  @call_roll(reading.line)
  marks = reading.line.trails.of(reading.head)
  is_first = (trail.last_weighed(marks[..marks.size - 1])?.bag else 0) < @alert.last_bag
  if @witnesses[reading.head - 1] is not :excluded and is_first {
    if @settle(reading.head, reading.line) { @heard.to = reading.number }
  }

  @revise_scope()
}

// Excludes the witnesses that have stopped, and counts those that have started again. If the
// alert's own head has stopped it can't ask again, so it keeps the answers that it has.
fn Ongoing.call_roll(edit self, line: LineView) {
  claim @goes_by(line.watched)

  (own, keeps_answers) = (@alert.head - 1, not line.watched[@alert.head - 1])
  for index, edit witness in @witnesses {
    if line.watched[index] and index != own {
      if witness is :excluded { witness = :waiting }
    } else if witness is :waiting or not keeps_answers {
      witness = :excluded
    }
  }
}

// A witness has no say until it has filled a bag with this number or a later one. So one that has
// stopped has none, and nor does one whose last bag may belong to an earlier outlier. A voided bag
// is taken to have ended that, whatever it weighed.
fn oldest_evidence(alert: Alert, trails: Trails) -> Int {
  if alert.signal.kind is not :outlier { return trails.horizon() }
  last_good =
    trails.of(alert.head).last_where(mark => mark.bag < alert.first_bag or mark.grams is none)
  max(trails.horizon(), last_good?.bag else 0)
}

// What a witness says as of its last bag before the alert's latest, or none if it can't tell by
// that. `since` is the alert's `oldest_evidence`, and `earlier` is what the witness said of the
// head's previous bag. An answer stands until the witness fills again or stops, since a fast head
// would otherwise ask again before enough of them had answered.
fn Ongoing.first_answer(
  self,
  witness: Head,
  earlier: Witness,
  since: Int,
  line: LineView,
) -> Witness? {
  has_followed = try @has_followed(witness, :before, line)
  if not line.trails.has_weighed_between(witness, since, @alert.last_bag) { return :waiting }
  if has_followed or earlier.followed() { return :followed_provisional }
  if earlier.stayed() { :stayed_provisional } else { :waiting }
}

// Asks a witness as of its first bag after the alert's latest. Returns false if it can't tell by
// that.
fn Ongoing.settle(edit self, witness: Head, line: LineView) -> Bool {
  follows_now = @has_followed(witness, :after, line) else return false

  // If its previous bag had followed, it hasn't stayed put, even if that was too long ago to count.
  if follows_now or @has_followed(witness, :before, line) != true {
    @witnesses[witness - 1] = if follows_now { :followed_settled } else { :stayed_settled }
  }

  true
}

// A witness has followed if it's nearer to having moved as far than to not having moved at all.
// Returns none if it has no bags to tell by.
fn Ongoing.has_followed(self, witness: Head, side: trail.Side, line: LineView) -> Bool? {
  weights = try line.trails.alongside(witness, @alert.head, @alert.signal.kind, side)
  other = try @alert.signal.movement(weights, try line.limits[witness - 1])
  other * 2 >= @movement
}

// If too few have answered for a verdict, the earlier one stands, unless those few are against it.
fn Ongoing.revise_scope(edit self) {
  claim @is_fair() and @witnesses == old @witnesses
  claim @alert.scope == verdict(@witnesses)
    or (verdict(@witnesses) is :undecided and @alert.scope == old @alert.scope)

  latest = verdict(@witnesses)
  if latest is not :undecided {
    @alert.scope = latest
    return
  }

  (followed, stayed) = (@witnesses.count(it => it.followed()), @witnesses.count(it => it.stayed()))
  leaning = if followed > stayed { Scope.line } else { Scope.head }
  if followed + stayed > 0 and leaning != @alert.scope { @alert.scope = :undecided }
}

fn verdict(witnesses: [Witness]) -> Scope {
  spec others = witnesses.count(it => it is not :excluded)
  claim (result is :line) == (2 * count_followed(witnesses) > others)
  claim (result is :head) == (others > 0 and 2 * count_stayed(witnesses) >= others)

  // Nobody is sent to a head unless another stayed put, or to the line unless another moved too.
  claim if result is :head {
    witnesses.any(it => it is :stayed_provisional | :stayed_settled)
  }

  claim if result is :line {
    witnesses.any(it => it is :followed_provisional | :followed_settled)
  }

  claim if others > 0 and not witnesses.has(:waiting) { result is not :undecided }

  proof each_witness_is_counted(witnesses)
  count = witnesses.count(it => it is not :excluded)
  if 2 * witnesses.count(it => it.followed()) > count { return :line }
  if count > 0 and 2 * witnesses.count(it => it.stayed()) >= count { return :head }
  :undecided
}

// The claims name the cases themselves, so that they don't share a slip in Witness's methods.
spec fn count_followed(witnesses: [Witness]) -> Int {
  witnesses.count(it => it is :followed_provisional | :followed_settled)
}

spec fn count_stayed(witnesses: [Witness]) -> Int {
  witnesses.count(it => it is :stayed_provisional | :stayed_settled)
}

proof fn each_witness_is_counted(witnesses: [Witness]) {
  claim witnesses.count(it => it is not :excluded)
    == witnesses.count(it => it is :waiting) + count_followed(witnesses) + count_stayed(witnesses)

  if witnesses.size > 0 { each_witness_is_counted(witnesses[..witnesses.size - 1]) }
}

// Rule 7, as far as the witnesses have answered. Their verdict holds if they have one. Either way,
// a head isn't blamed while most answers say followed, nor the line while at least half say stayed.
spec fn Ongoing.is_fair(self) -> Bool {
  (followed, stayed) = (count_followed(@witnesses), count_stayed(@witnesses))
  if verdict(@witnesses) is not :undecided and verdict(@witnesses) != @alert.scope { return false }
  match @alert.scope {
    :head => followed <= stayed
    :line => stayed == 0 or stayed < followed
    :undecided => true
  }
}

// Whether it counts each other head that's `watched`, and no more. Once its own head isn't, it may
// also count those that had answered.
spec fn Ongoing.goes_by(self, watched: [Bool]) -> Bool {
  every index, witness in @witnesses {
    if index + 1 != @alert.head and watched.get(index) == true {
      witness is not :excluded
    } else {
      witness is :excluded or (witness is not :waiting and watched.get(@alert.head - 1) == false)
    }
  }
}
