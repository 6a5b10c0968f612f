# Notes

## Open questions about the spec
None.

## Rules that must always hold
1. Control limits come only from the baseline that the quality manager chose. No later bag moves
   them.
2. A lot passes only if both its average and its count of light bags meet the limits.
3. A run or a drift is never counted across a product change.
4. Every bag that a scale was told is saved counts exactly once in its lot's figures, unless it was
   voided while the lot was open and hasn't been restored while it was open. No bag counts twice,
   however often it's voided and restored.
5. A closed lot's figures, verdict and giveaway never change, and nor do a saved baseline's limits,
   whatever is voided or restored. Only `corrected_since_close` moves in its report. So a lot that
   passed because of a mistaken void stays `passed` when the bag is restored.
6. Only the quality manager chooses baselines and acceptance limits and voids or restores bags, and
   only scales add bags.
7. A head isn't blamed when the other filling heads moved with it, nor the line when they stayed
   put.
8. A line never reads `steady` while a head that's filling has no limits, or while its product keeps
   changing.
9. The line is never blamed on the word of a named head's alerts alone.
10. A void hides nothing: the bag's weight stays on record, and so does every void and every
    restore, with who did it, when and why.
11. A voided bag counts in no open lot, and in no baseline that's saved while it's voided.
12. A voided bag's weight has no say in any later decision between head and line, even once
    the bag is restored.

## Other rules
- The patterns are the usual Nelson rules: beyond three sigma, nine bags on one side, and six bags
  rising or falling.
- The whole line has moved when most of the other heads moved at least half as far over the same
  stretch.
- `line_moved` lasts while most of a run's nine bags are from the move, even once most heads are
  back on target.
- A head has stopped when another has filled nine bags since its last. Until then it may only be
  slow, and what it last showed still counts. From then until its next bag it isn't one of "the
  other heads". With no other head filling, a new alert stays undecided, and an older one keeps its
  scope.
- A line's bags must arrive in the order that they were filled. They're charted as they arrive, and
  timed by the server's clock. So a late bag from an earlier product's open lot counts as a product
  change.
- The product changes when a bag's product differs from that of the line's previous bag. A new lot
  of the same product doesn't break a run, and a line's first bag isn't a change.
- A line may pack two products at once, but each switch is a product change that ends every alert.
- A new baseline applies from the next bag, starts runs afresh and ends the ongoing alerts. Earlier
  bags aren't judged again, and stay on the chart with the limits that they were weighed under.
- A baseline's period includes both ends, which are rounded down to a millisecond. It has to be
  over, and may hold up to 250,000 bags, counting voided ones. It's refused if a head has only 1 to
  19 that aren't voided, or if a head's weights hardly vary. Nothing checks that the period was
  stable, since that's the manager's call.
- A head that filled no bags in the period, or only voided ones, has no limits, and is listed as
  such. Its bags still count in their lot. It counts as filling only from its first bag under that
  baseline, so a line can read `steady` between a new baseline and that bag.
- A weight exactly on a control limit isn't an outlier, one on the center breaks a run, and a
  repeated weight breaks a drift.
- An alert lasts until its head fills a bag without that signal, the product or baseline changes, or
  one of the bags that last showed it is voided. Its scope can change until then, and stays
  undecided until enough of the other heads have answered. It goes back to undecided if too few have
  answered its latest bag, and those few are against it.
- When heads are compared, a voided bag is passed over, and its head's bags on either side stand in
  for it.
- After a void, an alert keeps its scope until the line's next bag. If the voided bag was filled
  during the alert or shortly before it, the scope is then decided afresh from the bags that are
  left. It's undecided until enough of the other heads have answered again. If the bag was the
  alert's own head's, any later void on the line does the same to that alert.
- An outlier is compared only with bags from after its head's last good or voided one.
- A run or a drift can't be compared with a head that filled over 100 bags during it. So that of a
  head that's over ten times slower than the rest, or has just restarted, may be undecided, whatever
  it was put down to before.
- A stopped head's alerts stay listed. One that was put down to the line no longer makes the
  diagnosis `line_moved`, but one that was put down to the head still names it. They keep the
  answers of heads that have stopped too, but don't wait for those that gave none.
- The limit on light bags is a count for the lot, and doesn't grow with its size.
- A lot keeps the acceptance limits that its product had when it was opened.
- Excess is measured from the label weight, bag by bag, and a light bag doesn't cancel a heavy one.
  Scales are taken to send net weights.
- A bag exactly at `light_below_grams` isn't light, and a lot exactly on a limit meets it. Averages
  are shown rounded down, and a lot that's closed with no bags fails.
- A bag is refused unless its lot is open and it weighs from 0 to 100,000 g.
- The reason for a void or a restore is counted in Unicode code points, and kept as it was sent. Any
  whole number that isn't a bag of the lot gets 404, even 0 or a negative one.
- A closed lot's `voided_bags` and `rests_on_voids` go by just the bags that were voided when it was
  closed.
- Voiding a restored bag again changes no alert, since alerts still treat it as voided.
- Any scale may post to any line. One that uses over 2,000,000 idempotency keys in a day gets 429.
- Giveaway counts open and failed lots too.
- A lot belongs to one line, and its code is never used again. A product's label weight and a line's
  number of heads are fixed, and nothing is ever deleted.
- A name is one caller, however many tokens it has, so each scale needs a name of its own.
- A token is withdrawn by removing it from its setting and restarting. No name or token may be in
  two roles.
