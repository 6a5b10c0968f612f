# Notes

## Open questions about the spec
None.

## Rules that must always hold
1. Control limits come only from the baseline that the quality manager chose. No later bag moves
   them.
2. A lot passes only if both its average and its count of light bags meet the limits.
3. A run or a drift is never counted across a product change.
4. Every bag that a scale was told is saved counts exactly once in its lot's figures, unless it was
   voided while the lot was open and hasn't been restored while it was open. No bag counts twice,
   however often it's voided and restored.
5. A closed lot's figures, verdict and giveaway never change, and nor do a saved baseline's limits,
   whatever is voided or restored. Only `corrected_since_close` moves in its report. So a lot that
   passed because of a mistaken void stays `passed` when the bag is restored.
6. Only the quality manager chooses baselines and acceptance limits and voids or restores bags, and
   only scales add bags.
7. A head isn't blamed when the other filling heads moved with it, nor the line when they stayed
   put.
8. A line never reads `steady` while a head that's filling has no limits, or while its product keeps
   changing.
9. The line is never blamed on the word of a named head's alerts alone.
10. A void hides nothing: the bag's weight stays on record, and so does every void and every
    restore, with who did it, when and why.
11. A voided bag counts in no open lot, and in no baseline that's saved while it's voided.
12. A voided bag's weight has no say in any later decision between head and line, even once
    the bag is restored.

## Other rules
These are the ones that neither SPEC.md nor README.md gives.

**Bags and product changes**
- A bag weighs from 0 to 100,000 g, which is taken to be its net weight. It's charted as it arrives,
  and timed by the server's clock.
- The product changes when a bag's product differs from that of the line's previous bag. That
  includes a late bag from an earlier product's lot, and each switch on a line that packs two
  products at once. A new lot of the same product isn't a change, and nor is a line's first bag.

**Lots**
- Excess is measured from the label weight, bag by bag, so a light bag doesn't cancel a heavy one.
  The giveaway counts open and failed lots too.
- The limit on light bags is a count, which doesn't grow with the lot. A bag exactly at
  `light_below_grams` isn't light, and a lot exactly on a limit meets it. Averages are shown rounded
  down, and a lot that's closed with no bags fails.
- A lot's code is never used again. A product's label weight and a line's number of heads are fixed,
  and nothing is ever deleted.

**Baselines**
- A baseline's period includes both ends, which are rounded down to a millisecond. It has to be
  over, and may hold up to 250,000 bags, counting voided ones. It's refused if a head has only 1 to
  19 that aren't voided, or if a head's weights hardly vary. Nothing checks that the period was
  stable, since that's the manager's call.
- A new baseline applies from its product's next bag, starts runs afresh and ends that product's
  ongoing alerts. Earlier bags aren't judged again, and stay on the chart with the limits that they
  were weighed under.
- A head that filled no bags in the period, or only voided ones, has no limits, and is listed as
  such. Its bags still count in their lot. It counts as filling only from its first bag under that
  baseline, so a line can read `steady` between a new baseline and that bag.

**Alerts**
- A weight exactly on a control limit isn't an outlier, one on the center breaks a run, and a
  repeated weight breaks a drift.
- An alert lasts until its head fills a bag without that signal, the product or baseline changes, or
  a void ends it. Its scope can change until then. It goes back to undecided if too few of the other
  heads have answered its latest bag, and those few are against it.
- `line_moved` lasts while most of a run's nine bags are from the move, even once most heads are
  back on target.
- An outlier is compared only with bags from after its head's last good or voided one. A run or a
  drift can't be compared with a head that filled over 100 bags during it, and may then be
  undecided, whatever it was put down to before.
- What a head last showed counts until it has stopped, since it may only be slow. Its alerts then
  stay listed: one that was put down to the head still names it, but one that was put down to the
  line no longer gives `line_moved`. They keep the answers of heads that have stopped too, and don't
  wait for those that gave none. A filling head's alert keeps its scope if all the others stop.
- When heads are compared, a voided bag is passed over, and its head's bags on either side stand in
  for it. Voiding a bag from during an alert or shortly before it has the line's next bag decide the
  scope afresh, so it's undecided until enough heads have answered again. If that bag was the
  alert's own head's, a later void of any older bag of the line does the same, however old it is. A
  void leaves an alert alone if its bag was filled after the alert's latest bag, and after the other
  heads last answered.

**Requests and callers**
- The reason for a void or a restore is counted in Unicode code points, and kept as it was sent. Any
  whole number that isn't a bag of the lot gets 404, even 0 or a negative one.
- Any scale may post to any line. One that uses over 2,000,000 idempotency keys in a day gets 429.
- A token is withdrawn by removing it from its setting and restarting. No name or token may be in
  two roles.
