# Reviews

## 2027-01-07, of a726220
The code is the same as in the review below, so this one looked elsewhere, mostly at slow drifts
beside heads that vary as usual. It found one more bug. The earlier one and its seven items are still
open.

### Bug: one head's drift is put down to the whole line
SPEC.md asks for the drifting head to be identified, and NOTES.md's rule 7 says that the line isn't
blamed when the other heads stayed put. README.md's "When the blame can be wrong" excuses small
outliers and slow heads, but not a drift among heads of one speed. No void is needed.

Each case starts afresh on a line of two heads, with the ticket's twenty normal rounds as its
baseline: 500 g from each head, then 504 g, and so on by turns. Head 2 carries on just like that,
from 500 g, and has no signal. In each round, post head 1's bag, then head 2's, and then read
`GET /lines/:line`.

| Case | Head 1's bags | What it reads |
|-|-|-|
| a | 501, 502, 503, 504, 505, 506 g, as in README.md's example | `line_moved` at 506 g |
| b | 492 g, and 1.5 g more each round | `line_moved` for nine rounds, from 499.5 g to 511.5 g. Head 1 is first named at 513 g, as an outlier |
| c | 503 g, and 1 g less each round | `head_moved` at 498 g, then `line_moved` from 497 g to 494 g, then `head_moved` |

The right answer from the sixth round on is `head_moved`, with `moved_heads` of [1], since head 2 does
exactly what it did in the baseline. Each `line_moved` above comes with no head named, so an operator
would adjust the whole line and leave the faulty head alone.
- A line of 24 heads gives the same answers, with 23 of them unchanged.
- If head 1 goes back to 502 g after case a, `GET /lines/:line/alerts` keeps the drift as the `line`'s.
- Case a gives `head_moved` if head 2 fills exactly 502 g each time, as it does in README.md.
- It happens with random weights too, though less often. With a sigma of 2 g and head 1 alone gaining
  1 g a round, its drift alerts had the scope `line` at 21 of 95 looks on two heads, and at 4 of 119
  on eight.

### For the owner to decide
1. **A slow drift of the whole line often names a head first.** With a sigma of 2 g and every head
   gaining 1 g a round, the first diagnosis to blame anything was `head_moved` in 33 of 200 trials on
   two heads, 82 on three and 51 on eight. At 0.25 g a round it was 45, 111 and 92. Some of those are
   the false alerts that README.md warns of. Over the whole drift, at least 93% of the looks that
   blamed anything read `line_moved`.
2. **The giveaway ignores a filter that it doesn't have.** `GET /giveaway?line=x` gets 200 and the
   whole plant's total, even if there's no such line, and so does `?product=B`. A test shows that
   this is meant, but the reply doesn't say which lines it covers.

### Tried, with no fault found
- 1,500 steps and ramps without noise, of one head or the whole line, with and without a return, on
  two to six heads at up to four times each other's speed. Each was found, and never blamed wrongly.
- Data from two builds before voids (56debcd and 41e390e), on 150 random lines each, then 9,000 bags,
  voids and restores against lines that had always run on this build. Lot figures, signals and the
  alerts raised all agreed. After 56debcd, which kept no trails, the diagnosis differed at 7% of the
  steps, mostly as `undecided`. Both builds refused the upgraded data, and left it usable.
- 64 heads with 192 ongoing alerts: 0.1 s for a full batch or for 1,000 voids, and 40 batches at once
  were all saved.
- 60,000 lots of 64 heads: 0.1 s for the giveaway, 1 s to start, and each lot on exactly one page.
- 2,000,000 bags in one lot, in 124 MB of memory. Lists took 0.01 s, and a baseline of them all was
  refused in 0.9 s. A SIGTERM as four callers posted kept exactly the acknowledged bags.
- The data folder reached through a link, and copied eight times while busy. Each copy opened with
  every bag that had been acknowledged. Once the folder was replaced or removed, bags got 503.

## 2027-01-07, of 183d68d
One bug, in the blame after a void. None was found in restoring, in the lots' figures or in storage.

### Bug: a voided weight can still decide between head and line
NOTES.md's rule 12 says that a voided bag's weight has no say in any later decision between head and
line, even once the bag is restored. So two lines that differ only in that weight have to get the
same diagnosis from the next bag on. They don't.

Each case starts afresh on a line of two heads. Its baseline is bags 1 to 40: 500 g from each head,
then 504 g, and so on by turns. X is the wrong reading.

| Case | Bags from 41 on | Void | Then | X is 502 g or 0 g | X is 5,000 g |
|-|-|-|-|-|-|
| a | Head 1: 552. Head 2: X, 520 | 42 | Head 2: 520 | `head_moved` | `line_moved` |
| b | Head 1: 520. Head 2: X, 520 | 42 | Head 1: 502 | `undecided` | `line_moved` |
| c | Head 2: X, 505. Head 1: 502. Head 2: 505 eight times. Head 1: 502. Head 2: 505 | 41 | Head 2: 505 | `head_moved` | `undecided` |

The last two columns are the diagnosis in `GET /lines/:line`. The right answer is the same in both,
and the first of them is the one that no 5,000 g reading had a part in.
- In a and b, the voided 5,000 g has head 2's outlier put down to the `line`, where it's otherwise
  `undecided`. That's still so after one more 520 g from head 2. Case a goes the same way if bag 42
  is restored straight after its void.
- In c, head 2's run is `undecided` and not `head`, so the head that's off isn't named.

In 3,464 random pairs of such lines, 14 differed in some scope, mostly for the first bag after the
void. In each case above, the voided bag is an earlier one of the alert's own head.

### For the owner to decide
These follow from README.md, NOTES.md or the ticket. Each was seen, and could hurt a user.
1. **A restore after closing leaves a bad lot `passed`.** In the ticket's case 1, close the lot before
   restoring bag 4. The restore gets 200 and the bag's `void` is null. But the lot stays `passed` with
   one light bag, though it has two, and has `voided_bags` 1 with no bag voided. This is NOTES.md's
   open question. Any operator can close a lot, and that can't be undone.
2. **A void after closing leaves no sign on the report.** Bags of 498, 499, 5,000 and 498 g close as
   `passed`. Once the third is voided, the report still has `passed`, 4,500 g of excess,
   `voided_bags` 0 and `rests_on_voids` false.
3. **A restore doesn't bring back an alert.** A real 400 g bag gives `head_moved`. Once it's voided
   and restored, the line reads `steady`.
4. **Idle heads can keep the blame `undecided` for good.** With one of three heads stopped, the other
   two were 58 g over for 100 rounds, and it never read `line_moved`. With two of four stopped, a head
   that was 58 g over was never named. NOTES.md warns of this only "if most are stopped".
5. **A very slow head that's off is seldom named.** One that was 5 g over, at a fifteenth of the
   others' speed, gave `undecided` at 148 of 200 looks.
6. **A stable line of 24 heads** gave `head_moved` at 77 of 500 looks, and `line_moved` at 3.
7. **One late bag loses a whole batch,** unless the scale sends the rest again. If one bag's lot has
   just been closed, the batch gets 409, and its bags for the next lot aren't saved either.

### Tried, with no fault found
- 15,000 random steps on 60 lines against a separate model, with kills and restarts. It checked lot
  figures and verdicts, signals, baseline limits, `voided_since`, past voids and the paged lists.
- Seven callers posting, voiding, restoring and choosing baselines at once, retrying by idempotency
  key through four kills. No bag was lost or counted twice.
- The previous build's data: the ticket's case 6 (1.2 s to start, 0.08 s to restore), 100 baselines
  with 30,000 voids (8 s to start), and a kill at six moments of the first start.
- Each data file cut in half, and a second server on the same folder. It either refused to start or
  had every bag.
- One bag voided and restored 3,000 times with the longest reasons, and a retry of a 1,000-bag batch
  after a restart.
- Odd numbers, reasons and times, unknown and repeated fields, reused keys, the wrong roles and a
  stranger.
- A step of the whole line, with each head's bags in batches of their own, and a precise head that
  moves alone. Neither was worse than README.md says.
