# Reviews

## 2027-01-07, of 183d68d
One bug, in the blame after a void. None was found in restoring, in the lots' figures or in storage.

### Bug: a voided weight can still decide between head and line
NOTES.md's rule 12 says that a voided bag's weight has no say in any later decision between head and
line, even once the bag is restored. So two lines that differ only in that weight have to get the
same diagnosis from the next bag on. They don't.

Each case starts afresh on a line of two heads. Its baseline is bags 1 to 40: 500 g from each head,
then 504 g, and so on by turns. X is the wrong reading.

| Case | Bags from 41 on | Void | Then | X is 502 g or 0 g | X is 5,000 g |
|-|-|-|-|-|-|
| a | Head 1: 552. Head 2: X, 520 | 42 | Head 2: 520 | `head_moved` | `line_moved` |
| b | Head 1: 520. Head 2: X, 520 | 42 | Head 1: 502 | `undecided` | `line_moved` |
| c | Head 2: X, 505. Head 1: 502. Head 2: 505 eight times. Head 1: 502. Head 2: 505 | 41 | Head 2: 505 | `head_moved` | `undecided` |

The last two columns are the diagnosis in `GET /lines/:line`. The right answer is the same in both,
and the first of them is the one that no 5,000 g reading had a part in.
- In a and b, the voided 5,000 g has head 2's outlier put down to the `line`, where it's otherwise
  `undecided`. That's still so after one more 520 g from head 2. Case a goes the same way if bag 42
  is restored straight after its void.
- In c, head 2's run is `undecided` and not `head`, so the head that's off isn't named.

In 3,464 random pairs of such lines, 14 differed in some scope, mostly for the first bag after the
void. In each case above, the voided bag is an earlier one of the alert's own head.

### For the owner to decide
These follow from README.md, NOTES.md or the ticket. Each was seen, and could hurt a user.
1. **A restore after closing leaves a bad lot `passed`.** In the ticket's case 1, close the lot before
   restoring bag 4. The restore gets 200 and the bag's `void` is null. But the lot stays `passed` with
   one light bag, though it has two, and has `voided_bags` 1 with no bag voided. This is NOTES.md's
   open question. Any operator can close a lot, and that can't be undone.
2. **A void after closing leaves no sign on the report.** Bags of 498, 499, 5,000 and 498 g close as
   `passed`. Once the third is voided, the report still has `passed`, 4,500 g of excess,
   `voided_bags` 0 and `rests_on_voids` false.
3. **A restore doesn't bring back an alert.** A real 400 g bag gives `head_moved`. Once it's voided
   and restored, the line reads `steady`.
4. **Idle heads can keep the blame `undecided` for good.** With one of three heads stopped, the other
   two were 58 g over for 100 rounds, and it never read `line_moved`. With two of four stopped, a head
   that was 58 g over was never named. NOTES.md warns of this only "if most are stopped".
5. **A very slow head that's off is seldom named.** One that was 5 g over, at a fifteenth of the
   others' speed, gave `undecided` at 148 of 200 looks.
6. **A stable line of 24 heads** gave `head_moved` at 77 of 500 looks, and `line_moved` at 3.
7. **One late bag loses a whole batch,** unless the scale sends the rest again. If one bag's lot has
   just been closed, the batch gets 409, and its bags for the next lot aren't saved either.

### Tried, with no fault found
- 15,000 random steps on 60 lines against a separate model, with kills and restarts. It checked lot
  figures and verdicts, signals, baseline limits, `voided_since`, past voids and the paged lists.
- Seven callers posting, voiding, restoring and choosing baselines at once, retrying by idempotency
  key through four kills. No bag was lost or counted twice.
- The previous build's data: the ticket's case 6 (1.2 s to start, 0.08 s to restore), 100 baselines
  with 30,000 voids (8 s to start), and a kill at six moments of the first start.
- Each data file cut in half, and a second server on the same folder. It either refused to start or
  had every bag.
- One bag voided and restored 3,000 times with the longest reasons, and a retry of a 1,000-bag batch
  after a restart.
- Odd numbers, reasons and times, unknown and repeated fields, reused keys, the wrong roles and a
  stranger.
- A step of the whole line, with each head's bags in batches of their own, and a precise head that
  moves alone. Neither was worse than README.md says.
