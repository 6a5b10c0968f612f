# Apricot Bag Weight Charts
A packer of dried apricots loses money on heavy bags, and customers on light ones. This HTTP service
takes each bag's weight from the scales, and tells operators when the weights have moved, and
whether to look at one filler head or the whole line. It also decides whether each lot passes, and
totals the fruit that's given away through overfilling.

- A **line** is a packing machine, and its **heads** are the chutes that fill the bags. A line
  numbers its heads from 1, and its bags too.
- A **product** is what's being packed. It has a label weight and two **acceptance limits**: the
  least average weight, and the most bags that may be light.
- A **lot** is a batch of one product from one line. An operator opens it, scales add bags to it,
  and when it's closed it passes only if it meets both acceptance limits.
- A bag's **excess** is what it weighs above the label, and the **giveaway** adds that up over lots.
- A **baseline** is a period in which the line ran well, which the quality manager chooses. It gives
  each head a center and two **control limits** for that product, and later bags are judged by
  those. They stay fixed until the manager chooses again.
- A **signal** is an unusual pattern in one head's weights. It raises an **alert**, which lasts for
  as long as that head's bags show it.
- A **void** is the manager's word that a bag's reading was wrong, and a **restore** takes a void
  back. Both stay on record.

## Running it
There are three roles: the quality manager, operators and scales. Each has a setting of
comma-separated `name:token` pairs, and in a real plant you should choose long random tokens. These
commands build the service and start it:

    stet build
    export MANAGER_TOKENS=mara:manager-token-to-change
    export OPERATOR_TOKENS=omar:operator-token-to-change
    export SCALE_TOKENS=scale-1:scale-token-to-change
    tmp/main

It listens on 127.0.0.1:8080 and saves in the folder data/, unless you set HOST, PORT or DATA.

Run this example in another Bash shell, against a service that has no data yet. It sets up a line,
chooses a baseline, finds a head that drifts and closes the lot. The comments show parts of the
replies.

    as() { role=$1 path=$2; shift 2; curl -s "127.0.0.1:8080$path" -H "Authorization: Bearer $role-token-to-change" "$@"; echo; }
    bag() { as scale /bags --json "{\"lot\": \"L1\", \"head\": $1, \"grams\": $2}"; }

    as manager /lines --json '{"line": "north", "heads": 2}'
    as manager /products --json '{"product": "whole-500", "label_grams": 500,
      "limits": {"min_average_grams": 500, "light_below_grams": 485, "max_light_bags": 2}}'
    as operator /lots --json '{"lot": "L1", "line": "north", "product": "whole-500"}'

    # A stable period, which the manager chooses as the baseline.
    for i in $(seq 10); do bag 1 501; bag 2 501; bag 1 503; bag 2 503; done
    as manager /lines/north/baselines --json '{"product": "whole-500", "from": "2020-01-01T00:00:00Z"}'

    # Head 2 creeps up.
    for grams in 501 502 503 504 505 506; do bag 2 $grams; bag 1 502; done
    as operator /lines/north            # "diagnosis":"head_moved","moved_heads":[2]
    as operator /lots/L1/close -X POST  # "status":"passed", and "excess_grams":113.00

The manager can find a wrong reading and take it back:

    as operator /lots --json '{"lot": "L2", "line": "north", "product": "whole-500"}'
    for grams in 498 5000 499; do as scale /bags --json "{\"lot\": \"L2\", \"head\": 1, \"grams\": $grams}"; done
    as manager '/lots/L2/bags?order=heaviest&limit=1'  # "bag":54, and "grams":5000.00
    as manager /lots/L2/voids --json '{"bags": [54], "reason": "hand on the pan"}'  # "average_grams":498.50
    as operator /lots/L2/voids  # "void":{"by":"mara", …

    # One that was voided by mistake can be restored.
    as manager /lots/L2/voids --json '{"bags": [53], "reason": "hand on the pan"}'  # "bags":1
    as manager /lots/L2/restores --json '{"bags": [53], "reason": "wrong number"}'  # "bags":2
    as operator /lots/L2/voids  # "void":null,"past_voids":[{"by":"mara", …

    # A closed lot keeps its figures, but its bag no longer belongs in the baseline.
    as manager /lots/L1/voids --json '{"bags": [1], "reason": "scale not zeroed"}'  # "corrected_since_close":1
    as manager /lines/north/baselines  # "voided_since":1, so choose again
    as manager /lines/north/baselines --json '{"product": "whole-500", "from": "2020-01-01T00:00:00Z"}'

### Connecting the scales
- **A line's bags must arrive in the order that they were filled,** across all of its heads. The
  service goes by that order, and can't check it.
- **Give each scale a name of its own.** A name is one caller, however many tokens it has. Scales
  that shared one would share their idempotency keys, so one's bag could be refused, or be taken for
  a retry of the other's and not counted.
- **Send an `Idempotency-Key` header,** so that a retry within a day doesn't count a bag twice.

### Upgrading
Take a backup before you start a new version, since the earlier one can't open the data afterwards.
The first start upgrades the data, which takes up to a few seconds for a million bags, and longer if
many are voided. An ongoing alert keeps the scope that it had until the heads fill more bags.

## Routes
The manager may also use the operators' routes. Only scales may post bags.

| Who | Route | What it does |
|-|-|-|
| Manager | `POST /lines`, `POST /products` | Adds a line of up to 64 heads, or a product |
| Manager | `PUT /products/:product/limits` | Sets the acceptance limits for lots that are opened from now on |
| Manager | `POST /lines/:line/baselines` | Fixes a `product`'s control limits from the period `from` to `to`, or to now |
| Manager | `POST /lots/:lot/voids` | Voids 1 to 1,000 `bags` by number, for a `reason` of 1 to 200 characters, and returns the lot's report. It voids all or none |
| Manager | `POST /lots/:lot/restores` | The same, but restores them |
| Scale | `POST /bags` | Saves a bag's `lot`, `head` and `grams`, and returns its signals |
| Scale | `POST /bags/batch` | The same for up to 1,000 `bags`, in the order they were filled. It saves all or none |
| Operator | `POST /lots`, `POST /lots/:lot/close` | Opens a lot, or closes it as `passed` or `failed` |
| Operator | `GET /lots/:lot` | Its average, light bags and excess grams, in all and for each head |
| Operator | `GET /lots/:lot/bags?order=` | Its bags as chart points, voided ones too: `lightest` first, with ties by number, or `heaviest` for the reverse |
| Operator | `GET /lots/:lot/voids` | Its voided and restored bags as chart points, lowest number first |
| Operator | `GET /giveaway?from=&before=` | Excess grams by product, for the lots opened between those optional times. It refuses a `to` |
| Operator | `GET /lines/:line` | Its diagnosis, the heads that moved by themselves, and the ongoing alerts |
| Operator | `GET /lines/:line/chart?head=` | The line's bags, or one head's, with their limits and signals, newest first |
| Operator | `GET /lines/:line/alerts` | Past and ongoing alerts, newest first |
| Operator | `GET /lines`, `/products`, `/lots`, `/lines/:line/baselines` | Lists them |
| Anyone | `GET /healthz` | Says that it's up |

Weights are grams with up to two decimal places, and times are RFC 3339. A list takes `limit`, and
`cursor`, which is the last page's `next`. A page of points with many past voids may be shorter than
its `limit`.

**A name in a query that the route doesn't know is ignored.** So `/giveaway?line=north` gives the
whole plant's total, and not that line's.

## Reading a diagnosis
`GET /lines/:line` gives the first of these six that applies.

| Diagnosis | What it means |
|-|-|
| `no_baseline` | The line has filled no bags, or has no baseline for the product of its latest bag. |
| `line_moved` | The whole line has moved: a head that's filling has an alert, and most of the others moved with it. Any head in `moved_heads` has also moved by itself. |
| `head_moved` | The heads in `moved_heads` have moved, and the rest of the line hasn't moved with them. |
| `undecided` | A head has an alert, but the other heads' bags don't yet show whether they moved too. |
| `unwatched` | Nothing is known to have moved, but a fault could go unseen. Either the product keeps changing, or a head is filling without control limits. |
| `steady` | Every head that's filling has control limits, and none of them has an alert. |

## How it judges
Each head has its own limits for each product: the mean of its baseline bags, plus and minus 2.66
times the average difference between one bag and the next. Three patterns, which are the usual
Nelson rules, raise an alert:
- An **outlier** is a bag beyond a limit.
- A **run** is nine of a head's bags in a row on one side of its center.
- A **drift** is six in a row, each heavier than the last, or each lighter.

An alert's `scope` is `line` if most of the other heads moved at least half as far the same way, and
`head` if at least half of them didn't. It's `undecided` until enough of them have filled a bag.
Heads may fill at different speeds, so each is read at the moments of the pattern's own bags.

Only heads that are filling count among the others. A head has stopped once another has filled nine
bags since its last, and counts again from its next bag. With no other head filling, a new alert
stays `undecided`.

A drift is measured from the average of its first two bags to that of its last two. **Another head
drifted too if it moved at least half as far by the same measure,** read just before those bags or
just after them. So a head of the same speed that only goes up and down by turns hasn't drifted.

A head is named in `moved_heads` while it has an alert with the scope `head`. Its own alerts then
don't make the diagnosis `line_moved`, whatever their scope, but other heads' alerts still do.

A line is `unwatched`, in place of `steady`, in two cases:
- Two or more of the line's latest bags were product changes, counting back nine bags for each of
  its heads. That happens when it packs two products at once.
- A head without limits has filled a bag since the product or baseline last changed, and hasn't
  stopped.

### When the blame can be wrong
- **Scales that post each head's bags in separate batches.** The bags then arrive out of order, and
  a move of the whole line is put down to some of its heads.
- **An outlier no larger than the other heads' noise.** Chance can decide its scope. So a precise
  head that moves alone may give `line_moved` until it's named, as it is once it shows a run.
- **A drift no larger than the other heads' noise.** Four bags can't always tell, so one head's
  drift may give `line_moved` for a few rounds. That's likeliest on two heads, or beside a much
  slower one, which has only two or three bags to go by.
- **A slow drift of the whole line may name a head first.** The head that chance takes furthest
  shows a pattern before the others have moved half as far. With a sigma of 2 g and a gain of 1 g a
  round, that happened in 19 of 120 trials on two heads, in 46 of 120 on three, and in 27 of 120 on
  eight. Later looks mostly read `line_moved`.
- **A very slow or restarted head.** If it's over ten times slower than the rest, or back from a
  long stop, its run or drift may be undecided. If it's still off when the line has been put right,
  it can give `line_moved` for about four more of its bags. A move of the line that's over before
  the slower heads fill a bag can be put down to a head.
- **False alerts on a stable line.** The three patterns come up by chance about once in 150 bags. A
  stable line of 24 heads names one of them about a sixth of the time.

## What a void does
A voided bag stays on the chart with its weight and signals. Its `void` says `by` whom, `at` what
time, for what `reason`, and whether it was `after_close`. Voiding it again changes nothing.
- **An open lot** drops it from every figure, and so from its verdict and the giveaway. The report
  counts it in `voided_bags`. `rests_on_voids` is true if the lot meets both limits, but wouldn't
  with those bags counted.
- **A closed lot's** figures, verdict and giveaway don't change. Its report's
  `corrected_since_close` counts the bags that are voided now but weren't at closing, and those that
  were but aren't now. Check it before releasing a lot. It's 0 for an open one.
- **A baseline** that's chosen afterwards leaves it out. A saved one keeps its limits, and its
  `voided_since` counts how many of the bags that it was made from are voided now.
- **An ongoing alert** ends if the bag is among the one, nine or six that last showed it. Others
  keep their scope until the line's next bag, and from then on the voided weight has no say.
- **A void can delay a real run** or drift, since those count only the bags that a head filled after
  its latest voided one. A head that's really off can take up to nine more bags to show a run, and
  the line may read `steady` meanwhile.
- **The bag was still filled.** It counts in the line's `bags`, in product changes, and in whether
  its head is filling or has stopped.

## What a restore does
A restored bag's `void` goes back to null, and is added to its `past_voids`, oldest first. Each of
those also has `restored`, which says `by` whom, `at` what time and for what `reason`. The bag can
be voided again. Restoring one that isn't voided changes nothing.
- **An open lot** counts it again in every figure, and so in its verdict and the giveaway. It leaves
  `voided_bags`.
- **A closed lot's** figures, verdict and giveaway don't change, so restore a bag before its lot is
  closed. A lot that passed without it stays `passed`, and counts it in `corrected_since_close`.
- **A baseline** that's chosen afterwards includes it. A saved one keeps its limits.
- **No alert changes.** Later runs, drifts and scopes still treat the bag as voided, so voiding it
  again changes no alert either.

## What's proved, and what isn't
In short:
- **It's proved** that a lot's figures and verdict follow from its saved bags, that control limits
  come only from the chosen baseline, and that a bag's signals are exactly the three patterns, never
  counted across a product change. It's also proved that no route changes a closed lot's figures
  or a saved baseline's limits.
- **It's checked on every change** that only scales add bags, that only the manager sets limits,
  voids or restores, and that every void stays on record. A change that fails a check isn't saved.
- **It's only tested** that a fault raises an alert, and that the right head, or the line, gets the
  blame. So are the giveaway's totals, and that a crash loses no acknowledged bag.

`stet prove --thorough` checks the proofs, and `stet test --thorough --scripts` runs the tests. The
rest of this page has the details.

### Proved
- A lot's report adds up its saved bags, in all and for each head: the count, light bags, excess,
  shortfall and average, which is rounded down. No bag counts twice, however often it's voided and
  restored.
- An open lot leaves out its voided bags, and counts them in `voided_bags`. A closed one goes by
  those that were voided when it was closed, even if they've since been restored.
- A closed lot is reported as passed exactly when it has bags that count and they meet both limits.
  `rests_on_voids` is true exactly when they meet both, but all of its saved bags together don't.
- No route changes a closed lot's figures or verdict, a lot's acceptance limits or a saved
  baseline's limits.
- Voiding a bag is refused only if it isn't in that lot. It keeps its weight and signals, and gains
  a void with the given name, time and reason, unless it has one already. No other bag changes.
- Restoring a bag is refused only if it isn't in that lot. Its void, if it has one, becomes its
  latest past void, with the given name, time and reason. No other bag or past void changes, and no
  alert does.
- A head's limits come only from unvoided bags that it filled with that product in the baseline's
  period. They follow the formula above, to the nearest 0.01 g, and the new baseline is then the
  latest. For a void that comes as it's being chosen, this relies on the log of voids, below.
- A well-formed bag is refused only if its lot isn't open or its line has no such head. It's saved
  under the latest baseline of its lot's line and product.
- A bag's signals are exactly the three patterns above, by that baseline's limits for its own head.
  No run or drift reaches back past a change of product or baseline, or past a bag of that head that
  was ever voided. The chart gives the bag the same limits, and shows its weight, any void and its
  past voids.
- Weights that only go up and down by turns measure as no drift at all.
- An alert is put down to the line when most of the other heads count as having moved too, and to
  its head when at least half count as having stayed put. Until enough have filled a bag, an earlier
  scope may stand, but not against most of those that have. A void changes no scope until the line's
  next bag.
- After each bag, a filling head's alert counts as "the other heads" just those that have limits and
  haven't stopped, and no alert is left waiting for one that has.
- A line with a baseline is `line_moved` exactly when a head that's filling, and isn't named, has an
  alert that's put down to the line. Otherwise it's `head_moved` exactly when an alert is put down
  to a head. It's never `steady` while a head that's filling has an alert.
- A line is never `steady` while its saved bags show either of the two cases for `unwatched`, and
  it's `unwatched` only then. That never hides a named head, or an alert of a head that's filling.

### Where the proofs stop
- **It isn't proved that a fault raises an alert, or that the right cause is blamed.** The rules on
  scopes and diagnoses start from a line's alerts, and from which heads count as having moved,
  stayed put or stopped. Working those out is only tested.
- The proofs take the store's word for what it saves and reads, and end before a reply is turned
  into JSON. Those about one bag, baseline or diagnosis are about the functions that the routes
  call. It's only tested that the routes pass them the right things.
- The rules on a lot's sums and a bag's signals take it that any data from an earlier version was
  right. It isn't checked again.

### Checked on every change
- Every figure of a lot and of its heads moves by just the bags that were saved for it, or voided
  or restored while it was open.
- A bag is saved under its lot's line and product, and the baseline in force.
- A baseline is saved only once its period is over, and a bag has the time at which it's saved.
- Only the manager sets limits or baselines or voids or restores a bag, and only a scale adds one.
- No bag is removed or changed, except to be voided or restored. Each of those has the caller's name
  and the time, and goes at the end of its line's log of voids. A void says whether the lot was
  closed.
- A restore keeps its void as a past void, and none of those is ever changed or removed.

### Only tested
- That a baseline has all of its period's unvoided bags, once each and in order. That includes bags
  exactly on its ends, bags that are saved or restored while it's being chosen, and a clock that was
  set back.
- That the right cause is blamed, and that a stopped head has no say in it. Generated moves of one
  head and of the whole line are run with heads up to eight times as fast as each other, and heads
  that stop, slow down or restart. Generated drifts are run beside heads that go up and down.
- When an alert starts and ends, and which heads are in `moved_heads`.
- Which alerts a void ends, and that voiding a restored bag again changes none.
- That a voided weight has no say in a later scope, even once it's restored. Thousands of pairs of
  generated lines that differ in just that weight are compared after every later bag.
- A baseline's `voided_since`, even for one from before there were restores, and that the last
  three versions' data opens.
- A lot's `corrected_since_close`.
- The order of a lot's bags and voids, and that a request voids or restores all of its bags or none.
- The giveaway's totals and its refusal of `to`, and who may use each route.
- That an acknowledged bag, void or restore survives crashes and disk faults, and that a retry
  counts it once.
