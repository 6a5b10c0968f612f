# Apricot Bag Weight Charts
An HTTP service that keeps control charts of packed bag weights, tells operators whether one filler
head or the whole line has moved, and totals the fruit given away through overfilling.

## Running it
Build it with `stet build`. Each role has a setting of comma-separated `name:token` pairs, so choose
your own long random tokens. HOST and PORT default to 127.0.0.1:8080, and DATA, the folder that it
saves in, to data/.

    export MANAGER_TOKENS=mara:manager-token-to-change
    export OPERATOR_TOKENS=omar:operator-token-to-change
    export SCALE_TOKENS=scale-1:scale-token-to-change
    tmp/main

Then, in another shell:

    as() { role=$1 path=$2; shift 2; curl -s "127.0.0.1:8080$path" -H "Authorization: Bearer $role-token-to-change" "$@"; echo; }
    bag() { as scale /bags --json "{\"lot\": \"L1\", \"head\": $1, \"grams\": $2}"; }

    as manager /lines --json '{"line": "north", "heads": 2}'
    as manager /products --json '{"product": "whole-500", "label_grams": 500,
      "limits": {"min_average_grams": 500, "light_below_grams": 485, "max_light_bags": 2}}'
    as operator /lots --json '{"lot": "L1", "line": "north", "product": "whole-500"}'

    # A stable period, which the manager chooses as the baseline.
    for i in $(seq 10); do bag 1 501; bag 2 501; bag 1 503; bag 2 503; done
    as manager /lines/north/baselines --json '{"product": "whole-500", "from": "2020-01-01T00:00:00Z"}'

    # Head 2 creeps up.
    for grams in 501 502 503 504 505 506; do bag 2 $grams; bag 1 502; done
    as operator /lines/north            # "diagnosis":"head_moved","moved_heads":[2]
    as operator /lots/L1/close -X POST  # "status":"passed", and "excess_grams":113.00

## Routes
The manager may also use the operators' routes. Only scales may post bags.

| Who | Route | What it does |
|-|-|-|
| Manager | `POST /lines`, `POST /products` | Adds a line of up to 64 heads, or a product |
| Manager | `PUT /products/:product/limits` | Sets the acceptance limits for lots that are opened from now on |
| Manager | `POST /lines/:line/baselines` | Fixes a `product`'s control limits from the period `from` to `to`, or to now |
| Scale | `POST /bags` | Saves a bag's `lot`, `head` and `grams`, and returns its signals |
| Scale | `POST /bags/batch` | The same for up to 1,000 `bags`, in the order they were filled. It saves all or none |
| Operator | `POST /lots`, `POST /lots/:lot/close` | Opens a lot, or closes it as `passed` or `failed` |
| Operator | `GET /lots/:lot` | Its average, light bags and excess grams, in all and for each head |
| Operator | `GET /giveaway?from=&before=` | Excess grams by product, for the lots opened between those optional times |
| Operator | `GET /lines/:line` | `no_baseline`, `steady`, `undecided`, `head_moved` or `line_moved`, and the ongoing alerts |
| Operator | `GET /lines/:line/chart?head=` | The line's bags, or one head's, with their limits and signals, newest first |
| Operator | `GET /lines/:line/alerts` | Past and ongoing alerts, newest first |
| Operator | `GET /lines`, `/products`, `/lots`, `/lines/:line/baselines` | Lists them |
| Anyone | `GET /healthz` | Says that it's up |

Weights are grams with up to two decimal places, and times are RFC 3339. A list takes `limit`, and
`cursor`, which is the last page's `next`. A scale should send an `Idempotency-Key` header, so that
a retry within a day doesn't count a bag twice.

## How it judges
Each head has its own limits for each product: the mean of its baseline bags, plus and minus 2.66
times the average difference between one bag and the next. Three patterns raise an alert:
- An **outlier** is a bag beyond a limit.
- A **run** is nine of a head's bags in a row on one side of its center.
- A **drift** is six in a row, each heavier than the last, or each lighter.

An alert's `scope` is `line` if most of the other heads moved at least half as far the same way, and
`head` if at least half of them didn't. It's `undecided` until enough of them have filled a bag.

## What's proved, and what isn't
**Proved**
- A tally that's given each bag once has their exact count, total, light count, excess and shortfall.
  A closed lot is reported as passed exactly when its tally has bags and meets both limits.
- No route changes a closed lot, a lot's acceptance limits or a saved baseline.
- The center and width worked out from a head's bags follow the formula above, to the nearest 0.01 g.
- The signals found in a head's recent bags are exactly the three patterns above.
- When a line's memory of recent bags is given another product or baseline, it forgets every head's.
- Given which heads followed, the line is blamed exactly when most did, and a head only if at least
  half didn't.

**Checked on every change**
- A lot's count and total weight move by just the bags that were saved for it.
- Only the manager sets limits or baselines, only a scale adds a bag, and no bag is changed.

**Only tested**
- Picking out a baseline's bags, and judging each new bag under the right product and baseline.
  Signals and lot figures are compared with a plain model.
- Whether another head followed, an alert's life from start to end, and a line's diagnosis.
- The figures for each head, the giveaway totals, and who may use each route.
- That an acknowledged bag survives crashes and disk faults, and that a retry counts it once.
