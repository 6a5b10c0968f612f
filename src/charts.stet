// The routes that list bags as the points of a control chart.
import error
import format
import json { Json }
import server/http { Request }
import server/store
import server/verbs { Verbs }
import ./access { Operator }
import ./history
import ./paging { Page, PageSize }
import ./patterns { Signal }
import ./state { database, Bag, Signoff, State, Void }
import ./units { Code, Grams, Head }
import ./watch { Setup }

pub fn add_routes(edit router: http.Router<Text>) {
  router.read("GET /lines/:line/chart", show)
  router.read("GET /lots/:lot/bags", list_by_weight)
  router.read("GET /lots/:lot/voids", list_voided)
}

data PastVoidJson is Json { void: format.Flat<Void>, restored: Signoff }

// A bag, with the limits that were in force for its head when it was weighed.
data Point {
  bag: Int,
  at: Moment,
  lot: Text,
  product: Text,
  head: Int,
  grams: Grams,
  baseline: Int?,
  center_grams: Grams?,
  lower_grams: Grams?,
  upper_grams: Grams?,
  signals: List<Signal>,
  void: Void?,
  past_voids: List<PastVoidJson>,
}

Point is Json { writes_null = true }

fn point(state: State, line: Code, heads: Head, number: Int, bag: Bag) -> Point {
  // A bag is drawn against its own head's limits, from the baseline that it was weighed under.
  spec own = history.saved_limits(
    state,
    line,
    Setup { product: bag.product, baseline: bag.baseline },
    bag.head,
  )
  claim result.center_grams == own?.center
  claim result.lower_grams == own?.lower() and result.upper_grams == own?.upper()

  // A voided bag is shown with its weight, and with who voided it, when and why.
  claim result.grams == bag.grams and result.void == bag.void

  // So is each void that it was restored from, oldest first, with its restore.
  claim result.past_voids.size == bag.restores
  claim every i, shown in result.past_voids {
    state.past_voids.row((line, number, i + 1)) is some(past)
      and (shown.void.value == past.void and shown.restored == past.restored)
  }

  setup = Setup { product: bag.product, baseline: bag.baseline }
  limits = state.control_limits(line, heads, setup)[bag.head - 1]
  Point {
    bag: number,
    at: bag.at,
    lot: bag.lot,
    product: bag.product,
    head: bag.head,
    grams: bag.grams,
    baseline: bag.baseline,
    center_grams: limits?.center,
    lower_grams: limits?.lower(),
    upper_grams: limits?.upper(),
    signals: bag.signals,
    void: bag.void,
    past_voids: List.filled_by(bag.restores, i => {
      past = state.past_voids.get((line, number, i + 1)) else panic("a past void is never removed")
      PastVoidJson { void: format.Flat(past.void), restored: past.restored }
    }),
  }
}

// A full page of points with the longest reasons is over the store's usual size for a page.
const max_page_bytes = 4 << 20

// `bags` are all of one line, which has this many heads.
fn points<O: store.Order<(Code, Int), Bag, store.OnDisk>>(
  state: State,
  heads: Head,
  take bags: store.Iter<(Code, Int), Bag, store.OnDisk, O>,
  cursor: Str,
  limit: PageSize,
) -> Page<Point> {
  page = bags.page(
    cursor,
    limit,
    ((line, number), bag) => some(point(state, line, heads, number, bag)),
    max_page_bytes,
  )

  Page { items: page.items, next: page.next }
}

data Wanted is http.Query { head: Head?, cursor: Text = "", limit: PageSize = 100 }

// The newest bag comes first.
fn show(_: Operator, request: Request, line: Code, wanted: Wanted) -> Page<Point> {
  database.read(request, state => {
    heads = state.line(line).heads
    if wanted.head is some(head) {
      error.check(head <= heads, "that line has {heads} heads", code: "unknown_head")
      bags = state.bags.all_with_key(it => it.head, (line, head)).reversed()
      points(state, heads, bags, wanted.cursor, wanted.limit)
    } else {
      points(state, heads, state.bags.all().under(line).reversed(), wanted.cursor, wanted.limit)
    }
  })
}

type Order = lightest | heaviest
data ByWeight is http.Query { order: Order = :lightest, cursor: Text = "", limit: PageSize = 100 }

// Bags of one weight are in order of number, and `heaviest` reverses that too.
fn list_by_weight(_: Operator, request: Request, lot: Code, wanted: ByWeight) -> Page<Point> {
  database.read(request, state => {
    heads = state.line(state.lot(lot).line).heads
    var bags = state.bags.all_by(it => it.weight).under(lot)
    if wanted.order is :heaviest { bags = bags.reversed() }
    points(state, heads, bags, wanted.cursor, wanted.limit)
  })
}

// The lowest number comes first, and a bag stays in the list once it's restored.
fn list_voided(_: Operator, request: Request, lot: Code, wanted: paging.Wanted) -> Page<Point> {
  database.read(request, state => {
    heads = state.line(state.lot(lot).line).heads
    points(state, heads, state.bags.all_with_key(it => it.voided, lot), wanted.cursor, wanted.limit)
  })
}
