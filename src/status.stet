// The routes that tell operators how a line is doing, and which alerts it has had.
import json { Json }
import server/http { Request }
import server/verbs { Verbs }
import ./access { Operator }
import ./alerts { Alert, Scope }
import ./blind_spots
import ./history
import ./paging { Page, Wanted }
import ./patterns { Direction, Kind }
import ./state { database, State }
import ./trail { Trails }
import ./units { Code }

pub fn add_routes(edit router: http.Router<Text>) {
  router.read("GET /lines/:line", show)
  router.read("GET /lines/:line/alerts", list_alerts)
}

data AlertJson is Json {
  product: Text,
  head: Int,
  kind: Kind,
  direction: Direction,
  scope: Scope,
  is_ongoing: Bool,
  first_bag: Int,
  last_bag: Int,
  raised_at: Moment,
}

fn to_json(alert: Alert, is_ongoing: Bool) -> AlertJson {
  AlertJson {
    product: alert.setup.product,
    head: alert.head,
    kind: alert.signal.kind,
    direction: alert.signal.direction,
    scope: alert.scope,
    is_ongoing,
    first_bag: alert.first_bag,
    last_bag: alert.last_bag,
    raised_at: alert.raised_at,
  }
}

type Diagnosis = no_baseline | steady | unwatched | undecided | head_moved | line_moved

// Whether a head is one of `moved_heads`.
fn is_named(head: Int, ongoing: [Alert]) -> Bool {
  ongoing.any(alert => alert.head == head and alert.scope is :head)
}

// A stopped head's alert lasts until it fills again, so it can't say that the line is still off.
// Nor can a named head's, since a noisier head's bag may seem to follow its outlier by chance. If
// the line is off, the other heads that are filling have alerts of their own.
fn blames_line(alert: Alert, ongoing: [Alert], trails: Trails) -> Bool {
  alert.scope is :line and not trails.has_stopped(alert.head) and not is_named(alert.head, ongoing)
}

fn diagnose(has_baseline: Bool, ongoing: [Alert], trails: Trails) -> Diagnosis {
  claim (result is :line_moved)
    == (has_baseline and ongoing.any(alert => {
      alert.scope is :line
        and not trails.has_stopped(alert.head)
        and not ongoing.any(other => other.head == alert.head and other.scope is :head)
    }))

  claim (result is :head_moved)
    == (has_baseline and result is not :line_moved and ongoing.any(alert => alert.scope is :head))

  // A line isn't called steady while a head that's filling has an alert.
  claim if result is :steady {
    has_baseline and ongoing.all(alert => trails.has_stopped(alert.head))
  }

  if not has_baseline { return :no_baseline }
  if ongoing.any(alert => blames_line(alert, ongoing, trails)) { return :line_moved }
  if ongoing.any(alert => alert.scope is :head) { return :head_moved }
  if ongoing.any(alert => alert.scope is :undecided) { :undecided } else { :steady }
}

// `moved_heads` are those that moved by themselves, which one may do while the whole line has too.
data Status {
  line: Text,
  heads: Int,
  bags: Int,
  product: Text?,
  baseline: Int?,
  diagnosis: Diagnosis,
  moved_heads: List<Int>,
  heads_without_limits: List<Int>,
  alerts: List<AlertJson>,
}

Status is Json { writes_null = true }

fn status_of(state: State, line: Code) -> Status {
  // A line isn't called steady when its saved bags show that a fault could go unseen.
  claim if succeeds and result.diagnosis is :steady {
    state.lines.row(line) is some(saved)
      and not history.keeps_changing_product(state.bags, line, saved)
      and not history.fills_without_limits(state, line, saved)
  }

  // Only then is it called unwatched, and that never hides a named head or a filling head's alert.
  claim if succeeds and result.diagnosis is :unwatched {
    state.lines.row(line) is some(saved)
      and (history.keeps_changing_product(state.bags, line, saved)
        or history.fills_without_limits(state, line, saved))
      and (result.baseline is not none and result.moved_heads.is_empty())
      and saved.ongoing.all(it => saved.watch.trails.has_stopped(it.alert.head))
  }

  // The line is never blamed on the word of a named head's alerts alone.
  claim if succeeds and result.diagnosis is :line_moved {
    result.alerts.any(alert => alert.scope is :line and not result.moved_heads.has(alert.head))
  }

  found = state.line(line)
  setup = found.watch.setup.map(latest => state.current_setup(line, latest.product))
  limits = setup.map(current => state.control_limits(line, found.heads, current))

  ongoing = found.ongoing.map(it => it.alert)
  var diagnosis = diagnose(setup?.baseline is not none, ongoing, found.watch.trails)
  if diagnosis is :steady and blind_spots.has_any(state, line, found) { diagnosis = :unwatched }

  heads = List.filled_by(found.heads, index => index + 1)
  Status {
    line,
    heads: found.heads,
    bags: found.bags,
    product: setup?.product,
    baseline: setup?.baseline,
    diagnosis,
    moved_heads: heads.filter(head => is_named(head, ongoing)),
    heads_without_limits: heads.filter(
      head => not (limits is some(all) and all[head - 1] is not none)
    ),
    alerts: ongoing.map(alert => to_json(alert, true)),
  }
}

fn show(_: Operator, request: Request, line: Code) -> Status {
  database.read(request, state => status_of(state, line))
}

// The newest alert comes first.
fn list_alerts(_: Operator, request: Request, line: Code, wanted: Wanted) -> Page<AlertJson> {
  database.read(request, state => {
    ongoing = state.line(line).ongoing.map(it => it.alert)
    page = state.alerts.all()
      .under(line)
      .reversed()
      .page(wanted.cursor, wanted.limit, (_, saved) => {
        latest = ongoing.first_where(
          alert => alert.first_bag == saved.first_bag and alert.signal == saved.signal
        )
        some(if latest is some(alert) { to_json(alert, true) } else { to_json(saved, false) })
      })

    Page { items: page.items, next: page.next }
  })
}
