// The routes by which the quality manager chooses the period that control limits come from.
import clock
import error
import json { Json }
import server/http { Created, Reply, Request, Response }
import server/verbs { Verbs }
import ./access { Manager, Operator }
import ./control
import ./history
import ./paging { Page, Wanted }
import ./sample { Period, Sample }
import ./state { database, Baseline, State }
import ./units { Code, Grams, Weight }

// This keeps a request well within its time limit.
const max_period_bags = 250_000

pub fn add_routes(edit router: http.Router<Text>) {
  router.read("GET /lines/:line/baselines", list)
  router.with(
    http.Options { time_limit: 60s },
    group => group.write("POST /lines/:line/baselines", choose),
  )
}

data HeadLimits is Json { head: Int, center_grams: Grams, lower_grams: Grams, upper_grams: Grams }

data BaselineJson is Json {
  product: Text,
  baseline: Int,
  from: Moment,
  to: Moment,
  chosen_by: Text,
  chosen_at: Moment,
  heads: List<HeadLimits>,
  heads_without_limits: List<Int>,
  voided_since: Int,
}

fn to_json(product: Str, number: Int, baseline: Baseline, voided_since: Int) -> BaselineJson {
  var heads = List<HeadLimits>(), heads_without_limits = List<Int>()
  for index, found in baseline.by_head {
    head = index + 1
    if found is some(limits) {
      heads.push(HeadLimits {
        head,
        center_grams: limits.center,
        lower_grams: limits.lower(),
        upper_grams: limits.upper(),
      })
    } else {
      heads_without_limits.push(head)
    }
  }

  BaselineJson {
    product,
    baseline: number,
    from: baseline.from,
    to: baseline.to,
    chosen_by: baseline.chosen_by,
    chosen_at: baseline.chosen_at,
    heads,
    heads_without_limits,
    voided_since,
  }
}

fn list(_: Operator, request: Request, line: Code, wanted: Wanted) -> Page<BaselineJson> {
  database.read(request, state => {
    _ = state.line(line)
    page = state.baselines.all()
      .under(line)
      .page(wanted.cursor, wanted.limit, ((_, product, number), baseline) => {
        some(
          to_json(product, number, baseline, state.voided_since.get((line, product, number)) else 0)
        )
      })

    Page { items: page.items, next: page.next }
  })
}

// The period includes both of its ends. Without `to`, it ends now.
data Choice is Json { product: Code, from: Moment, to: Moment? }

// A bag's time is rounded down like this, so a finer `from` would miss a bag that came just after
// it.
fn whole_ms(time: Moment) -> Moment { Moment.from_ms(time.ms()) }

fn choose(manager: Manager, request: Request, line: Code, choice: Choice) -> Response {
  now = Clock.now()
  (from, to) = (whole_ms(choice.from), whole_ms(choice.to else now))
  error.check(to <= now, "the period has to be over", code: "bad_period")
  error.check(from <= to, "the period ends before it begins", code: "bad_period")

  // Until the period's last millisecond is over, a new bag would be in it.
  _ = clock.sleep_until(to + 1ms)

  // The bags are read ahead of the change, so that scales needn't wait for that.
  period = Period { line, product: choice.product, from, to }
  read_ahead = database.read(request, state => Sample.read(state, period, max_period_bags))
  database.write(request, manager, (state, tx) => {
    // The clock may have been set back meanwhile.
    error.check(to < tx.now, "the period has to be over", code: "bad_period")

    var sample = copy read_ahead
    sample.catch_up(state)
    Created(save(edit state, sample, tx.user_id, tx.now)).respond()
  })
}

fn save(edit state: State, sample: Sample, chosen_by: Str, now: Moment) -> BaselineJson {
  // It becomes the baseline in force, and each head's limits come from its own bags in the sample.
  claim if succeeds {
    (line, product) = (sample.period.line, sample.period.product)
    history.latest_baseline(state, line, product) == result.baseline
      and state.baselines.differs_only_at((old state).baselines, (line, product, result.baseline))
      and state.baselines.row((line, product, result.baseline)) is some(saved)
      and (saved.from == sample.period.from and saved.to == sample.period.to)
      and are_each_heads(saved.by_head, sample.weights())
  }

  Period { line, product, from, to } = sample.period
  if sample.by_head.all(bags => bags.is_empty()) {
    fail error.new(422, "the period has no unvoided bags of that product", code: "too_few_bags")
  }

  baseline = Baseline {
    from,
    to,
    chosen_by,
    chosen_at: now,
    by_head: limits_by_head(sample.weights()),
  }

  number = state.baselines.count_under((line, product)) + 1
  state.baselines.insert((line, product, number), baseline)
  state.voids_seen.put((line, product, number), state.log_size(line))
  end_alerts(edit state, line, product)
  to_json(product, number, baseline, voided_since: 0)
}

// They were raised under the baseline that's being replaced.
fn end_alerts(edit state: State, code: Code, product: Code) {
  var line = state.line(code)
  if line.watch.setup?.product != product { return }
  for ongoing in line.ongoing { state.save_alert(code, ongoing.alert) }
  line.ongoing.clear()
  state.lines.put(code, line)
}

fn limits_by_head(weights: [List<Weight>]) -> List<control.Limits?> {
  claim if succeeds { are_each_heads(result, weights) }

  var by_head = List<control.Limits?>()
  for index, bags in weights {
    by_head.push(if bags.is_empty() { none } else { head_limits(index + 1, bags) })
  }

  by_head
}

spec fn are_each_heads(by_head: [control.Limits?], weights: [List<Weight>]) -> Bool {
  by_head.size == weights.size and every i in 0..weights.size {
    if by_head[i] is some(limits) {
      control.are_limits_of(limits, weights[i])
    } else {
      weights[i].is_empty()
    }
  }
}

fn head_limits(head: Int, bags: [Weight]) -> control.Limits {
  control.limits_from(bags) catch why {
    fail match why {
      :too_few_bags => error.new(
        422,
        "head {head} has {bags.size} unvoided bags in the period, and needs {control.min_bags}",
        code: "too_few_bags",
      )
      :no_variation => error.new(
        422,
        "head {head}'s bags hardly vary, so every other weight would be an outlier",
        code: "no_variation",
      )
    }
  }
}
