// The routes that say when and why each version will disappear.
import format
import json { Json }
import server/http { Later, Request, SignedIn }
import server/verbs { Verbs }
import ./entry { Entry }
import ./listings { PageQuery, read_page_query }
import ./plan { Reason }
import ./rule { Rule, Rules, check_prefixes }
import ./soonest
import ./stamps { stamp_of }
import ./state { Prospect, State, database, is_prospect }
import ./version { VersionId }

pub fn add_routes(edit router: http.Router<Text>) {
  // Planning many versions takes more than a request's usual share of the CPU. With `slow` in place
  // of a time limit, a read that ended just inside that share would get 500 as its page was
  // encoded.
  router.with(http.Options { time_limit: 30s }, group => {
    group.read("GET /forecast", forecast_enabled)
    group.read("POST /forecast", forecast_proposed)
  })
}

// The revision and the stamp are ignored. They're allowed so that the same body can be sent to
// enable the rules. The revision may be null here, but a stamp may not.
data Proposal { revision: Int??, rules: Rules, stamp: Text? }
Proposal is Json { null_is_none = false }

pub data Explanation {
  reason: Text,
  rules: List<Text> = [],  // those that decided it
  text: Text,
}

pub data PlannedDeletion {
  at: Moment,
  rule: Text,
  marker_removed_at: Moment?,  // A marker that's kept has none.
}

PlannedDeletion is Json { writes_null = true }

pub data Outlook {
  entry: format.Flat<Entry>,
  deletion: PlannedDeletion?,
  removed_at: Moment?,  // A version that's kept has none.
  why: Explanation,
}

Outlook is Json { writes_null = true }

fn Outlook.time(self) -> Moment? { @deletion?.at else @removed_at }

pub data Forecast { entries: List<Outlook>, next: Text?, stamp: Text }
Forecast is Json { writes_null = true }

type Order = name | soonest

data OrderQuery is http.Query { order: Order = :name }

fn forecast_enabled(
  _: SignedIn<Text>,
  request: Request,
  sent: Later<PageQuery>,
  sorting: Later<OrderQuery>,
) -> Forecast {
  query = read_page_query(request, sent, ["order"])
  order = sorting.read().order
  now = Clock.now()
  database.read(request, state => page_in(order, state, state.policy.rules, query, now))
}

fn forecast_proposed(
  _: SignedIn<Text>,
  request: Request,
  sent: Later<PageQuery>,
  sorting: Later<OrderQuery>,
  body: Later<Proposal>,
) -> Forecast {
  query = read_page_query(request, sent, ["order"])
  order = sorting.read().order
  proposal = body.read()
  check_prefixes(proposal.rules)
  now = Clock.now()
  database.read(request, state => page_in(order, state, proposal.rules, query, now))
}

fn page_in(order: Order, state: State, rules: [Rule], query: PageQuery, now: Moment) -> Forecast {
  match order {
    :name => page_by_name(state, rules, query, now)
    :soonest => page_by_time(state, rules, query, now)
  }
}

// Whether an outlook is of a stored version, and gives the times and the reason that are in its
// plan.
spec fn is_planned(outlook: Outlook, state: State, rules: [Rule], now: Moment) -> Bool {
  entry = outlook.entry.value
  history = state.history(entry.name)
  any i, id in history.ids {
    id == entry.version and any prospect: Prospect {
      is_prospect(prospect, rules, entry.name, history.versions, i)
        and shows(outlook, prospect, rules, now)
    }
  }
}

// So the order goes by the times that a forecast shows in either order.
proof fn shows_its_time(outlook: Outlook, state: State, rules: [Rule], now: Moment) {
  spec entry = outlook.entry.value
  claim if is_planned(outlook, state, rules, now) {
    outlook.time() == state.time_of(rules, entry.name, entry.version).map(time => max(time, now))
  }
}

spec fn shows(outlook: Outlook, prospect: Prospect, rules: [Rule], now: Moment) -> Bool {
  outlook.removed_at == prospect.fate.due.map(due => max(due, now))
    and outlook.deletion?.at == prospect.deletion.map(deletion => max(deletion.at, now))
    and outlook.deletion?.rule == prospect.deletion?.rule
    and (if outlook.deletion is some(deletion) {
      deletion.marker_removed_at == prospect.marker_due.map(due => max(due, now))
    })
    and if explain_prospect(prospect, outlook.entry.value.created_at, rules) returns why {
      outlook.why == why
    }
}

// A page has the same versions as a page of the listing, though each is planned along with the
// whole of its file's history.
pub fn page_by_name(state: State, rules: [Rule], query: PageQuery, now: Moment) -> Forecast {
  claim every outlook in result.entries { is_planned(outlook, state, rules, now) }
  claim result.stamp == stamp_of(state, query.prefix)

  rows = state.versions.all().with_prefix(query.prefix)
  page = rows.page(query.cursor, query.limit, ((name, id), version) => Entry(name, id, version))
  entries = outlooks_of(state, rules, page.items, now)
  Forecast { entries, next: page.next, stamp: stamp_of(state, query.prefix) }
}

// A page has the versions that the rules will take soonest.
fn page_by_time(state: State, rules: [Rule], query: PageQuery, now: Moment) -> Forecast {
  claim every outlook in result.entries { is_planned(outlook, state, rules, now) }
  claim result.stamp == stamp_of(state, query.prefix)
  claim every outlook in result.entries {
    outlook.entry.value.name.starts_with(query.prefix) and outlook.time() is not none
  }

  // They're in order of the time that they show.
  claim every i in 1..result.entries.size {
    result.entries[i - 1].time() is some(earlier)
      and result.entries[i].time() is some(later)
      and earlier <= later
  }

  // Nothing under the prefix has an earlier time than the first entry of the first page.
  claim every name: Text, id: VersionId {
    if query.cursor.is_empty()
        and name.starts_with(query.prefix)
        and state.time_of(rules, name, id) is some(time) {
      result.entries.first()?.time() is some(first) and first <= max(time, now)
    }
  }

  page = soonest.page(state, rules, query, now)
  var entries = outlooks_of(state, rules, page.items, now)

  prove every outlook in entries {
    outlook.time()
      == state.time_of(rules, outlook.entry.value.name, outlook.entry.value.version)
        .map(time => max(time, now))
  } by {
    shows_its_time(outlook, state, rules, now)
  }

  // Those that show the same time stay in order of name.
  entries.sort_by(outlook => outlook.time() else panic("an entry that has a place has a time"))
  Forecast { entries, next: page.next, stamp: stamp_of(state, query.prefix) }
}

// A file is planned once for each run of its entries, so they should be in order of name.
fn outlooks_of(state: State, rules: [Rule], entries: [Entry], now: Moment) -> List<Outlook> {
  proved require every entry in entries {
    state.versions.row((entry.name, entry.version)) is not none
  }

  claim every outlook in result { is_planned(outlook, state, rules, now) }
  claim result.map(outlook => outlook.entry.value) == entries

  var outlooks = List<Outlook>()
  files = entries.chunks_by(entry => entry.name)
  for done, file in files {
    invariant outlooks.map(outlook => outlook.entry.value) == files[..done].flat_map(run => run)
    invariant every earlier in outlooks { is_planned(earlier, state, rules, now) }

    name = file[0].name
    wanted = Set.of(file.map(entry => entry.version))
    prospects = state.prospects_for(rules, name, wanted)
    for at, entry in file {
      invariant outlooks.map(outlook => outlook.entry.value)
        == files[..done].flat_map(run => run) + file[..at]
      invariant every earlier in outlooks { is_planned(earlier, state, rules, now) }

      prove entry.name == name and state.versions.row((name, entry.version)) is not none
      prove state.history(name).ids.has(entry.version)
      prove wanted.has(entry.version)
      outlooks.push(outlook_of(entry, prospects[entry.version], rules, now))
    }
  }

  outlooks
}

fn outlook_of(entry: Entry, prospect: Prospect, rules: [Rule], now: Moment) -> Outlook {
  claim identical(result.entry.value, entry) and shows(result, prospect, rules, now)

  Outlook {
    entry: format.Flat(entry),
    deletion: prospect.deletion.map(deletion => PlannedDeletion {
      at: max(deletion.at, now),
      rule: deletion.rule,
      marker_removed_at: prospect.marker_due.map(due => max(due, now)),
    }),
    removed_at: prospect.fate.due.map(due => max(due, now)),
    why: explain_prospect(prospect, entry.created_at, rules),
  }
}

fn explain_prospect(prospect: Prospect, created_at: Moment, rules: [Rule]) -> Explanation {
  var why = explain(prospect.fate.reason, rules)
  if prospect.deletion is some(deletion) {
    age = describe_age((deletion.at - created_at).seconds())
    why.text =
      "Rule '{deletion.rule}' deletes the file {age} after this version was written. {why.text}"
  }

  if prospect.keeper is some(keeper) {
    why.rules = [rules[keeper].name]
    why.text += " Rule '{rules[keeper].name}' keeps it current, though another would delete it."
  }

  why
}

fn explain(reason: Reason, rules: [Rule]) -> Explanation {
  match reason {
    :current => Explanation { reason: "current", text: "It's the file's current version." }
    :no_rule => Explanation { reason: "no_rule", text: "No rule matches it." }
    :too_few_newer(rule, newer) => Explanation {
      reason: "too_few_newer",
      rules: [rules[rule].name],
      text: describe_count(rules[rule], newer),
    }
    :hides_versions => Explanation {
      reason: "hides_versions",
      text: "It hides an older version that's kept.",
    }
    :expired(strictest, newer) =>
      explain_expiry(rules[strictest.by_age], rules[strictest.by_count], newer)
    :hides_nothing(rule) => Explanation {
      reason: "hides_nothing",
      rules: [rules[rule].name],
      text: "Every older version is gone by then, which leaves this marker nothing to hide.",
    }
  }
}

fn explain_expiry(by_age: Rule, by_count: Rule, newer: Int) -> Explanation {
  age = describe_age(by_age.min_age_seconds)
  var why = Explanation {
    reason: "expired",
    rules: [by_age.name],
    text: "Rule '{by_age.name}' keeps it for {age} after it was replaced, and no rule keeps it longer.",
  }

  if by_count.min_newer_versions > 0 {
    why.rules.push_unique(by_count.name)
    why.text += " {describe_count(by_count, newer)}"
  }

  why
}

fn describe_count(rule: Rule, newer: Int) -> Text {
  needed = rule.min_newer_versions.with_noun("newer version", "newer versions")
  "Rule '{rule.name}' needs {needed}, and it has {newer} left when its turn comes."
}

// Uses the largest unit that's exact.
fn describe_age(seconds: Int) -> Text {
  for (length, unit) in [(86_400, "day"), (3600, "hour"), (60, "minute")] {
    if seconds > 0 and seconds % length == 0 {
      return (seconds / length).with_noun(unit, "{unit}s")
    }
  }

  seconds.with_noun("second", "seconds")
}

expect [0, 1, 90, 120, 3600, 2_592_000].map(describe_age).join(", ")
  == "0 seconds, 1 second, 90 seconds, 2 minutes, 1 hour, 30 days"
