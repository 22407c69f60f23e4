// These tests break each rule that's checked, on purpose. The routes never do, so nothing else
// would notice if a rule were weakened or removed.
import ./fixtures { inventory_of, variant }

// It has the audit "a". Ann is its lead, Dev its developer, Tess its tester and Cy its client.
fn first_state() -> State {
  var before = State {}
  add_audit(edit before, "a", "ann")
  before.seats.put(("a", "dev"), :developer)
  before.seats.put(("a", "tess"), :tester)
  before.seats.put(("a", "cy"), :client)
  add_check(edit before, "0", "Focus")
  add_result(edit before, "/", "tess")
  add_conflict(edit before, "nav", "/")
  add_visit(edit before, "/")
  before
}

// Returns whether the rules let `user_id` make this edit to the first state.
fn is_allowed(user_id: Str, make_edit: fn(edit State)) -> Bool {
  is_allowed_in(first_state(), user_id, make_edit)
}

fn is_allowed_in(before: State, user_id: Str, make_edit: fn(edit State)) -> Bool {
  var after = copy before, tx = saved_state.fake_tx(user_id, Moment.epoch())
  make_edit(edit after)
  saved_state.run_rules(before, after, edit tx)
  tx.broken_rule is none
}

fn add_audit(edit state: State, id: Str, creator: Str, owner: Str? = none) {
  state.audits.put(id, Private(owner else id, Audit { name: "Shop", creator }))
  state.seats.put((id, creator), :lead)
}

fn add_check(edit state: State, id: Str, title: Str) {
  state.checks.put(("a", id), Private("a", Check { title, method: :keyboard }))
}

fn add_result(
  edit state: State,
  page: Str,
  tester: Str,
  outcome: Outcome = :passed,
  word: Str = "nav",
) {
  recorded = Recorded { outcome, note: "", at: Moment.epoch() }
  state.results.put(("a", variant(word), "0", page, tester), Private("a", recorded))
}

fn add_conflict(edit state: State, word: Str, page: Str) {
  conflict = Conflict { check_id: "0", passed_on: page, failed_on: page }
  state.conflicts.put(("a", variant(word)), Private("a", conflict))
}

fn add_visit(edit state: State, page: Str) {
  state.visits.put(("a", page), Private("a", Visit { tester: "tess", at: Moment.epoch() }))
}

test "an audit is never replaced or removed" {
  expect not is_allowed("ann", state => state.audits.remove("a"))
  expect who_may(state => add_audit(edit state, "a", "bo")).is_empty()
}

test "whoever creates an audit leads it" {
  expect who_may(state => add_audit(edit state, "new", "bo")) == ["bo"]
  leaderless = Private("new", Audit { name: "Shop", creator: "bo" })
  expect who_may(state => state.audits.put("new", leaderless)).is_empty()
}

test "a member creates at most 1,000 audits" {
  expect is_allowed("ann", state => for i in 1..1_000 { add_audit(edit state, "{i}", "ann") })
  expect not is_allowed("ann", state => for i in 1..1_001 { add_audit(edit state, "{i}", "ann") })
}

// Returns who may make this edit, of the audit's people and the outsider Bo.
fn who_may(make_edit: fn(edit State)) -> List<Str> {
  ["ann", "dev", "tess", "cy", "bo"].filter(name => is_allowed(name, make_edit))
}

test "only a lead changes who is in an audit, but anyone may leave" {
  expect who_may(state => state.seats.put(("a", "bo"), :lead)) == ["ann"]
  for name in ["dev", "tess", "cy"] {
    expect who_may(state => state.seats.remove(("a", name))) == ["ann", name]
    expect who_may(state => state.seats.put(("a", name), :lead)) == ["ann"]
  }

  expect who_may(state => for name in ["tess", "cy"] { state.seats.remove(("a", name)) }) == ["ann"]
}

test "a row is private to the audit that it's under" {
  (owner, table_number) = (each("a", "b"), each(0..6))
  (nav, at) = (variant("nav"), Moment.epoch())
  site = Frozen.of(Site(inventory_of(["/ nav"])))
  conflict = Conflict { check_id: "0", passed_on: "/", failed_on: "/" }
  recorded = Recorded { outcome: :passed, note: "", at }
  is_saved = is_allowed("ann", state => match table_number {
    0 => add_audit(edit state, "new", "ann", owner: if owner == "a" { "new" } else { owner })
    1 => state.sites.put("a", Private(owner, site))
    2 => state.checks.put(("a", "1"), Private(owner, Check { title: "Name", method: :keyboard }))
    3 => state.results.put(("a", nav, "0", "/", "ann"), Private(owner, recorded))
    4 => state.conflicts.put(("a", variant("form")), Private(owner, conflict))
    else => state.visits.put(("a", "/"), Private(owner, Visit { tester: "ann", at }))
  })

  expect is_saved == (owner == "a")
}

test "an audit always has a lead" {
  expect who_may(state => state.seats.remove(("a", "ann"))).is_empty()
  expect who_may(state => state.seats.put(("a", "ann"), :client)).is_empty()
}

test "an audit has at most 200 people" {
  expect is_allowed("ann", state => for i in 4..200 { state.seats.put(("a", "{i}"), :client) })
  expect not is_allowed("ann", state => for i in 4..201 { state.seats.put(("a", "{i}"), :client) })
}

test "only a developer or a lead changes the inventory" {
  site = Private("a", Frozen.of(Site(inventory_of(["/ nav"]))))
  expect who_may(state => state.sites.put("a", site)) == ["ann", "dev"]
}

test "only a lead adds or retires a check, and nobody edits one" {
  expect who_may(state => add_check(edit state, "1", "Labels")) == ["ann"]
  expect who_may(state => state.checks.remove(("a", "0"))) == ["ann"]
  expect who_may(state => add_check(edit state, "0", "Labels")).is_empty()
}

test "an audit has at most 200 checks" {
  expect is_allowed("ann", state => for i in 1..200 { add_check(edit state, "{i}", "Labels") })
  expect not is_allowed("ann", state => for i in 1..201 { add_check(edit state, "{i}", "Labels") })
}

test "a result is written only by its own tester, and never removed" {
  expect who_may(state => add_result(edit state, "/", "tess", :failed)) == ["tess"]
  expect who_may(state => add_result(edit state, "/", "ann")) == ["ann"]
  for name in ["dev", "cy", "bo"] {
    expect who_may(state => add_result(edit state, "/", name)).is_empty()
  }

  expect who_may(state => _ = state.results.remove_range(:under("a"))).is_empty()
}

test "results that start no conflict fill an audit at 100,000" {
  set_time_limit(120s)
  expect is_allowed("ann", state => for i in 1..100_000 { add_result(edit state, "/{i}", "ann") })
  expect not is_allowed(
    "ann",
    state => for i in 1..100_001 { add_result(edit state, "/{i}", "ann") },
  )
}

test "the limit on results refuses just a new one that starts no conflict" {
  set_time_limit(120s)
  count = each(99_999, 100_000, 100_001)
  var before = first_state()
  for i in 1..count { add_result(edit before, "/{i}", "tess", word: "form") }

  // Nav already has a conflict, and form has none.
  for (page, word) in [("/", "nav"), ("/1", "form"), ("/new", "nav"), ("/new", "form")] {
    for conflicted in ["", "form", "map"] {
      is_saved = is_allowed_in(before, "tess", state => {
        add_result(edit state, page, "tess", :failed, word)
        if conflicted != "" { add_conflict(edit state, conflicted, page) }
      })

      expect is_saved == (count < 100_000 or page != "/new" or conflicted == word)
    }
  }
}

test "a conflict comes from testing, and never changes or ends" {
  expect who_may(state => add_conflict(edit state, "form", "/")) == ["ann", "tess"]
  expect who_may(state => add_conflict(edit state, "nav", "/cart")).is_empty()
  expect who_may(state => state.conflicts.remove(("a", variant("nav")))).is_empty()
}

test "a visit comes from testing, and ends with an inventory" {
  expect who_may(state => add_visit(edit state, "/cart")) == ["ann", "tess"]
  expect who_may(state => state.visits.remove(("a", "/"))) == ["ann", "dev"]
}
