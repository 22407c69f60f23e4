// These tests run the real server on a simulated network, disk and clock.
import json
import random
import tasks
import server/access_test { Customer }
import server/request_search
import server/scenarios { Reply, TestClient, anonymous, as_user, checkpoint, kill, start }
import server/two_worlds
import ./evidence { Outcome }
import ./fixtures { inventory_of, variant }
import ./inventory { Features, Inventory, Page, VariantEntry }
import ./twins { Move }

const agency_key = "0123456789abcdef"

fn with_server(scenario: fn()) {
  scenarios.run(main, settings: ["AGENCY_KEY={agency_key}"], scenario)
}

fn sign_up(name: Str) -> TestClient {
  as_user(name).with_login(anonymous().post("/join", "name={name}&password={name}+password", :form))
}

fn log_in(name: Str) -> TestClient {
  as_user(name)
    .with_login(anonymous().post("/login", "name={name}&password={name}+password", :form))
}

fn create_audit(caller: TestClient, name: Str, key: Str = agency_key) -> Reply {
  caller.with_header("agency-key", key).post("/audits", json.object().put("name", name).finish())
}

// Returns the new audit's path.
fn new_audit(lead: TestClient, name: Str) -> Text {
  "/audits/{create_audit(lead, name).text_at("id")}"
}

fn join_as(lead: TestClient, audit: Str, name: Str, role: Str) -> TestClient {
  person = sign_up(name)
  expect lead.put("{audit}/people/{name}", json.object().put("role", role).finish()).status() == 204
  person
}

// Returns the new check's id.
fn add_check(lead: TestClient, audit: Str, title: Str, applies_to: List<Text> = []) -> Text {
  body = json.object().put("title", title).put("method", "keyboard").put("applies_to", applies_to)
  lead.post("{audit}/checks", body.finish()).text_at("id")
}

// An audit that's under way. It has one check, which is for every variant.
data Underway { audit: Text, check_id: Text, lead: TestClient, tester: TestClient }

fn underway(lines: [Str], journey: [Str] = []) -> Underway {
  lead = sign_up("ann")
  audit = new_audit(lead, "Shop")
  tester = join_as(lead, audit, "tess", "tester")
  shop = Underway { audit, check_id: add_check(lead, audit, "Focus"), lead, tester }
  shop.submit(lines, journey)
  shop
}

fn Underway.submit(self, lines: [Str], journey: [Str] = []) {
  expect @lead.put("{@audit}/inventory", json.encode(inventory_of(lines, journey))).status() == 200
}

fn Underway.get(self, route: Str) -> Reply { @lead.get("{@audit}/{route}") }

// `more` is added to the body's fields.
fn Underway.record(
  self,
  page: Str,
  word: Str,
  outcome: Outcome,
  note: Str = "Focus is lost",
  more: Str = "",
) -> Reply {
  subject = variant(word)
  body = json.object()
    .put("page", page)
    .put("component", subject.component)
    .put("version", subject.version)
    .put("variant", subject.name)
    .put("check_id", @check_id)
    .put("outcome", outcome)
    .put("note", note)
  @tester.post("{@audit}/results", body.finish().trim_suffix(`}`) + more + `}`)
}

fn Underway.visit(self, page: Str) -> Reply {
  @tester.post("{@audit}/visits", json.object().put("page", page).finish())
}

// Returns the next step in a few words, such as "/cart form@1" or "visit /pay".
fn Underway.next(self, query: Str = "") -> Text {
  step = @tester.get("{@audit}/next{query}")
  match step.text_at("step") {
    "check" => "{step.text_at("page")} {step.text_at("component")}@{step.text_at("version")}"
    "visit" => "visit {step.text_at("page")}"
    else => step.text_at("step")
  }
}

fn Underway.pages_of_finding(self, component: Str, more: Str = "") -> Reply {
  @get("findings/pages?component={component}&version=1&variant=default&check_id={@check_id}{more}")
}

fn Underway.barrier_route(self, word: Str) -> Text {
  subject = variant(word)
  "barriers/pages?component={subject.component}&variant={subject.name}&check_id={@check_id}"
}

fn Underway.pages_of_barrier(self, word: Str, more: Str = "") -> Reply {
  @get(@barrier_route(word) + more)
}

// The shop has a menu on three pages, and a form on /pay, which is its journey. It has no checks.
fn payment_shop() -> Underway {
  var site = inventory_of(["/ nav.wide", "/about nav.wide", "/pay nav.wide pay.card"], ["/pay"])
  site.components[0].variants[0].features = ["menu"]
  site.components[1].variants[0].features = ["form"]

  lead = sign_up("ann")
  audit = new_audit(lead, "Shop")
  expect lead.put("{audit}/inventory", json.encode(site)).status() == 200
  Underway { audit, check_id: "", lead, tester: join_as(lead, audit, "tom", "tester") }
}

// Returns the same audit, with the new check as the one that its tester records.
fn Underway.with_check(self, title: Str, feature: Text) -> Underway {
  Underway { ..self, check_id: add_check(@lead, @audit, title, [feature]) }
}

// Returns these fields of each item of a list, joined by spaces.
fn rows(sent: Reply, name: Str, fields: [Str]) -> List<Text> {
  List.filled_by(sent.int_at("{name}.size"), i => {
    fields.map(field => sent.json_at("{name}.{i}.{field}").replace(`"`, "")).join(" ")
  })
}

fn Underway.sample(self) -> List<Text> { rows(@get("sample"), "pages", ["page", "reason"]) }
fn Underway.is_complete(self) -> Bool { @get("report").json_at("is_complete") == "true" }

fn Underway.barriers(self, query: Str = "") -> List<Text> {
  rows(@get("barriers{query}"), "barriers", ["component", "status", "pages_affected"])
}

fn Underway.barrier_pages(self, word: Str) -> List<Text> {
  rows(@pages_of_barrier(word), "pages", ["page", "status", "version", "note"])
}

// Submits a site whose journey is /pay. Its nav is a menu, and anything else is a form.
fn Underway.release(self, lines: [Str]) {
  var site = inventory_of(lines, ["/pay"])
  for edit component in site.components {
    component.variants[0].features = [if component.name == "nav" { "menu" } else { "form" }]
  }

  expect @lead.put("{@audit}/inventory", json.encode(site)).status() == 200
}

// One audit, whose tester records either of its checks. Its methods are the stages of one test.
data Releases { escape: Underway, labels: Underway }

fn Releases.fail_both(self) {
  shop = @escape
  shop.release(["/ nav.wide", "/about nav.wide", "/help nav.wide", "/pay nav.wide pay.card"])
  expect shop.get("barriers").body
    == `{"total":0,"counts":{"failing":0,"to_retest":0,"fixed":0,"gone":0},"barriers":[]}`

  expect shop.record("/help", "nav.wide", :failed, "The menu stays open.").status() == 200
  expect @labels.record("/pay", "pay.card", :failed, "No label.").status() == 200
  expect shop.is_complete() and shop.sample() == ["/pay planned"]

  cleo = Underway { ..shop, lead: join_as(shop.lead, shop.audit, "cleo", "client") }
  expect cleo.barriers() == ["nav failing 4", "pay failing 1"]
  expect cleo.barrier_pages("nav.wide") == ["/help failing 1 The menu stays open."]

  eve = Underway { ..shop, lead: sign_up("eve") }
  expect eve.get("barriers").status() == 404 and eve.pages_of_barrier("nav.wide").status() == 404

  refusal = cleo.get("barriers?status=open")
  expect refusal.status() == 400 and refusal.text_at("field") == "status"
}

fn Releases.release_both(self) {
  shop = @escape
  shop.release([
    "/ nav.wide@2",
    "/about nav.wide@2",
    "/help nav.wide@2",
    "/pay nav.wide@2 pay.card@2",
  ])
  expect shop.get("findings").int_at("total") == 0
  expect shop.barriers() == ["nav to_retest 0", "pay to_retest 0"]
  expect shop.sample() == ["/pay planned", "/help retest"]

  expect shop.next() == "/pay nav@2" and not shop.get("next").contains("retest")
  expect shop.record("/pay", "nav.wide@2", :passed, note: "").status() == 200
  expect shop.next() == "/pay pay@2"
  expect shop.get("next").json_at("retest") == `{"version":"1","note":"No label."}`
  expect @labels.record("/pay", "pay.card@2", :failed, "Still no label.").status() == 200
}

fn Releases.expect_retest_of_menu(self) {
  shop = @escape
  expect shop.get("report").json_at("pages")
    == `{"tested":["/pay"],"inferred":["/","/about"],"untested":["/help"]}`
  expect not shop.is_complete() and shop.barriers() == ["pay failing 1", "nav to_retest 0"]
  expect @labels.barrier_pages("pay.card") == ["/pay failing 2 Still no label."]

  (page, retest) = (shop.get("page?page=/help"), `{"version":"1","note":"The menu stays open."}`)
  expect page.text_at("shows.0.checks.0.basis") == "open"
  expect page.json_at("shows.0.checks.0.retest") == retest
  expect shop.next() == "/help nav@2" and shop.get("next").json_at("retest") == retest
}

fn Releases.expect_fixed_menu(self) {
  shop = @escape
  expect shop.sample() == ["/pay planned"] and shop.is_complete()
  expect shop.get("report").json_at("counts") == `{"total":4,"tested":2,"inferred":2,"untested":0}`
  expect shop.barrier_pages("nav.wide") == ["/help fixed 1 The menu stays open."]
  for (query, total) in [("?status=fixed", 1), ("?offset=1&limit=1", 2)] {
    sent = shop.get("barriers{query}")
    expect shop.barriers(query) == ["nav fixed 0"] and sent.int_at("total") == total
    expect sent.json_at("counts") == `{"failing":1,"to_retest":0,"fixed":1,"gone":0}`
  }
}

fn Releases.bring_back_old_menu(self) {
  (shop, pay) = (@escape, "/pay nav.wide@2 pay.card@2")
  shop.release(["/ nav.wide@2", "/about nav.wide", "/help nav.wide@2", pay])
  expect shop.barriers() == ["nav failing 1", "pay failing 1"]
  expect shop.barrier_pages("nav.wide") == ["/help fixed 1 The menu stays open."]

  shop.release(["/ nav.wide@2", "/about nav.wide", "/help nav.wide nav.wide@2", pay])
  expect shop.barriers() == ["nav failing 2", "pay failing 1"]
  expect shop.barrier_pages("nav.wide") == ["/help failing 1 The menu stays open."]
}

fn Releases.dispute_third_menu(self) {
  shop = @escape
  shop.release([
    "/ nav.wide@3",
    "/about nav.wide@3",
    "/help nav.wide@3",
    "/pay nav.wide@3 pay.card@2",
  ])
  expect shop.record("/pay", "nav.wide@3", :failed, "Back again.").status() == 200
  expect shop.sample() == ["/pay planned"] and shop.is_complete()
  expect shop.barriers() == ["nav failing 4", "pay failing 1"]
  expect shop.barrier_pages("nav.wide")
    == ["/help failing 1 The menu stays open.", "/pay failing 3 Back again."]

  expect shop.record("/pay", "nav.wide@3", :passed, "I had the wrong build.").status() == 200
  expect shop.barriers() == ["pay failing 1", "nav to_retest 0"]
  expect shop.barrier_pages("nav.wide") == ["/help to_retest 1 The menu stays open."]
  expect shop.sample() == ["/pay planned", "/help retest"]

  tess = Underway { ..shop, tester: join_as(shop.lead, shop.audit, "tess", "tester") }
  expect tess.record("/help", "nav.wide@3", :failed, "Only here.").body == `{"is_conflicted":true}`
  expect shop.sample() == ["/pay planned", "/ conflict", "/about conflict", "/help conflict"]
  expect shop.barriers() == ["nav failing 1", "pay failing 1"]
}

fn Releases.remove_failed_page(self) {
  shop = @escape
  shop.release(["/ nav.wide@4", "/about nav.wide@4", "/pay nav.wide@4 pay.card@2"])
  expect shop.barriers() == ["pay failing 1", "nav to_retest 0"]
  expect shop.barrier_pages("nav.wide") == ["/help gone 3 Only here."]

  expect shop.record("/pay", "nav.wide@4", :passed, note: "").status() == 200
  expect shop.is_complete() and shop.barriers() == ["pay failing 1", "nav gone 0"]

  expect shop.lead.delete("{shop.audit}/checks/{@labels.check_id}").status() == 204
  expect shop.barriers() == ["nav gone 0"] and @labels.pages_of_barrier("pay.card").status() == 404
}

fn before_and_after_restart(expectations: fn()) {
  expectations()
  kill()
  start([])
  expectations()
}

test "each failure is followed through releases, until a retest shows it fixed" with scenarios {
  with_server(() => {
    shop = payment_shop()
    audit = Releases {
      escape: shop.with_check("Escape", "menu"),
      labels: shop.with_check("Labels", "form"),
    }

    audit.fail_both()
    scenarios.wait(24h)
    audit.release_both()
    before_and_after_restart(() => audit.expect_retest_of_menu())

    passed = audit.escape.record("/help", "nav.wide@2", :passed, note: "")
    expect passed.status() == 200 and passed.body == `{"is_conflicted":false}`
    before_and_after_restart(() => audit.expect_fixed_menu())

    audit.bring_back_old_menu()
    audit.dispute_third_menu()
    audit.remove_failed_page()
  })
}

test "a retest that races a release never fixes the version that it didn't test" with scenarios {
  with_server(() => {
    shop = underway(["/a nav"])
    expect shop.record("/a", "nav", :failed).status() == 200
    shop.submit(["/a nav@2"])
    _ = simulate(only: [], () => tasks.map_index(2, i => {
      if i == 0 { shop.submit(["/a nav@3"]) } else { _ = shop.record("/a", "nav@2", :passed) }
    }))

    expect shop.barriers() == ["nav to_retest 0"] and not shop.is_complete()
  })
}

// Both pages show one version of the nav, which has these features.
fn menu_site(features: Features, word: Str = "nav.wide") -> Inventory {
  var site = inventory_of(["/ {word}", "/pay {word}"])
  site.components[0].variants[0].features = features
  site
}

// One audit of that site, where Tom records either check. Focus is for every variant, and Escape is
// for a menu.
data MenuShop { focus: Underway, escape: Underway, dev: TestClient }

fn MenuShop.new() -> MenuShop {
  lead = sign_up("ann")
  audit = new_audit(lead, "Shop")
  tester = join_as(lead, audit, "tom", "tester")
  focus = Underway { audit, check_id: add_check(lead, audit, "Focus"), lead, tester }
  dev = join_as(lead, audit, "dev", "developer")
  shop = MenuShop { focus, escape: focus.with_check("Escape", "menu"), dev }
  expect shop.submit(menu_site(["menu"])).status() == 200
  shop
}

fn MenuShop.submit(self, site: Inventory) -> Reply {
  @dev.put("{@focus.audit}/inventory", json.encode(site))
}

test "nobody outside an audit can tell what its testers found" with scenarios {
  set_time_limit(5m)
  two_worlds.run(with_server, worlds => {
    shop = underway(["/a nav", "/b nav"])
    bo = set_up_customer("bo").people[0]
    _ = worlds.secretly(
      owner: shop.lead,
      outsiders: [bo, anonymous()],
      () => shop.record("/a", "nav", :failed),
    )
  })
}

test "nobody outside an audit can tell how it's set up, or where its testers have been"
    with scenarios {
  set_time_limit(5m)
  secret = each("inventory", "check", "visit", "conflict")
  two_worlds.run(with_server, worlds => {
    shop = underway(["/a nav", "/b nav"])
    expect shop.record("/a", "nav", :passed).status() == 200
    bo = set_up_customer("bo").people[0]
    _ = worlds.secretly(owner: shop.lead, outsiders: [bo, anonymous()], () => match secret {
      "inventory" => shop.lead.put("{shop.audit}/inventory", json.encode(inventory_of(["/c map"])))
      "check" => shop.lead.delete("{shop.audit}/checks/{shop.check_id}")
      "visit" => shop.visit("/b")
      else => shop.record("/b", "nav", :failed)
    })

    worlds.also_get(["{shop.audit}/page?page=/b"])
  })
}

test "nobody outside an audit can tell that it exists" with scenarios {
  set_time_limit(5m)
  two_worlds.run(with_server, worlds => {
    (ann, bo) = (sign_up("ann"), set_up_customer("bo").people[0])
    _ = worlds.secretly(owner: ann, outsiders: [bo, anonymous()], () => create_audit(ann, "Shop"))
  })
}

test "a client can't tell who recorded a result, or what was noted about a pass" with scenarios {
  set_time_limit(5m)
  two_worlds.run(with_server, worlds => {
    shop = underway(["/a nav", "/b nav"])
    client = join_as(shop.lead, shop.audit, "cy", "client")
    expect shop.record("/a", "nav", :failed).status() == 200
    other = Underway { ..shop, tester: join_as(shop.lead, shop.audit, "tom", "tester") }
    third = Underway { ..shop, tester: shop.lead }
    _ = worlds.secretly_either(
      owner: shop.lead,
      outsiders: [client],
      () => other.record("/a", "nav", :passed, "Tess is wrong"),
      () => third.record("/a", "nav", :passed, "It works for me"),
    )
    worlds.also_get([
      "{shop.audit}/findings/pages?component=nav&version=1&variant=default&check_id={shop.check_id}",
      "{shop.audit}/{shop.barrier_route("nav")}",
    ])
  })
}

test "a client can't tell that a failure was withdrawn" with scenarios {
  set_time_limit(5m)
  two_worlds.run(with_server, worlds => {
    shop = underway(["/a nav", "/b nav"])
    client = join_as(shop.lead, shop.audit, "cy", "client")
    _ = worlds.secretly_either(
      owner: shop.lead,
      outsiders: [client],
      () => shop.record("/a", "nav", :passed),
      () => {
        expect shop.record("/a", "nav", :failed).status() == 200
        shop.record("/a", "nav", :passed, "It was the wrong build")
      },
    )
    worlds.also_get([
      "{shop.audit}/findings/pages?component=nav&version=1&variant=default&check_id={shop.check_id}",
      "{shop.audit}/{shop.barrier_route("nav")}",
    ])
  })
}

// Tom makes a conflict by failing a check that has passed everywhere, and then takes that back.
fn Underway.slip_on(self, page: Str) -> Reply {
  expect @record(page, "nav.wide", :failed, "Stuck on {page}").body == `{"is_conflicted":true}`
  @record(page, "nav.wide", :passed, "It was the wrong build")
}

test "a client can't tell which withdrawn failure caused a conflict" with scenarios {
  set_time_limit(5m)
  two_worlds.run(with_server, worlds => {
    MenuShop { focus, escape, .. } = MenuShop()
    client = join_as(focus.lead, focus.audit, "cleo", "client")
    for shop in [focus, escape] {
      for page in ["/", "/pay"] {
        expect shop.record(page, "nav.wide", :passed).status() == 200
      }

      worlds.also_get([
        "{shop.audit}/findings/pages?component=nav&version=1&variant=wide&check_id={shop.check_id}",
        "{shop.audit}/{shop.barrier_route("nav.wide")}",
      ])
    }

    _ = worlds.secretly_either(
      owner: focus.lead,
      outsiders: [client],
      () => focus.slip_on("/pay"),
      () => escape.slip_on("/"),
    )
  })
}

test "each role may use just the routes that README.md gives it" with scenarios {
  role = each("lead", "developer", "tester", "client")
  with_server(() => {
    shop = underway(["/a nav"])
    expect shop.record("/a", "nav", :failed).status() == 200
    (audit, person) = (shop.audit, join_as(shop.lead, shop.audit, "pat", role))
    own = Underway { ..shop, lead: person, tester: person }
    (everyone, workers) = ("lead developer tester client", "lead developer tester")
    calls: List<(Reply, Str)> = [
      (own.get("report"), everyone),
      (own.get("findings"), everyone),
      (own.pages_of_finding("nav"), everyone),
      (own.get("barriers"), everyone),
      (own.pages_of_barrier("nav"), everyone),
      (own.get("people"), workers),
      (own.get("inventory"), workers),
      (own.get("checks"), workers),
      (own.get("results"), workers),
      (own.get("sample"), workers),
      (own.get("next"), workers),
      (own.get("page?page=/a"), workers),
      (own.record("/a", "nav", :failed), "lead tester"),
      (own.visit("/a"), "lead tester"),
      (person.put("{audit}/inventory", json.encode(inventory_of(["/b nav"]))), "lead developer"),
      (person.post("{audit}/checks", `{"title":"Name","method":"keyboard"}`), "lead"),
      (person.delete("{audit}/checks/{shop.check_id}"), "lead"),
      (person.put("{audit}/people/tess", `{"role":"client"}`), "lead"),
      (person.delete("{audit}/people/tess"), "lead"),
    ]

    for (reply, allowed) in calls {
      expect if allowed.words().has(role) {
        200 <= reply.status() < 300
      } else {
        reply.status() == 403
      }
    }
  })
}

fn compare_with_model(moves: [Move]) {
  with_server(() => {
    ann = sign_up("ann")
    audit = new_audit(ann, "Shop")
    (tess, cy) = (join_as(ann, audit, "tess", "tester"), join_as(ann, audit, "cy", "client"))
    twins.play(audit, ann, tess, cy, moves)
  })
}

type Moves = List<Move> where it.size <= 24

test "the server agrees with a plain model, and its guide leaves nothing untested" (moves: Moves)
    with scenarios {
  set_time_limit(120s)
  compare_with_model(moves)
}

// Generated lists of moves are mostly short, and a slow test gets few of them.
test "the server agrees with the model through long audits" with scenarios {
  set_time_limit(120s)
  var rng = random.new(u64(each(0..12)))
  compare_with_model(List.filled_by(40, _ => twins.random_move(edit rng)))
}

test "the server agrees with the model through many releases" with scenarios {
  set_time_limit(120s)
  var rng = random.new(u64(each(0..12)))
  compare_with_model(List.filled_by(40, _ => twins.random_release_move(edit rng)))
}

test "the server agrees with the model as features come and go" with scenarios {
  set_time_limit(120s)
  var rng = random.new(u64(each(0..8)))
  compare_with_model(List.filled_by(40, _ => twins.random_feature_move(edit rng)))
}

// The searches below find each route by themselves, and copy the requests that are sent here.
fn set_up_customer(name: Str) -> Customer {
  (lead, spare) = (sign_up(name), log_in(name))
  audit = new_audit(lead, name)
  tester = join_as(lead, audit, "{name}-tester", "tester")
  developer = join_as(lead, audit, "{name}-developer", "developer")
  client = join_as(lead, audit, "{name}-client", "client")
  leaver = join_as(lead, audit, "{name}-leaver", "lead")
  site =
    inventory_of(["/{name} nav", "/{name}/cart nav form"], journey: ["/{name}", "/{name}/cart"])
  expect developer.put("{audit}/inventory", json.encode(site)).status() == 200
  shop = Underway { audit, check_id: add_check(lead, audit, "{name} focus"), lead, tester }
  expect shop.record("/{name}", "nav", :failed, "{name} lost the focus").status() == 200
  expect shop.record("/{name}/cart", "nav", :passed, "{name} kept the focus").status() == 200
  expect shop.pages_of_finding("nav").status() == 200
  expect shop.pages_of_finding("nav", "&from=/{name}").status() == 200
  expect shop.pages_of_barrier("nav").status() == 200
  expect shop.visit("/{name}").status() == 204
  expect shop.get("page?page=/{name}").status() == 200

  Customer {
    people: [lead, tester, developer, client],
    refused: [
      (
        client,
        "/audits/:audit/* except /audits/:audit/report /audits/:audit/findings/* /audits/:audit/barriers/*",
      ),
      (tester, "PUT /audits/:audit/inventory"),
      (tester, "POST DELETE /audits/:audit/checks/*"),
      (developer, "POST /audits/:audit/results"),
      (developer, "POST /audits/:audit/visits"),
      (developer, "POST DELETE /audits/:audit/checks/*"),
    ],
    leavers: [
      (spare, spare.new_request("POST", "/logout", "")),
      (leaver, lead.new_request("DELETE", "{audit}/people/{name}-leaver", "")),
    ],
  }
}

test "each route keeps audits apart" with scenarios {
  set_time_limit(5m)

  // Accounts belong to no audit, so a lead may name anyone's. That gives the lead nothing of
  // theirs.
  access_test.run(with_server, set_up_customer, [
    :shared_input("PUT /audits/:audit/people/:name", "name"),
  ])
}

test "no sequence of requests breaks a rule" (seed: request_search.Seed) with scenarios {
  request_search.run(with_server, seed, set_up_customer)
}
