// These tests run the real server on a simulated network, disk and clock.
import json
import random
import tasks
import server/access_test { Customer }
import server/request_search
import server/scenarios { Reply, TestClient, anonymous, as_user, checkpoint, kill, start }
import server/two_worlds
import ./evidence { Outcome }
import ./fixtures { inventory_of, variant }
import ./inventory { Features, Inventory, Page, VariantEntry }
import ./twins { Move }

const agency_key = "0123456789abcdef"

fn with_server(scenario: fn()) {
  scenarios.run(main, settings: ["AGENCY_KEY={agency_key}"], scenario)
}

fn sign_up(name: Str) -> TestClient {
  as_user(name).with_login(anonymous().post("/join", "name={name}&password={name}+password", :form))
}

fn log_in(name: Str) -> TestClient {
  as_user(name)
    .with_login(anonymous().post("/login", "name={name}&password={name}+password", :form))
}

fn create_audit(caller: TestClient, name: Str, key: Str = agency_key) -> Reply {
  caller.with_header("agency-key", key).post("/audits", json.object().put("name", name).finish())
}

// Returns the new audit's path.
fn new_audit(lead: TestClient, name: Str) -> Text {
  "/audits/{create_audit(lead, name).text_at("id")}"
}

fn join_as(lead: TestClient, audit: Str, name: Str, role: Str) -> TestClient {
  person = sign_up(name)
  expect lead.put("{audit}/people/{name}", json.object().put("role", role).finish()).status() == 204
  person
}

// Returns the new check's id.
fn add_check(lead: TestClient, audit: Str, title: Str, applies_to: List<Text> = []) -> Text {
  body = json.object().put("title", title).put("method", "keyboard").put("applies_to", applies_to)
  lead.post("{audit}/checks", body.finish()).text_at("id")
}

// An audit that's under way. It has one check, which is for every variant.
data Underway { audit: Text, check_id: Text, lead: TestClient, tester: TestClient }

fn underway(lines: [Str], journey: [Str] = []) -> Underway {
  lead = sign_up("ann")
  audit = new_audit(lead, "Shop")
  tester = join_as(lead, audit, "tess", "tester")
  shop = Underway { audit, check_id: add_check(lead, audit, "Focus"), lead, tester }
  shop.submit(lines, journey)
  shop
}

fn Underway.submit(self, lines: [Str], journey: [Str] = []) {
  expect @lead.put("{@audit}/inventory", json.encode(inventory_of(lines, journey))).status() == 200
}

fn Underway.get(self, route: Str) -> Reply { @lead.get("{@audit}/{route}") }

// `more` is added to the body's fields.
fn Underway.record(
  self,
  page: Str,
  word: Str,
  outcome: Outcome,
  note: Str = "Focus is lost",
  more: Str = "",
) -> Reply {
  subject = variant(word)
  body = json.object()
    .put("page", page)
    .put("component", subject.component)
    .put("version", subject.version)
    .put("variant", subject.name)
    .put("check_id", @check_id)
    .put("outcome", outcome)
    .put("note", note)
  @tester.post("{@audit}/results", body.finish().trim_suffix(`}`) + more + `}`)
}

fn Underway.visit(self, page: Str) -> Reply {
  @tester.post("{@audit}/visits", json.object().put("page", page).finish())
}

fn Underway.pages_of_finding(self, component: Str, more: Str = "") -> Reply {
  @get("findings/pages?component={component}&version=1&variant=default&check_id={@check_id}{more}")
}

fn Underway.barrier_route(self, word: Str) -> Text {
  subject = variant(word)
  "barriers/pages?component={subject.component}&variant={subject.name}&check_id={@check_id}"
}

fn Underway.pages_of_barrier(self, word: Str, more: Str = "") -> Reply {
  @get(@barrier_route(word) + more)
}

// Returns the same audit, with the new check as the one that its tester records.
fn Underway.with_check(self, title: Str, feature: Text) -> Underway {
  Underway { ..self, check_id: add_check(@lead, @audit, title, [feature]) }
}

// Both pages show one version of the nav, which has these features.
fn menu_site(features: Features, word: Str = "nav.wide") -> Inventory {
  var site = inventory_of(["/ {word}", "/pay {word}"])
  site.components[0].variants[0].features = features
  site
}

// One audit of that site, where Tom records either check. Focus is for every variant, and Escape is
// for a menu.
data MenuShop { focus: Underway, escape: Underway, dev: TestClient }

fn MenuShop.new() -> MenuShop {
  lead = sign_up("ann")
  audit = new_audit(lead, "Shop")
  tester = join_as(lead, audit, "tom", "tester")
  focus = Underway { audit, check_id: add_check(lead, audit, "Focus"), lead, tester }
  dev = join_as(lead, audit, "dev", "developer")
  shop = MenuShop { focus, escape: focus.with_check("Escape", "menu"), dev }
  expect shop.submit(menu_site(["menu"])).status() == 200
  shop
}

fn MenuShop.submit(self, site: Inventory) -> Reply {
  @dev.put("{@focus.audit}/inventory", json.encode(site))
}

test "nobody outside an audit can tell what its testers found" with scenarios {
  set_time_limit(5m)
  two_worlds.run(with_server, worlds => {
    shop = underway(["/a nav", "/b nav"])
    bo = set_up_customer("bo").people[0]
    _ = worlds.secretly(
      owner: shop.lead,
      outsiders: [bo, anonymous()],
      () => shop.record("/a", "nav", :failed),
    )
  })
}

test "nobody outside an audit can tell how it's set up, or where its testers have been"
    with scenarios {
  set_time_limit(5m)
  secret = each("inventory", "check", "visit", "conflict")
  two_worlds.run(with_server, worlds => {
    shop = underway(["/a nav", "/b nav"])
    expect shop.record("/a", "nav", :passed).status() == 200
    bo = set_up_customer("bo").people[0]
    _ = worlds.secretly(owner: shop.lead, outsiders: [bo, anonymous()], () => match secret {
      "inventory" => shop.lead.put("{shop.audit}/inventory", json.encode(inventory_of(["/c map"])))
      "check" => shop.lead.delete("{shop.audit}/checks/{shop.check_id}")
      "visit" => shop.visit("/b")
      else => shop.record("/b", "nav", :failed)
    })

    worlds.also_get(["{shop.audit}/page?page=/b"])
  })
}

test "nobody outside an audit can tell that it exists" with scenarios {
  set_time_limit(5m)
  two_worlds.run(with_server, worlds => {
    (ann, bo) = (sign_up("ann"), set_up_customer("bo").people[0])
    _ = worlds.secretly(owner: ann, outsiders: [bo, anonymous()], () => create_audit(ann, "Shop"))
  })
}

test "a client can't tell who recorded a result, or what was noted about a pass" with scenarios {
  set_time_limit(5m)
  two_worlds.run(with_server, worlds => {
    shop = underway(["/a nav", "/b nav"])
    client = join_as(shop.lead, shop.audit, "cy", "client")
    expect shop.record("/a", "nav", :failed).status() == 200
    other = Underway { ..shop, tester: join_as(shop.lead, shop.audit, "tom", "tester") }
    third = Underway { ..shop, tester: shop.lead }
    _ = worlds.secretly_either(
      owner: shop.lead,
      outsiders: [client],
      () => other.record("/a", "nav", :passed, "Tess is wrong"),
      () => third.record("/a", "nav", :passed, "It works for me"),
    )
    worlds.also_get([
      "{shop.audit}/findings/pages?component=nav&version=1&variant=default&check_id={shop.check_id}",
      "{shop.audit}/{shop.barrier_route("nav")}",
    ])
  })
}

test "a client can't tell that a failure was withdrawn" with scenarios {
  set_time_limit(5m)
  two_worlds.run(with_server, worlds => {
    shop = underway(["/a nav", "/b nav"])
    client = join_as(shop.lead, shop.audit, "cy", "client")
    _ = worlds.secretly_either(
      owner: shop.lead,
      outsiders: [client],
      () => shop.record("/a", "nav", :passed),
      () => {
        expect shop.record("/a", "nav", :failed).status() == 200
        shop.record("/a", "nav", :passed, "It was the wrong build")
      },
    )
    worlds.also_get([
      "{shop.audit}/findings/pages?component=nav&version=1&variant=default&check_id={shop.check_id}",
      "{shop.audit}/{shop.barrier_route("nav")}",
    ])
  })
}

// Tom makes a conflict by failing a check that has passed everywhere, and then takes that back.
fn Underway.slip_on(self, page: Str) -> Reply {
  expect @record(page, "nav.wide", :failed, "Stuck on {page}").body == `{"is_conflicted":true}`
  @record(page, "nav.wide", :passed, "It was the wrong build")
}

test "a client can't tell which withdrawn failure caused a conflict" with scenarios {
  set_time_limit(5m)
  two_worlds.run(with_server, worlds => {
    MenuShop { focus, escape, .. } = MenuShop()
    client = join_as(focus.lead, focus.audit, "cleo", "client")
    for shop in [focus, escape] {
      for page in ["/", "/pay"] {
        expect shop.record(page, "nav.wide", :passed).status() == 200
      }

      worlds.also_get([
        "{shop.audit}/findings/pages?component=nav&version=1&variant=wide&check_id={shop.check_id}",
        "{shop.audit}/{shop.barrier_route("nav.wide")}",
      ])
    }

    _ = worlds.secretly_either(
      owner: focus.lead,
      outsiders: [client],
      () => focus.slip_on("/pay"),
      () => escape.slip_on("/"),
    )
  })
}

test "each role may use just the routes that README.md gives it" with scenarios {
  role = each("lead", "developer", "tester", "client")
  with_server(() => {
    shop = underway(["/a nav"])
    expect shop.record("/a", "nav", :failed).status() == 200
    (audit, person) = (shop.audit, join_as(shop.lead, shop.audit, "pat", role))
    own = Underway { ..shop, lead: person, tester: person }
    (everyone, workers) = ("lead developer tester client", "lead developer tester")
    calls: List<(Reply, Str)> = [
      (own.get("report"), everyone),
      (own.get("findings"), everyone),
      (own.pages_of_finding("nav"), everyone),
      (own.get("barriers"), everyone),
      (own.pages_of_barrier("nav"), everyone),
      (own.get("people"), workers),
      (own.get("inventory"), workers),
      (own.get("checks"), workers),
      (own.get("results"), workers),
      (own.get("sample"), workers),
      (own.get("next"), workers),
      (own.get("page?page=/a"), workers),
      (own.record("/a", "nav", :failed), "lead tester"),
      (own.visit("/a"), "lead tester"),
      (person.put("{audit}/inventory", json.encode(inventory_of(["/b nav"]))), "lead developer"),
      (person.post("{audit}/checks", `{"title":"Name","method":"keyboard"}`), "lead"),
      (person.delete("{audit}/checks/{shop.check_id}"), "lead"),
      (person.put("{audit}/people/tess", `{"role":"client"}`), "lead"),
      (person.delete("{audit}/people/tess"), "lead"),
    ]

    for (reply, allowed) in calls {
      expect if allowed.words().has(role) {
        200 <= reply.status() < 300
      } else {
        reply.status() == 403
      }
    }
  })
}

fn compare_with_model(moves: [Move]) {
  with_server(() => {
    ann = sign_up("ann")
    audit = new_audit(ann, "Shop")
    (tess, cy) = (join_as(ann, audit, "tess", "tester"), join_as(ann, audit, "cy", "client"))
    twins.play(audit, ann, tess, cy, moves)
  })
}

type Moves = List<Move> where it.size <= 24

test "the server agrees with a plain model, and its guide leaves nothing untested" (moves: Moves)
    with scenarios {
  set_time_limit(120s)
  compare_with_model(moves)
}

// Generated lists of moves are mostly short, and a slow test gets few of them.
test "the server agrees with the model through long audits" with scenarios {
  set_time_limit(120s)
  var rng = random.new(u64(each(0..12)))
  compare_with_model(List.filled_by(40, _ => twins.random_move(edit rng)))
}

test "the server agrees with the model through many releases" with scenarios {
  set_time_limit(120s)
  var rng = random.new(u64(each(0..12)))
  compare_with_model(List.filled_by(40, _ => twins.random_release_move(edit rng)))
}

test "the server agrees with the model as features come and go" with scenarios {
  set_time_limit(120s)
  var rng = random.new(u64(each(0..8)))
  compare_with_model(List.filled_by(40, _ => twins.random_feature_move(edit rng)))
}

// The searches below find each route by themselves, and copy the requests that are sent here.
fn set_up_customer(name: Str) -> Customer {
  (lead, spare) = (sign_up(name), log_in(name))
  audit = new_audit(lead, name)
  tester = join_as(lead, audit, "{name}-tester", "tester")
  developer = join_as(lead, audit, "{name}-developer", "developer")
  client = join_as(lead, audit, "{name}-client", "client")
  leaver = join_as(lead, audit, "{name}-leaver", "lead")
  site =
    inventory_of(["/{name} nav", "/{name}/cart nav form"], journey: ["/{name}", "/{name}/cart"])
  expect developer.put("{audit}/inventory", json.encode(site)).status() == 200
  shop = Underway { audit, check_id: add_check(lead, audit, "{name} focus"), lead, tester }
  expect shop.record("/{name}", "nav", :failed, "{name} lost the focus").status() == 200
  expect shop.record("/{name}/cart", "nav", :passed, "{name} kept the focus").status() == 200
  expect shop.pages_of_finding("nav").status() == 200
  expect shop.pages_of_finding("nav", "&from=/{name}").status() == 200
  expect shop.pages_of_barrier("nav").status() == 200
  expect shop.visit("/{name}").status() == 204
  expect shop.get("page?page=/{name}").status() == 200

  Customer {
    people: [lead, tester, developer, client],
    refused: [
      (
        client,
        "/audits/:audit/* except /audits/:audit/report /audits/:audit/findings/* /audits/:audit/barriers/*",
      ),
      (tester, "PUT /audits/:audit/inventory"),
      (tester, "POST DELETE /audits/:audit/checks/*"),
      (developer, "POST /audits/:audit/results"),
      (developer, "POST /audits/:audit/visits"),
      (developer, "POST DELETE /audits/:audit/checks/*"),
    ],
    leavers: [
      (spare, spare.new_request("POST", "/logout", "")),
      (leaver, lead.new_request("DELETE", "{audit}/people/{name}-leaver", "")),
    ],
  }
}

test "each route keeps audits apart" with scenarios {
  set_time_limit(5m)

  // Accounts belong to no audit, so a lead may name anyone's. That gives the lead nothing of
  // theirs.
  access_test.run(with_server, set_up_customer, [
    :shared_input("PUT /audits/:audit/people/:name", "name"),
  ])
}

test "no sequence of requests breaks a rule" (seed: request_search.Seed) with scenarios {
  request_search.run(with_server, seed, set_up_customer)
}
