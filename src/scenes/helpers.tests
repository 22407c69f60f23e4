// What the tests in this folder share. Each runs the real server on a simulated network, disk and
// clock, and most begin with a `Shop`.
import json
import server/scenarios { Reply, TestClient, anonymous, as_user, kill, start }
import /src/evidence { Outcome }
import /src/fixtures { variant }
import /src/inventory { Inventory, Variant }
import /src/main

pub const agency_key = "0123456789abcdef"

pub fn with_server(scene: fn()) {
  scenarios.run(main.main, settings: ["AGENCY_KEY={agency_key}"], scene)
}

pub fn crash_and_restart() {
  kill()
  start([])
}

pub fn before_and_after_restart(expectations: fn()) {
  expectations()
  crash_and_restart()
  expectations()
}

pub fn sign_up(name: Str) -> TestClient { signed_in("/join", name) }
pub fn log_in(name: Str) -> TestClient { signed_in("/login", name) }

fn signed_in(route: Str, name: Str) -> TestClient {
  as_user(name).with_login(anonymous().post(route, "name={name}&password={name}+password", :form))
}

pub fn create_audit(account: TestClient, name: Str, key: Str = agency_key) -> Reply {
  account.with_header("agency-key", key).post("/audits", json.object().put("name", name).finish())
}

// An audit with no checks yet. Ann is its lead, Dev its developer, Tom its tester and Cleo its
// client.
pub data Shop { ann: Caller, dev: Caller, tom: Caller, cleo: Caller }

// `prefix` begins the name of the audit and of each account, so that a server can have several
// shops.
pub fn Shop.new(inventory: Inventory? = none, prefix: Str = "") -> Shop {
  ann = lead_of_new_audit(sign_up("{prefix}ann"), "{prefix}Shop")
  dev = ann.invite("{prefix}dev", "developer")
  tom = ann.invite("{prefix}tom", "tester")
  cleo = ann.invite("{prefix}cleo", "client")
  if inventory is some(first) { dev.submit(first) }
  Shop { ann, dev, tom, cleo }
}

// Someone who calls one audit's routes, whether or not they're in it. A method that returns a Reply
// leaves it for the test to judge, and any other expects its request to succeed.
pub data Caller { account: TestClient, audit_id: Text }

pub fn lead_of_new_audit(account: TestClient, name: Str) -> Caller {
  Caller { account, audit_id: create_audit(account, name).text_at("id") }
}

pub fn Caller.path(self, route: Str) -> Text { "/audits/{@audit_id}/{route}" }
pub fn Caller.get(self, route: Str) -> Reply { @account.get(@path(route)) }
pub fn Caller.post(self, route: Str, body: Str) -> Reply { @account.post(@path(route), body) }
pub fn Caller.put(self, route: Str, body: Str) -> Reply { @account.put(@path(route), body) }
pub fn Caller.delete(self, route: Str) -> Reply { @account.delete(@path(route)) }

// People

// Signs up someone who calls the same audit, but has no role in it.
pub fn Caller.outsider(self, name: Str) -> Caller {
  Caller { account: sign_up(name), audit_id: @audit_id }
}

// Signs up someone, and gives them a role.
pub fn Caller.invite(self, name: Str, role: Str) -> Caller {
  person = @outsider(name)
  expect @send_role(name, role).status() == 204
  person
}

pub fn Caller.send_role(self, name: Str, role: Str) -> Reply {
  @put("people/{name}", json.object().put("role", role).finish())
}

// The inventory and the checks

pub fn Caller.send_inventory(self, inventory: Inventory) -> Reply {
  @put("inventory", json.encode(inventory))
}

pub fn Caller.submit(self, inventory: Inventory) {
  expect @send_inventory(inventory).status() == 200
}

// Returns the new check's id.
pub fn Caller.add_check(self, title: Str, applies_to: List<Text> = []) -> Text {
  body = json.object().put("title", title).put("method", "keyboard").put("applies_to", applies_to)
  @post("checks", body.finish()).text_at("id")
}

pub fn Caller.retire_check(self, check_id: Str) {
  expect @delete("checks/{check_id}").status() == 204
}

// Results and visits

const usual_note = "Trap"

// `word` is read by `fixtures.variant`, and `replace` is that field's JSON.
pub fn Caller.send_result(
  self,
  check_id: Str,
  page: Str,
  word: Str,
  outcome: Outcome,
  note: Str = usual_note,
  replace: Str? = none,
) -> Reply {
  tested = variant(word)
  body = json.object()
    .put("page", page)
    .put("component", tested.component)
    .put("version", tested.version)
    .put("variant", tested.name)
    .put("check_id", check_id)
    .put("outcome", outcome)
    .put("note", note)
  @post(
    "results",
    (if replace is some(value) { body.raw("replace", value) } else { body }).finish(),
  )
}

pub fn Caller.record(
  self,
  check_id: Str,
  page: Str,
  word: Str,
  outcome: Outcome,
  note: Str = usual_note,
) {
  expect @send_result(check_id, page, word, outcome, note).status() == 200
}

pub fn Caller.send_visit(self, page: Str) -> Reply {
  @post("visits", json.object().put("page", page).finish())
}

pub fn Caller.visit(self, page: Str) { expect @send_visit(page).status() == 204 }

// Reading the audit

// Returns the next step in a few words, such as "/cart form@1" or "visit /pay".
pub fn Caller.next(self, query: Str = "") -> Text {
  step = @get("next{query}")
  match step.text_at("step") {
    "check" => "{step.text_at("page")} {step.text_at("component")}@{step.text_at("version")}"
    "visit" => "visit {step.text_at("page")}"
    else => step.text_at("step")
  }
}

// Each is in a few words, such as "/pay planned".
pub fn Caller.sample(self) -> List<Text> { rows(@get("sample"), "pages", ["page", "reason"]) }

pub fn Caller.is_complete(self) -> Bool { @get("report").json_at("is_complete") == "true" }

// Each is in a few words, such as "nav failing 4".
pub fn Caller.barriers(self, query: Str = "") -> List<Text> {
  rows(@get("barriers{query}"), "barriers", ["component", "status", "pages_affected"])
}

pub fn finding_pages_route(check_id: Str, word: Str) -> Text {
  Variant { component, version, name } = variant(word)
  "findings/pages?component={component}&version={version}&variant={name}&check_id={check_id}"
}

pub fn barrier_pages_route(check_id: Str, word: Str) -> Text {
  Variant { component, name, .. } = variant(word)
  "barriers/pages?component={component}&variant={name}&check_id={check_id}"
}

// Replies

// Returns these fields of each item of a list, joined by spaces.
pub fn rows(sent: Reply, list: Str, fields: [Str]) -> List<Text> {
  List.filled_by(sent.int_at("{list}.size"), i => {
    fields.map(field => sent.json_at("{list}.{i}.{field}").replace(`"`, "")).join(" ")
  })
}

pub fn expect_error(reply: Reply, status: Int, code: Str) {
  expect reply.status() == status and reply.text_at("error") == code
}

pub fn expect_bad_field(reply: Reply, field: Str) {
  expect reply.status() == 400 and reply.text_at("field") == field
}
