// Runs the built server on data that an earlier build saved, and that no request can make today.
//
// support/old-data is that build's data folder. lee@example.com created "Lee 1" and "Lee 2", and
// made ann a lead of both. kim@example.com is in no audit.
//
// Ann's other three audits began with the shop below, where tom passed a check for every variant on
// "/", and failed one for a menu. "Misspelled" was then given the feature "menus", and "Emptied" an
// inventory with no components. So was "Disputed", after a failure that tom withdrew had caused a
// conflict. In each, dev is the developer and cleo the client.
import exec
import io
import web
import ./support/large { check_equal, check_next, inventory, log_in, put, start, variant }

const old_data = embed "support/old-data/"

fn audit_named(api: web.Client, name: Str) -> Text {
  listed = api.get("/audits").json()
  for audit in listed.at("audits").items() {
    if audit.at("name").text() == name { return audit.at("id").text() }
  }

  panic("an audit is missing")
}

fn get() -> web.Request { web.Request {} }
fn post(body: Str) -> web.Request { web.Request { ..put(body), method: "POST" } }
fn delete() -> web.Request { web.Request { method: "DELETE" } }

fn check_status(api: web.Client, path: Url, request: web.Request, wanted: Int) {
  found = api.send(path, request).status() else panic("no reply came")
  if found != wanted {
    panic("{request.method} {path} gives {found}, and not {wanted}")
  }
}

fn manage_addresses() {
  (ann, lee) = (log_in("ann"), log_in("lee@example.com"))
  (first, second) = (audit_named(lee, "Lee 1"), audit_named(lee, "Lee 2"))
  as_client = put(`{"role":"client"}`)

  check_status(ann, "/audits/{first}/people/lee@example.com", as_client, 204)
  check_status(lee, "/audits/{first}/people/ann", delete(), 403)
  check_status(ann, "/audits/{first}/people/lee%40example.com", delete(), 204)
  check_status(lee, "/audits/{first}/people", get(), 404)
  for name in ["lee@example.com", "kim@example.com"] {
    check_status(ann, "/audits/{first}/people/{name}", as_client, 404)
    check_status(ann, "/audits/{first}/people/{name}", delete(), 404)
  }

  check_status(lee, "/audits/{second}/people/lee@example.com", delete(), 204)
  check_equal("Lee's audits", lee.get("/audits").json().at("audits").items().count(), 0)
}

fn shop(feature: Str) -> Text {
  nav = `{"name":"nav","version":"1","variants":[{"name":"wide","features":["F"]}]}`
  page = `{"path":"P","shows":[{"component":"nav","version":"1","variant":"wide"}]}`
  inventory([nav.replace("F", feature)], ["/", "/pay"].map(path => page.replace("P", path)))
}

fn check_refusal(api: web.Client, path: Url, request: web.Request, code: Literal) {
  :response(reply) = api.send(path, request) else panic("no reply came")
  if reply.status != 409 or reply.json().at("error").text() != code {
    panic("{request.method} {path} gives {reply.status}, and not 409 {code}")
  }
}

// The route and its list have the same name.
fn check_size(api: web.Client, id: Str, name: Literal, wanted: Int) {
  check_equal(name, api.get("/audits/{id}/{name}").json().at(name).items().count(), wanted)
}

fn bring_back_finding(dev: web.Client, id: Str) {
  check_status(dev, "/audits/{id}/inventory", put(shop("menu")), 200)
  sent = dev.get("/audits/{id}/findings").json()
  check_equal("the finding's pages", sent.at("findings").item(0).at("pages_affected").int(), 2)
}

fn mend_emptied(dev: web.Client, tom: web.Client) {
  id = audit_named(dev, "Emptied")
  for route in ["report", "next", "inventory", "sample", "findings", "barriers"] {
    check_refusal(dev, "/audits/{id}/{route}", get(), "no_inventory")
  }

  check_refusal(dev, "/audits/{id}/page?page=/", get(), "no_inventory")
  check_refusal(tom, "/audits/{id}/visits", post(`{"page":"/"}`), "no_inventory")
  result = variant(0, "1").put("page", "/").put("check_id", "any").put("outcome", "passed")
  check_refusal(tom, "/audits/{id}/results", post(result.finish()), "no_inventory")
  check_size(dev, id, "people", 4)
  check_size(dev, id, "checks", 2)
  check_size(dev, id, "results", 2)

  bring_back_finding(dev, id)
  check_next(dev, id, "visit")
  if dev.get("/audits/{id}/next").json().at("page").text() != "/" { panic("/ isn't next") }
}

fn mend_disputed(dev: web.Client) {
  id = audit_named(dev, "Disputed")
  check_status(dev, "/audits/{id}/inventory", put(shop("menu")), 200)
  report = dev.get("/audits/{id}/report").json()
  check_equal("the number of conflicts", report.at("conflicts").items().count(), 1)
}

fn mend_misspelled(dev: web.Client) {
  id = audit_named(dev, "Misspelled")
  check_size(dev, id, "findings", 0)
  barriers = dev.get("/audits/{id}/barriers").json()
  check_equal("the number that are gone", barriers.at("counts").at("gone").int(), 1)
  check_refusal(dev, "/audits/{id}/inventory", put(shop("menus")), "hides_failure")
  bring_back_finding(dev, id)
}

fn main() {
  io.make_folders("data")
  for (name, contents) in old_data { io.save("data/{name}", contents) }
  server = start()

  manage_addresses()
  dev = log_in("dev")
  mend_misspelled(dev)
  mend_emptied(dev, log_in("tom"))
  mend_disputed(dev)

  if exec.stop(server, :term, 10s) is not :exited(0) { panic("the server didn't stop cleanly") }
}
