// Runs the built server on data that an earlier build saved, and that no request can make today.
//
// support/old-data is that build's data folder. lee@example.com created "Lee 1" and "Lee 2", and
// made ann a lead of both. kim@example.com is in no audit.
import exec
import io
import web
import ./support/large { check_equal, log_in, put, start }

const old_data = embed "support/old-data/"

fn audit_named(api: web.Client, name: Str) -> Text {
  listed = api.get("/audits").json()
  for audit in listed.at("audits").items() {
    if audit.at("name").text() == name { return audit.at("id").text() }
  }

  panic("an audit is missing")
}

fn get() -> web.Request { web.Request {} }
fn delete() -> web.Request { web.Request { method: "DELETE" } }

fn check_status(api: web.Client, path: Url, request: web.Request, wanted: Int) {
  found = api.send(path, request).status() else panic("no reply came")
  if found != wanted {
    panic("{request.method} {path} gives {found}, and not {wanted}")
  }
}

fn manage_addresses() {
  (ann, lee) = (log_in("ann"), log_in("lee@example.com"))
  (first, second) = (audit_named(lee, "Lee 1"), audit_named(lee, "Lee 2"))
  as_client = put(`{"role":"client"}`)

  check_status(ann, "/audits/{first}/people/lee@example.com", as_client, 204)
  check_status(lee, "/audits/{first}/people/ann", delete(), 403)
  check_status(ann, "/audits/{first}/people/lee%40example.com", delete(), 204)
  check_status(lee, "/audits/{first}/people", get(), 404)
  for name in ["lee@example.com", "kim@example.com"] {
    check_status(ann, "/audits/{first}/people/{name}", as_client, 404)
    check_status(ann, "/audits/{first}/people/{name}", delete(), 404)
  }

  check_status(lee, "/audits/{second}/people/lee@example.com", delete(), 204)
  check_equal("Lee's audits", lee.get("/audits").json().at("audits").items().count(), 0)
}

fn main() {
  io.make_folders("data")
  for (name, contents) in old_data { io.save("data/{name}", contents) }
  server = start()

  manage_addresses()

  if exec.stop(server, :term, 10s) is not :exited(0) { panic("the server didn't stop cleanly") }
}
