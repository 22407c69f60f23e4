// What the scripts share: starting the built server, and filling an audit of the largest size.
import exec
import json { Json }
import settings
import web

pub const page_count = 10_000
pub const variants_per_page = 20
pub const check_count = 200
pub const result_count = 100_000
const agency_key: Literal = "0123456789abcdef"

data Login is Json { name: Text, password: Text }
data Joined is Json { token: Text }
data Made is Json { id: Text }

// Starts the server, and waits until it says that it's ready.
pub fn start() -> exec.Child {
  program = settings.program("PROGRAM") else panic("PROGRAM isn't set")
  options = exec.Start {
    output: :pipe,
    settings: [exec.EnvVar { name: "AGENCY_KEY", value: "{agency_key}" }],
    overrides: exec.any_environment(),
  }

  :started(server) = exec.start(program, options) else panic("the server didn't start")
  if Exec.stream(server, :output)?.next() is none { panic("the server didn't start") }
  server
}

pub fn variant(number: Int, version: Str) -> json.Writer {
  json.object()
    .put("component", "component-{number}")
    .put("version", version)
    .put("variant", "plain")
}

pub fn component(number: Int, version: Str) -> Text {
  `{"name":"component-N","version":"V","variants":[{"name":"plain"}]}`
    .replace("N", "{number}")
    .replace("V", version)
}

pub fn page_showing(number: Int, shows: [Text]) -> Text {
  "\{\"path\":\"/{number}\",\"shows\":[{shows.join(",")}]\}"
}

pub fn inventory(components: [Text], pages: [Text]) -> Text {
  "\{\"components\":[{components.join(",")}],\"pages\":[{pages.join(",")}]\}"
}

// The first pages share out the variants. Each of the others shows what the first does.
pub fn largest_inventory(variant_count: Size, version: Str = "1") -> Text {
  pages = List.filled_by(page_count, i => {
    first = if i * variants_per_page < variant_count { i * variants_per_page } else { 0 }
    page_showing(i, List.filled_by(variants_per_page, j => variant(first + j, version).finish()))
  })

  inventory(List.filled_by(variant_count, i => component(i, version)), pages)
}

pub fn sign_up(name: Str) -> web.Client { signed_in("/join", name) }
pub fn log_in(name: Str) -> web.Client { signed_in("/login", name) }

fn signed_in(route: Url, name: Str) -> web.Client {
  url = settings.url("URL") else panic("URL isn't set")
  var api = web.Client { site: web.site(url), timeout: 60s }
  login = Login { name, password: "a long password" }
  token = api.post_json<Joined>(route, json.encode(login)).token
  api.auth = web.bearer_from_secret(copy token, url)
  api
}

pub fn put(body: Str) -> web.Request {
  web.Request { method: "PUT", body: :bytes("application/json", body) }
}

// Returns the new audit's id.
pub fn new_audit(api: web.Client, variant_count: Size) -> Text {
  staff = web.Client { ..api, headers: [("agency-key", agency_key)] }
  id = staff.post_json<Made>("/audits", `{"name":"Shop"}`).id
  _ = api.request("/audits/{id}/inventory", put(largest_inventory(variant_count)))
  id
}

// Returns the new check's id.
pub fn add_check(api: web.Client, id: Str) -> Text {
  wording = json.object()
    .put("title", "Focus")
    .put("method", "keyboard")
    .put("instructions", "a".repeat(4_000))
  api.post_json<Made>("/audits/{id}/checks", wording.finish()).id
}

pub fn record(api: web.Client, id: Str, page: Int, number: Int, check_id: Str, outcome: Str) {
  body = variant(number, "1")
    .put("page", "/{page}")
    .put("check_id", check_id)
    .put("outcome", outcome)
    .put("note", `"`.repeat(2_000))
  _ = api.post("/audits/{id}/results", :json(body.finish()))
}

pub fn check_equal(what: Literal, found: Int, wanted: Int) {
  if found != wanted { panic("{what} is {found}, and not {wanted}") }
}

// `wanted` is the name of a step, or the status and code of an error.
pub fn check_next(api: web.Client, id: Str, wanted: Literal, page: Int? = none) {
  path: Url = match page {
    some(number) => "/audits/{id}/next?page=/{number}"
    none => "/audits/{id}/next"
  }

  :response(reply) = api.send(path, web.Request {}) else panic("no reply came")
  sent = reply.json()
  found = if reply.ok() {
    sent.at("step").text()
  } else {
    "{reply.status} {sent.at("error").text()}"
  }

  if found != wanted { panic("/next gives {found}, and not {wanted}") }
}
