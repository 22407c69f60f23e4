// Runs the built server on the largest site that it accepts, with the most checks. The same 20
// variants are on nearly every page, and fail every check, which is the most work for a report.
import exec
import json { Json }
import settings
import tasks
import web

const page_count = 10_000
const variant_count = 2_000
const variants_per_page = 20
const check_count = 200

data Login is Json { name: Text, password: Text }
data Joined is Json { token: Text }
data Made is Json { id: Text }

// Starts the server, and waits until it says that it's ready.
fn start() -> exec.Child {
  program = settings.program("PROGRAM") else panic("PROGRAM isn't set")
  options = exec.Start { output: :pipe, overrides: exec.any_environment() }
  :started(server) = exec.start(program, options) else panic("the server didn't start")
  if Exec.stream(server, :output)?.next() is none { panic("the server didn't start") }
  server
}

fn variant(number: Int) -> json.Writer {
  json.object().put("component", "component-{number}").put("version", "1").put("variant", "plain")
}

// The first 100 pages share out the variants. Each of the others shows what the first does.
fn largest_inventory() -> Text {
  components = List.filled_by(variant_count, i => {
    `{"name":"component-N","version":"1","variants":[{"name":"plain"}]}`.replace("N", "{i}")
  })

  pages = List.filled_by(page_count, i => {
    first = if i * variants_per_page < variant_count { i * variants_per_page } else { 0 }
    shows = List.filled_by(variants_per_page, j => variant(first + j).finish())
    "\{\"path\":\"/{i}\",\"shows\":[{shows.join(",")}]\}"
  })

  "\{\"components\":[{components.join(",")}],\"pages\":[{pages.join(",")}]\}"
}

// Returns the new audit's id.
fn fill_audit(api: web.Client) -> Text {
  id = api.post_json<Made>("/audits", `{"name":"Shop"}`).id
  site = largest_inventory()
  _ = api.request("/audits/{id}/inventory", web.Request {
    method: "PUT",
    body: :bytes("application/json", site),
  })

  check_ids = List.filled_by(check_count, i => {
    wording = json.object()
      .put("title", "Check {i}")
      .put("method", "keyboard")
      .put("instructions", "a".repeat(4_000))
    api.post_json<Made>("/audits/{id}/checks", wording.finish()).id
  })

  _ = tasks.map_index(variants_per_page, i => {
    for check_id in check_ids {
      failure = variant(i)
        .put("page", "/0")
        .put("check_id", check_id)
        .put("outcome", "failed")
        .put("note", "a".repeat(2_000))
      _ = api.post("/audits/{id}/results", :json(failure.finish()))
    }
  })

  id
}

fn check_equal(what: Literal, found: Int, wanted: Int) {
  if found != wanted { panic("{what} is {found}, and not {wanted}") }
}

fn main() {
  url = settings.url("URL") else panic("URL isn't set")
  var api = web.Client { site: web.site(url), timeout: 60s }, server = start()
  login = Login { name: "ann", password: "a long password" }
  token = api.post_json<Joined>("/join", json.encode(login)).token
  api.auth = web.bearer_from_secret(copy token, url)
  id = fill_audit(api)

  // It's all really on the disk.
  _ = exec.stop(server, :kill, 0s)
  server = start()

  planned = api.get("/audits/{id}/sample").json()
  check_equal("the sample's size", planned.at("pages").items().count(), 100)
  if api.get("/audits/{id}/next").json().at("page").text() != "/1" { panic("/1 isn't next") }

  report = api.get("/audits/{id}/report").json()
  check_equal("tested", report.at("counts").at("tested").int(), 1)
  check_equal("inferred", report.at("counts").at("inferred").int(), 9_900)
  check_equal("untested", report.at("counts").at("untested").int(), 99)

  findings = api.get("/audits/{id}/findings?limit=200").json()
  check_equal("the number of findings", findings.at("total").int(), 4_000)
  check_equal(
    "the first one's pages",
    findings.at("findings").item(0).at("pages_affected").int(),
    9_901,
  )

  if exec.stop(server, :term, 10s) is not :exited(0) { panic("the server didn't stop cleanly") }
}
