// Runs the built server on the most pages that it accepts: once with the most variants and checks,
// and once with the most results.
import exec
import json { Json }
import tasks
import web
import ./support/large {
  add_check, check_count, check_equal, check_next, new_audit, page_count, put, record, result_count,
  sign_up, start, variants_per_page,
}

data Sighting { notes: List<Text> }
data FindingPages is Json { observed: List<Sighting>, untested: List<Text>, next: Text? }

// The same 20 variants are on nearly every page, and fail every check, which is the most work for
// a report. Returns the new audit's id.
fn fill_with_checks(api: web.Client) -> Text {
  id = new_audit(api, variant_count: 2_000)
  check_ids = List.filled_by(check_count, _ => add_check(api, id))
  _ = tasks.map_index(variants_per_page, i => {
    for check_id in check_ids { record(api, id, 0, i, check_id, "failed") }
  })

  id
}

// Leaves room for one more result. The lead passes every variant on one page. All the other results
// are failures of the first, from 20 testers, so they make one finding.
fn fill_with_results(api: web.Client, id: Str, check_id: Str) {
  for number in 0..variants_per_page { record(api, id, 0, number, check_id, "passed") }
  testers = List.filled_by(20, i => sign_up("tester-{i}"))
  for i in 0..20 {
    _ = api.request("/audits/{id}/people/tester-{i}", put(`{"role":"tester"}`))
  }

  _ = tasks.map_index(result_count - variants_per_page - 1, max_tasks: 100, i => {
    record(testers[i % 20], id, 100 + i / 20, 0, check_id, "failed")
  })
}

fn read_most_checks(api: web.Client, id: Str) {
  planned = api.get("/audits/{id}/sample").json()
  check_equal("the sample's size", planned.at("pages").items().count(), 100)
  if api.get("/audits/{id}/next").json().at("page").text() != "/1" { panic("/1 isn't next") }

  report = api.get("/audits/{id}/report").json()
  check_equal("tested", report.at("counts").at("tested").int(), 1)
  check_equal("inferred", report.at("counts").at("inferred").int(), 9_900)
  check_equal("untested", report.at("counts").at("untested").int(), 99)

  findings = api.get("/audits/{id}/findings?limit=200").json()
  check_equal("the number of findings", findings.at("total").int(), 4_000)
  check_equal(
    "the first one's pages",
    findings.at("findings").item(0).at("pages_affected").int(),
    9_901,
  )
}

fn try_most_results(api: web.Client) {
  id = new_audit(api, variant_count: variants_per_page)
  check_id = add_check(api, id)
  fill_with_results(api, id, check_id)

  // The conflict has left a check open on each page that has no result of its own.
  check_next(api, id, "check")
  record(api, id, 1, 0, check_id, "failed")
  check_next(api, id, "409 audit_full")
  check_next(api, id, "409 audit_full", page: 2)
  check_next(api, id, "done", page: 0)

  // The audit is full, but a result that disagrees still has to stop the reuse of the first.
  record(api, id, 100, 1, check_id, "failed")
  check_next(api, id, "409 audit_full")
  report = api.get("/audits/{id}/report").json()
  check_equal("the number of conflicts", report.at("conflicts").items().count(), 2)
  if report.at("is_complete").bool() { panic("a full audit is called complete") }

  read_every_route(api, id, check_id)
}

// Each has to succeed, and to fit in the 16 MiB that a web.Client accepts.
fn read_every_route(api: web.Client, id: Str, check_id: Str) {
  for route in ["people", "inventory", "checks", "sample", "report"] {
    _ = api.get("/audits/{id}/{route}")
  }

  for route in ["results", "findings"] { _ = api.get("/audits/{id}/{route}?limit=200") }
  _ = api.get("/audits/{id}/page?page=/100")
  read_largest_finding(api, id, check_id)
}

// Between them, its replies have each page and each note once.
fn read_largest_finding(api: web.Client, id: Str, check_id: Str) {
  var cursor = "", pages = 0, notes = 0
  loop {
    sent = api.get_json<FindingPages>(
      "/audits/{id}/findings/pages?component=component-0&version=1&variant=plain&check_id={check_id}&from={cursor}"
    )
    pages += sent.observed.size + sent.untested.size
    notes += sent.observed.sum(seen => seen.notes.size)
    cursor = sent.next else break
  }

  check_equal("the finding's pages", pages, page_count - 1)  // It passed on the other.
  check_equal("the finding's notes", notes, result_count - variants_per_page)
}

// Its list has just doubled, so it takes the most memory for its length.
const costliest_item = `{"name":"c","features":["d"` + `,"x"`.repeat(16) + `]}`

// Each has its own place in `small_inventory`, and between them they're in each kind of list.
const list_items: List<Text> = [
  `{"name":"a","version":"1","variants":[{"name":"b"}]}`,
  `{"name":"b"}`,
  costliest_item,
  `"d"`,
  `{"path":"/e","shows":[]}`,
  `{"component":"a","version":"1","variant":"b"}`,
  `{"name":"f","pages":["/"]}`,
  `"/"`,
]

const small_inventory = `{"components":[{"name":"a","version":"1","variants":[{"name":"b"}]},`
  + `{"name":"a","version":"2","variants":[`
  + costliest_item
  + `]}],`
  + `"pages":[{"path":"/e","shows":[]},`
  + `{"path":"/g","shows":[{"component":"a","version":"1","variant":"b"}]}],`
  + `"journeys":[{"name":"f","pages":["/"]}]}`

// One item of a list is repeated for as long as the body may be.
fn send_too_many(api: web.Client, id: Str) {
  for item in list_items {
    items = "{item},".repeat(((32 << 20) - 1_000) / (item.size + 1)) + item
    reply = api.send("/audits/{id}/inventory", put(small_inventory.replace(item, items)))
    check_equal("the status", reply.status() else panic("no reply came"), 400)
  }
}

fn main() {
  var server = start()
  api = sign_up("ann")
  id = fill_with_checks(api)
  send_too_many(api, id)

  // It's all really on the disk.
  _ = exec.stop(server, :kill, 0s)
  server = start()

  read_most_checks(api, id)
  try_most_results(api)

  if exec.stop(server, :term, 10s) is not :exited(0) { panic("the server didn't stop cleanly") }
}
