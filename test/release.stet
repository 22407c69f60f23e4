// Runs the built server on a full audit whose results are all failures, after a release that gives
// every component a new version.
import exec
import json
import tasks
import web
import ./support/large {
  add_check, check_count, check_equal, check_next, component, inventory, largest_inventory,
  new_audit, page_count, page_showing, put, record, result_count, sign_up, start, variant,
  variants_per_page,
}

const variant_count = 2_000
const rare_count = variant_count - variants_per_page

// The variants that are on nearly every page fail every check, between them on the last 9,000
// pages. That's the most work for each barrier. Each of the other failures is a barrier of its own.
const common_failures = 45_000

fn fill_with_failures(api: web.Client, id: Str, check_ids: [Text]) {
  _ = tasks.map_index(common_failures, max_tasks: 100, i => {
    check_id = check_ids[i / variants_per_page % check_count]
    record(api, id, 1_000 + i / 5, i % variants_per_page, check_id, "failed")
  })

  _ = tasks.map_index(result_count - common_failures, max_tasks: 100, i => {
    number = variants_per_page + i % rare_count
    record(api, id, number / variants_per_page, number, check_ids[i / rare_count], "failed")
  })
}

fn get_promptly(api: web.Client, path: Url) -> json.Doc {
  web.Client { ..api, timeout: 5s }.get(path).json()
}

fn read_after_release(api: web.Client, id: Str, first_check: Str) {
  barrier_count = variants_per_page * check_count + result_count - common_failures
  barriers = get_promptly(api, "/audits/{id}/barriers?limit=200")
  check_equal("the number of barriers", barriers.at("total").int(), barrier_count)
  check_equal("the number to retest", barriers.at("counts").at("to_retest").int(), barrier_count)

  pages = get_promptly(
    api,
    "/audits/{id}/barriers/pages?component=component-0&variant=plain&check_id={first_check}",
  )
  check_equal("the first barrier's pages", pages.at("total").int(), 12)

  // The first 100 pages are the planned ones.
  sample = get_promptly(api, "/audits/{id}/sample")
  wanted = List.filled_by(9_100, i => "/{if i < 100 { i } else { i + 900 }}")
  if sample.at("pages").items().map(stop => stop.at("page").text()) != wanted {
    panic("the sample isn't the planned pages and then those that failed")
  }

  report = get_promptly(api, "/audits/{id}/report")
  check_equal("untested", report.at("counts").at("untested").int(), page_count)
  check_next(api, id, "409 audit_full")
}

// One page shows 100 versions of a variant that failed every check there, so its reply has 20,000
// of the longest notes.
fn read_most_retests(api: web.Client) {
  id = new_audit(api, variants_per_page)
  for _ in 0..check_count { record(api, id, 0, 0, add_check(api, id), "failed") }

  components = List.filled_by(100, i => component(0, "2.{i}"))
  shows = List.filled_by(100, i => variant(0, "2.{i}").finish())
  _ = api.request("/audits/{id}/inventory", put(inventory(components, [page_showing(0, shows)])))

  sent = api.request("/audits/{id}/page?page=/0", web.Request { max_body: 100 << 20 }).json()
  last_line = sent.at("shows").item(99).at("checks").item(check_count - 1)
  check_equal("the last note's size", last_line.at("retest").at("note").text().size, 2_000)
}

fn main() {
  server = start()
  api = sign_up("ann")
  id = new_audit(api, variant_count)
  check_ids = List.filled_by(check_count, _ => add_check(api, id))
  fill_with_failures(api, id, check_ids)

  // An inventory of the same versions has to be checked against every one of those failures.
  _ = api.request("/audits/{id}/inventory", put(largest_inventory(variant_count)))

  _ = api.request("/audits/{id}/inventory", put(largest_inventory(variant_count, version: "2")))
  read_after_release(api, id, check_ids[0])
  read_most_retests(api)

  if exec.stop(server, :term, 10s) is not :exited(0) { panic("the server didn't stop cleanly") }
}
