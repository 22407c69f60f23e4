// The report and the findings.
import json
import server/scenarios
import /src/evidence { Outcome }
import /src/fixtures { inventory_of, variant }
import ./helpers { Shop, before_and_after_restart, finding_pages_route, with_server }

with scenarios

test "the client's report keeps tested, inferred and untested pages apart" {
  with_server(() => {
    Shop { ann, tom, cleo, .. } = Shop(inventory_of(["/a nav", "/b nav", "/c nav", "/blank"]))
    focus = ann.add_check("Focus")
    expect cleo.get("report").json_at("is_complete") == "false"

    tom.record(focus, "/a", "nav", :passed)
    sent = cleo.get("report")
    expect sent.json_at("is_complete") == "true"
    expect sent.json_at("counts") == `{"total":4,"tested":1,"inferred":2,"untested":1}`
    expect sent.json_at("pages") == `{"tested":["/a"],"inferred":["/b","/c"],"untested":["/blank"]}`

    tom.record(focus, "/b", "nav", :failed)
    widened = cleo.get("report")
    expect widened.json_at("is_complete") == "false"
    expect widened.json_at("counts") == `{"total":4,"tested":2,"inferred":0,"untested":2}`
    expect widened.json_at("conflicts") == json.encode([variant("nav")])
    expect ann.get("report").text_at("conflicts.0.failed_on") == "/b"
  })
}

test "a visited page doesn't become tested through a result from another page" {
  with_server(() => {
    Shop { ann, tom, .. } =
      Shop(inventory_of(["/cart nav", "/pay nav"], journey: ["/cart", "/pay"]))
    focus = ann.add_check("Focus")
    tom.visit("/pay")
    tom.record(focus, "/cart", "nav", :failed)

    expect ann.get(finding_pages_route(focus, "nav")).json_at("inferred") == `["/pay"]`
    sent = ann.get("report")
    expect sent.json_at("pages") == `{"tested":["/cart"],"inferred":["/pay"],"untested":[]}`
    expect sent.json_at("is_complete") == "true"
  })
}

test "the report names a variant that no check applies to" {
  with_server(() => {
    ann = Shop(inventory_of(["/a nav form"])).ann
    focus = ann.add_check("Focus")
    _ = ann.add_check("Labels", ["form"])
    ann.retire_check(focus)
    expect ann.get("report").json_at("variants_without_checks") == json.encode([variant("nav")])
  })
}

test "a client's report names a conflict's variant, but not its check or pages" {
  with_server(() => {
    Shop { ann, dev, tom, cleo } = Shop(inventory_of(["/ nav.wide", "/pay nav.wide"]))
    focus = ann.add_check("Focus")
    _ = ann.add_check("Escape")
    bare = json.object().put("component", "nav").put("version", "1").put("variant", "wide")
    whole = bare.put("check_id", focus).put("passed_on", "/").put("failed_on", "/pay")

    tom.record(focus, "/", "nav.wide", :passed)
    for outcome in [Outcome.failed, Outcome.passed] {
      tom.record(focus, "/pay", "nav.wide", outcome)
      before_and_after_restart(() => {
        expect cleo.get("report").json_at("conflicts") == "[{bare.finish()}]"
        for worker in [ann, dev, tom] {
          expect worker.get("report").json_at("conflicts") == "[{whole.finish()}]"
        }
      })
    }
  })
}

test "the client receives findings in order, each with its pages and notes" {
  with_server(() => {
    Shop { ann, tom, cleo, .. } = Shop(inventory_of(["/a map nav", "/b nav", "/c form"]))
    focus = ann.add_check("Focus")
    tom.record(focus, "/a", "map", :failed, "It traps the focus")
    tom.record(focus, "/b", "nav", :failed, "No outline")
    tom.record(focus, "/c", "form", :passed)

    sent = cleo.get("findings")
    expect sent.int_at("total") == 2 and sent.text_at("findings.0.component") == "nav"
    expect sent.int_at("findings.0.pages_affected") == 2
    expect sent.json_at("findings.0.example") == `{"page":"/b","note":"No outline"}`
    expect ann.get("findings?offset=1&limit=1").int_at("findings.0.rank") == 2
    expect ann.get("findings?offset=9").int_at("findings.size") == 0

    pages = finding_pages_route(focus, "nav")
    expect ann.get(pages).body
      == `{"observed":[{"page":"/b","notes":["No outline"]}],"inferred":["/a"],"untested":[]}`
    expect ann.get("{pages}&from=/b").body
      == `{"observed":[{"page":"/b","notes":["No outline"]}],"inferred":[],"untested":[]}`
    expect ann.get("{pages}&from=/gone").status() == 404
    expect ann.get(finding_pages_route(focus, "form")).status() == 404
  })
}
