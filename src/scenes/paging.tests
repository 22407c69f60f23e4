// Reading a long list a part at a time.
import server/scenarios { TestClient }
import /src/fixtures { inventory_of }
import ./helpers { Shop, barrier_pages_route, lead_of_new_audit, rows, with_server }

with scenarios

// Follows a list two items at a time, and returns all of its `rows`.
fn read_list(account: TestClient, path: Str, list: Str, fields: [Str]) -> List<Text> {
  var items = List<Text>(), cursor = ""
  for _ in 0..10 {
    sent = account.get("{path}?limit=2&from={cursor.percent_encode()}")
    expect sent.int_at("{list}.size") <= 2
    items.append(rows(sent, list, fields))

    if not sent.contains(`"next"`) { break }
    cursor = sent.text_at("next")
  }

  items
}

test "the pages of a list have each audit or result once, as it was sent" {
  with_server(() => {
    Shop { ann, tom, .. } = Shop(inventory_of(["/a form nav", "/b nav.small@2"]))
    focus = ann.add_check("Focus")
    for name in ["Bank", "Zoo"] { _ = lead_of_new_audit(ann.account, name) }
    expect read_list(ann.account, "/audits", "audits", ["name"]) == ["Shop", "Bank", "Zoo"]

    tom.record(focus, "/a", "form", :failed, "Unlabeled")
    tom.record(focus, "/a", "nav", :passed, "Fine")
    tom.record(focus, "/b", "nav.small@2", :failed, "Trapped")
    fields = ["page", "component", "version", "variant", "outcome", "note"]
    expect read_list(ann.account, ann.path("results"), "results", fields) == [
      "/a form 1 default failed Unlabeled",
      "/a nav 1 default passed Fine",
      "/b nav 2 small failed Trapped",
    ]
  })
}

test "the barriers' routes treat a window, and a missing inventory, as the findings do" {
  with_server(() => {
    Shop { ann, tom, .. } = Shop(inventory_of(["/é nav map", "/b nav form", "/B nav"]))
    focus = ann.add_check("Focus")
    for page in ["/é", "/b", "/B"] { tom.record(focus, page, "nav", :failed) }
    tom.record(focus, "/é", "map", :failed)
    tom.record(focus, "/b", "form", :failed)

    nav_pages = barrier_pages_route(focus, "nav")
    for i, (component, page) in [("nav", "/B"), ("form", "/b"), ("map", "/é")] {
      barriers = ann.get("barriers?status=&offset={i}&limit=1")
      expect barriers.int_at("total") == 3 and barriers.int_at("barriers.size") == 1
      expect barriers.text_at("barriers.0.component") == component

      pages = ann.get("{nav_pages}&offset={i}&limit=1")
      expect pages.int_at("total") == 3 and pages.int_at("pages.size") == 1
      expect pages.text_at("pages.0.page") == page
    }

    expect ann.get("barriers?offset=9").json_at("barriers") == "[]"
    expect ann.get("{nav_pages}&offset=9").body == `{"total":3,"pages":[]}`

    in_empty_audit = lead_of_new_audit(ann.account, "Bank")
    for (caller, query) in [
      (ann, "limit=0"),
      (ann, "limit=201"),
      (ann, "offset=-1"),
      (in_empty_audit, "limit=1"),
    ] {
      refusal = caller.get("findings?{query}")
      for reply in [caller.get("barriers?{query}"), caller.get("{nav_pages}&{query}")] {
        expect reply.status() == refusal.status() and reply.body == refusal.body
      }
    }
  })
}
