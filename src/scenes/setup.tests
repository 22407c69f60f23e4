// Submitting an inventory, and adding checks.
import json
import tasks
import server/scenarios { Reply }
import /src/fixtures { inventory_of }
import /src/inventory { Features, Inventory, VariantEntry }
import ./helpers {
  Shop, before_and_after_restart, crash_and_restart, expect_bad_field, expect_error,
  lead_of_new_audit, with_server,
}

with scenarios

// Returns an inventory's JSON, with `more` added to the fields of its first page.
fn two_pages(more: Str) -> Text {
  json.encode(inventory_of(["/a", "/b nav"])).replace(`"shows":[]`, `"shows":[]` + more)
}

// Both of its pages show one version of the nav, which has these features.
fn nav_with(features: Features, version: Int = 1) -> Inventory {
  var inventory = inventory_of(["/ nav@{version}", "/pay nav@{version}"])
  inventory.components[0].variants[0].features = features
  inventory
}

fn wording(title: Str, method: Str, instructions: Str) -> Text {
  json.object().put("title", title).put("method", method).put("instructions", instructions).finish()
}

fn expect_hides_failure(reply: Reply, place: Str = "components[0].variants[0]") {
  expect_error(reply, 409, "hides_failure")
  expect reply.text_at("field") == "{place}.features"
  expect reply.text_at("message").contains("Restore the feature, or give a new version.")
}

test "an inventory is kept as it was sent, and a bad one says where it's wrong" {
  with_server(() => {
    ann = Shop().ann
    expect_error(ann.get("inventory"), 409, "no_inventory")

    body = json.encode(inventory_of(["/ nav", "/cart nav form"], journey: ["/cart"]))
    expect ann.put("inventory", body).json_at("sample") == `["/cart"]`

    refusal = ann.send_inventory(inventory_of(["/ nav"], journey: ["/pay"]))
    expect_bad_field(refusal, "journeys[0].pages[0]")
    expect ann.put("inventory", body.replace(`["form"]`, `["Form"]`)).status() == 400

    crash_and_restart()
    expect ann.get("inventory").body == body
  })
}

test "an inventory needs a component, though one of its pages may show nothing" {
  with_server(() => {
    Shop { ann, dev, tom, .. } = Shop(inventory_of(["/ nav", "/pay nav"]))
    tom.record(ann.add_check("Focus"), "/", "nav", :failed)

    expect_bad_field(dev.send_inventory(inventory_of(["/", "/pay"])), "components")
    expect ann.is_complete()
    expect ann.get("report").json_at("pages")
      == `{"tested":["/"],"inferred":["/pay"],"untested":[]}`

    dev.submit(inventory_of(["/ nav", "/pay nav", "/blank"]))
  })
}

test "a mark is kept until the next inventory, and only true or false is accepted" {
  with_server(() => {
    ann = Shop().ann
    marked = two_pages(`,"skip":true`)
    expect ann.put("inventory", marked).status() == 200
    for value in [`"yes"`, `"true"`, `""`, "1", "0", "null", "[]"] {
      expect_bad_field(ann.put("inventory", two_pages(`,"skip":` + value)), "pages[0].skip")
    }

    before_and_after_restart(() => { expect ann.get("inventory").body == marked })

    expect ann.put("inventory", two_pages(each("", `,"skip":false`))).status() == 200
    expect ann.get("inventory").body == two_pages("") and not two_pages("").contains("skip")
  })
}

test "an inventory can't take a check from a version that has failed it, until it's retired" {
  with_server(() => {
    Shop { ann, dev, tom, .. } = Shop(nav_with(["menu"]))
    (focus, escape) = (ann.add_check("Focus"), ann.add_check("Escape", ["menu"]))
    tom.record(focus, "/", "nav", :passed, note: "")
    tom.record(escape, "/", "nav", :failed)

    expect_hides_failure(dev.send_inventory(nav_with(["menus"])))
    expect_hides_failure(dev.send_inventory(nav_with([])))
    expect ann.get("inventory").body == json.encode(nav_with(["menu"]))
    expect ann.is_complete() and ann.get("findings").int_at("findings.0.pages_affected") == 2

    dev.submit(nav_with(["menu", "sticky"]))
    dev.submit(nav_with(["menus"], version: 2))
    expect ann.barriers() == ["nav gone 0"]

    // Going back to the old version brings back its finding, but not the visit.
    expect_hides_failure(dev.send_inventory(nav_with(["menus"])))
    dev.submit(nav_with(["menu"]))
    expect ann.get("findings").int_at("findings.0.pages_affected") == 2
    expect tom.next() == "visit /"

    ann.retire_check(escape)
    dev.submit(nav_with(["menus"]))
  })
}

test "a withdrawn failure doesn't stop its variant from losing the check" {
  with_server(() => {
    Shop { ann, dev, tom, .. } = Shop(nav_with(["menu"]))
    escape = ann.add_check("Escape", ["menu"])
    tom.record(escape, "/", "nav", :failed)
    tom.record(escape, "/", "nav", :passed, "Wrong build.")
    expect dev.send_inventory(nav_with(["menus"])).status() == 200
  })
}

test "an inventory's own faults come first, and then the first failure that it hides" {
  with_server(() => {
    Shop { ann, tom, .. } = Shop(inventory_of(["/a map nav.z nav.y nav.x"]))
    escape = ann.add_check("Escape", ["nav"])
    for word in ["nav.x", "nav.y"] { tom.record(escape, "/a", word, :failed) }

    // The failures count even though their page has been renamed.
    var featureless = inventory_of(["/b map nav.z nav.y nav.x"], journey: ["/a"])
    featureless.components.truncate(2)
    featureless.components[1].variants = ["z", "y", "x"].map(name => VariantEntry { name })
    expect_bad_field(ann.send_inventory(featureless), "journeys[0].pages[0]")

    featureless.journeys = []
    expect tom.send_inventory(featureless).status() == 403
    expect_hides_failure(ann.send_inventory(featureless), "components[1].variants[1]")
    lead_of_new_audit(ann.account, "Bank").submit(featureless)
  })
}

test "when a failure races an inventory that would hide it, just one is saved" {
  with_server(() => {
    Shop { ann, dev, tom, .. } = Shop(nav_with(["menu"]))
    escape = ann.add_check("Escape", ["menu"])
    statuses = simulate(only: [], () => tasks.map_index(2, i => {
      if i == 0 {
        dev.send_inventory(nav_with(["menus"])).status()
      } else {
        tom.send_result(escape, "/", "nav", :failed).status()
      }
    }))

    expect statuses.sorted() == [200, 409]
  })
}

test "checks are listed in the order that they were added, until they're retired" {
  with_server(() => {
    ann = Shop().ann
    focus = ann.add_check("Focus")
    _ = ann.add_check("Labels", ["form"])
    expect ann.get("checks").text_at("checks.1.applies_to.0") == "form"

    ann.retire_check(focus)
    expect ann.delete("checks/{focus}").status() == 404
    expect ann.get("checks").text_at("checks.0.title") == "Labels"
  })
}

test "a check and a note are limited in bytes, and a tester gets the check as it was sent" {
  with_server(() => {
    Shop { ann, tom, .. } = Shop(inventory_of(["/ nav.wide", "/a nav.wide", "/pay nav.wide"]))
    focus = ann.add_check("Focus")
    (title, method, instructions) = ("é".repeat(100), "screen_reader", "é".repeat(2_000))
    added = ann.post("checks", wording(title, method, instructions))
    expect added.status() == 201
    expect_bad_field(ann.post("checks", wording(title + "é", method, instructions)), "title")
    expect_bad_field(ann.post("checks", wording(title, "mouse", instructions)), "method")
    expect_bad_field(ann.post("checks", wording(title, method, instructions + "a")), "instructions")

    expect_bad_field(tom.send_result(focus, "/", "nav.wide", :failed, "é".repeat(1_001)), "note")
    tom.record(focus, "/", "nav.wide", :failed, "é".repeat(1_000))

    step = tom.get("next")
    expect step.text_at("check.id") == added.text_at("id") and step.text_at("check.title") == title
    expect step.text_at("check.method") == method
    expect step.text_at("check.instructions") == instructions
  })
}
