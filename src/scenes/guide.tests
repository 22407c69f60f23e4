// Where testers are sent, and what they're asked there.
import json
import server/scenarios
import /src/fixtures { inventory_of, variant }
import ./helpers { Caller, Shop, before_and_after_restart, crash_and_restart, rows, with_server }

with scenarios

fn expect_needs_checks(caller: Caller, words: [Str]) {
  (variants, report) = (json.encode(words.map(word => variant(word))), caller.get("report"))
  expect report.json_at("is_complete") == "false"
  expect report.json_at("variants_without_checks") == variants
  expect caller.get("next").body == "\{\"step\":\"add_checks\",\"variants\":{variants}\}"
}

// Submits an inventory whose /orders shows all that its other pages do, and returns the reply's
// sample.
fn submit_orders(dev: Caller, skip: Bool, journey: [Str] = []) -> Text {
  var inventory =
    inventory_of(["/orders nav table", "/ nav", "/prices table", "/help nav"], journey)
  inventory.pages[0].skip = skip
  dev.send_inventory(inventory).json_at("sample")
}

fn expect_orders_skipped(caller: Caller) {
  expect caller.sample() == ["/ planned", "/prices planned"]
  saved = caller.get("inventory")
  expect saved.json_at("pages.0.skip") == "true" and saved.body.count("skip") == 1
}

test "a tester is led through the journey and then the rest, with results reused" {
  with_server(() => {
    lines = ["/find nav map", "/about nav", "/cart nav", "/pay nav"]
    Shop { ann, tom, .. } = Shop(inventory_of(lines, journey: ["/cart", "/pay"]))
    focus = ann.add_check("Focus")
    expect tom.get("next").text_at("check.title") == "Focus"
    expect tom.next() == "/cart nav@1" and tom.next("?page=/find") == "/find nav@1"
    tom.record(focus, "/cart", "nav", :passed)

    expect tom.next() == "visit /pay"
    expect tom.get("page?page=/pay").text_at("shows.0.checks.0.reused_from") == "/cart"
    tom.visit("/pay")
    expect tom.send_visit("/gone").status() == 409

    expect tom.next() == "/find map@1"
    tom.record(focus, "/find", "map", :passed)
    expect tom.next() == "done" and tom.sample().size == 3
    expect tom.get("next?page=/gone").status() == 404
  })
}

test "a conflict widens the sample, and only a new version narrows it again" {
  with_server(() => {
    Shop { ann, dev, tom, .. } = Shop(inventory_of(["/a nav", "/b nav", "/c nav"]))
    focus = ann.add_check("Focus")
    tom.record(focus, "/a", "nav", :passed)
    expect tom.next() == "done"
    tom.record(focus, "/b", "nav", :failed)
    expect tom.next() == "/c nav@1" and tom.sample()[2] == "/c conflict"

    // Correcting the result, dropping its page and restarting don't bring reuse back.
    tom.record(focus, "/b", "nav", :passed)
    dev.submit(inventory_of(["/a nav", "/c nav"]))
    crash_and_restart()
    expect tom.next() == "/c nav@1"

    dev.submit(inventory_of(["/a nav@2", "/c nav@2"]))
    expect tom.next() == "/a nav@2"
    tom.record(focus, "/a", "nav@2", :passed)
    expect tom.next() == "done"

    dev.submit(inventory_of(["/a nav@2", "/c nav", "/d nav"]))
    tom.record(focus, "/c", "nav", :passed)
    expect tom.next() == "/d nav@1"
  })
}

test "listing a variant under two new names is a way out of its conflict" {
  with_server(() => {
    Shop { ann, tom, .. } = Shop(inventory_of(["/ nav.wide", "/a nav.wide", "/pay nav.wide"]))
    focus = ann.add_check("Focus")
    tom.record(focus, "/", "nav.wide", :passed)
    tom.record(focus, "/pay", "nav.wide", :failed)
    expect ann.sample() == ["/ planned", "/a conflict", "/pay conflict"]

    split = inventory_of(["/ nav.main", "/a nav.main", "/pay nav.checkout"])
    expect ann.send_inventory(split).json_at("sample") == `["/","/pay"]`
    report = ann.get("report")
    expect report.json_at("conflicts") == "[]" and report.int_at("counts.untested") == 3
    expect ann.get("findings").int_at("total") == 0
    expect rows(ann.get("barriers"), "barriers", ["variant", "status"]) == ["wide gone"]

    tom.record(focus, "/", "nav.main", :passed)
    tom.record(focus, "/pay", "nav.checkout", :failed)
    expect ann.is_complete() and ann.get("report").json_at("pages.inferred") == `["/a"]`
    expect rows(ann.get("findings"), "findings", ["variant", "pages_affected"]) == ["checkout 1"]
  })
}

test "a journey's page needs another visit once it shows something new" {
  with_server(() => {
    Shop { ann, dev, tom, .. } = Shop(inventory_of(["/a nav", "/b nav@2"], journey: ["/a", "/b"]))
    focus = ann.add_check("Focus")
    tom.record(focus, "/a", "nav", :passed)
    tom.record(focus, "/b", "nav@2", :passed)
    dev.submit(inventory_of(["/a nav@2", "/b nav@2"], journey: ["/a", "/b"]))
    expect tom.next() == "visit /a"
    tom.visit("/a")
    expect tom.next() == "done"
  })
}

test "an audit isn't complete until each variant has a check" {
  with_server(() => {
    lines = ["/ nav", "/about nav", "/pay nav form"]
    Shop { ann, tom, .. } = Shop(inventory_of(lines, journey: ["/pay"]))
    expect tom.next() == "visit /pay"
    tom.visit("/pay")
    expect_needs_checks(ann, ["nav", "form"])
    expect ann.get("report").int_at("counts.untested") == 3
    expect tom.next("?page=/pay") == "done"
    expect ann.get("sample").json_at("pages")
      == `[{"page":"/pay","reason":"planned","is_done":true}]`

    escape = ann.add_check("Escape", ["nav"])
    _ = ann.add_check("Labels", ["forms"])  // The variant's feature is "form".
    expect tom.next() == "/pay nav@1" and tom.get("next").text_at("check.title") == "Escape"
    tom.record(escape, "/pay", "nav", :failed, "The menu stays open.")
    expect_needs_checks(ann, ["form"])
    expect ann.get("report").json_at("counts") == `{"total":3,"tested":1,"inferred":2,"untested":0}`

    errors = ann.add_check("Errors", ["form"])
    tom.record(errors, "/pay", "form", :passed, note: "")
    expect tom.next() == "done" and ann.is_complete()

    ann.retire_check(errors)
    expect_needs_checks(ann, ["form"])
  })
}

test "testers aren't sent to a marked page, but it's still part of the site" {
  with_server(() => {
    Shop { ann, dev, tom, .. } = Shop()
    focus = ann.add_check("Focus")

    expect submit_orders(dev, skip: false) == `["/orders"]`
    unmarked = ann.get("inventory").body.replace(`"/orders"`, `"/orders","skip":false`)
    expect dev.put("inventory", unmarked).json_at("sample") == `["/orders"]`
    expect not ann.get("inventory").contains("skip")

    expect submit_orders(dev, skip: true) == `["/","/prices"]`
    expect_orders_skipped(ann)
    marked = ann.get("inventory").body
    expect dev.put("inventory", marked).json_at("sample") == `["/","/prices"]`

    expect tom.next() == "/ nav@1"
    tom.record(focus, "/", "nav", :failed, "No outline.")
    expect tom.next() == "/prices table@1"
    tom.record(focus, "/prices", "table", :passed, note: "")
    before_and_after_restart(() => {
      report = ann.get("report")
      expect tom.next() == "done" and report.int_at("counts.total") == 4
      expect report.json_at("pages")
        == `{"tested":["/","/prices"],"inferred":["/orders","/help"],"untested":[]}`
      expect rows(ann.get("findings"), "findings", ["component", "pages_affected"]) == ["nav 3"]
      expect ann.barriers() == ["nav failing 3"]
      expect_orders_skipped(ann)
    })

    tested = `["/orders","/","/prices"]`
    expect tom.next("?page=/orders") == "visit /orders"
    tom.record(focus, "/orders", "table", :passed, note: "")
    expect ann.get("report").json_at("pages.tested") == tested
    expect_orders_skipped(ann)

    expect submit_orders(dev, skip: false) == `["/orders"]`
    expect rows(ann.get("sample"), "pages", ["page", "is_done"]) == ["/orders true"]
    expect ann.is_complete()

    expect submit_orders(dev, skip: true, journey: ["/help"]) == `["/help","/prices"]`
    expect ann.get("report").json_at("pages.tested") == tested and tom.next() == "visit /help"
  })
}
