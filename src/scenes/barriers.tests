// Following a failure through a site's releases.
import tasks
import server/scenarios
import /src/fixtures { inventory_of }
import /src/inventory { Inventory }
import ./helpers {
  Caller, Shop, barrier_pages_route, before_and_after_restart, expect_bad_field, expect_error,
  finding_pages_route, rows, with_server,
}

with scenarios

// One version of the nav is on all four pages, and one of the payment form is on /pay, which is the
// journey.
fn release(nav: Int, pay: Int) -> Inventory {
  lines = ["/ nav@{nav}", "/about nav@{nav}", "/help nav@{nav}", "/pay nav@{nav} pay@{pay}"]
  inventory_of(lines.map(line => line[..]), journey: ["/pay"])
}

// Each is in a few words, such as "/help fixed 1 Trap".
fn barrier_pages(caller: Caller, check_id: Str, word: Str) -> List<Text> {
  sent = caller.get(barrier_pages_route(check_id, word))
  rows(sent, "pages", ["page", "status", "version", "note"])
}

// Returns a new shop at its second release, and the ids of its checks for the nav and the payment
// form. The nav failed on /help and is now fixed. The form has failed in both releases.
fn shop_with_fixed_nav() -> (Shop, Text, Text) {
  shop = Shop(release(nav: 1, pay: 1))
  (escape, labels) = (shop.ann.add_check("Escape", ["nav"]), shop.ann.add_check("Labels", ["pay"]))
  shop.tom.record(escape, "/help", "nav", :failed, "The menu stays open.")
  shop.tom.record(labels, "/pay", "pay", :failed)

  shop.dev.submit(release(nav: 2, pay: 2))
  for page in ["/pay", "/help"] { shop.tom.record(escape, page, "nav@2", :passed) }
  shop.tom.record(labels, "/pay", "pay@2", :failed)
  expect shop.ann.barriers() == ["pay failing 1", "nav fixed 0"]
  (shop, escape, labels)
}

test "a failure makes a barrier, which the client can see and an outsider can't" {
  with_server(() => {
    Shop { ann, tom, cleo, .. } = Shop(release(nav: 1, pay: 1))
    (escape, labels) = (ann.add_check("Escape", ["nav"]), ann.add_check("Labels", ["pay"]))
    expect ann.get("barriers").body
      == `{"total":0,"counts":{"failing":0,"to_retest":0,"fixed":0,"gone":0},"barriers":[]}`

    tom.record(escape, "/help", "nav", :failed, "The menu stays open.")
    tom.record(labels, "/pay", "pay", :failed, "No label.")
    expect ann.is_complete() and ann.sample() == ["/pay planned"]
    expect cleo.barriers() == ["nav failing 4", "pay failing 1"]
    expect barrier_pages(cleo, escape, "nav") == ["/help failing 1 The menu stays open."]
    expect_bad_field(cleo.get("barriers?status=open"), "status")

    eve = ann.outsider("eve")
    expect eve.get("barriers").status() == 404
    expect eve.get(barrier_pages_route(escape, "nav")).status() == 404
  })
}

test "each failure is followed through releases, until a retest shows it fixed" {
  with_server(() => {
    Shop { ann, dev, tom, .. } = Shop(release(nav: 1, pay: 1))
    (escape, labels) = (ann.add_check("Escape", ["nav"]), ann.add_check("Labels", ["pay"]))
    tom.record(escape, "/help", "nav", :failed, "The menu stays open.")
    tom.record(labels, "/pay", "pay", :failed, "No label.")

    scenarios.wait(24h)
    dev.submit(release(nav: 2, pay: 2))
    expect ann.get("findings").int_at("total") == 0
    expect ann.barriers() == ["nav to_retest 0", "pay to_retest 0"]
    expect ann.sample() == ["/pay planned", "/help retest"]

    // On /pay, only the form's check is a retest.
    expect tom.next() == "/pay nav@2" and not tom.get("next").contains("retest")
    tom.record(escape, "/pay", "nav@2", :passed, note: "")
    expect tom.next() == "/pay pay@2"
    expect tom.get("next").json_at("retest") == `{"version":"1","note":"No label."}`
    tom.record(labels, "/pay", "pay@2", :failed, "Still no label.")

    // The nav's pass is reused on every page but /help.
    before_and_after_restart(() => {
      expect ann.get("report").json_at("pages")
        == `{"tested":["/pay"],"inferred":["/","/about"],"untested":["/help"]}`
      expect not ann.is_complete() and ann.barriers() == ["pay failing 1", "nav to_retest 0"]
      expect barrier_pages(ann, labels, "pay") == ["/pay failing 2 Still no label."]

      (page, retest) = (tom.get("page?page=/help"), `{"version":"1","note":"The menu stays open."}`)
      expect page.text_at("shows.0.checks.0.basis") == "open"
      expect page.json_at("shows.0.checks.0.retest") == retest
      expect tom.next() == "/help nav@2" and tom.get("next").json_at("retest") == retest
    })

    passed = tom.send_result(escape, "/help", "nav@2", :passed, note: "")
    expect passed.status() == 200 and passed.body == `{"is_conflicted":false}`
    before_and_after_restart(() => {
      expect ann.sample() == ["/pay planned"] and ann.is_complete()
      expect ann.get("report").json_at("counts")
        == `{"total":4,"tested":2,"inferred":2,"untested":0}`
      expect barrier_pages(ann, escape, "nav") == ["/help fixed 1 The menu stays open."]
      for (query, total) in [("?status=fixed", 1), ("?offset=1&limit=1", 2)] {
        sent = ann.get("barriers{query}")
        expect ann.barriers(query) == ["nav fixed 0"] and sent.int_at("total") == total
        expect sent.json_at("counts") == `{"failing":1,"to_retest":0,"fixed":1,"gone":0}`
      }
    })
  })
}

test "a fixed barrier is failing again wherever its old version comes back" {
  with_server(() => {
    (Shop { ann, dev, .. }, escape, _) = shop_with_fixed_nav()
    lines = ["/ nav@2", "/about nav@1", "/pay nav@2 pay@2"]
    dev.submit(inventory_of(lines + ["/help nav@2"], journey: ["/pay"]))
    expect ann.barriers() == ["nav failing 1", "pay failing 1"]
    expect barrier_pages(ann, escape, "nav") == ["/help fixed 1 The menu stays open."]

    dev.submit(inventory_of(lines + ["/help nav@1 nav@2"], journey: ["/pay"]))
    expect ann.barriers() == ["nav failing 2", "pay failing 1"]
    expect barrier_pages(ann, escape, "nav") == ["/help failing 1 The menu stays open."]
  })
}

test "a barrier's pages are those with a failure that stands, and it's gone once they are" {
  with_server(() => {
    (Shop { ann, dev, tom, .. }, escape, labels) = shop_with_fixed_nav()
    dev.submit(release(nav: 3, pay: 2))
    tom.record(escape, "/pay", "nav@3", :failed, "Back again.")
    expect ann.sample() == ["/pay planned"] and ann.is_complete()
    expect ann.barriers() == ["nav failing 4", "pay failing 1"]
    expect barrier_pages(ann, escape, "nav")
      == ["/help failing 1 The menu stays open.", "/pay failing 3 Back again."]

    tom.record(escape, "/pay", "nav@3", :passed, "I had the wrong build.")
    expect ann.barriers() == ["pay failing 1", "nav to_retest 0"]
    expect barrier_pages(ann, escape, "nav") == ["/help to_retest 1 The menu stays open."]
    expect ann.sample() == ["/pay planned", "/help retest"]

    tess = ann.invite("tess", "tester")
    expect tess.send_result(escape, "/help", "nav@3", :failed, "Only here.").body
      == `{"is_conflicted":true}`
    expect ann.sample() == ["/pay planned", "/ conflict", "/about conflict", "/help conflict"]
    expect ann.barriers() == ["nav failing 1", "pay failing 1"]

    // /help, which is now the barrier's only page, leaves the site.
    dev.submit(inventory_of(["/ nav@4", "/about nav@4", "/pay nav@4 pay@2"], journey: ["/pay"]))
    expect ann.barriers() == ["pay failing 1", "nav to_retest 0"]
    expect barrier_pages(ann, escape, "nav") == ["/help gone 3 Only here."]

    tom.record(escape, "/pay", "nav@4", :passed, note: "")
    expect ann.is_complete() and ann.barriers() == ["pay failing 1", "nav gone 0"]

    // A retired check's failures don't stand either.
    ann.retire_check(labels)
    expect ann.barriers() == ["nav gone 0"]
    expect ann.get(barrier_pages_route(labels, "pay")).status() == 404
  })
}

test "a release ends the chance to withdraw a failure, and a renamed page needs no retest" {
  with_server(() => {
    Shop { ann, tom, .. } = Shop(inventory_of(["/ nav.wide", "/a nav.wide", "/pay nav.wide"]))
    focus = ann.add_check("Focus")
    for page in ["/", "/pay"] { tom.record(focus, page, "nav.wide", :failed, "Trap") }
    ann.submit(inventory_of(["/ nav.wide@2", "/a nav.wide@2", "/checkout nav.wide@2"]))
    too_late = tom.send_result(focus, "/", "nav.wide", :passed, "Wrong build.")
    expect_error(too_late, 409, "not_on_page")

    tom.record(focus, "/", "nav.wide@2", :passed)
    expect ann.is_complete() and ann.barriers() == ["nav fixed 0"]
    expect barrier_pages(ann, focus, "nav.wide") == ["/ fixed 1 Trap", "/pay gone 1 Trap"]
  })
}

test "a conflict about another check leaves a renamed page's failure to be retested" {
  with_server(() => {
    Shop { ann, tom, .. } = Shop(inventory_of(["/ nav.wide", "/a nav.wide", "/pay nav.wide"]))
    (focus, name) = (ann.add_check("Focus"), ann.add_check("Name"))
    tom.record(focus, "/pay", "nav.wide", :failed)
    ann.submit(inventory_of(["/ nav.wide", "/a nav.wide", "/checkout nav.wide"]))
    fields = ["check.title", "pages_affected", "example.page"]
    expect rows(ann.get("findings"), "findings", fields) == ["Focus 3 /pay"]

    tom.record(name, "/", "nav.wide", :passed)
    tom.record(name, "/a", "nav.wide", :failed)
    expect rows(ann.get("findings"), "findings", fields) == ["Name 1 /a"]
    expect rows(ann.get("barriers"), "barriers", ["check.title", "status"])
      == ["Name failing", "Focus to_retest"]
    expect ann.get(finding_pages_route(focus, "nav.wide")).body
      == `{"observed":[],"inferred":[],"untested":["/","/a","/checkout"]}`
  })
}

test "a retest that races a release never fixes the version that it didn't test" {
  with_server(() => {
    Shop { ann, dev, tom, .. } = Shop(inventory_of(["/a nav"]))
    focus = ann.add_check("Focus")
    tom.record(focus, "/a", "nav", :failed)
    dev.submit(inventory_of(["/a nav@2"]))
    _ = simulate(only: [], () => tasks.map_index(2, i => {
      if i == 0 {
        dev.submit(inventory_of(["/a nav@3"]))
      } else {
        _ = tom.send_result(focus, "/a", "nav@2", :passed)
      }
    }))

    expect ann.barriers() == ["nav to_retest 0"] and not ann.is_complete()
  })
}
