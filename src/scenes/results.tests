// Recording results, correcting them and withdrawing failures.
import json
import tasks
import server/scenarios { Reply }
import /src/evidence { Outcome }
import /src/fixtures { inventory_of }
import ./helpers {
  Shop, crash_and_restart, expect_bad_field, expect_error, finding_pages_route, with_server,
}

with scenarios

fn expect_already_failed(reply: Reply) {
  expect_error(reply, 409, "already_failed")
  expect reply.text_at("message").contains(`in one note, and send it with "replace": true`)
}

test "a result has to be for a check that applies to what the page shows now" {
  with_server(() => {
    Shop { ann, tom, .. } = Shop(inventory_of(["/ nav", "/cart nav@2 form"]))
    focus = ann.add_check("Focus")
    expect_error(tom.send_result(focus, "/", "nav@2", :passed), 409, "not_on_page")
    expect_error(tom.send_result(focus, "/gone", "nav", :passed), 409, "not_on_page")
    expect_bad_field(tom.send_result(focus, "/", "nav", :failed, note: " "), "note")

    labels = ann.add_check("Labels", ["form"])
    expect_error(tom.send_result(labels, "/", "nav", :passed), 409, "does_not_apply")
    tom.record(labels, "/cart", "form", :passed)
    ann.retire_check(labels)
    expect_error(tom.send_result(labels, "/cart", "form", :passed), 409, "does_not_apply")

    listed = ann.get("results")
    expect listed.int_at("results.size") == 1 and listed.text_at("results.0.tester") == "tom"
  })
}

test "a tester may correct a result, but that doesn't end a conflict" {
  with_server(() => {
    Shop { ann, tom, .. } = Shop(inventory_of(["/a nav", "/b nav"]))
    focus = ann.add_check("Focus")
    expect tom.send_result(focus, "/a", "nav", :failed).json_at("is_conflicted") == "false"
    expect tom.send_result(focus, "/a", "nav", :passed).json_at("is_conflicted") == "false"
    expect tom.send_result(focus, "/b", "nav", :failed).json_at("is_conflicted") == "true"
    expect tom.send_result(focus, "/b", "nav", :passed).json_at("is_conflicted") == "true"
    expect ann.get("results").int_at("results.size") == 2
  })
}

test "two testers who disagree at the same moment make a conflict" {
  with_server(() => {
    Shop { ann, tom, .. } = Shop(inventory_of(["/a nav", "/b nav"]))
    focus = ann.add_check("Focus")
    replies = simulate(only: [], () => tasks.map_index(2, i => {
      if i == 0 {
        tom.send_result(focus, "/a", "nav", :passed)
      } else {
        ann.send_result(focus, "/b", "nav", :failed)
      }
    }))

    expect replies.map(reply => reply.json_at("is_conflicted")).sorted() == ["false", "true"]
  })
}

test "a pass that replaces the tester's failure needs a note, and keeps that failure" {
  with_server(() => {
    Shop { ann, tom, .. } =
      Shop(inventory_of(["/ nav", "/about nav", "/pay nav pay"], journey: ["/pay"]))
    (escape, errors) = (ann.add_check("Escape", ["nav"]), ann.add_check("Errors", ["pay"]))
    tom.record(escape, "/pay", "nav", :failed, "The menu stays open.")
    tom.record(errors, "/pay", "pay", :passed, note: "")
    failed = ann.get("results")
    scenarios.wait(1m)

    for note in ["", " "] {
      expect_bad_field(tom.send_result(escape, "/pay", "nav", :passed, note), "note")
      expect ann.get("findings").int_at("findings.0.pages_affected") == 3
      expect ann.get("results").body == failed.body
    }

    expect tom.send_result(escape, "/pay", "nav", :passed, "I had the wrong build.").body
      == `{"is_conflicted":false}`
    withdrawn = json.object()
      .put("note", "The menu stays open.")
      .put("at", failed.text_at("results.0.at"))
      .finish()
    passed = ann.get("results")
    expect passed.json_at("results.0.withdrawn") == withdrawn
    expect passed.text_at("results.0.at") != failed.text_at("results.0.at")
    expect not passed.json_at("results.1").contains("withdrawn")
    expect ann.get("findings").int_at("total") == 0

    crash_and_restart()
    expect ann.get("results").body == passed.body and ann.get("findings").int_at("total") == 0

    expect_bad_field(tom.send_result(escape, "/pay", "nav", :passed, note: ""), "note")
    tom.record(escape, "/pay", "nav", :passed, "Checked twice.")
    expect ann.get("results").json_at("results.0.withdrawn") == withdrawn

    tom.record(escape, "/pay", "nav", :failed, "It's back.")
    expect not ann.get("results").contains("withdrawn")
    expect ann.get("findings").int_at("findings.0.pages_affected") == 3
  })
}

test "withdrawing two failures of one check leaves a conflict, but no finding or barrier" {
  with_server(() => {
    Shop { ann, tom, .. } = Shop(inventory_of(["/ nav.wide", "/a nav.wide", "/pay nav.wide"]))
    focus = ann.add_check("Focus")
    for page in ["/", "/a"] { tom.record(focus, page, "nav.wide", :failed) }
    for page in ["/", "/a"] {
      passed = tom.send_result(focus, page, "nav.wide", :passed, "Wrong build.")
      expect passed.body == `{"is_conflicted":true}`
    }

    expect ann.get("findings").int_at("total") == 0 and ann.barriers().is_empty()
    step = tom.get("next")
    expect tom.next() == "/pay nav@1" and step.text_at("check.id") == focus
    expect not step.contains("retest")
  })
}

test "a tester's second failure takes the place of their first one's note only with `replace`" {
  with_server(() => {
    Shop { ann, dev, tom, .. } = Shop(inventory_of(["/ nav", "/pay nav"]))
    focus = ann.add_check("Focus")
    tom.record(focus, "/", "nav", :failed, "Trap")
    first = ann.get("results")

    // The page's visit lapses, so that we can see that a refused result isn't one.
    for word in ["nav@2", "nav"] { dev.submit(inventory_of(["/ {word}", "/pay {word}"])) }
    scenarios.wait(1m)
    expect_already_failed(tom.send_result(focus, "/", "nav", :failed, "No outline"))
    expect_already_failed(
      tom.send_result(focus, "/", "nav", :failed, "No outline", replace: "false")
    )
    expect ann.get("results").body == first.body and tom.next() == "visit /"

    refusal = tom.send_result(focus, "/", "nav", :failed, "No outline", replace: `"yes"`)
    expect_bad_field(refusal, "replace")
    tom.record(focus, "/", "nav", :failed, "Trap")

    both = "Trap. No outline."
    expect tom.send_result(focus, "/", "nav", :failed, both, replace: "true").status() == 200
    expect ann.get("findings").text_at("findings.0.example.note") == both
    expect not ann.get("results").contains("replace")

    ann.invite("tess", "tester").record(focus, "/", "nav", :failed, "Stuck")
    pages = ann.get(finding_pages_route(focus, "nav"))
    expect pages.json_at("observed.0.notes") == `["Trap. No outline.","Stuck"]`
  })
}

test "a tester who leaves and comes back still has their failure, and may send it again" {
  with_server(() => {
    Shop { ann, tom, .. } = Shop(inventory_of(["/ nav.wide", "/a nav.wide", "/pay nav.wide"]))
    focus = ann.add_check("Focus")
    tom.record(focus, "/", "nav.wide", :failed, "Trap")
    first_time = ann.get("results").text_at("results.0.at")
    expect tom.delete("people/tom").status() == 204
    expect ann.send_role("tom", "tester").status() == 204
    expect_already_failed(tom.send_result(focus, "/", "nav.wide", :failed, "trap"))

    scenarios.wait(1m)
    tom.record(focus, "/", "nav.wide", :failed, "Trap")
    saved = ann.get("results")
    expect saved.int_at("results.size") == 1 and saved.text_at("results.0.at") > first_time
  })
}

test "`replace` is true or false, and a second failure's other faults come first" {
  with_server(() => {
    Shop { ann, dev, tom, .. } = Shop(inventory_of(["/a nav"]))
    focus = ann.add_check("Focus")
    expect tom.send_result(focus, "/a", "nav", :failed, "Trap", replace: "true").status() == 200
    for value in [`"true"`, `""`, "1", "0", "null", "[]"] {
      for outcome in Outcome.all {
        refusal = tom.send_result(focus, "/a", "nav", outcome, "Other", replace: value)
        expect_bad_field(refusal, "replace")
      }
    }

    expect_bad_field(tom.send_result(focus, "/a", "nav", :failed, note: ""), "note")
    expect_bad_field(tom.send_result(focus, "/a", "nav", :passed, "", replace: "true"), "note")
    ann.retire_check(focus)
    expect_error(tom.send_result(focus, "/a", "nav", :failed, "Other"), 409, "does_not_apply")
    expect_error(tom.send_result(focus, "/a", "nav", :passed, note: ""), 409, "does_not_apply")
    dev.submit(inventory_of(["/a nav@2"]))
    expect_error(tom.send_result(focus, "/a", "nav", :failed, "Other"), 409, "not_on_page")
    expect_bad_field(tom.send_result(focus, "/a", "nav", :failed, note: ""), "note")
  })
}

test "when a tester sends two failures at once, the one that's accepted is kept" {
  with_server(() => {
    Shop { ann, tom, .. } = Shop(inventory_of(["/a nav"]))
    (focus, notes) = (ann.add_check("Focus"), ["Trap", "No outline"])
    replies = simulate(only: [], () => tasks.map_index(2, i => {
      tom.send_result(focus, "/a", "nav", :failed, notes[i])
    }))

    kept = ann.get("results").text_at("results.0.note")
    for i, reply in replies {
      if notes[i] == kept { expect reply.status() == 200 } else { expect_already_failed(reply) }
    }
  })
}

// This runs many times, with a crash, a power loss, a full disk or a failed sync at each write.
test "whatever fails, a result is saved along with its visit and its conflict, or not at all" {
  gap = each(0ms, 1ms)  // How the two requests overlap decides where a fault can come.
  with_server(() => {
    Shop { ann, tom, .. } = Shop(inventory_of(["/0 nav", "/1 nav", "/2 nav"]))
    focus = ann.add_check("Focus")
    replies = simulate(() => tasks.map_index(2, i => {
      if i == 1 { scenarios.wait(gap) }
      tom.send_result(focus, "/{i}", "nav", Outcome.all[i])
    }))

    saved = ann.get("results")
    for i, reply in replies {
      if reply.end is :status(200) { expect saved.contains("\"page\":\"/{i}\"") }
    }

    count = saved.int_at("results.size")
    expect ann.get("report").int_at("counts.tested") == count

    // The failure on /1 is corrected first, so that this can't start a conflict. Only one that was
    // saved with the two results can then stop their reuse.
    for i in [1, 0] { tom.record(focus, "/{i}", "nav", :passed) }
    expect ann.get("results").int_at("results.size") == 2
    expect tom.next() == if count == 2 { "/2 nav@1" } else { "done" }
  })
}
