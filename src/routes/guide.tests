import /src/fixtures { inventory_of, survey_of }

// Returns the kind of step, or the error's status.
fn answer(survey: Survey, result_count: Size, page: PagePath? = none) -> Text {
  step = next_step(survey, result_count, AnyPage { page }) catch e { return "{e.status}" }
  match step {
    :run_check(..) => "check"
    :visit(_) => "visit"
    :add_checks(_) => "add_checks"
    :done => "done"
  }
}

test "a full audit's guide refuses just where it would have asked for a check" {
  count = each(99_999, 100_000, 100_001)
  for_check = if count < 100_000 { "check" } else { "409" }
  inventory = inventory_of(["/a nav", "/b nav", "/c map"], journey: ["/a", "/b", "/c"])
  expect answer(survey_of(inventory, []), count) == for_check

  // The visit to /b comes before the check that's open on /c.
  begun = survey_of(inventory, [("/a", "nav", "focus", :passed)])
  expect answer(begun, count) == "visit" and answer(begun, count, "/b") == "visit"
  expect answer(begun, count, "/a") == "done" and answer(begun, count, "/c") == for_check
  expect answer(begun, count, "/gone") == "404"

  finished = survey_of(
    inventory,
    [("/a", "nav", "focus", :passed), ("/c", "map", "focus", :passed)],
    visited: ["/b"],
  )
  expect answer(finished, count) == "done"

  records = survey.Records { visited: Set.of(["/a", "/b", "/c"]) }
  expect answer(Survey(begun.site, Map(), records), count) == "add_checks"
}
