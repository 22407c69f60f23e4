import ./fixtures { inventory_of, survey_of, variant }

fn finding(word: Str, check_id: Str, reach: Reach, example: Str) -> Finding {
  Finding { variant: variant(word), check_id, reach, example }
}

test "findings are ranked by the pages that they affect" {
  inventory = inventory_of(["/a form nav map", "/b nav", "/c nav", "/d nav@2"])
  survey = survey_of(inventory, [
    ("/a", "form", "labels", :failed),
    ("/a", "map", "focus", :passed),
    ("/b", "nav", "focus", :failed),
  ])
  expect ranked(survey) == [
    finding("nav", "focus", Reach { observed: 1, inferred: 2 }, "/b"),
    finding("form", "labels", Reach { observed: 1 }, "/a"),
  ]
}

test "after a conflict a finding is inferred nowhere, but wins a tie while pages are untested" {
  inventory = inventory_of(["/a form nav", "/b nav", "/c nav"])
  survey = survey_of(inventory, [
    ("/a", "form", "focus", :failed),
    ("/a", "nav", "focus", :passed),
    ("/b", "nav", "focus", :failed),
  ])
  expect ranked(survey) == [
    finding("nav", "focus", Reach { observed: 1, untested: 1 }, "/b"),
    finding("form", "focus", Reach { observed: 1 }, "/a"),
  ]
}

test "a failure outlives its page, but not its version" {
  survey = survey_of(inventory_of(["/a nav form@2"]), [
    ("/gone", "nav", "focus", :failed),
    ("/a", "form", "focus", :failed),
  ])
  expect ranked(survey) == [finding("nav", "focus", Reach { inferred: 1 }, "/gone")]
}

test "a finding's example is a page that still has the fault" {
  survey = survey_of(inventory_of(["/fixed form", "/b nav", "/c nav"]), [
    ("/gone", "nav", "focus", :failed),
    ("/fixed", "nav", "focus", :failed),
    ("/c", "nav", "focus", :failed),
  ])
  expect ranked(survey) == [finding("nav", "focus", Reach { observed: 1, inferred: 1 }, "/c")]
}
