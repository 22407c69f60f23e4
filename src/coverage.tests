import ./evidence { Outcome }
import ./fixtures { inventory_of, survey_of }

test "a page is tested, inferred or untested" {
  inventory =
    inventory_of(["/own nav", "/walked nav", "/alike nav", "/half nav form", "/newer nav@2"])
  results = [("/own", "nav", "focus", Outcome.failed), ("/half", "form", "focus", Outcome.passed)]
  found = of(survey_of(inventory, results, visited: ["/walked"]))
  expect found.pages
    == Paths { tested: ["/own"], inferred: ["/walked", "/alike"], untested: ["/half", "/newer"] }
  expect found.counts == Counts { total: 5, tested: 1, inferred: 2, untested: 2 }
}

test "a conflict takes back what was inferred, even on a visited page" {
  inventory = inventory_of(["/a nav", "/b nav", "/walked nav", "/alike nav"])
  survey = survey_of(
    inventory,
    [("/a", "nav", "focus", :passed), ("/b", "nav", "focus", :failed)],
    visited: ["/walked"],
  )
  expect of(survey).pages == Paths { tested: ["/a", "/b"], untested: ["/walked", "/alike"] }
}

test "a page isn't tested by its result for an old version or a retired check" {
  (word, check_id) = each(("nav", "focus"), ("nav@2", "retired"))
  survey = survey_of(inventory_of(["/a nav@2", "/b nav@2"]), [
    ("/a", "nav@2", "focus", :passed),
    ("/b", word, check_id, :passed),
  ])
  expect of(survey).pages == Paths { tested: ["/a"], inferred: ["/b"] }
}

test "a page with nothing to check is untested" {
  survey = survey_of(
    inventory_of(["/blank", "/walked", "/a nav"]),
    [("/a", "nav", "focus", :passed)],
    visited: ["/walked"],
  )
  expect of(survey).pages == Paths { tested: ["/a"], untested: ["/blank", "/walked"] }
}
