import ./evidence { Outcome }
import ./fixtures { inventory_of, survey_of }

test "a page is tested, inferred or untested" {
  site = inventory_of(["/own nav", "/walked nav", "/alike nav", "/half nav form", "/newer nav@2"])
  results = [("/own", "nav", "focus", Outcome.failed), ("/half", "form", "focus", Outcome.passed)]
  found = of(survey_of(site, results, visited: ["/walked"]))
  expect found.pages
    == Paths { tested: ["/own", "/walked"], inferred: ["/alike"], untested: ["/half", "/newer"] }
  expect found.counts == Counts { total: 5, tested: 2, inferred: 1, untested: 2 }
}

test "a conflict takes back what was inferred, even on a visited page" {
  site = inventory_of(["/a nav", "/b nav", "/walked nav", "/alike nav"])
  progress = survey_of(
    site,
    [("/a", "nav", "focus", :passed), ("/b", "nav", "focus", :failed)],
    visited: ["/walked"],
  )
  expect of(progress).pages == Paths { tested: ["/a", "/b"], untested: ["/walked", "/alike"] }
}

test "a page with nothing to check is untested" {
  progress = survey_of(inventory_of(["/blank", "/walked"]), [], visited: ["/walked"])
  expect of(progress).pages == Paths { untested: ["/blank", "/walked"] }
}
