import ./evidence { Outcome }
import ./fixtures { inventory_of, survey_of, variant }

fn Survey.task_on(self, path: Str) -> Task? {
  @open_task(@site.inventory.page(path) else panic("no such page"))
}

test "a page asks only for the checks that apply and have no result" {
  inventory = inventory_of(["/ nav", "/cart nav form"])
  survey =
    survey_of(inventory, [("/", "nav", "focus", :passed), ("/cart", "form", "focus", :failed)])
  expect survey.task_on("/") is none
  expect survey.task_on("/cart") == Task { variant: variant("form"), check_id: "labels" }
}

test "a result doesn't answer for another version or variant" {
  other = each("nav@2", "nav.small")
  survey = survey_of(inventory_of(["/a nav", "/b {other}"]), [("/a", "nav", "focus", :passed)])
  expect survey.task_on("/b") == Task { variant: variant(other), check_id: "focus" }
}

test "a journey's page needs a visit, even if all of its results are reused" {
  inventory = inventory_of(["/ nav", "/cart nav", "/about nav"], journey: ["/", "/cart"])
  expect not survey_of(inventory, [("/", "nav", "focus", :passed)]).is_complete()
  expect survey_of(inventory, [("/", "nav", "focus", :passed)], visited: ["/cart"]).is_complete()
}

test "a conflict adds the pages that show the variant, after the planned ones" {
  inventory = inventory_of(["/a nav", "/b nav", "/c map", "/d nav map"])
  expect survey_of(inventory, []).stops() == [Stop { page: "/d", reason: :planned, is_done: false }]

  survey = survey_of(inventory, [
    ("/d", "nav", "focus", :passed),
    ("/d", "map", "focus", :passed),
    ("/b", "nav", "focus", :failed),
  ])
  expect survey.stops() == [
    Stop { page: "/d", reason: :planned, is_done: true },
    Stop { page: "/a", reason: :conflict, is_done: false },
    Stop { page: "/b", reason: :conflict, is_done: true },
  ]
}

test "a pass isn't reused where another version failed, until that page has its own result" {
  inventory = inventory_of(["/a nav@2", "/b nav@2", "/c nav@2"])
  results = [("/b", "nav", "focus", Outcome.failed), ("/a", "nav@2", "focus", Outcome.passed)]
  survey = survey_of(inventory, results, visited: ["/b"])
  expect survey.task_on("/b") == Task { variant: variant("nav@2"), check_id: "focus" }
  expect survey.task_on("/c") is none and not survey.is_complete()

  retested = survey_of(inventory, results + [("/b", "nav@2", "focus", Outcome.passed)])
  expect retested.is_complete() and retested.stops().size == 1
}

test "a failure is reused where another version failed" {
  inventory = inventory_of(["/a nav@2", "/b nav@2"])
  survey =
    survey_of(inventory, [("/b", "nav", "focus", :failed), ("/a", "nav@2", "focus", :failed)])
  expect survey.is_complete() and survey.stops().size == 1
}

test "a failure of another variant, or of a check that isn't asked now, makes no retest" {
  (word, check_id) =
    each(("nav.small", "focus"), ("map", "focus"), ("nav", "labels"), ("nav", "retired"))
  inventory = inventory_of(["/a nav@2", "/b nav@2"])
  survey =
    survey_of(inventory, [("/b", word, check_id, :failed), ("/a", "nav@2", "focus", :passed)])
  expect survey.is_complete() and survey.stops().size == 1
}

test "pages that are only there for a retest come last, in the inventory's order" {
  inventory =
    inventory_of(["/z nav@2", "/y nav@2", "/x nav@2 map", "/w nav@2 map"], journey: ["/w"])
  failures = ["/w", "/x", "/y", "/z"].map(path => (path, "nav", "focus", Outcome.failed))
  conflict = [("/w", "map", "focus", Outcome.passed), ("/x", "map", "focus", Outcome.failed)]
  expect survey_of(inventory, failures + conflict).stops() == [
    Stop { page: "/w", reason: :planned, is_done: false },
    Stop { page: "/x", reason: :conflict, is_done: false },
    Stop { page: "/z", reason: :retest, is_done: false },
    Stop { page: "/y", reason: :retest, is_done: false },
  ]
}

test "a conflict or a retest adds a marked page, as it would any other" {
  inventory = inventory_of(["skip /a nav@2", "skip /b map", "/c nav@2 map"])
  survey = survey_of(inventory, [
    ("/a", "nav", "focus", :failed),
    ("/c", "nav@2", "focus", :passed),
    ("/c", "map", "focus", :passed),
    ("/c", "map", "focus", :failed),
  ])
  expect not survey.is_complete()
  expect survey.stops() == [
    Stop { page: "/c", reason: :planned, is_done: true },
    Stop { page: "/b", reason: :conflict, is_done: false },
    Stop { page: "/a", reason: :retest, is_done: false },
  ]
}
