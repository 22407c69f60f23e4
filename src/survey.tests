import ./fixtures { inventory_of, survey_of, variant }

fn Survey.task_on(self, path: Str) -> Task? {
  @open_task(@site.inventory.page(path) else panic("no such page"))
}

test "a page asks only for the checks that apply and have no result" {
  site = inventory_of(["/ nav", "/cart nav form"])
  survey = survey_of(site, [("/", "nav", "focus", :passed), ("/cart", "form", "focus", :failed)])
  expect survey.task_on("/") is none
  expect survey.task_on("/cart") == Task { variant: variant("form"), check_id: "labels" }
}

test "a result doesn't answer for another version or variant" {
  other = each("nav@2", "nav.small")
  survey = survey_of(inventory_of(["/a nav", "/b {other}"]), [("/a", "nav", "focus", :passed)])
  expect survey.task_on("/b") == Task { variant: variant(other), check_id: "focus" }
}

test "a journey's page needs a visit, even if all of its results are reused" {
  site = inventory_of(["/ nav", "/cart nav", "/about nav"], journey: ["/", "/cart"])
  expect not survey_of(site, [("/", "nav", "focus", :passed)]).is_complete()
  expect survey_of(site, [("/", "nav", "focus", :passed)], visited: ["/cart"]).is_complete()
}

test "a conflict adds the pages that show the variant, after the planned ones" {
  site = inventory_of(["/a nav", "/b nav", "/c map", "/d nav map"])
  expect survey_of(site, []).stops() == [Stop { page: "/d", reason: :planned, is_done: false }]

  survey = survey_of(site, [
    ("/d", "nav", "focus", :passed),
    ("/d", "map", "focus", :passed),
    ("/b", "nav", "focus", :failed),
  ])
  expect survey.stops() == [
    Stop { page: "/d", reason: :planned, is_done: true },
    Stop { page: "/a", reason: :conflict, is_done: false },
    Stop { page: "/b", reason: :conflict, is_done: true },
  ]
}
