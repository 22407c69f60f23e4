import ./evidence { Outcome }
import ./fixtures { inventory_of, survey_of, usual_checks }

// Returns each barrier in a few words, such as "nav.default focus failing 2".
fn listed(lines: [Str], results: [(Str, Str, Str, Outcome)]) -> List<Text> {
  ranked(survey_of(inventory_of(lines), results), usual_checks()).map(it => {
    Barrier { family, check_id } = it.barrier
    "{family.component}.{family.name} {check_id} {it.status.name} {it.pages_affected}"
  })
}

test "a page that two versions fail on is affected once" {
  results = [("/a", "nav", "focus", Outcome.failed), ("/a", "nav@2", "focus", Outcome.failed)]
  expect listed(["/a nav nav@2", "/b nav", "/c nav@2", "/d nav@3"], results)
    == ["nav.default focus failing 3"]
}

test "a barrier is fixed only once it has passed on each of its pages, at each version there" {
  lines = ["/a nav@2", "/b nav@2 nav@3", "/c nav@3"]
  earlier: List<(Str, Str, Str, Outcome)> = [
    ("/a", "nav", "focus", :failed),
    ("/b", "nav", "focus", :failed),
    ("/c", "nav@3", "focus", :passed),
  ]
  var retests: List<(Str, Str, Str, Outcome)> = [
    ("/a", "nav@2", "focus", :passed),
    ("/b", "nav@2", "focus", :passed),
    ("/b", "nav@3", "focus", :passed),
  ]
  expect listed(lines, earlier + retests) == ["nav.default focus fixed 0"]
  expect listed(lines + ["/d nav@4"], earlier + retests) == ["nav.default focus to_retest 0"]

  _ = retests.remove(each(0..3))
  expect listed(lines, earlier + retests) == ["nav.default focus to_retest 0"]
}

test "a barrier is gone once its page, its variant or its check's feature has gone" {
  expect listed(
    ["/a nav@2"],
    [
      ("/removed", "nav", "focus", :failed),
      ("/a", "nav@2", "focus", :passed),
      ("/a", "nav", "labels", :failed),
      ("/a", "map", "focus", :failed),
      ("/a", "nav", "retired", :failed),
    ],
  ) == ["map.default focus gone 0", "nav.default focus gone 0", "nav.default labels gone 0"]
}

test "barriers are ordered by status, pages affected, names and checks" {
  expect listed(
    ["/a nav.b nav.B form map a@2", "/b map"],
    [
      ("/a", "a", "focus", :failed),
      ("/a", "nav.b", "focus", :failed),
      ("/a", "nav.B", "focus", :failed),
      ("/a", "form", "labels", :failed),
      ("/a", "form", "focus", :failed),
      ("/a", "map", "focus", :failed),
    ],
  )
    == [
      "map.default focus failing 2",
      "form.default focus failing 1",
      "form.default labels failing 1",
      "nav.B focus failing 1",
      "nav.b focus failing 1",
      "a.default focus to_retest 0",
    ]
}
