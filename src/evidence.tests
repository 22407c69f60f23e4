import ./fixtures { variant }

// Each result is a check, a page and an outcome.
fn evidence_of(results: [(Str, Str, Outcome)], earlier: Conflict? = none) -> Evidence {
  var evidence = Evidence(variant("nav"), earlier, history.empty())
  for (check_id, page, outcome) in results {
    evidence.add(Observation { variant: variant("nav"), check_id, page, outcome })
  }

  evidence
}

test "a result is reused on other pages, for its own check alone" {
  evidence =
    evidence_of([("focus", "/a", :failed), ("focus", "/b", :failed), ("name", "/b", :passed)])
  expect evidence.answer("focus", "/b") == :own(:failed)
  expect evidence.answer("focus", "/c") == :reused(:failed, "/a")
  expect evidence.answer("name", "/a") == :reused(:passed, "/b")
  expect evidence.answer("order", "/a") == :open
  expect evidence.conflict is none
}

test "a conflict about one check stops the reuse of them all" {
  evidence =
    evidence_of([("name", "/a", :passed), ("focus", "/a", :passed), ("focus", "/b", :failed)])
  expect evidence.conflict == Conflict { check_id: "focus", passed_on: "/a", failed_on: "/b" }
  expect evidence.answer("focus", "/a") == :own(:passed)
  expect evidence.answer("focus", "/c") == :open and evidence.answer("name", "/c") == :open
}

test "when testers disagree about one page, the failure stands" {
  (first, second) = each((Outcome.passed, Outcome.failed), (Outcome.failed, Outcome.passed))
  evidence = evidence_of([("focus", "/a", first), ("focus", "/a", second)])
  expect evidence.answer("focus", "/a") == :own(:failed) and evidence.answer("focus", "/b") == :open
}

test "an earlier conflict holds though the results now agree" {
  earlier = Conflict { check_id: "focus", passed_on: "/a", failed_on: "/b" }
  evidence = evidence_of([("focus", "/a", :passed), ("focus", "/b", :passed)], earlier)
  expect evidence.answer("focus", "/c") == :open
}
