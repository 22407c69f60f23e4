// The checks that failed, ranked by the pages that they affect.
import json { Json }
import ./evidence { Answer, Evidence }
import ./inventory { Page, Variant }
import ./survey { Subject, Survey }

// How a page that shows a variant stands with a check that has failed somewhere.
pub type Standing = observed | inferred | untested | clear

pub table standing(answer: Answer) -> Standing {
  :own(:failed)                        => :observed
  :reused(:failed, _)                  => :inferred
  :open                                => :untested
  :own(:passed) or :reused(:passed, _) => :clear
}

// Counts of pages. The untested ones may have the fault too, but a conflict means that nobody
// knows.
pub data Reach is Json { observed: Int = 0, inferred: Int = 0, untested: Int = 0 }

pub fn Reach.affected(self) -> Int { @observed + @inferred }

// `example` is a page where the failure was seen. If it can be, it's one that still has the fault.
pub data Finding { variant: Variant, check_id: Text, reach: Reach, example: Text }

// Those that affect the most pages come first. A tie goes to the one with more pages still to test,
// and then to the order of the inventory's pages and of the checks.
pub fn ranked(progress: Survey) -> List<Finding> {
  claim every i in 1..result.size { result[i - 1].reach.affected() >= result[i].reach.affected() }
  claim every page in progress.site.inventory.pages {
    every variant in page.shows {
      progress.subjects.get(variant) is some(subject) and reports(result, subject, page.path)
    }
  }

  var findings = List<Finding>()
  by_variant = pages_by_variant(progress.site.inventory.pages)
  for variant, paths in by_variant {
    invariant every done, its_paths in by_variant {
      _rest.has(done)
        or (progress.subjects.get(done) is some(subject)
          and every path in its_paths { reports(findings, subject, path) })
    }

    findings.append(findings_for(progress.subjects[variant], paths))
  }

  findings.sort_by(finding => (-finding.reach.affected(), -finding.reach.untested))
  findings
}

// Each check that applies to the variant and failed on this page is among the findings.
pub spec fn reports(findings: [Finding], subject: Subject, path: Str) -> Bool {
  every check_id in subject.check_ids {
    if subject.evidence.has_seen(check_id, path, :failed) {
      any finding in findings {
        finding.variant == subject.evidence.variant and finding.check_id == check_id
      }
    }
  }
}

fn findings_for(subject: Subject, paths: [Text]) -> List<Finding> {
  claim every path in paths { reports(result, subject, path) }

  var findings = List<Finding>()
  for check_id in subject.check_ids {
    if finding_of(subject.evidence, check_id, paths) is some(finding) { findings.push(finding) }
  }

  findings
}

fn finding_of(found: Evidence, check_id: Str, paths: [Text]) -> Finding? {
  claim if paths.any(path => found.has_seen(check_id, path, :failed)) { result is not none }
  claim if result is some(finding) {
    finding.variant == found.variant
      and finding.check_id == check_id
      and finding.reach.observed == paths.count(path => found.has_seen(check_id, path, :failed))
      and finding.reach.inferred == paths.count(path => {
        found.conflict is none
          and not found.was_tried_on(check_id, path)
          and found.has_failed(check_id)
      })
  }

  var example = try found.first_failure(check_id), reach = Reach {}
  for path in paths {
    match standing(found.answer(check_id, path)) {
      :observed => {
        if reach.observed == 0 { example = path }
        reach.observed += 1
      }
      :inferred => reach.inferred += 1
      :untested => reach.untested += 1
      :clear => {}
    }
  }

  // It affects no page if it was only seen on one that no longer shows the variant, and can't be
  // reused.
  if reach.affected() == 0 { return none }
  Finding { variant: found.variant, check_id, reach, example }
}

fn pages_by_variant(pages: [Page]) -> Map<Variant, List<Text>> {
  claim every page in pages {
    every variant in page.shows { result.get(variant) is some(paths) and paths.has(page.path) }
  }

  var by_variant = Map<Variant, List<Text>>()
  for page in pages {
    for variant in page.shows { by_variant.get_or_insert(variant, []).push(page.path) }
  }

  by_variant
}
