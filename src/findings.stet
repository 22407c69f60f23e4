// The checks that failed, ranked by the pages that they affect.
import json { Json }
import ./evidence { Answer, Evidence }
import ./inventory { Page, Variant }
import ./survey { Subject, Survey }

// How a page that shows a variant stands with a check that has failed somewhere.
pub type Standing = observed | inferred | untested | clear

pub table standing(answer: Answer) -> Standing {
  :own(:failed)                        => :observed
  :reused(:failed, _)                  => :inferred
  :open                                => :untested
  :own(:passed) or :reused(:passed, _) => :clear
}

// Counts of pages. The untested ones may have the fault too, but a conflict means that nobody
// knows.
pub data Reach is Json { observed: Int = 0, inferred: Int = 0, untested: Int = 0 }

pub fn Reach.affected(self) -> Int { @observed + @inferred }

// `example` is a page where the failure was seen. If it can be, it's one that still has the fault.
pub data Finding { variant: Variant, check_id: Text, reach: Reach, example: Text }

// Those that affect the most pages come first. A tie goes to the one with more pages still to test,
// and then to the order of the inventory's pages and of the checks.
pub fn ranked(survey: Survey) -> List<Finding> {
  spec pages = survey.site.inventory.pages
  claim every finding in result { finding.is_true_of(survey) }
  claim result.all_distinct(finding => (finding.variant, finding.check_id))
  claim every page in pages {
    every variant in page.shows {
      survey.subjects.get(variant) is some(subject) and reports(result, subject, page.path)
    }
  }

  claim every i in 1..result.size { not result[i].reach.outranks(result[i - 1].reach) }

  var findings = List<Finding>()
  by_variant = pages_by_variant(survey.site.inventory.pages)
  for variant, paths in by_variant {
    invariant every finding in findings { finding.is_true_of(survey) }
    invariant every finding in findings { not _rest.has(finding.variant) }
    invariant findings.all_distinct(finding => (finding.variant, finding.check_id))
    invariant every done, its_paths in by_variant {
      _rest.has(done)
        or (survey.subjects.get(done) is some(subject)
          and every path in its_paths { reports(findings, subject, path) })
    }

    findings.append(findings_for(survey.subjects[variant], paths))
  }

  findings.sort_by(finding => (-finding.reach.affected(), -finding.reach.untested))
  findings
}

pub spec fn Reach.outranks(self, other: Reach) -> Bool {
  (affected, other_affected) = (@observed + @inferred, other.observed + other.inferred)
  affected > other_affected or (affected == other_affected and @untested > other.untested)
}

// Its check applies to a variant on the site, and it describes the pages that show that variant.
pub spec fn Finding.is_true_of(self, survey: Survey) -> Bool {
  survey.subjects.get(@variant) is some(subject)
    and subject.check_ids.has(@check_id)
    and @describes(subject.evidence, paths_showing(survey.site.inventory.pages, @variant))
}

pub spec fn paths_showing(pages: [Page], variant: Variant) -> [Text] {
  pages.filter(page => page.shows.has(variant)).map<Text>(page => page.path)
}

// A tester saw the check fail, it affects at least one of these pages, and the counts are theirs.
pub spec fn Finding.describes(self, found: Evidence, paths: [Text]) -> Bool {
  @variant == found.variant
    and found.has_seen(@check_id, @example, :failed)
    and (@reach.observed == 0 or paths.has(@example))
    and @reach.observed == paths.count(path => found.has_seen(@check_id, path, :failed))
    and @reach.inferred == paths.count(path => infers_failure(found, @check_id, path))
    and @reach.untested == paths.count(path => found.is_open(@check_id, path))
    and @reach.observed + @reach.inferred > 0
}

pub spec fn infers_failure(found: Evidence, check_id: Str, path: Str) -> Bool {
  found.has_failed(check_id) and found.conflict is none and not found.was_tried_on(check_id, path)
}

pub spec fn affects(found: Evidence, check_id: Str, path: Str) -> Bool {
  found.has_seen(check_id, path, :failed) or infers_failure(found, check_id, path)
}

// Each check that applies to the variant, and is seen or inferred to fail on this page, is among
// the findings.
pub spec fn reports(findings: [Finding], subject: Subject, path: Str) -> Bool {
  every check_id in subject.check_ids {
    if affects(subject.evidence, check_id, path) {
      any finding in findings {
        finding.variant == subject.evidence.variant and finding.check_id == check_id
      }
    }
  }
}

fn findings_for(subject: Subject, paths: [Text]) -> List<Finding> {
  claim every path in paths { reports(result, subject, path) }
  claim every finding in result {
    subject.check_ids.has(finding.check_id) and finding.describes(subject.evidence, paths)
  }

  claim if subject.check_ids.all_distinct(id => id) {
    result.all_distinct(finding => finding.check_id)
  }

  var findings = List<Finding>()
  for done, check_id in subject.check_ids {
    invariant every finding in findings { subject.check_ids[..done].has(finding.check_id) }

    if finding_of(subject.evidence, check_id, paths) is some(finding) { findings.push(finding) }
  }

  findings
}

fn finding_of(found: Evidence, check_id: Str, paths: [Text]) -> Finding? {
  claim if any path in paths { affects(found, check_id, path) } { result is not none }
  claim if result is some(finding) {
    finding.check_id == check_id and finding.describes(found, paths)
  }

  var example = try found.first_failure(check_id), reach = Reach {}
  for done, path in paths {
    invariant found.has_seen(check_id, example, :failed)
      and (reach.observed == 0 or paths.has(example))
    invariant reach.observed == paths[..done].count(it => found.has_seen(check_id, it, :failed))
    invariant reach.inferred == paths[..done].count(it => infers_failure(found, check_id, it))
    invariant reach.untested == paths[..done].count(it => found.is_open(check_id, it))

    match standing(found.answer(check_id, path)) {
      :observed => {
        if reach.observed == 0 { example = path }
        reach.observed += 1
      }
      :inferred => reach.inferred += 1
      :untested => reach.untested += 1
      :clear => {}
    }
  }

  // It affects no page if it was only seen on one that no longer shows the variant, and can't be
  // reused.
  if reach.affected() == 0 { return none }
  Finding { variant: found.variant, check_id, reach, example }
}

pub fn pages_by_variant(pages: [Page]) -> Map<Variant, List<Text>> {
  proved require every page in pages { page.shows.all_distinct(variant => variant) }
  claim every variant, paths in result { paths == paths_showing(pages, variant) }
  claim every page in pages {
    every variant in page.shows { result.get(variant) is some(paths) and paths.has(page.path) }
  }

  var by_variant = Map<Variant, List<Text>>()
  for i, page in pages {
    invariant every variant: Variant {
      (by_variant.get(variant) else []) == paths_showing(pages[..i], variant)
    }

    for j, shown in page.shows {
      invariant every variant: Variant {
        (by_variant.get(variant) else [])
          == paths_showing(pages[..if page.shows[..j].has(variant) { i + 1 } else { i }], variant)
      }

      by_variant.get_or_insert(shown, []).push(page.path)
    }
  }

  by_variant
}
