// What has become of each check that ever failed, as the site's versions change.
part proofs/barriers

import json { Json }
import ./checks { Check }
import ./evidence { Evidence }
import ./findings { affects, Finding }
import ./history { Barrier, BarrierPage }
import ./inventory { Family, Page, Variant }
import ./survey { Subject, Survey, the_sample_is_enough }

// Barriers are listed in this order.
pub type Status = failing | to_retest | fixed | gone
pub Status is Json

// What a barrier's check has come to, on the pages and versions that have been added so far.
data Tally {
  affected: Set<Text> = Set(),
  is_open: Bool = false,
  has_fix: Bool = false,  // It has passed on a page where it failed.
}

fn Tally.add(edit self, subject: Subject, check_id: Str, paths: [Text]) {
  spec found = subject.evidence
  spec is_asked = subject.check_ids.has(check_id)
  claim every path: Text {
    @affected.has(path)
      == ((old @affected).has(path)
        or (is_asked and paths.has(path) and affects(found, check_id, path)))
  }

  claim @is_open
    == (old @is_open or (is_asked and any path in paths { found.is_open(check_id, path) }))
  claim @has_fix
    == (old @has_fix
      or (is_asked and any path in paths { passes_where_it_failed(found, check_id, path) }))

  if not subject.check_ids.has(check_id) { return }

  for done, path in paths {
    invariant every it: Text {
      @affected.has(it)
        == ((old @affected).has(it) or (paths[..done].has(it) and affects(found, check_id, it)))
    }

    match findings.standing(subject.evidence.answer(check_id, path)) {
      :observed | :inferred => @affected.add(path)
      :untested => @is_open = true
      :clear => if subject.evidence.history.has(check_id, path) { @has_fix = true }
    }
  }
}

spec fn passes_where_it_failed(found: Evidence, check_id: Str, path: Str) -> Bool {
  found.history.has(check_id, path)
    and not found.is_open(check_id, path)
    and not affects(found, check_id, path)
}

fn Tally.status(self) -> Status {
  if not @affected.is_empty() { return :failing }
  if @is_open { return :to_retest }
  if @has_fix { :fixed } else { :gone }
}

pub data Summary { barrier: Barrier, status: Status, pages_affected: Size }

// They're in order of status, of most pages affected, of component and variant, and of the checks.
pub fn ranked(survey: Survey, checks: Map<Text, Check>) -> List<Summary> {
  claim every summary in result { summary.is_true_of(survey) }
  claim every summary in result { is_barrier(summary.barrier, survey, checks) }
  claim every barrier: Barrier {
    if is_barrier(barrier, survey, checks) { lists(result, barrier) }
  }

  claim result.all_distinct(summary => summary.barrier)
  claim every i in 1..result.size { not result[i].outranks(result[i - 1]) }

  paths = findings.pages_by_variant(survey.site.inventory.pages)
  versions = paths.keys().group_by(variant => variant.family())

  var summaries = List<Summary>()
  for barrier in all_barriers(survey, checks) {
    summaries.push(summarize(survey, barrier, versions.get(barrier.family) else [], paths))
  }

  summaries.sort_by(it => {
    family = it.barrier.family
    (Int(it.status), -it.pages_affected, family.component[..], family.name[..])
  })

  summaries
}

// Each family's are in the checks' order.
fn all_barriers(survey: Survey, checks: Map<Text, Check>) -> List<Barrier> {
  claim every barrier: Barrier { result.has(barrier) == is_barrier(barrier, survey, checks) }
  claim result.all_distinct(barrier => barrier)

  var found = List<Barrier>()
  for family, history in survey.histories {
    invariant every barrier: Barrier {
      found.has(barrier) == (not _rest.has(barrier.family) and is_barrier(barrier, survey, checks))
    }

    found.append(barriers_of(family, history.check_ids(), checks))
  }

  found
}

fn barriers_of(family: Family, failed_ids: Set<Text>, checks: Map<Text, Check>) -> List<Barrier> {
  claim every barrier: Barrier {
    result.has(barrier)
      == (barrier.family == family
        and failed_ids.has(barrier.check_id)
        and checks.has(barrier.check_id))
  }

  claim result.all_distinct(barrier => barrier)

  checks.filter_map((check_id, _) => if failed_ids.has(check_id) {
    Barrier { family, check_id }
  } else {
    none
  })
}

// `versions` are those of the barrier's variant that are on the site, and `paths` has their pages.
fn summarize(
  survey: Survey,
  barrier: Barrier,
  versions: [Variant],
  paths: Map<Variant, List<Text>>,
) -> Summary {
  proved require locates(barrier.family, versions, paths, survey.site.inventory.pages)
  claim result.barrier == barrier and result.is_true_of(survey)

  var tally = Tally {}
  for done, variant in versions {
    invariant tally.sums_up(survey, barrier, versions[..done], paths)

    tally.add(survey.subjects[variant], barrier.check_id, paths[variant])
  }

  proof a_full_tally_is_true(tally, survey, barrier, versions, paths)
  Summary { barrier, status: tally.status(), pages_affected: tally.affected.size }
}

// Returns the status of one of the barrier's pages.
pub fn page_status(survey: Survey, barrier: Barrier, path: Text) -> Status {
  claim survey.site.inventory.has_page(path) or result is :gone
  claim if BarrierPage { barrier, page: path }.is_in(survey.histories) {
    every page in survey.site.inventory.pages {
      page.path != path or result == true_page_status(survey, barrier, page)
    }
  }

  page = survey.site.inventory.page(path) else return :gone
  var tally = Tally {}
  for done, variant in page.shows {
    invariant every other: Text {
      tally.affected.has(other)
        == (other == path
          and any it in page.shows[..done] { is_failing(survey, barrier, it, path) })
    }

    invariant tally.is_open == any it in page.shows[..done] { is_open(survey, barrier, it, path) }
    invariant tally.has_fix == any it in page.shows[..done] { is_fixed(survey, barrier, it, path) }

    if variant.family() == barrier.family {
      tally.add(survey.subjects[variant], barrier.check_id, [path])
    }
  }

  // The check has failed on this page, so a version that's neither failing nor open is fixed.
  prove if BarrierPage { barrier, page: path }.is_in(survey.histories) {
    every it in page.shows {
      if applies(survey, barrier, it) {
        is_failing(survey, barrier, it, path)
          or is_open(survey, barrier, it, path)
          or is_fixed(survey, barrier, it, path)
      }
    }
  }

  // No two pages share a path.
  prove every other in survey.site.inventory.pages { other.path != path or identical(other, page) }

  tally.status()
}

pub data Counts is Json { failing: Int, to_retest: Int, fixed: Int, gone: Int }

pub fn count(summaries: [Summary]) -> Counts {
  claim result.failing + result.to_retest + result.fixed + result.gone == summaries.size

  Counts {
    failing: summaries.count(it => it.status is :failing),
    to_retest: summaries.count(it => it.status is :to_retest),
    fixed: summaries.count(it => it.status is :fixed),
    gone: summaries.count(it => it.status is :gone),
  }
}

pub spec fn is_barrier(barrier: Barrier, survey: Survey, checks: Map<Text, Check>) -> Bool {
  checks.has(barrier.check_id)
    and survey.histories.get(barrier.family) is some(history)
    and any page: Text { history.has(barrier.check_id, page) }
}

pub spec fn lists(summaries: [Summary], barrier: Barrier) -> Bool {
  any summary in summaries { summary.barrier == barrier }
}

pub spec fn Summary.outranks(self, other: Summary) -> Bool {
  Int(@status) < Int(other.status)
    or (@status == other.status and @pages_affected > other.pages_affected)
}

pub spec fn Summary.is_true_of(self, survey: Survey) -> Bool {
  @status == true_status(survey, @barrier)
    and @pages_affected == survey.site.inventory.pages.count(
      page => true_page_status(survey, @barrier, page) is :failing
    )
}

pub spec fn true_status(survey: Survey, barrier: Barrier) -> Status {
  pages = survey.site.inventory.pages
  if pages.any(page => true_page_status(survey, barrier, page) is :failing) { return :failing }
  if pages.any(page => true_page_status(survey, barrier, page) is :to_retest) { return :to_retest }

  has_fixed_page = any page in pages {
    BarrierPage { barrier, page: page.path }.is_in(survey.histories)
      and true_page_status(survey, barrier, page) is :fixed
  }

  if has_fixed_page { :fixed } else { :gone }
}

pub spec fn true_page_status(survey: Survey, barrier: Barrier, page: Page) -> Status {
  if page.shows.any(it => is_failing(survey, barrier, it, page.path)) { return :failing }
  if page.shows.any(it => is_open(survey, barrier, it, page.path)) { return :to_retest }
  if page.shows.any(it => applies(survey, barrier, it)) { :fixed } else { :gone }
}

// The variant is a version of the barrier's that is on the site, and the check applies to it.
pub spec fn applies(survey: Survey, barrier: Barrier, variant: Variant) -> Bool {
  variant.component == barrier.family.component
    and variant.name == barrier.family.name
    and survey.subjects.get(variant) is some(subject)
    and subject.check_ids.has(barrier.check_id)
}

pub spec fn is_failing(survey: Survey, barrier: Barrier, variant: Variant, path: Str) -> Bool {
  applies(survey, barrier, variant)
    and survey.subjects.get(variant) is some(subject)
    and affects(subject.evidence, barrier.check_id, path)
}

pub spec fn is_open(survey: Survey, barrier: Barrier, variant: Variant, path: Str) -> Bool {
  applies(survey, barrier, variant)
    and survey.subjects.get(variant) is some(subject)
    and subject.evidence.is_open(barrier.check_id, path)
}

// The barrier is fixed for this version on this page.
spec fn is_fixed(survey: Survey, barrier: Barrier, variant: Variant, path: Str) -> Bool {
  applies(survey, barrier, variant)
    and survey.subjects.get(variant) is some(subject)
    and passes_where_it_failed(subject.evidence, barrier.check_id, path)
}

// The client is never told that a barrier is fixed on the word of another page or another version.
pub proof fn a_fix_was_seen_wherever_it_failed(survey: Survey, summary: Summary) {
  require summary.is_true_of(survey) and summary.status is :fixed

  spec barrier = summary.barrier
  claim every page in survey.site.inventory.pages {
    every variant in page.shows {
      if BarrierPage { barrier, page: page.path }.is_in(survey.histories)
          and applies(survey, barrier, variant) {
        survey.subjects[variant].evidence.has_seen(barrier.check_id, page.path, :passed)
      }
    }
  }
}

pub proof fn a_retest_keeps_the_audit_open(survey: Survey, summary: Summary) {
  require summary.is_true_of(survey) and summary.status is :to_retest
  claim not survey.is_complete()

  if survey.has_finished_sample() { the_sample_is_enough(survey) }
}

// It requires of the findings only what `findings.ranked` claims.
pub proof fn it_fails_just_while_the_findings_have_it(
  survey: Survey,
  summary: Summary,
  all_findings: [Finding],
) {
  spec barrier = summary.barrier
  spec pages = survey.site.inventory.pages

  require summary.is_true_of(survey)
  require every finding in all_findings { finding.is_true_of(survey) }
  require every page in pages {
    every variant in page.shows {
      survey.subjects.get(variant) is some(subject)
        and findings.reports(all_findings, subject, page.path)
    }
  }

  claim (summary.status is :failing) == any finding in all_findings {
    finding.variant.family() == barrier.family and finding.check_id == barrier.check_id
  }

  prove every finding in all_findings {
    if finding.variant.family() == barrier.family and finding.check_id == barrier.check_id {
      any page in pages { true_page_status(survey, barrier, page) is :failing }
    }
  } by {
    a_finding_has_a_page(survey, finding)
  }
}
