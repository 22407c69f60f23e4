// Sorting a site's pages by how much is known about each.
import json { Json }
import ./inventory { Page }
import ./survey { Survey }

pub type Status = tested | inferred | untested

// A page that no check applies to is untested, since nothing has been learned about it.
pub fn status(progress: Survey, page: Page) -> Status {
  claim result == true_status(progress, page)

  if page.shows.all(variant => progress.subjects[variant].check_ids.is_empty()) { return :untested }
  if progress.open_task(page) is not none { return :untested }
  if progress.visited.has(page.path) and has_own_result(progress, page) {
    :tested
  } else {
    :inferred
  }
}

fn has_own_result(progress: Survey, page: Page) -> Bool {
  claim result == was_checked(progress, page)

  for variant in page.shows {
    subject = progress.subjects[variant]
    for check_id in subject.check_ids {
      if subject.evidence.answer(check_id, page.path) is :own(_) { return true }
    }
  }

  false
}

pub spec fn true_status(progress: Survey, page: Page) -> Status {
  if has_check(progress, page) and progress.is_answered(page) {
    if progress.visited.has(page.path) and was_checked(progress, page) {
      :tested
    } else {
      :inferred
    }
  } else {
    :untested
  }
}

pub spec fn paths_with(progress: Survey, wanted: Status, pages: [Page]) -> [Text] {
  pages.filter(page => true_status(progress, page) == wanted).map<Text>(page => page.path)
}

pub spec fn has_check(progress: Survey, page: Page) -> Bool {
  any variant in page.shows {
    progress.subjects.get(variant) is some(subject) and subject.check_ids.size > 0
  }
}

// A tester ran one of the page's present checks on the page itself.
pub spec fn was_checked(progress: Survey, page: Page) -> Bool {
  any variant in page.shows {
    progress.subjects.get(variant) is some(subject)
      and any check_id in subject.check_ids { subject.evidence.was_tried_on(check_id, page.path) }
  }
}

pub data Counts { total: Int, tested: Int, inferred: Int, untested: Int }
pub data Paths { tested: List<Text> = [], inferred: List<Text> = [], untested: List<Text> = [] }
pub data Coverage is Json { counts: Counts, pages: Paths }

pub fn of(progress: Survey) -> Coverage {
  spec pages = progress.site.inventory.pages
  claim result.counts.total == pages.size
  claim result.counts.tested + result.counts.inferred + result.counts.untested == pages.size
  claim result.counts.tested == result.pages.tested.size
    and result.counts.inferred == result.pages.inferred.size
    and result.counts.untested == result.pages.untested.size
  claim result.pages.tested == paths_with(progress, :tested, pages)
    and result.pages.inferred == paths_with(progress, :inferred, pages)
    and result.pages.untested == paths_with(progress, :untested, pages)

  // Each page is in exactly one of the lists.
  claim every page in pages {
    Int(result.pages.tested.has(page.path))
        + Int(result.pages.inferred.has(page.path))
        + Int(result.pages.untested.has(page.path))
      == 1
  }

  // Work on other pages is never enough to call a page tested.
  claim every path in result.pages.tested { progress.visited.has(path) }
  claim every page in pages {
    if result.pages.tested.has(page.path) { was_checked(progress, page) }
  }

  claim every page in pages {
    if result.pages.inferred.has(page.path) {
      not (progress.visited.has(page.path) and was_checked(progress, page))
    }
  }

  // The client is never told that the work is over while nothing is known about any page.
  claim if progress.is_complete() { result.counts.untested < result.counts.total }

  prove if progress.is_complete() {
    any page in pages { true_status(progress, page) is not :untested }
  } by {
    a_finished_audit_knows_a_page(progress)
  }

  var paths = Paths {}
  for page in progress.site.inventory.pages {
    match status(progress, page) {
      :tested => paths.tested.push(page.path)
      :inferred => paths.inferred.push(page.path)
      :untested => paths.untested.push(page.path)
    }
  }

  counts = Counts {
    total: progress.site.inventory.pages.size,
    tested: paths.tested.size,
    inferred: paths.inferred.size,
    untested: paths.untested.size,
  }

  Coverage { counts, pages: paths }
}

// There's a variant, so there's a page of the sample that shows it and has its checks.
proof fn a_finished_audit_knows_a_page(progress: Survey) {
  require progress.has_finished_sample() and progress.checks_every_variant()

  spec site = progress.site.inventory
  claim any page in site.pages { true_status(progress, page) is not :untested }

  spec first = site.components[0].variant(site.components[0].variants[0])
  prove any page in site.pages {
    progress.site.sample.has(page.path) and page.shows.has(first)
  }
}
