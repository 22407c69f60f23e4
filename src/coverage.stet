// Sorting a site's pages by how much is known about each.
import json { Json }
import ./inventory { Page }
import ./survey { Survey }

pub type Status = tested | inferred | untested

// A page that no check applies to is untested, since nothing has been learned about it.
pub fn status(survey: Survey, page: Page) -> Status {
  claim result == true_status(survey, page)

  if page.shows.all(variant => survey.subjects[variant].check_ids.is_empty()) { return :untested }
  if survey.open_task(page) is not none { return :untested }
  if survey.visited.has(page.path) and has_own_result(survey, page) { :tested } else { :inferred }
}

fn has_own_result(survey: Survey, page: Page) -> Bool {
  claim result == was_checked(survey, page)

  for variant in page.shows {
    subject = survey.subjects[variant]
    for check_id in subject.check_ids {
      if subject.evidence.answer(check_id, page.path) is :own(_) { return true }
    }
  }

  false
}

pub spec fn true_status(survey: Survey, page: Page) -> Status {
  if has_check(survey, page) and survey.is_answered(page) {
    if survey.visited.has(page.path) and was_checked(survey, page) { :tested } else { :inferred }
  } else {
    :untested
  }
}

pub spec fn paths_with(survey: Survey, wanted: Status, pages: [Page]) -> [Text] {
  pages.filter(page => true_status(survey, page) == wanted).map<Text>(page => page.path)
}

pub spec fn has_check(survey: Survey, page: Page) -> Bool {
  any variant in page.shows {
    survey.subjects.get(variant) is some(subject) and subject.check_ids.size > 0
  }
}

// A tester ran one of the page's present checks on the page itself.
pub spec fn was_checked(survey: Survey, page: Page) -> Bool {
  any variant in page.shows {
    survey.subjects.get(variant) is some(subject)
      and any check_id in subject.check_ids { subject.evidence.was_tried_on(check_id, page.path) }
  }
}

pub data Counts { total: Int, tested: Int, inferred: Int, untested: Int }
pub data Paths { tested: List<Text> = [], inferred: List<Text> = [], untested: List<Text> = [] }
pub data Coverage is Json { counts: Counts, pages: Paths }

pub fn of(survey: Survey) -> Coverage {
  spec pages = survey.site.inventory.pages
  claim result.counts.total == pages.size
  claim result.counts.tested + result.counts.inferred + result.counts.untested == pages.size
  claim result.counts.tested == result.pages.tested.size
    and result.counts.inferred == result.pages.inferred.size
    and result.counts.untested == result.pages.untested.size
  claim result.pages.tested == paths_with(survey, :tested, pages)
    and result.pages.inferred == paths_with(survey, :inferred, pages)
    and result.pages.untested == paths_with(survey, :untested, pages)

  // Each page is in exactly one of the lists.
  claim every page in pages {
    Int(result.pages.tested.has(page.path))
        + Int(result.pages.inferred.has(page.path))
        + Int(result.pages.untested.has(page.path))
      == 1
  }

  // Work on other pages is never enough to call a page tested.
  claim every path in result.pages.tested { survey.visited.has(path) }
  claim every page in pages {
    if result.pages.tested.has(page.path) { was_checked(survey, page) }
  }

  claim every page in pages {
    if result.pages.inferred.has(page.path) {
      not (survey.visited.has(page.path) and was_checked(survey, page))
    }
  }

  // The client is never told that the work is over while nothing is known about any page.
  claim if survey.is_complete() { result.counts.untested < result.counts.total }

  prove if survey.is_complete() {
    any page in pages { true_status(survey, page) is not :untested }
  } by {
    a_finished_audit_knows_a_page(survey)
  }

  var paths = Paths {}
  for page in survey.site.inventory.pages {
    match status(survey, page) {
      :tested => paths.tested.push(page.path)
      :inferred => paths.inferred.push(page.path)
      :untested => paths.untested.push(page.path)
    }
  }

  counts = Counts {
    total: survey.site.inventory.pages.size,
    tested: paths.tested.size,
    inferred: paths.inferred.size,
    untested: paths.untested.size,
  }

  Coverage { counts, pages: paths }
}

proof fn a_finished_audit_knows_a_page(survey: Survey) {
  require survey.has_finished_sample() and survey.checks_every_variant()

  spec inventory = survey.site.inventory
  claim any page in inventory.pages { true_status(survey, page) is not :untested }

  spec first = inventory.components[0].variant(inventory.components[0].variants[0])

  // There's a variant, so there's a page of the sample that shows it and has its checks.
  prove any page in inventory.pages { survey.site.sample.has(page.path) and page.shows.has(first) }
}
