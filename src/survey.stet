// Where an audit stands: which pages are in its sample now, and what's left to do on each.
import json { Json }
import ./checks { Check }
import ./evidence { Conflict, Evidence, Observation }
import ./history { BarrierPage, History }
import ./inventory { declares, Family, Features, Page, Variant }
import ./sample { Site }

// All that has been saved about the testing of a site.
pub data Records {
  observations: List<Observation> = [],
  conflicts: Map<Variant, Conflict> = Map(),
  visited: Set<Text> = Set(),
}

// A variant that's on the site, with the ids of the checks that apply to it.
pub data Subject { check_ids: List<Text>, evidence: Evidence }

// It's worked out afresh for each request, so it can't fall behind what's saved.
pub type Survey {
  pub readonly site: Frozen<Site>,
  pub readonly subjects: Map<Variant, Subject>,
  pub readonly histories: Map<Family, Frozen<History>>,  // including those that have left the site
  pub readonly visited: Set<Text>,
}
  claim @site.inventory.components.size > 0
  claim every page in @site.inventory.pages {
    every variant in page.shows { @subjects.has(variant) }
  }
  claim every variant, _ in @subjects { declares(@site.inventory.components, variant) }
  claim every variant, subject in @subjects { subject.evidence.variant == variant }
  claim every _, subject in @subjects { subject.check_ids.all_distinct(id => id) }
  claim every variant, subject in @subjects {
    subject.evidence.history.is_of(variant.family(), @histories)
  }

pub fn Survey.new(site: Frozen<Site>, checks: Map<Text, Check>, records: Records) -> Survey {
  proved require site.inventory.components.size > 0
  claim identical(result.site, site) and identical(result.visited, records.visited)
  claim every variant, subject in result.subjects {
    subject.evidence.is_drawn_from(records.observations, records.conflicts)
      and subject.check_ids == applicable(checks, site.inventory.features()[variant])
  }

  claim every place: BarrierPage {
    place.is_in(result.histories) == place.failed_in(records.observations)
  }

  // A variant is asked just the checks that match the features which its developers gave it.
  claim every component in site.inventory.components {
    every entry in component.variants {
      result.subjects.get(component.variant(entry)) is some(subject)
        and every id, wording in checks {
          subject.check_ids.has(id) == wording.applies(entry.features)
        }
    }
  }

  prove site.inventory.declares_variants_once() and site.inventory.shows_every_variant()
  features = site.inventory.features()
  histories = history.gather(records.observations)
  var subjects = Map<Variant, Subject>()
  for variant, found in evidence.gather(
    site.inventory.shown_variants(),
    records.observations,
    records.conflicts,
    histories,
  ) {
    subjects[variant] = Subject {
      check_ids: applicable(checks, features[variant]),
      evidence: found,
    }
  }

  prove every component in site.inventory.components {
    every entry in component.variants { subjects.has(component.variant(entry)) }
  }

  Survey { site, subjects, histories, visited: records.visited }
}

fn applicable(checks: Map<Text, Check>, features: Features) -> List<Text> {
  claim every id, wording in checks { result.has(id) == wording.applies(features) }
  claim every id in result { checks.has(id) }
  claim result.all_distinct(id => id)

  checks.filter_map((id, wording) => if wording.applies(features) { id } else { none })
}

// Why a page is in the sample.
pub type Reason = planned | conflict | retest
pub Reason is Json

pub fn Survey.reason_to_visit(self, page: Page) -> Reason? {
  claim (result is not none) == @is_in_sample(page)

  if @site.sample.has(page.path) { return :planned }
  if page.shows.any(variant => @subjects[variant].evidence.conflict is not none) {
    return :conflict
  }

  if page.shows.any(variant => @subjects[variant].has_retest(page.path)) { :retest } else { none }
}

fn Subject.has_retest(self, path: Str) -> Bool {
  claim result == @awaits_retest(path)

  // This runs for every page of the site, and most have far fewer failures than checks.
  failed_ids = @evidence.history.check_ids_on(path) else return false
  failed_ids.any(id => @evidence.needs_retest(id, path) and @check_ids.has(id))
}

spec fn Subject.awaits_retest(self, path: Str) -> Bool {
  any id in @check_ids {
    @evidence.history.has(id, path) and @evidence.is_open(id, path)
  }
}

pub spec fn Survey.is_in_sample(self, page: Page) -> Bool {
  @site.sample.has(page.path) or any variant in page.shows {
    @subjects.get(variant) is some(subject)
      and (subject.evidence.conflict is not none or subject.awaits_retest(page.path))
  }
}

// A check of one of a page's variants.
pub data Task { variant: Variant, check_id: Text }

// Returns the page's first check that has no result, of its own or reused.
pub fn Survey.open_task(self, page: Page) -> Task? {
  claim (result is none) == @is_answered(page)
  claim if result is some(task) { @is_open_on(task, page) }

  for variant in page.shows {
    subject = @subjects[variant]
    for check_id in subject.check_ids {
      if subject.evidence.answer(check_id, page.path) is :open { return Task { variant, check_id } }
    }
  }

  none
}

// Returns the barriers that a page has to be retested for, among these of the variants that it
// shows.
pub fn Survey.retests(
  self,
  path: Str,
  variants: [Variant],
  only_check: Str? = none,
) -> Set<BarrierPage> {
  var retests = Set<BarrierPage>()
  for variant in variants {
    subject = @subjects[variant]
    for id in subject.check_ids {
      if only_check is some(wanted) and id != wanted { continue }
      if subject.evidence.needs_retest(id, path) { retests.add(BarrierPage(variant, id, path)) }
    }
  }

  retests
}

pub spec fn Survey.is_open_on(self, task: Task, page: Page) -> Bool {
  page.shows.has(task.variant)
    and @subjects.get(task.variant) is some(subject)
    and subject.check_ids.has(task.check_id)
    and subject.evidence.is_open(task.check_id, page.path)
}

pub spec fn Survey.is_answered(self, page: Page) -> Bool {
  every variant in page.shows {
    @subjects.get(variant) is some(subject)
      and every check_id in subject.check_ids { not subject.evidence.is_open(check_id, page.path) }
  }
}

pub fn Survey.is_done(self, page: Page) -> Bool {
  claim result == (@visited.has(page.path) and @is_answered(page))

  @visited.has(page.path) and @open_task(page) is none
}

pub data Stop is Json { page: Text, reason: Reason, is_done: Bool }

// Returns the sample in the order to test it: journeys, the other planned pages, those that a
// conflict has added, and then those that are only there for a retest.
pub fn Survey.stops(self) -> List<Stop> {
  claim every page in @site.inventory.pages {
    if @is_in_sample(page) {
      any stop in result {
        stop.page == page.path and stop.is_done == (@visited.has(page.path) and @is_answered(page))
      }
    }
  }

  claim every stop in result {
    any page in @site.inventory.pages {
      page.path == stop.page
        and @is_in_sample(page)
        and stop.is_done == (@visited.has(page.path) and @is_answered(page))
    }
  }

  var stops = List<Stop>()
  for page in @site.inventory.pages {
    reason = @reason_to_visit(page) else continue
    stops.push(Stop { page: page.path, reason, is_done: @is_done(page) })
  }

  stops.sort_by(stop => {
    (@site.sample.position(stop.page) else @site.sample.size, stop.reason is :retest)
  })

  stops
}

pub fn Survey.is_complete(self) -> Bool {
  claim result == (@has_finished_sample() and @checks_every_variant())

  // The client is never told that the work is over while a variant has had nothing run on it.
  claim if result {
    every component in @site.inventory.components {
      every entry in component.variants { @has_result_for(component.variant(entry)) }
    }
  }

  prove every variant, subject in @subjects {
    if subject.check_ids.size > 0 and @has_finished_sample() { @has_result_for(variant) }
  } by {
    prove any page in @site.inventory.pages {
      @site.sample.has(page.path) and page.shows.has(variant)
    }

    prove if subject.check_ids.size > 0 { subject.check_ids.has(subject.check_ids[0]) }
  }

  @site.inventory.pages.all(page => @reason_to_visit(page) is none or @is_done(page))
    and @variants_without_checks().is_empty()
}

// They're in the order that the inventory's pages first show them.
pub fn Survey.variants_without_checks(self) -> List<Variant> {
  claim every variant: Variant {
    result.has(variant)
      == (declares(@site.inventory.components, variant) and not @has_check_for(variant))
  }

  claim result.is_empty() == @checks_every_variant()

  @subjects.filter_map((variant, subject) => {
    if subject.check_ids.is_empty() { variant } else { none }
  })
}

pub spec fn Survey.has_finished_sample(self) -> Bool {
  every page in @site.inventory.pages {
    if @is_in_sample(page) { @visited.has(page.path) and @is_answered(page) }
  }
}

pub spec fn Survey.checks_every_variant(self) -> Bool {
  every component in @site.inventory.components {
    every entry in component.variants { @has_check_for(component.variant(entry)) }
  }
}

pub spec fn Survey.has_check_for(self, variant: Variant) -> Bool {
  @subjects.get(variant) is some(subject) and subject.check_ids.size > 0
}

// A tester has run one of the checks that now apply to the variant.
spec fn Survey.has_result_for(self, variant: Variant) -> Bool {
  @subjects.get(variant) is some(subject)
    and any seen in subject.evidence.observations { subject.check_ids.has(seen.check_id) }
}

// Finishing the sample leaves no check open anywhere on the site, no journey's page unvisited, and
// no variant that a tester hasn't met.
pub proof fn the_sample_is_enough(survey: Survey) {
  require survey.has_finished_sample()

  spec inventory = survey.site.inventory

  claim every page in inventory.pages { survey.is_answered(page) }
  claim every journey in inventory.journeys {
    every path in journey.pages { survey.visited.has(path) }
  }

  claim every component in inventory.components {
    every entry in component.variants {
      sample.is_on_sample(component.variant(entry), survey.visited, inventory.pages)
    }
  }
}
