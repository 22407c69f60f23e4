// What the client receives.
import error
import format
import json { Json }
import server/http { Request, SignedIn }
import server/verbs { Verbs }
import /src/access { Viewer }
import /src/barriers { Status }
import /src/coverage { Coverage }
import /src/evidence { Conflict }
import /src/findings { Reach }
import /src/history { Barrier, BarrierPage }
import /src/inventory { Family, Name, Page, PagePath, Variant }
import /src/lookup
import /src/state { database }
import ./paging { Window }
import ./views { CheckView }

pub fn add_routes(edit router: http.Router<Text>) {
  router.read("GET /audits/:audit/report", show_report)
  router.read("GET /audits/:audit/findings", list_findings)
  router.read("GET /audits/:audit/findings/pages", list_finding_pages)
  router.read("GET /audits/:audit/barriers", list_barriers)
  router.read("GET /audits/:audit/barriers/pages", list_barrier_pages)
}

data ConflictView {
  variant: format.Flat<Variant>,
  check_id: Text? = none,
  passed_on: Text? = none,
  failed_on: Text? = none,
}

// A conflict outlasts a failure that's withdrawn, so a client is told only its variant.
fn ConflictView.new(viewer: Viewer, variant: Variant, conflict: Conflict) -> ConflictView {
  if not viewer.may(:read_work) { return ConflictView { variant: format.Flat(variant) } }
  Conflict { check_id, passed_on, failed_on } = conflict
  ConflictView { variant: format.Flat(variant), check_id, passed_on, failed_on }
}

data Report is Json {
  is_complete: Bool,
  extent: format.Flat<Coverage>,
  conflicts: List<ConflictView>,
  variants_without_checks: List<Variant>,
}

fn show_report(caller: SignedIn<Text>, request: Request, audit: Str) -> Report {
  database.read(request, state => {
    viewer = access.admit(state, caller, audit, :read_report)
    survey = lookup.survey(state, viewer)
    Report {
      is_complete: survey.is_complete(),
      extent: format.Flat(coverage.of(survey)),
      conflicts: survey.subjects.filter_map((variant, subject) => {
        ConflictView(viewer, variant, try subject.evidence.conflict)
      }),
      variants_without_checks: survey.variants_without_checks(),
    }
  })
}

data Example { page: Text, note: Text }

data FindingView {
  rank: Int,
  variant: format.Flat<Variant>,
  failed_check: CheckView,
  pages_affected: Int,
  reach: format.Flat<Reach>,
  example: Example,
}

FindingView is Json { failed_check as "check" }

data FindingList is Json { total: Int, findings: List<FindingView> }

fn list_findings(
  caller: SignedIn<Text>,
  request: Request,
  audit: Str,
  window: Window,
) -> FindingList {
  database.read(request, state => {
    viewer = access.admit(state, caller, audit, :read_report)
    (survey, checks) = (lookup.survey(state, viewer), lookup.checks(state, viewer))
    all_findings = findings.ranked(survey)

    var views = List<FindingView>()
    for i, finding in window.of(all_findings) {
      findings.Finding { variant, check_id, reach, example: page } = finding
      views.push(FindingView {
        rank: window.offset + i + 1,
        variant: format.Flat(variant),
        failed_check: CheckView(check_id, checks[check_id]),
        pages_affected: reach.affected(),
        reach: format.Flat(reach),
        example: Example {
          page,
          note: lookup.failure_notes(state, viewer, variant, check_id, page)[0],
        },
      })
    }

    FindingList { total: all_findings.size, findings: views }
  })
}

// A finding may have all of an audit's notes, so a reply takes no more pages once it has this many.
const notes_per_reply = 1_000

data OneFinding is http.Query {
  component: Name,
  version: Name,
  variant: Name,
  check_id: Text,
  from: PagePath?,
}

data Sighting { page: Text, notes: List<Text> }

data FindingPages is Json {
  observed: List<Sighting> = [],
  inferred: List<Text> = [],
  untested: List<Text> = [],
  next: Text? = none,
}

fn list_finding_pages(
  caller: SignedIn<Text>,
  request: Request,
  audit: Str,
  wanted: OneFinding,
) -> FindingPages {
  OneFinding { component, version, variant: name, check_id, .. } = wanted
  variant = Variant { component, version, name }
  database.read(request, state => {
    viewer = access.admit(state, caller, audit, :read_report)
    survey = lookup.survey(state, viewer)
    subject = error.found(survey.subjects.get(variant))
    if not subject.check_ids.has(check_id) or subject.evidence.first_failure(check_id) is none {
      fail error.not_found()
    }

    site_pages = survey.site.inventory.pages
    start = match wanted.from {
      some(path) => error.found(site_pages.find_where(page => page.path == path))
      none => 0
    }

    var pages = FindingPages {}, note_count = 0
    for Page { path, shows, skip: _ } in site_pages[start..] {
      if not shows.has(variant) { continue }
      if note_count >= notes_per_reply {
        pages.next = path
        break
      }

      match findings.standing(subject.evidence.answer(check_id, path)) {
        :observed => {
          notes = lookup.failure_notes(state, viewer, variant, check_id, path)
          note_count += notes.size
          pages.observed.push(Sighting { page: path, notes })
        }
        :inferred => pages.inferred.push(path)
        :untested => pages.untested.push(path)
        :clear => {}
      }
    }

    pages
  })
}

data BarrierView {
  component: Text,
  variant: Text,
  failed_check: CheckView,
  status: Status,
  pages_affected: Int,
}

BarrierView is Json { failed_check as "check" }

data BarrierList is Json { total: Int, counts: barriers.Counts, barriers: List<BarrierView> }
data SomeBarriers is http.Query { status: Status? }

fn list_barriers(
  caller: SignedIn<Text>,
  request: Request,
  audit: Str,
  wanted: SomeBarriers,
  window: Window,
) -> BarrierList {
  database.read(request, state => {
    viewer = access.admit(state, caller, audit, :read_report)
    checks = lookup.checks(state, viewer)
    all_barriers = barriers.ranked(lookup.survey(state, viewer), checks)
    matching = all_barriers.filter(it => wanted.status is none or wanted.status == it.status)
    views = window.of(matching).map(it => BarrierView {
      component: it.barrier.family.component,
      variant: it.barrier.family.name,
      failed_check: CheckView(it.barrier.check_id, checks[it.barrier.check_id]),
      status: it.status,
      pages_affected: it.pages_affected,
    })

    BarrierList { total: matching.size, counts: barriers.count(all_barriers), barriers: views }
  })
}

data OneBarrier is http.Query { component: Name, variant: Name, check_id: Text }
data BarrierPageView { page: Text, status: Status, version: Text, note: Text }
data BarrierPages is Json { total: Int, pages: List<BarrierPageView> }

fn list_barrier_pages(
  caller: SignedIn<Text>,
  request: Request,
  audit: Str,
  wanted: OneBarrier,
  window: Window,
) -> BarrierPages {
  OneBarrier { component, variant: name, check_id } = wanted
  barrier = Barrier { family: Family { component, name }, check_id }
  database.read(request, state => {
    viewer = access.admit(state, caller, audit, :read_report)
    survey = lookup.survey(state, viewer)
    paths = error.found(survey.histories.get(barrier.family)).pages(check_id)
    if paths.is_empty() or not lookup.checks(state, viewer).has(check_id) { fail error.not_found() }

    places = window.of(paths).map(page => BarrierPage { barrier, page })
    latest = lookup.latest_standing_failures(state, viewer, Set.of(places))
    pages = places.map(place => BarrierPageView {
      page: place.page,
      status: barriers.page_status(survey, barrier, place.page),
      version: latest[place].version,
      note: latest[place].note,
    })

    BarrierPages { total: paths.size, pages }
  })
}
