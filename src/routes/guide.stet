// Leading testers through the sample.
import error
import format
import json { Json }
import server/http { Request, Response, SignedIn }
import server/verbs { Verbs }
import /src/access { Viewer }
import /src/checks { Check }
import /src/evidence { Evidence, Outcome }
import /src/history { BarrierPage }
import /src/inventory { Page, PagePath, Variant }
import /src/lookup { Failure }
import /src/state { database, max_results, State }
import /src/steps { Step }
import /src/survey { Stop, Survey, Task }
import ./views { CheckView }

pub fn add_routes(edit router: http.Router<Text>) {
  router.read("GET /audits/:audit/sample", show_sample)
  router.read("GET /audits/:audit/next", show_next)
  router.read("GET /audits/:audit/page", show_page)
}

data SampleView is Json { pages: List<Stop> }

fn show_sample(caller: SignedIn<Text>, request: Request, audit: Str) -> SampleView {
  database.read(request, state => {
    viewer = access.admit(state, caller, audit, :read_work)
    SampleView { pages: lookup.survey(state, viewer).stops() }
  })
}

// What went wrong when the check last failed on the same page.
data Retest { version: Text, note: Text }

// Those that one reply needs. They're found together, since that reads all of the audit's results.
type Retests { latest: Map<BarrierPage, Failure> = Map() }

fn find_retests(state: State, viewer: Viewer, places: Set<BarrierPage>) -> Retests {
  Retests { latest: lookup.latest_standing_failures(state, viewer, places) }
}

fn Retests.for_open_check(self, variant: Variant, check_id: Str, path: Str) -> Retest? {
  failure = try @latest.get(BarrierPage(variant, check_id, path))
  Retest { version: failure.version, note: failure.note }
}

type StepView = run_check(CheckStep) | visit(VisitStep) | add_checks(AddChecksStep) | done

StepView is Json {
  tag = :member("step")
  run_check as "check"
}

data CheckStep {
  page: Text,
  variant: format.Flat<Variant>,
  to_run: CheckView,
  retest: Retest? = none,
}

CheckStep is Json { to_run as "check" }
data VisitStep { page: Text }
data AddChecksStep { variants: List<Variant> }

fn StepView.new(step: Step, checks: Map<Text, Check>, retests: Retests) -> StepView {
  claim result.step() == step

  match step {
    :run_check(page, Task { variant, check_id }) => :run_check(CheckStep {
      page,
      variant: format.Flat(variant),
      to_run: CheckView(check_id, checks[check_id]),
      retest: retests.for_open_check(variant, check_id, page),
    })
    :visit(page) => :visit(VisitStep { page })
    :add_checks(variants) => :add_checks(AddChecksStep { variants })
    :done => :done
  }
}

// What the reply tells a tester to do.
spec fn StepView.step(self) -> Step {
  match self {
    :run_check(it) =>
      :run_check(it.page, Task { variant: it.variant.value, check_id: it.to_run.id })
    :visit(it) => :visit(it.page)
    :add_checks(it) => :add_checks(it.variants)
    :done => :done
  }
}

// Testers who work side by side each name a page of their own.
data AnyPage is http.Query { page: PagePath? }

fn show_next(caller: SignedIn<Text>, request: Request, audit: Str, wanted: AnyPage) -> StepView {
  database.read(request, state => {
    viewer = access.admit(state, caller, audit, :read_work)
    result_count = state.results.count_under(viewer.audit())
    survey = lookup.survey(state, viewer)
    step = next_step(survey, result_count, wanted)
    retests = match step {
      :run_check(path, task) =>
        find_retests(state, viewer, survey.retests(path, [task.variant], only_check: task.check_id))
      else => Retests {}
    }

    StepView.new(step, lookup.checks(state, viewer), retests)
  })
}

fn next_step(survey: Survey, result_count: Size, wanted: AnyPage) -> Step {
  spec is_on_site = wanted.page is not some(path) or survey.site.inventory.has_page(path)
  claim if succeeds { is_on_site }

  // It never asks for a result that there's no room to save, and refuses nothing else.
  claim if succeeds and result is :run_check(..) { result_count < 100_000 }
  claim if is_on_site and not succeeds {
    result_count >= 100_000 and any page in survey.site.inventory.pages {
      wanted.includes(survey, page) and not survey.is_answered(page)
    }
  }

  claim if succeeds and wanted.page is none {
    (result is :done) == survey.is_complete()
      and (result is :add_checks(_) | :done) == survey.has_finished_sample()
  }

  claim if succeeds and result is :add_checks(variants) {
    variants == survey.variants_without_checks()
  }

  claim if succeeds and (result is not :add_checks(_) | :done or wanted.page is not none) {
    any page in survey.site.inventory.pages {
      wanted.includes(survey, page) and steps.is_due(survey, result, page)
    }
  }

  step = match wanted.page {
    some(path) => steps.on_page(survey, error.found(survey.site.inventory.page(path)))
    none => steps.next(survey)
  }

  if step is :run_check(..) and result_count >= max_results {
    fail error.conflict("This audit is full of results. Go on in a new audit.", code: "audit_full")
  }

  step
}

spec fn AnyPage.includes(self, survey: Survey, page: Page) -> Bool {
  if @page is some(path) { page.path == path } else { survey.is_in_sample(page) }
}

type Basis = own | reused | open

data CheckLine {
  check_id: Text,
  basis: Basis,
  outcome: Outcome? = none,
  reused_from: Text? = none,
  retest: Retest? = none,
}

fn CheckLine.new(found: Evidence, check_id: Str, path: Str, retests: Retests) -> CheckLine {
  match found.answer(check_id, path) {
    :own(outcome) => CheckLine { check_id, basis: :own, outcome }
    :reused(outcome, source) => CheckLine { check_id, basis: :reused, outcome, reused_from: source }
    :open => {
      retest = retests.for_open_check(found.variant, check_id, path)
      CheckLine { check_id, basis: :open, retest }
    }
  }
}

data VariantLines { variant: format.Flat<Variant>, is_conflicted: Bool, checks: List<CheckLine> }
data PageView is Json { page: Text, is_visited: Bool, shows: List<VariantLines> }
data OnePage is http.Query { page: PagePath }

// Shows the reused results too, so that a tester can notice where this page behaves differently.
fn show_page(caller: SignedIn<Text>, request: Request, audit: Str, wanted: OnePage) -> Response {
  database.read(request, state => {
    viewer = access.admit(state, caller, audit, :read_work)
    survey = lookup.survey(state, viewer)
    page = error.found(survey.site.inventory.page(wanted.page))
    retests = find_retests(state, viewer, survey.retests(page.path, page.shows))
    shows = page.shows.map(variant => {
      subject = survey.subjects[variant]
      VariantLines {
        variant: format.Flat(variant),
        is_conflicted: subject.evidence.conflict is not none,
        checks: subject.check_ids.map(id => CheckLine(subject.evidence, id, page.path, retests)),
      }
    })

    // With its retests' notes, this may take longer to encode than a request gets outside a read.
    view = PageView { page: page.path, is_visited: survey.visited.has(page.path), shows }
    http.json_of(200, view)
  })
}
