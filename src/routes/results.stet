// Recording what testers find.
import error
import format
import json { Json }
import server/http { Request, Response, SignedIn }
import server/private_rows { Private }
import server/saved_state { Tx }
import server/verbs { Verbs }
import /src/access { Viewer }
import /src/evidence { Evidence, Outcome }
import /src/history
import /src/inventory { PagePath, Variant }
import /src/lookup
import /src/state {
  database, inside, is_for_check, Note, Recorded, standing_or_withdrawn_failure, State, Visit,
  Withdrawn,
}
import ./paging { Paging }
import ./views { name_of }

pub fn add_routes(edit router: http.Router<Text>) {
  // allow(mass-assignment): the Variant only names one that the inventory has to have
  router.write("POST /audits/:audit/results", record)
  router.read("GET /audits/:audit/results", list)
  router.write("POST /audits/:audit/visits", visit)
}

// It names the version that was tested, so a late result can't be taken for a newer version's.
data NewResult is Json {
  page: PagePath,
  variant: format.Flat<Variant>,
  check_id: Text,
  outcome: Outcome,
  note: Note = "",
  replace: Bool = false,
}

data Receipt is Json { is_conflicted: Bool }

fn record(caller: SignedIn<Text>, request: Request, audit: Str, new: NewResult) -> Response {
  database.write(request, caller, (state, tx) => {
    viewer = access.admit_writer(state, tx, audit, :record)
    variant = new.variant.value
    save_result(edit state, tx, viewer, new)
    save_any_conflict(edit state, viewer, variant, new.check_id)
    save_visit(edit state, tx, viewer, new.page)

    http.json_of(200, Receipt { is_conflicted: state.conflicts.has((viewer.audit(), variant)) })
  })
}

fn save_result(edit state: State, tx: Tx, viewer: Viewer, new: NewResult) {
  // No failure's note is lost unless its tester asks for that.
  claim new.replace or every key, stored in (old state).results.contents() {
    if inside(stored) is some(was) and was.outcome is :failed {
      standing_or_withdrawn_failure(state.results.row(key))?.note == was.note
    }
  }

  key = (copy viewer.audit(), new.variant.value, new.check_id, new.page, tx.user_id)
  earlier = state.results.get(key).map(stored => viewer.open(stored))
  refuse_bad_result(state, viewer, new, earlier)

  withdrawn = failure_kept_by(new, earlier)
  recorded = Recorded { outcome: new.outcome, note: new.note, at: tx.now, withdrawn }
  spec contents = recorded
  row = Private(viewer.audit(), recorded)
  prove identical(inside(row), some(contents))
  state.results.put(key, row)
}

// A result with several faults is refused for the first of these. `earlier` is the one that it
// would replace. The limit on an audit's results comes after them all, in `State.rules`.
fn refuse_bad_result(state: State, viewer: Viewer, new: NewResult, earlier: Recorded?) {
  if new.outcome is :failed and new.note.is_blank() {
    fail error.with_field(error.bad_request("must say what went wrong"), "note")
  }

  // These are 409s, since the inventory or the checks may have changed while the tester worked.
  site = lookup.site(state, viewer)  // This refuses an audit that has no inventory.
  variant = new.variant.value
  if not (site.inventory.page(new.page) is some(page) and page.shows.has(variant)) {
    fail error.conflict("No such page shows that version of that variant.", code: "not_on_page")
  }

  features = site.inventory.features()[variant]
  stored = state.checks.get((viewer.audit(), new.check_id))
  if not (stored is some(found) and viewer.open(found).applies(features)) {
    fail error.conflict("No such check applies to that variant.", code: "does_not_apply")
  }

  if would_erase_note(new, earlier) and not new.replace {
    fail error.conflict(
      `You have already failed this check here. Put everything in one note, and send it with "replace": true.`,
      code: "already_failed",
    )
  }

  if new.note.is_blank() and failure_kept_by(new, earlier) is not none {
    fail error.with_field(error.bad_request("must say why your failure is withdrawn"), "note")
  }
}

fn would_erase_note(new: NewResult, earlier: Recorded?) -> Bool {
  was = earlier else return false
  new.outcome is :failed and was.outcome is :failed and new.note != was.note
}

// A pass keeps the failure that it withdraws, and so does each pass after it.
fn failure_kept_by(new: NewResult, earlier: Recorded?) -> Withdrawn? {
  if new.outcome is :failed { return none }
  was = try earlier
  match was.outcome {
    :failed => Withdrawn { note: was.note, at: was.at }
    :passed => was.withdrawn
  }
}

// The conflict gets a row of its own, so that it still holds if one of its results is corrected.
fn save_any_conflict(edit state: State, viewer: Viewer, variant: Variant, check_id: Str) {
  spec audit = viewer.audit()
  claim state.conflicts.row((audit, variant)) is not none
    or state.results_agree(audit, variant, check_id)

  if state.conflicts.has((viewer.audit(), variant)) { return }

  var found = Evidence(variant, none, history.empty())
  for row in state.results.all().under((viewer.audit(), variant, check_id)) {
    invariant found.variant == variant
      and every seen in found.observations { seen.check_id == check_id }
    invariant every key, stored in state.results.contents() {
      if is_for_check(key, audit, variant, check_id) {
        _rest.rows_left().has(key)
          or any seen in found.observations { inside(stored)?.outcome == seen.outcome }
      }
    }

    (_, _, _, page, _) = row.key()
    outcome = viewer.open(row.value()).outcome
    found.add(evidence.Observation { variant, check_id, page, outcome })
  }

  if found.conflict is some(conflict) {
    state.conflicts.insert((viewer.audit(), variant), Private(viewer.audit(), conflict))
  }
}

data NewVisit is Json { page: PagePath }

// A tester has been through the page, and has met nothing that contradicts its reused results.
fn visit(caller: SignedIn<Text>, request: Request, audit: Str, new: NewVisit) -> Response {
  database.write(request, caller, (state, tx) => {
    viewer = access.admit_writer(state, tx, audit, :record)
    if lookup.site(state, viewer).inventory.page(new.page) is none {
      fail error.conflict("The inventory has no such page.", code: "unknown_page")
    }

    save_visit(edit state, tx, viewer, new.page)
    http.empty(204)
  })
}

fn save_visit(edit state: State, tx: Tx, viewer: Viewer, page: Str) {
  latest = Visit { tester: tx.user_id, at: tx.now }
  state.visits.put((viewer.audit(), page), Private(viewer.audit(), latest))
}

data ResultView is Json {
  page: Text,
  variant: format.Flat<Variant>,
  check_id: Text,
  outcome: Outcome,
  note: Text,
  tester: Text,
  at: Moment,
  withdrawn: Withdrawn? = none,
}

data ResultList is Json { results: List<ResultView>, next: Text? }

fn list(caller: SignedIn<Text>, request: Request, audit: Str, paging: Paging) -> ResultList {
  page = database.read(request, state => {
    viewer = access.admit(state, caller, audit, :read_work)
    rows = state.results.all().under(viewer.audit())
    rows.page<ResultView>(
      paging.from,
      paging.limit,
      ((_, variant, check_id, path, tester), stored) => {
        Recorded { outcome, note, at, withdrawn } = viewer.open(stored)
        ResultView {
          page: path,
          variant: format.Flat(variant),
          check_id,
          outcome,
          note,
          tester,
          at,
          withdrawn,
        }
      },
    )
  })

  ResultList {
    results: page.items.map(item => ResultView { ..item, tester: name_of(item.tester) }),
    next: page.next,
  }
}
