// What an audit starts from: the developers' inventory and the lead's checks.
import error
import json { Json }
import server/http { Created, Later, Reply, Request, Response, SignedIn }
import server/private_rows { Private }
import server/verbs { Verbs }
import /src/access { Viewer }
import /src/checks { Check }
import /src/inventory { Inventory }
import /src/lookup
import /src/sample { Site }
import /src/state { AuditId, database, PageId, State, visits_lapse }
import ./views { CheckView }

pub fn add_routes(edit router: http.Router<Text>) {
  // A body of many small items can take 20 times its size once it's parsed.
  router.with(http.Options { max_body: 32 << 20, memory: 1 << 30, cpu: 5s }, group => {
    group.write("PUT /audits/:audit/inventory", set_inventory)
    group.read("GET /audits/:audit/inventory", show_inventory)
  })

  // allow(mass-assignment): every field of a Check is the lead's to set
  router.write("POST /audits/:audit/checks", add_check)
  router.read("GET /audits/:audit/checks", list_checks)
  router.write("DELETE /audits/:audit/checks/:id", retire_check)
}

data Chosen is Json { sample: List<Text> }

fn set_inventory(
  caller: SignedIn<Text>,
  request: Request,
  audit: Str,
  body: Later<Inventory>,
) -> Response {
  // The body may be large, so an outsider is turned away before it's parsed.
  _ = access.admit(database.state(), caller, audit, :set_inventory)

  // allow(mass-assignment): every field of an Inventory is the developer's to set
  submitted = body.read()
  site = request.compute(() => Frozen.of(Site(submitted)) catch invalid {
    fail error.with_field(error.bad_request(invalid.fault.sentence), invalid.field)
  })

  database.write(request, caller, (state, tx) => {
    viewer = access.admit_writer(state, tx, audit, :set_inventory)
    refuse_hidden_failures(state, viewer, site.inventory)
    replace_site(edit state, viewer, site)
    http.json_of(200, Chosen { sample: site.sample.keys() })
  })
}

// A check that stopped applying would take its finding with it, though nothing had been fixed.
fn refuse_hidden_failures(state: State, viewer: Viewer, submitted: Inventory) {
  claim succeeds == state.fits_failures(viewer.audit(), submitted)

  checks = lookup.checks(state, viewer)
  for i, component in submitted.components {
    for j, entry in component.variants {
      failed_ids = lookup.failed_check_ids(state, viewer, component.variant(entry))
      if failed_ids.any(id => checks.get(id) is some(it) and not it.applies(entry.features)) {
        refusal = error.conflict(
          "would hide a check that this version has failed. Restore the feature, or give a new version.",
          code: "hides_failure",
        )

        fail error.with_field(refusal, "components[{i}].variants[{j}].features")
      }
    }
  }
}

fn replace_site(edit state: State, viewer: Viewer, site: Frozen<Site>) {
  claim if succeeds and (old state).has_visited_pages() { state.has_visited_pages() }
  claim if succeeds and (old state).has_visited_pages() { visits_lapse(old state, state) }

  // A visit vouches only for what the page showed then.
  if state.sites.get(viewer.audit()) is some(stored) {
    earlier = viewer.open(stored)
    changed = site.inventory.pages_changed_since(earlier.inventory)
    for done, path in changed {
      invariant every key: (AuditId, PageId) {
        (audit, page) = key
        (state.visits.row(key) is not none)
          == ((old state).visits.row(key) is not none
            and not (audit == viewer.audit() and changed[..done].has(page)))
      }

      state.visits.remove((viewer.audit(), path))
    }
  }

  state.sites.put(viewer.audit(), Private(viewer.audit(), site))
  prove identical(state.site(viewer.audit()), some(site))

  prove every (audit, path), _ in (old state).visits.contents() {
    if (old state).site(audit) is some(was) and was.inventory.has_page(path) {
      (state.visits.row((audit, path)) is not none)
        == (audit != viewer.audit() or site.inventory.keeps_page(was.inventory, path))
    }
  }

  prove every (audit, path), _ in (old state).visits.contents() {
    if (old state).site(audit) is some(was) and was.inventory.has_page(path) {
      was.inventory.keeps_page(was.inventory, path)
    }
  }
}

fn show_inventory(caller: SignedIn<Text>, request: Request, audit: Str) -> Inventory {
  database.read(request, state => {
    viewer = access.admit(state, caller, audit, :read_work)
    lookup.site(state, viewer).inventory
  })
}

fn add_check(caller: SignedIn<Text>, request: Request, audit: Str, new: Check) -> Response {
  database.write(request, caller, (state, tx) => {
    viewer = access.admit_writer(state, tx, audit, :set_checks)
    id = tx.new_id()
    state.checks.insert((viewer.audit(), id), Private(viewer.audit(), new))
    Created(CheckView(id, new)).respond()
  })
}

data CheckList is Json { checks: List<CheckView> }

fn list_checks(caller: SignedIn<Text>, request: Request, audit: Str) -> CheckList {
  database.read(request, state => {
    viewer = access.admit(state, caller, audit, :read_work)
    CheckList { checks: lookup.checks(state, viewer).map((id, wording) => CheckView(id, wording)) }
  })
}

fn retire_check(caller: SignedIn<Text>, request: Request, audit: Str, id: Str) -> Response {
  database.write(request, caller, (state, tx) => {
    viewer = access.admit_writer(state, tx, audit, :set_checks)
    if not state.checks.has((viewer.audit(), id)) { fail error.not_found() }
    state.checks.remove((viewer.audit(), id))
    http.empty(204)
  })
}
