// Who may do what. Handlers look inside an audit's rows only through a Viewer.
import error
import server/http
import server/private_rows { Private, Reader }
import server/saved_state { Tx }
import ./checks { Check }
import ./evidence { Conflict, Observation }
import ./history { BarrierPage }
import ./inventory { Variant }
import ./roles { Action, Role }
import ./sample { Site }
import ./state { inside, Recorded, State }
import ./survey { Records, Survey }

// Someone who was let in to one audit. The reader is private, so a handler can't make its own.
pub check Viewer { reader: Reader, role: Role }

pub fn admit(state: State, caller: http.SignedIn<Text>, audit: Str, action: Action) -> Viewer {
  claim succeeds == state.allows(audit, caller.id, action)
  claim if not state.seats.has((audit, caller.id)) { fails e and identical(e, error.not_found()) }
  claim if succeeds { result.reader.owner == audit }

  let_in(state, caller.id, audit, action)
}

// For use inside a change, where `State.rules` judges whoever `tx` is for.
pub fn admit_writer(state: State, tx: Tx, audit: Str, action: Action) -> Viewer {
  claim succeeds == state.allows(audit, tx.user_id, action)
  claim if not state.seats.has((audit, tx.user_id)) { fails e and identical(e, error.not_found()) }
  claim if succeeds { result.reader.owner == audit }

  let_in(state, tx.user_id, audit, action)
}

// Someone who isn't in the audit gets 404, as if it didn't exist.
fn let_in(state: State, member: Str, audit: Str, action: Action) -> Viewer {
  role = error.found(state.seats.get((audit, member)))
  if not roles.may(role, action) { fail error.forbidden(code: "not_allowed") }
  Viewer { reader: private_rows.read_as(audit), role }
}

pub fn Viewer.audit(self) -> Str { @reader.owner }
pub fn Viewer.may(self, action: Action) -> Bool { roles.may(@role, action) }

pub fn Viewer.open<T>(self, stored: Private<T>) -> read T {
  from stored

  stored.read(@reader) else panic("a row is under the key of another audit")
}

// Older data may have a site with no components, which counts as no site.
pub fn Viewer.site(self, state: State) -> Frozen<Site> {
  if state.sites.get(@audit()) is some(stored) {
    site = @open(stored)
    if not site.inventory.components.is_empty() { return site }
  }

  fail error.conflict("No inventory has been submitted yet.", code: "no_inventory")
}

// Returns the audit's checks by id, in the order that they were added.
pub fn Viewer.checks(self, state: State) -> Map<Text, Check> {
  claim every (audit, id), stored in state.checks.contents() {
    audit != @audit() or result.get(id) == inside(stored)
  }

  claim every id, _ in result {
    any key, _ in state.checks.contents() { key.0 == @audit() and key.1 == id }
  }

  var found = Map<Text, Check>()
  for row in state.checks.all().under(@audit()) {
    invariant every key, _ in _rest.rows_left() { key.0 == @audit() }
    invariant every key, stored in state.checks.contents() {
      key.0 != @audit() or _rest.rows_left().has(key) or found.get(key.1) == inside(stored)
    }

    found[row.key().1] = @open(row.value())
  }

  found
}

// Returns what each tester who failed this check on this page wrote about it.
pub fn Viewer.failure_notes(
  self,
  state: State,
  variant: Variant,
  check_id: Str,
  page: Str,
) -> List<Text> {
  var notes = List<Text>()
  for row in state.results.all().under((@audit(), variant, check_id, page)) {
    Recorded { outcome, note, .. } = @open(row.value())
    if outcome is :failed { notes.push(note) }
  }

  notes
}

// Returns the checks that this version has failed on any page, including those that are retired.
pub fn Viewer.failed_check_ids(self, state: State, variant: Variant) -> Set<Text> {
  claim every key, stored in state.results.contents() {
    if key.0 == @audit() and key.1 == variant and inside(stored)?.outcome is some(:failed) {
      result.has(key.2)
    }
  }

  claim every id in result {
    any key, stored in state.results.contents() {
      key.0 == @audit()
        and key.1 == variant
        and key.2 == id
        and inside(stored)?.outcome is some(:failed)
    }
  }

  var ids = Set<Text>()
  for row in state.results.all().under((@audit(), variant)) {
    invariant every key, _ in _rest.rows_left() { key.0 == @audit() and key.1 == variant }
    invariant every key, stored in state.results.contents() {
      if key.0 == @audit() and key.1 == variant and inside(stored)?.outcome is some(:failed) {
        _rest.rows_left().has(key) or ids.has(key.2)
      }
    }

    if @open(row.value()).outcome is :failed { ids.add(row.key().2) }
  }

  ids
}

pub data Failure { version: Text, note: Text, at: Moment }

// Returns the latest failure in each of these places, at any version. A survey leaves the notes
// out, since an audit may have 200 MB of them.
pub fn Viewer.latest_failures(
  self,
  state: State,
  wanted: Set<BarrierPage>,
) -> Map<BarrierPage, Failure> {
  // Clients are sent these, so none may be a pass's note or a withdrawn failure's.
  claim every place, failure in result { failure.is_saved(state, @audit(), place) }
  claim every key, stored in state.results.contents() {
    key.0 != @audit() or accounts_for(result, wanted, key, stored)
  }

  var latest = Map<BarrierPage, Failure>()
  if wanted.is_empty() { return latest }

  for row in state.results.all().under(@audit()) {
    invariant every key, _ in _rest.rows_left() { key.0 == @audit() }
    invariant every it, failure in latest { failure.is_saved(state, @audit(), it) }
    invariant every key, stored in state.results.contents() {
      key.0 != @audit() or _rest.rows_left().has(key) or accounts_for(latest, wanted, key, stored)
    }

    (_, variant, check_id, page, _) = row.key()
    place = BarrierPage(variant, check_id, page)
    saved = @open(row.value())
    if saved.outcome is :passed or not wanted.has(place) { continue }
    if latest.get(place) is some(other) and other.at >= saved.at { continue }
    latest[place] = Failure { version: variant.version, note: saved.note, at: saved.at }
  }

  latest
}

spec fn Failure.is_saved(self, state: State, audit: Str, place: BarrierPage) -> Bool {
  any key, stored in state.results.contents() {
    key.0 == audit
      and place.matches(key.1, key.2, key.3)
      and key.1.version == @version
      and inside(stored) is some(saved)
      and saved.outcome is :failed
      and saved.note == @note
      and saved.at == @at
  }
}

// If this row is a failure in a wanted place, `latest` has one there that's no older.
spec fn accounts_for(
  latest: Map<BarrierPage, Failure>,
  wanted: Set<BarrierPage>,
  key: (Text, Variant, Text, Text, Text),
  stored: Private<Recorded>,
) -> Bool {
  place = BarrierPage(key.1, key.2, key.3)
  saved = inside(stored) else return true
  saved.outcome is :passed
    or not wanted.has(place)
    or (latest.get(place) is some(failure) and failure.at >= saved.at)
}

pub fn Viewer.survey(self, state: State) -> Survey {
  claim succeeds == (state.site(@audit()) is some(saved) and saved.inventory.components.size > 0)
  claim if succeeds { identical(state.site(@audit()), some(result.site)) }
  claim if succeeds {
    every path: Text {
      result.visited.has(path) == (state.visits.row((@audit(), path)) is not none)
    }
  }

  // A variant's evidence is just this audit's saved results for it.
  claim if succeeds {
    every key, stored in state.results.contents() {
      if key.0 == @audit() and result.subjects.get(key.1) is some(subject) {
        any seen in subject.evidence.observations { is_saved_as(seen, key, stored) }
      }
    }
  }

  claim if succeeds {
    every _, subject in result.subjects {
      every seen in subject.evidence.observations {
        any key, stored in state.results.contents() {
          key.0 == @audit() and is_saved_as(seen, key, stored)
        }
      }
    }
  }

  // Each of the audit's checks is asked of just the variants that it applies to.
  claim if succeeds {
    every component in result.site.inventory.components {
      every entry in component.variants {
        result.subjects.get(component.variant(entry)) is some(subject)
          and every (audit, id), stored in state.checks.contents() {
            if audit == @audit() and inside(stored) is some(wording) {
              subject.check_ids.has(id) == wording.applies(entry.features)
            }
          }
      }
    }
  }

  claim if succeeds {
    every _, subject in result.subjects {
      every id in subject.check_ids { state.checks.row((@audit(), id)) is not none }
    }
  }

  // Once it's saved, a conflict stops the reuse of its variant's results in every survey.
  claim if succeeds {
    every variant, subject in result.subjects {
      state.conflicts.row((@audit(), variant)) is none or subject.evidence.conflict is not none
    }
  }

  // A barrier's pages are just those with a saved failure, at any version.
  claim if succeeds {
    every place: BarrierPage {
      place.is_in(result.histories) == any key, stored in state.results.contents() {
        key.0 == @audit()
          and place.matches(key.1, key.2, key.3)
          and inside(stored)?.outcome is some(:failed)
      }
    }
  }

  site = @site(state)
  records = Records {
    observations: @observations(state),
    conflicts: @conflicts(state),
    visited: @visited(state),
  }

  Survey(site, @checks(state), records)
}

// Each of these returns what all of this audit's rows say, and nothing from another's.
fn Viewer.observations(self, state: State) -> List<Observation> {
  claim every key, stored in state.results.contents() {
    key.0 != @audit() or any seen in result { is_saved_as(seen, key, stored) }
  }

  claim every seen in result {
    any key, stored in state.results.contents() {
      key.0 == @audit() and is_saved_as(seen, key, stored)
    }
  }

  var observations = List<Observation>()
  for row in state.results.all().under(@audit()) {
    invariant every key, _ in _rest.rows_left() { key.0 == @audit() }
    invariant every key, stored in state.results.contents() {
      key.0 != @audit()
        or _rest.rows_left().has(key)
        or any seen in observations { is_saved_as(seen, key, stored) }
    }

    invariant every seen in observations {
      any key, stored in state.results.contents() {
        key.0 == @audit() and is_saved_as(seen, key, stored)
      }
    }

    (_, variant, check_id, page, _) = row.key()
    outcome = @open(row.value()).outcome
    observations.push(Observation { variant, check_id, page, outcome })
  }

  observations
}

spec fn is_saved_as(
  seen: Observation,
  key: (Text, Variant, Text, Text, Text),
  stored: Private<Recorded>,
) -> Bool {
  key.1 == seen.variant
    and key.2 == seen.check_id
    and key.3 == seen.page
    and inside(stored)?.outcome == seen.outcome
}

fn Viewer.conflicts(self, state: State) -> Map<Variant, Conflict> {
  claim every (audit, variant), _ in state.conflicts.contents() {
    audit != @audit() or result.has(variant)
  }

  claim every variant, _ in result {
    any key, _ in state.conflicts.contents() { key.0 == @audit() and key.1 == variant }
  }

  var conflicts = Map<Variant, Conflict>()
  for row in state.conflicts.all().under(@audit()) {
    invariant every key, _ in _rest.rows_left() { key.0 == @audit() }
    invariant every key, _ in state.conflicts.contents() {
      key.0 != @audit() or _rest.rows_left().has(key) or conflicts.has(key.1)
    }

    conflicts[row.key().1] = @open(row.value())
  }

  conflicts
}

fn Viewer.visited(self, state: State) -> Set<Text> {
  claim every (audit, path), _ in state.visits.contents() { audit != @audit() or result.has(path) }
  claim every path in result {
    any key, _ in state.visits.contents() { key.0 == @audit() and key.1 == path }
  }

  var visited = Set<Text>()
  for row in state.visits.all().under(@audit()) {
    invariant every key, _ in _rest.rows_left() { key.0 == @audit() }
    invariant every key, _ in state.visits.contents() {
      key.0 != @audit() or _rest.rows_left().has(key) or visited.has(key.1)
    }

    visited.add(row.key().1)
  }

  visited
}
