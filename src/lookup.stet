// Reading one audit's rows, for someone who has been let in to it.
import error
import server/private_rows { Private }
import ./access { Viewer }
import ./checks { Check }
import ./evidence { Conflict, Observation }
import ./history { BarrierPage }
import ./inventory { Variant }
import ./sample { Site }
import ./state { inside, is_failure, Recorded, ResultKey, State }
import ./survey { Records, Survey }

// Older data may have a site with no components, which counts as no site.
pub fn site(state: State, viewer: Viewer) -> Frozen<Site> {
  if state.sites.get(viewer.audit()) is some(stored) {
    site = viewer.open(stored)
    if not site.inventory.components.is_empty() { return site }
  }

  fail error.conflict("No inventory has been submitted yet.", code: "no_inventory")
}

// Returns the audit's checks by id, in the order that they were added.
pub fn checks(state: State, viewer: Viewer) -> Map<Text, Check> {
  claim every (audit, id), stored in state.checks.contents() {
    audit != viewer.audit() or result.get(id) == inside(stored)
  }

  claim every id, _ in result {
    any (audit, check_id), _ in state.checks.contents() {
      audit == viewer.audit() and check_id == id
    }
  }

  var found = Map<Text, Check>()
  for row in state.checks.all().under(viewer.audit()) {
    invariant every (audit, ..), _ in _rest.rows_left() { audit == viewer.audit() }
    invariant every key, stored in state.checks.contents() {
      (audit, id) = key
      audit != viewer.audit() or _rest.rows_left().has(key) or found.get(id) == inside(stored)
    }

    (_, id) = row.key()
    found[id] = viewer.open(row.value())
  }

  found
}

// Returns what each tester who failed this check on this page wrote about it.
pub fn failure_notes(
  state: State,
  viewer: Viewer,
  variant: Variant,
  check_id: Str,
  page: Str,
) -> List<Text> {
  var notes = List<Text>()
  for row in state.results.all().under((viewer.audit(), variant, check_id, page)) {
    Recorded { outcome, note, .. } = viewer.open(row.value())
    if outcome is :failed { notes.push(note) }
  }

  notes
}

// Returns the checks that this version has failed on any page, including those that are retired.
pub fn failed_check_ids(state: State, viewer: Viewer, variant: Variant) -> Set<Text> {
  claim every (audit, tested, check_id, ..), stored in state.results.contents() {
    if audit == viewer.audit() and tested == variant and is_failure(stored) { result.has(check_id) }
  }

  claim every id in result {
    any (audit, tested, check_id, ..), stored in state.results.contents() {
      audit == viewer.audit() and tested == variant and check_id == id and is_failure(stored)
    }
  }

  var ids = Set<Text>()
  for row in state.results.all().under((viewer.audit(), variant)) {
    invariant every (audit, tested, ..), _ in _rest.rows_left() {
      audit == viewer.audit() and tested == variant
    }

    invariant every key, stored in state.results.contents() {
      (audit, tested, check_id, ..) = key
      if audit == viewer.audit() and tested == variant and is_failure(stored) {
        _rest.rows_left().has(key) or ids.has(check_id)
      }
    }

    if viewer.open(row.value()).outcome is :failed {
      (_, _, check_id, ..) = row.key()
      ids.add(check_id)
    }
  }

  ids
}

pub data Failure { version: Text, note: Text, at: Moment }

// Returns the latest failure that isn't withdrawn in each of these places, at any version. A survey
// leaves the notes out, since an audit may have 200 MB of them.
pub fn latest_standing_failures(
  state: State,
  viewer: Viewer,
  wanted: Set<BarrierPage>,
) -> Map<BarrierPage, Failure> {
  // Clients are sent these, so none may be a pass's note or a withdrawn failure's.
  claim every place, failure in result { failure.is_saved(state, viewer.audit(), place) }
  claim every key, stored in state.results.contents() {
    (audit, ..) = key
    audit != viewer.audit() or accounts_for(result, wanted, key, stored)
  }

  var latest = Map<BarrierPage, Failure>()
  if wanted.is_empty() { return latest }

  for row in state.results.all().under(viewer.audit()) {
    invariant every (audit, ..), _ in _rest.rows_left() { audit == viewer.audit() }
    invariant every it, failure in latest { failure.is_saved(state, viewer.audit(), it) }
    invariant every key, stored in state.results.contents() {
      (audit, ..) = key
      audit != viewer.audit()
        or _rest.rows_left().has(key)
        or accounts_for(latest, wanted, key, stored)
    }

    (_, variant, check_id, page, _) = row.key()
    place = BarrierPage(variant, check_id, page)
    saved = viewer.open(row.value())
    if saved.outcome is :passed or not wanted.has(place) { continue }
    if latest.get(place) is some(other) and other.at >= saved.at { continue }
    latest[place] = Failure { version: variant.version, note: saved.note, at: saved.at }
  }

  latest
}

spec fn Failure.is_saved(self, state: State, audit: Str, place: BarrierPage) -> Bool {
  any (its_audit, variant, check_id, page, _), stored in state.results.contents() {
    its_audit == audit
      and place.matches(variant, check_id, page)
      and variant.version == @version
      and inside(stored) is some(saved)
      and saved.outcome is :failed
      and saved.note == @note
      and saved.at == @at
  }
}

// If this row is a failure in a wanted place, `latest` has one there that's no older.
spec fn accounts_for(
  latest: Map<BarrierPage, Failure>,
  wanted: Set<BarrierPage>,
  key: ResultKey,
  stored: Private<Recorded>,
) -> Bool {
  (_, variant, check_id, page, _) = key
  place = BarrierPage(variant, check_id, page)
  saved = inside(stored) else return true
  saved.outcome is :passed
    or not wanted.has(place)
    or (latest.get(place) is some(failure) and failure.at >= saved.at)
}

pub fn survey(state: State, viewer: Viewer) -> Survey {
  claim succeeds
    == (state.site(viewer.audit()) is some(saved) and saved.inventory.components.size > 0)
  claim if succeeds { identical(state.site(viewer.audit()), some(result.site)) }
  claim if succeeds {
    every path: Text {
      result.visited.has(path) == (state.visits.row((viewer.audit(), path)) is not none)
    }
  }

  // A variant's evidence is just this audit's saved results for it.
  claim if succeeds {
    every key, stored in state.results.contents() {
      (audit, variant, ..) = key
      if audit == viewer.audit() and result.subjects.get(variant) is some(subject) {
        any seen in subject.evidence.observations { is_saved_as(seen, key, stored) }
      }
    }
  }

  claim if succeeds {
    every _, subject in result.subjects {
      every seen in subject.evidence.observations {
        any key, stored in state.results.contents() {
          (audit, ..) = key
          audit == viewer.audit() and is_saved_as(seen, key, stored)
        }
      }
    }
  }

  // Each of the audit's checks is asked of just the variants that it applies to.
  claim if succeeds {
    every component in result.site.inventory.components {
      every entry in component.variants {
        result.subjects.get(component.variant(entry)) is some(subject)
          and every (audit, id), stored in state.checks.contents() {
            if audit == viewer.audit() and inside(stored) is some(wording) {
              subject.check_ids.has(id) == wording.applies(entry.features)
            }
          }
      }
    }
  }

  claim if succeeds {
    every _, subject in result.subjects {
      every id in subject.check_ids { state.checks.row((viewer.audit(), id)) is not none }
    }
  }

  // Once it's saved, a conflict stops the reuse of its variant's results in every survey.
  claim if succeeds {
    every variant, subject in result.subjects {
      state.conflicts.row((viewer.audit(), variant)) is none
        or subject.evidence.conflict is not none
    }
  }

  // A barrier's pages are just those with a saved failure, at any version.
  claim if succeeds {
    every place: BarrierPage {
      place.is_in(result.histories) == any key, stored in state.results.contents() {
        (audit, variant, check_id, page, _) = key
        audit == viewer.audit() and place.matches(variant, check_id, page) and is_failure(stored)
      }
    }
  }

  current = site(state, viewer)
  records = Records {
    observations: observations(state, viewer),
    conflicts: conflicts(state, viewer),
    visited: visited(state, viewer),
  }

  Survey(current, checks(state, viewer), records)
}

// Each of these returns what all of this audit's rows say, and nothing from another's.
fn observations(state: State, viewer: Viewer) -> List<Observation> {
  claim every key, stored in state.results.contents() {
    (audit, ..) = key
    audit != viewer.audit() or any seen in result { is_saved_as(seen, key, stored) }
  }

  claim every seen in result {
    any key, stored in state.results.contents() {
      (audit, ..) = key
      audit == viewer.audit() and is_saved_as(seen, key, stored)
    }
  }

  var found = List<Observation>()
  for row in state.results.all().under(viewer.audit()) {
    invariant every (audit, ..), _ in _rest.rows_left() { audit == viewer.audit() }
    invariant every key, stored in state.results.contents() {
      (audit, ..) = key
      audit != viewer.audit()
        or _rest.rows_left().has(key)
        or any seen in found { is_saved_as(seen, key, stored) }
    }

    invariant every seen in found {
      any key, stored in state.results.contents() {
        (audit, ..) = key
        audit == viewer.audit() and is_saved_as(seen, key, stored)
      }
    }

    (_, variant, check_id, page, _) = row.key()
    outcome = viewer.open(row.value()).outcome
    found.push(Observation { variant, check_id, page, outcome })
  }

  found
}

spec fn is_saved_as(seen: Observation, key: ResultKey, stored: Private<Recorded>) -> Bool {
  (_, variant, check_id, page, _) = key
  variant == seen.variant
    and check_id == seen.check_id
    and page == seen.page
    and inside(stored)?.outcome == seen.outcome
}

fn conflicts(state: State, viewer: Viewer) -> Map<Variant, Conflict> {
  claim every (audit, variant), _ in state.conflicts.contents() {
    audit != viewer.audit() or result.has(variant)
  }

  claim every variant, _ in result {
    any (audit, disputed), _ in state.conflicts.contents() {
      audit == viewer.audit() and disputed == variant
    }
  }

  var found = Map<Variant, Conflict>()
  for row in state.conflicts.all().under(viewer.audit()) {
    invariant every (audit, ..), _ in _rest.rows_left() { audit == viewer.audit() }
    invariant every key, _ in state.conflicts.contents() {
      (audit, variant) = key
      audit != viewer.audit() or _rest.rows_left().has(key) or found.has(variant)
    }

    (_, variant) = row.key()
    found[variant] = viewer.open(row.value())
  }

  found
}

fn visited(state: State, viewer: Viewer) -> Set<Text> {
  claim every (audit, path), _ in state.visits.contents() {
    audit != viewer.audit() or result.has(path)
  }

  claim every path in result {
    any (audit, page), _ in state.visits.contents() { audit == viewer.audit() and page == path }
  }

  var found = Set<Text>()
  for row in state.visits.all().under(viewer.audit()) {
    invariant every (audit, ..), _ in _rest.rows_left() { audit == viewer.audit() }
    invariant every key, _ in state.visits.contents() {
      (audit, path) = key
      audit != viewer.audit() or _rest.rows_left().has(key) or found.has(path)
    }

    (_, path) = row.key()
    found.add(path)
  }

  found
}
