// Who may do what. Handlers look inside an audit's rows only through a Viewer.
import error
import server/http
import server/private_rows { Private, Reader }
import server/saved_state { Tx }
import ./checks { Check }
import ./evidence { Observation }
import ./inventory { Variant }
import ./roles { Action }
import ./sample { Site }
import ./state { Recorded, State }
import ./survey { Records, Survey }

// Someone who was let in to one audit. The reader is private, so a handler can't make its own.
pub check Viewer { reader: Reader }

pub fn admit(state: State, caller: http.SignedIn<Text>, audit: Str, action: Action) -> Viewer {
  claim succeeds == state.allows(audit, caller.id, action)
  claim if succeeds { result.reader.owner == audit }

  let_in(state, caller.id, audit, action)
}

// For use inside a change, where `State.rules` judges whoever `tx` is for.
pub fn admit_writer(state: State, tx: Tx, audit: Str, action: Action) -> Viewer {
  claim succeeds == state.allows(audit, tx.user_id, action)
  claim if succeeds { result.reader.owner == audit }

  let_in(state, tx.user_id, audit, action)
}

// Someone who isn't in the audit gets 404, as if it didn't exist.
fn let_in(state: State, member: Str, audit: Str, action: Action) -> Viewer {
  role = error.found(state.seats.get((audit, member)))
  if not roles.may(role, action) { fail error.forbidden(code: "not_allowed") }
  Viewer { reader: private_rows.read_as(audit) }
}

pub fn Viewer.audit(self) -> Str { @reader.owner }

pub fn Viewer.open<T>(self, stored: Private<T>) -> read T {
  from stored

  stored.read(@reader) else panic("a row is under the key of another audit")
}

pub fn Viewer.site(self, state: State) -> Frozen<Site> {
  stored = state.sites.get(@audit())
    else fail error.conflict("No inventory has been submitted yet.", code: "no_inventory")
  @open(stored)
}

// Returns the audit's checks by id, in the order that they were added.
pub fn Viewer.checks(self, state: State) -> Map<Text, Check> {
  var found = Map<Text, Check>()
  for row in state.checks.all().under(@audit()) { found[row.key().1] = @open(row.value()) }
  found
}

// Returns what each tester who failed this check on this page wrote about it.
pub fn Viewer.failure_notes(
  self,
  state: State,
  variant: Variant,
  check_id: Str,
  page: Str,
) -> List<Text> {
  var notes = List<Text>()
  for row in state.results.all().under((@audit(), variant, check_id, page)) {
    Recorded { outcome, note, .. } = @open(row.value())
    if outcome is :failed { notes.push(note) }
  }

  notes
}

pub fn Viewer.survey(self, state: State) -> Survey {
  site = @site(state)
  var records = Records {}
  for row in state.results.all().under(@audit()) {
    (_, variant, check_id, page, _) = row.key()
    outcome = @open(row.value()).outcome
    records.observations.push(Observation { variant, check_id, page, outcome })
  }

  for row in state.conflicts.all().under(@audit()) {
    records.conflicts[row.key().1] = @open(row.value())
  }

  for row in state.visits.all().under(@audit()) { records.visited.add(row.key().1) }

  Survey(site, @checks(state), records)
}
