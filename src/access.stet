// Letting someone in to an audit, if their role allows what they ask. An audit's rows can be opened
// only through the Viewer that this gives.
import error
import server/http
import server/private_rows { Private, Reader }
import server/saved_state { Tx }
import ./roles { Action, Role }
import ./state { State }

// Someone who was let in to one audit. The reader is private, so a handler can't make its own.
pub check Viewer { reader: Reader, role: Role }

pub fn admit(state: State, caller: http.SignedIn<Text>, audit: Str, action: Action) -> Viewer {
  claim succeeds == state.allows(audit, caller.id, action)
  claim if not state.seats.has((audit, caller.id)) { fails e and identical(e, error.not_found()) }
  claim if succeeds { result.reader.owner == audit }

  let_in(state, caller.id, audit, action)
}

// For use inside a change, where `State.rules` judges whoever `tx` is for.
pub fn admit_writer(state: State, tx: Tx, audit: Str, action: Action) -> Viewer {
  claim succeeds == state.allows(audit, tx.user_id, action)
  claim if not state.seats.has((audit, tx.user_id)) { fails e and identical(e, error.not_found()) }
  claim if succeeds { result.reader.owner == audit }

  let_in(state, tx.user_id, audit, action)
}

// Someone who isn't in the audit gets 404, as if it didn't exist.
fn let_in(state: State, member: Str, audit: Str, action: Action) -> Viewer {
  role = error.found(state.seats.get((audit, member)))
  if not roles.may(role, action) { fail error.forbidden(code: "not_allowed") }
  Viewer { reader: private_rows.read_as(audit), role }
}

pub fn Viewer.audit(self) -> Str { @reader.owner }
pub fn Viewer.may(self, action: Action) -> Bool { roles.may(@role, action) }

pub fn Viewer.open<T>(self, stored: Private<T>) -> read T {
  from stored

  stored.read(@reader) else panic("a row is under the key of another audit")
}
