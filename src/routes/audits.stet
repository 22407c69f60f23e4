// Starting an audit, and choosing its people.
import error
import json { Json }
import settings
import server/http { Created, Later, Reply, Request, Response, SignedIn }
import server/members { Member }
import server/private_rows { Private }
import server/saved_state { Tx }
import server/verbs { Verbs }
import /src/access
import /src/agency { Agency }
import /src/roles { Role }
import /src/state { Audit, AuditName, database, State }
import ./paging { Paging }
import ./views { name_of }

pub fn add_routes(edit router: http.Router<Text>) {
  router.write("POST /audits", create)
  router.read("GET /audits", list)
  router.read("GET /audits/:audit/people", list_people)
  router.write("PUT /audits/:audit/people/:name", set_role)
  router.write("DELETE /audits/:audit/people/:name", remove_person)
}

data NewAudit is Json { name: AuditName }
data AuditView is Json { id: Text, name: Text, role: Role }

fn create(caller: SignedIn<Text>, request: Request, body: Later<NewAudit>) -> Response {
  // This comes first, so that it applies to a repeat of an earlier request too.
  staff = settings.Given<Agency>.get().admit(request)
  new = body.read()
  database.write(request, caller, (state, tx) => {
    id = tx.new_id()
    state.audits.insert(id, Private(id, Audit(staff, new.name, tx.user_id)))
    state.seats.insert((id, tx.user_id), :lead)
    Created(AuditView { id, name: new.name, role: :lead }).respond()
  })
}

data AuditList is Json { audits: List<AuditView>, next: Text? }

fn list(caller: SignedIn<Text>, request: Request, paging: Paging) -> AuditList {
  database.read(request, state => {
    seats = state.seats.all_with_key(it => it.member, caller.id)
    page = seats.page<AuditView>(paging.from, paging.limit, ((id, _), role) => {
      viewer = access.admit(state, caller, id, :read_report)
      stored = state.audits.get(id) else panic("a seat has no audit")
      AuditView { id, name: viewer.open(stored).name, role }
    })

    AuditList { audits: page.items, next: page.next }
  })
}

data Person is Json { name: Text, role: Role }
data People is Json { people: List<Person> }

fn list_people(caller: SignedIn<Text>, request: Request, audit: Str) -> People {
  seats = database.read(request, state => {
    viewer = access.admit(state, caller, audit, :read_work)
    state.seats.all().under(viewer.audit()).to_list()
  })

  People { people: seats.map((((_, member), role)) => Person { name: name_of(member), role }) }
}

// An older account may be named by an email address that isn't its owner's. So it's found only in
// the audits that it's already in, and nobody gives a stranger a place that's meant for that owner.
fn find_account(state: State, tx: Tx, audit: Str, name: Str) -> Member? {
  member = try tx.members.any_by_name(name)
  if member.unconfirmed and not state.seats.has((audit, member.id)) { none } else { member }
}

data NewRole is Json { role: Role }

fn set_role(
  caller: SignedIn<Text>,
  request: Request,
  audit: Str,
  name: Str,
  new: NewRole,
) -> Response {
  database.write(request, caller, (state, tx) => {
    viewer = access.admit_writer(state, tx, audit, :set_people)
    member = find_account(state, tx, audit, name) else fail error.not_found("Nobody has that name.")
    state.seats.put((viewer.audit(), member.id), new.role)
    tx.withhold_stored_responses(member.id)
    http.empty(204)
  })
}

fn remove_person(caller: SignedIn<Text>, request: Request, audit: Str, name: Str) -> Response {
  database.write(request, caller, (state, tx) => {
    named = find_account(state, tx, audit, name)
    is_caller = named?.id == tx.user_id
    viewer = access.admit_writer(state, tx, audit, if is_caller { :leave } else { :set_people })
    member = error.found(named)
    if not state.seats.has((viewer.audit(), member.id)) { fail error.not_found() }
    state.seats.remove((viewer.audit(), member.id))
    tx.withhold_stored_responses(member.id)
    http.empty(204)
  })
}
