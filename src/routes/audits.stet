// Starting an audit.
import json { Json }
import server/http { Created, Reply, Request, Response, SignedIn }
import server/private_rows { Private }
import server/verbs { Verbs }
import /src/state { Audit, AuditName, database }

pub fn add_routes(edit router: http.Router<Text>) { router.write("POST /audits", create) }

data NewAudit is Json { name: AuditName }
data AuditView is Json { id: Text, name: Text }

fn create(caller: SignedIn<Text>, request: Request, new: NewAudit) -> Response {
  database.write(request, caller, (state, tx) => {
    id = tx.new_id()
    state.audits.insert(id, Private(id, Audit { name: new.name, creator: tx.user_id }))
    Created(AuditView { id, name: new.name }).respond()
  })
}
