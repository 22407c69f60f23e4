// What the client receives.
import format
import json { Json }
import server/http { Request, SignedIn }
import server/verbs { Verbs }
import /src/access
import /src/coverage { Coverage }
import /src/evidence { Conflict }
import /src/inventory { Variant }
import /src/state { database }

pub fn add_routes(edit router: http.Router<Text>) {
  router.read("GET /audits/:audit/report", show_report)
}

data ConflictView { subject: format.Flat<Variant>, conflict: format.Flat<Conflict> }

data Report is Json {
  is_complete: Bool,
  extent: format.Flat<Coverage>,
  conflicts: List<ConflictView>,
  variants_without_checks: List<Variant>,
}

fn show_report(caller: SignedIn<Text>, request: Request, audit: Str) -> Report {
  database.read(request, state => {
    progress = access.admit(state, caller, audit, :read_report).survey(state)
    Report {
      is_complete: progress.is_complete(),
      extent: format.Flat(coverage.of(progress)),
      conflicts: progress.subjects.filter_map((variant, subject) => {
        ConflictView {
          subject: format.Flat(variant),
          conflict: format.Flat(try subject.evidence.conflict),
        }
      }),
      variants_without_checks: progress.subjects.filter_map((variant, subject) => {
        if subject.check_ids.is_empty() { variant } else { none }
      }),
    }
  })
}
