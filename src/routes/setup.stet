// What an audit starts from: the developers' inventory.
import error
import json { Json }
import server/http { Later, Request, Response, SignedIn }
import server/private_rows { Private }
import server/verbs { Verbs }
import /src/access
import /src/inventory { Inventory }
import /src/sample { Site }
import /src/state { database }

pub fn add_routes(edit router: http.Router<Text>) {
  router.with(http.Options { max_body: 32 << 20, cpu: 5s }, group => {
    group.write("PUT /audits/:audit/inventory", set_inventory)
    group.read("GET /audits/:audit/inventory", show_inventory)
  })
}

data Chosen is Json { sample: List<Text> }

fn set_inventory(
  caller: SignedIn<Text>,
  request: Request,
  audit: Str,
  body: Later<Inventory>,
) -> Response {
  // The body may be large, so an outsider is turned away before it's parsed.
  _ = access.admit(database.state(), caller, audit, :set_inventory)

  // allow(mass-assignment): every field of an Inventory is the developer's to set
  submitted = body.read()
  site = request.compute(() => Frozen.of(Site(submitted)) catch invalid {
    fail error.with_field(error.bad_request(invalid.fault.sentence), invalid.field)
  })

  database.write(request, caller, (state, _) => {
    viewer = access.admit(state, caller, audit, :set_inventory)
    state.sites.put(viewer.audit(), Private(viewer.audit(), site))
    http.json_of(200, Chosen { sample: site.sample.keys() })
  })
}

fn show_inventory(caller: SignedIn<Text>, request: Request, audit: Str) -> Inventory {
  database.read(request, state => {
    access.admit(state, caller, audit, :read_work).site(state).inventory
  })
}
