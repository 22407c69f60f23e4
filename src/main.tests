// These tests run the real server on a simulated network, disk and clock.
import json
import random
import tasks
import server/scenarios { Reply, TestClient, anonymous, as_user, checkpoint, kill, start }
import ./twins { Move }

const agency_key = "0123456789abcdef"

fn with_server(scenario: fn()) {
  scenarios.run(main, settings: ["AGENCY_KEY={agency_key}"], scenario)
}

fn sign_up(name: Str) -> TestClient {
  as_user(name).with_login(anonymous().post("/join", "name={name}&password={name}+password", :form))
}

fn create_audit(caller: TestClient, name: Str, key: Str = agency_key) -> Reply {
  caller.with_header("agency-key", key).post("/audits", json.object().put("name", name).finish())
}

// Returns the new audit's path.
fn new_audit(lead: TestClient, name: Str) -> Text {
  "/audits/{create_audit(lead, name).text_at("id")}"
}

fn join_as(lead: TestClient, audit: Str, name: Str, role: Str) -> TestClient {
  person = sign_up(name)
  expect lead.put("{audit}/people/{name}", json.object().put("role", role).finish()).status() == 204
  person
}

fn compare_with_model(moves: [Move]) {
  with_server(() => {
    ann = sign_up("ann")
    audit = new_audit(ann, "Shop")
    (tess, cy) = (join_as(ann, audit, "tess", "tester"), join_as(ann, audit, "cy", "client"))
    twins.play(audit, ann, tess, cy, moves)
  })
}

type Moves = List<Move> where it.size <= 24

test "the server agrees with a plain model, and its guide leaves nothing untested" (moves: Moves)
    with scenarios {
  set_time_limit(120s)
  compare_with_model(moves)
}

// Generated lists of moves are mostly short, and a slow test gets few of them.
test "the server agrees with the model through long audits" with scenarios {
  set_time_limit(120s)
  var rng = random.new(u64(each(0..12)))
  compare_with_model(List.filled_by(40, _ => twins.random_move(edit rng)))
}

test "the server agrees with the model through many releases" with scenarios {
  set_time_limit(120s)
  var rng = random.new(u64(each(0..12)))
  compare_with_model(List.filled_by(40, _ => twins.random_release_move(edit rng)))
}

test "the server agrees with the model as features come and go" with scenarios {
  set_time_limit(120s)
  var rng = random.new(u64(each(0..8)))
  compare_with_model(List.filled_by(40, _ => twins.random_feature_move(edit rng)))
}
