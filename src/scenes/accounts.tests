// Signing up, and the names that an account may have.
import json
import random
import server/scenarios { Reply, anonymous, as_user }
import ./helpers { Shop, expect_error, with_server }

with scenarios

// `route` is /join or /login.
fn send_name(route: Str, name: Str) -> Reply {
  body = json.object().put("name", name).put("password", "a long password")
  anonymous().post(route, body.finish())
}

fn expect_bad_name(reply: Reply) { expect_error(reply, 400, "bad_name") }

// Each of these means something in an address or a path, or when names are compared.
const name_parts: List<Text> = [
  "kim",
  "Zoë",
  "İ",
  "ß",
  "e\u{301}",
  "@",
  "＠",
  "@example.com",
  ".",
  "..",
  " ",
  "/",
  "\\",
  "%",
  "%2F",
  "%40",
  "?",
  "#",
  ";",
  ":",
  "+",
  "*",
  "'",
]

test "a new name may have accents and spaces, but no @" {
  with_server(() => {
    for name in ["kim@example.com", "cleo@acme", "Tom @ Acme"] {
      refusal = send_name("/join", name)
      expect_bad_name(refusal)
      expect refusal.text_at("message").contains("can't confirm")
      expect send_name("/login", name).status() == 401
    }

    expect_bad_name(anonymous().post("/join", "name=kim%40acme&password=a+long+password", :form))

    ann = Shop().ann
    zoe = as_user("zoe").with_login(send_name("/join", "Zoë O'Neil"))
    expect ann.send_role("Zo%C3%AB%20O'Neil", "client").status() == 204
    expect zoe.delete(ann.path("people/Zo%C3%AB%20O'Neil")).status() == 204
  })
}

test "anyone who can sign up can be given each role, be removed and leave" {
  var rng = random.new(u64(each(0..4)))
  names = List.filled_by(50, _ => rng.sample(name_parts, 1 + rng.below(4)).join(""))
  with_server(() => {
    ann = Shop().ann
    var joined = 0
    for name in Set.of(names) {
      reply = send_name("/join", name)
      if reply.status() != 200 {
        expect_bad_name(reply)
        continue
      }

      joined += 1
      (person, encoded) = (as_user("pat").with_login(reply), name.percent_encode())
      for remover in [ann.account, person] {
        for role in ["lead", "developer", "tester", "client"] {
          expect ann.send_role(encoded, role).status() == 204
          expect person.get("/audits").text_at("audits.0.role") == role
        }

        expect remover.delete(ann.path("people/{encoded}")).status() == 204
        expect person.get("/audits").int_at("audits.size") == 0
      }
    }

    expect joined >= 15
  })
}
