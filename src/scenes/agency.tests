// Creating an audit, which takes the agency's key.
import server/scenarios { Reply, TestClient, anonymous, checkpoint, start }
import /src/fixtures { inventory_of }
import /src/main
import ./helpers {
  Shop, agency_key, crash_and_restart, create_audit, expect_bad_field, expect_error, sign_up,
  with_server, Caller,
}

with scenarios

// Sends a header for each key. A TestClient can't send an empty one, or two.
fn create_with_keys(account: TestClient, keys: [Str]) -> Reply {
  var head = "POST /audits HTTP/1.1\r\nhost: 127.0.0.1\r\ncontent-type: application/json\r\n"
  for (name, value) in account.headers { head.add("{name}: {value}\r\n") }
  for key in keys { head.add("agency-key: {key}\r\n") }
  replies = scenarios.write("raw", head + "content-length: 15\r\n\r\n" + `{"name":"Shop"}`, 2s)
  scenarios.close("raw")
  replies[0]
}

fn expect_not_staff(reply: Reply) { expect_error(reply, 403, "not_staff") }

test "an audit is started once for each idempotency key, even across a crash" {
  with_server(() => {
    ann = sign_up("ann").with_header("idempotency-key", "k")
    id = create_audit(ann, "Shop").text_at("id")
    crash_and_restart()
    expect create_audit(ann, "Shop").text_at("id") == id
    expect anonymous().post("/audits", `{"name":"Shop"}`).status() == 401
  })
}

test "only someone with the agency's key creates an audit" {
  with_server(() => {
    (ann, eve) = (sign_up("ann"), sign_up("eve"))
    expect_not_staff(eve.post("/audits", `{"name":"Shop"}`))
    expect_not_staff(create_audit(eve, "Shop", key: "0123456789abcdeF"))
    expect eve.get("/audits").int_at("audits.size") == 0
    expect create_audit(anonymous(), "Shop").status() == 401

    made = create_audit(ann, "Shop")
    expect made.status() == 201

    // Adding people takes no key.
    lead = Caller { account: ann, audit_id: made.text_at("id") }
    for (name, role) in [("tom", "tester"), ("cleo", "client")] { _ = lead.invite(name, role) }
  })
}

test "nothing but the exact key will do, whatever else the request has" {
  with_server(() => {
    ann = sign_up("ann").with_header("idempotency-key", "k")
    expect create_audit(ann, "Shop").status() == 201

    var wrong_keys: List<Text> = ["{agency_key}0", "{agency_key}, {agency_key}", "é{agency_key}"]
    for i in 0..agency_key.size {
      wrong_keys.push(agency_key[..i])
      wrong_keys.push("{agency_key[..i]}x{agency_key[i + 1..]}")
    }

    // Ann's requests repeat her first, and that doesn't get her its reply.
    for account in [ann, sign_up("eve")] {
      for key in wrong_keys { expect_not_staff(create_audit(account, "Shop", key)) }
      expect_not_staff(create_with_keys(account, [""]))
      expect_not_staff(create_with_keys(account, ["another", agency_key]))
      expect_not_staff(create_with_keys(account, [agency_key, "another"]))
      for body in [`{"name":"Shop"}`, `{"name":""}`, "not JSON"] {
        expect_not_staff(account.post("/audits", body))
      }
    }

    expect scenarios.stored_rows("audits").size == 1 and scenarios.stored_rows("seats").size == 1
    bo = sign_up("bo")
    expect_bad_field(create_audit(bo, name: ""), "name")
    expect create_with_keys(bo, [agency_key]).status() == 201
  })
}

test "a server without a key creates no audit, and does all else" {
  scenarios.run(main.main, () => {
    eve = sign_up("eve")
    for key in [agency_key, ""] { expect_not_staff(create_with_keys(eve, [key])) }
    expect_not_staff(eve.post("/audits", `{"name":"Shop"}`))

    start(["AGENCY_KEY={agency_key}"])
    Shop { ann, tom, .. } = Shop(inventory_of(["/a nav"]))
    _ = ann.add_check("Focus")

    start(["AGENCY_KEY="])
    for key in [agency_key, ""] { expect_not_staff(create_with_keys(ann.account, [key])) }
    expect_not_staff(ann.account.post("/audits", `{"name":"Bank"}`))
    ann.submit(inventory_of(["/b nav"]))
    expect tom.next() == "/b nav@1"
  })
}

test "a key of under 16 bytes stops the server, which names only the setting" {
  key = each("~", "0123456789abcde", "éééééééa")
  scenarios.run(main.main, autostart: false, settings: ["AGENCY_KEY={key}"], () => {
    ended = scenarios.run_command("")
    expect ended.exit_code == 2 and ended.stderr.contains("AGENCY_KEY: must have at least 16 bytes")
    expect not (ended.stdout + ended.stderr).contains(key)
  })
}

test "the key is never in a reply, the log or the saved data" {
  key = each(agency_key, "éééééééé")
  scenarios.run(main.main, autostart: false, () => {
    since = checkpoint()
    start(["AGENCY_KEY={key}"])
    ann = sign_up("ann").with_header("idempotency-key", "k")
    replies = [
      create_audit(ann, "", key),
      create_audit(ann, "Haberdashery", key),
      create_audit(ann, "Haberdashery", "{key}0"),
      create_audit(anonymous(), "Haberdashery", key),
    ]

    expect replies.map(reply => reply.status()) == [400, 201, 403, 401]
    expect replies.all(reply => not reply.contains(key))
    scenarios.send_sigterm()
    expect since.places_reached(key).is_empty() and since.was_logged("POST /audits")
    expect scenarios.count_writes_containing(key) == 0
    expect scenarios.count_writes_containing("Haberdashery") > 0
  })
}
