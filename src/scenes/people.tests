// Adding people to an audit, and removing them.
import tasks
import server/scenarios
import /src/fixtures { inventory_of }
import ./helpers { Caller, Shop, log_in, with_server }

with scenarios

// Returns each person's role, by name.
fn roles_seen_by(caller: Caller) -> Map<Text, Text> {
  sent = caller.get("people")
  var roles = Map<Text, Text>()
  for i in 0..sent.int_at("people.size") {
    roles[sent.text_at("people.{i}.name")] = sent.text_at("people.{i}.role")
  }

  roles
}

test "a lead adds and removes people, and outsiders can't tell that the audit exists" {
  with_server(() => {
    Shop { ann, tom, .. } = Shop()
    expect tom.account.get("/audits").text_at("audits.0.role") == "tester"
    expect tom.get("people").int_at("people.size") == 4
    expect tom.send_role("tom", "lead").status() == 403
    expect ann.send_role("nobody", "client").status() == 404
    expect ann.delete("people/ann").status() == 409

    expect ann.delete("people/tom").status() == 204
    expect tom.account.get("/audits").int_at("audits.size") == 0
    expect tom.get("people").body == tom.account.get("/audits/none/people").body
    expect tom.get("people").status() == 404
  })
}

test "people may remove themselves and nobody else, and their results stay" {
  with_server(() => {
    Shop { ann, tom, cleo, .. } =
      Shop(inventory_of(["/ nav", "/about nav", "/pay nav form"], journey: ["/pay"]))
    eve = ann.outsider("eve")
    escape = ann.add_check("Escape", ["nav"])
    tom.record(escape, "/pay", "nav", :failed)
    (results, findings) = (ann.get("results"), ann.get("findings"))

    refusal = cleo.delete("people/tom")
    expect refusal.status() == 403
    for name in ["nobody", "eve"] {
      reply = cleo.delete("people/{name}")
      expect reply.status() == 403 and reply.body == refusal.body
    }

    expect cleo.delete("people/cleo").status() == 204
    expect cleo.get("report").status() == 404
    expect cleo.account.get("/audits").int_at("audits.size") == 0
    expect eve.delete("people/eve").status() == 404

    expect tom.delete("people/tom").status() == 204
    expect ann.get("results").body == results.body and ann.get("findings").body == findings.body
    expect ann.delete("people/ann").status() == 409
    expect ann.get("people").json_at("people")
      == `[{"name":"ann","role":"lead"},{"name":"dev","role":"developer"}]`
  })
}

test "a removal takes just that person's place, and needs a lead unless it's the caller's own" {
  role = each("lead", "developer", "tester", "client", "outsider")
  name = each("pat", "PAT", "ann", "tom", "eve", "nobody")
  with_server(() => {
    ann = Shop().ann
    _ = ann.outsider("eve")
    pat = if role == "outsider" { ann.outsider("pat") } else { ann.invite("pat", role) }
    earlier = roles_seen_by(ann)
    named = name.replace("PAT", "pat")
    wanted = if role == "outsider" {
      404
    } else if role != "lead" and named != "pat" {
      403
    } else if earlier.has(named) {
      204
    } else {
      404
    }

    expect pat.delete("people/{name}").status() == wanted
    lead = if wanted == 204 and named == "ann" { pat } else { ann }
    var left = copy earlier
    if wanted == 204 { left.retain((other, _) => other != named) }
    expect roles_seen_by(lead) == left
  })
}

test "a lead may step down once there's another, and logging out ends just one token" {
  with_server(() => {
    ann = Shop(inventory_of(["/ nav.wide", "/a nav.wide", "/pay nav.wide"])).ann
    _ = ann.add_check("Focus")
    expect ann.send_role("ann", "client").status() == 409
    expect ann.send_role("tom", "lead").status() == 204
    expect ann.send_role("ann", "client").status() == 204
    expect ann.get("report").status() == 200 and ann.get("people").status() == 403

    second_login = log_in("ann")
    expect ann.account.post("/logout", "").status() == 204
    expect ann.get("report").status() == 401
    expect second_login.get(ann.path("report")).status() == 200
  })
}

test "someone who has left or was removed isn't sent an earlier reply again" {
  is_own_choice = each(true, false)
  with_server(() => {
    Shop { ann, tom, .. } = Shop(inventory_of(["/a nav"]))
    focus = ann.add_check("Focus")
    repeater = Caller { ..tom, account: tom.account.with_header("idempotency-key", "k") }
    for _ in 0..2 { repeater.record(focus, "/a", "nav", :failed) }

    remover = if is_own_choice { tom } else { ann }
    expect remover.delete("people/tom").status() == 204
    expect repeater.send_result(focus, "/a", "nav", :failed).text_at("error") == "already_done"
  })
}

test "when everyone leaves at once, one lead stays" {
  with_server(() => {
    Shop { ann, dev, tom, cleo } = Shop()
    people = [
      (tom, "tom"),
      (dev, "dev"),
      (cleo, "cleo"),
      (ann.invite("bo", "lead"), "bo"),
      (ann, "ann"),
    ]
    statuses = simulate(only: [], () => tasks.map_index(people.size, i => {
      (leaver, name) = people[i]
      leaver.delete("people/{name}").status()
    }))

    expect statuses[..3] == [204, 204, 204] and statuses[3..].sorted() == [204, 409]
  })
}

test "when two leads remove each other at once, one stays" {
  with_server(() => {
    ann = Shop().ann
    removals = [(ann.invite("bo", "lead"), "ann"), (ann, "bo")]
    statuses = simulate(only: [], () => tasks.map_index(2, i => {
      (remover, name) = removals[i]
      remover.delete("people/{name}").status()
    }))

    expect statuses.sorted() == [204, 404]
  })
}
