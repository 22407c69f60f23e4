// Who may call each route.
import server/access_test { Customer }
import server/request_search
import server/scenarios { Reply }
import /src/fixtures { inventory_of }
import ./helpers { Shop, barrier_pages_route, finding_pages_route, log_in, with_server }

with scenarios

// The searches here and in privacy.tests find each route by themselves, and copy the requests that
// this sends.
pub fn set_up_customer(name: Str) -> Customer {
  (home, cart) = ("/{name}", "/{name}/cart")
  two_pages = inventory_of(["{home} nav", "{cart} nav form"], journey: [home, cart])
  Shop { ann, dev, tom, cleo } = Shop(two_pages, prefix: "{name}-")
  (second_login, leaver) = (log_in("{name}-ann"), ann.invite("{name}-leaver", "lead"))
  focus = ann.add_check("{name} focus")
  tom.record(focus, home, "nav", :failed, "{name} lost the focus")
  tom.record(focus, cart, "nav", :passed, "{name} kept the focus")
  expect ann.get(finding_pages_route(focus, "nav")).status() == 200
  expect ann.get(finding_pages_route(focus, "nav") + "&from={home}").status() == 200
  expect ann.get(barrier_pages_route(focus, "nav")).status() == 200
  tom.visit(home)
  expect ann.get("page?page={home}").status() == 200

  Customer {
    people: [ann.account, tom.account, dev.account, cleo.account],
    refused: [
      (
        cleo.account,
        "/audits/:audit/* except /audits/:audit/report /audits/:audit/findings/* /audits/:audit/barriers/*",
      ),
      (tom.account, "PUT /audits/:audit/inventory"),
      (tom.account, "POST DELETE /audits/:audit/checks/*"),
      (dev.account, "POST /audits/:audit/results"),
      (dev.account, "POST /audits/:audit/visits"),
      (dev.account, "POST DELETE /audits/:audit/checks/*"),
    ],
    leavers: [
      (second_login, second_login.new_request("POST", "/logout", "")),
      (leaver.account, ann.account.new_request("DELETE", ann.path("people/{name}-leaver"), "")),
    ],
  }
}

test "each role may use just the routes that README.md gives it" {
  role = each("lead", "developer", "tester", "client")
  with_server(() => {
    Shop { ann, tom, .. } = Shop(inventory_of(["/a nav"]))
    focus = ann.add_check("Focus")
    tom.record(focus, "/a", "nav", :failed)
    pat = ann.invite("pat", role)
    (everyone, workers) = ("lead developer tester client", "lead developer tester")
    calls: List<(Reply, Str)> = [
      (pat.get("report"), everyone),
      (pat.get("findings"), everyone),
      (pat.get(finding_pages_route(focus, "nav")), everyone),
      (pat.get("barriers"), everyone),
      (pat.get(barrier_pages_route(focus, "nav")), everyone),
      (pat.get("people"), workers),
      (pat.get("inventory"), workers),
      (pat.get("checks"), workers),
      (pat.get("results"), workers),
      (pat.get("sample"), workers),
      (pat.get("next"), workers),
      (pat.get("page?page=/a"), workers),
      (pat.send_result(focus, "/a", "nav", :failed), "lead tester"),
      (pat.send_visit("/a"), "lead tester"),
      (pat.send_inventory(inventory_of(["/b nav"])), "lead developer"),
      (pat.post("checks", `{"title":"Name","method":"keyboard"}`), "lead"),
      (pat.delete("checks/{focus}"), "lead"),
      (pat.send_role("tom", "client"), "lead"),
      (pat.delete("people/tom"), "lead"),
    ]

    for (reply, allowed) in calls {
      expect if allowed.words().has(role) {
        200 <= reply.status() < 300
      } else {
        reply.status() == 403
      }
    }
  })
}

test "each route keeps audits apart" {
  set_time_limit(5m)

  // Accounts belong to no audit, so a lead may name anyone's. That gives the lead nothing of
  // theirs.
  access_test.run(with_server, set_up_customer, [
    :shared_input("PUT /audits/:audit/people/:name", "name"),
  ])
}

test "no sequence of requests breaks a rule" (seed: request_search.Seed) {
  request_search.run(with_server, seed, set_up_customer)
}
