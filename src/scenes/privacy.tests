// What outsiders and clients can't find out. Each test runs in two worlds that differ in a secret,
// and expects every route to answer those callers alike in both.
import server/scenarios { Reply, anonymous }
import server/two_worlds
import /src/fixtures { inventory_of }
import ./access { set_up_customer }
import ./helpers {
  Caller, Shop, barrier_pages_route, create_audit, finding_pages_route, sign_up, with_server,
}

with scenarios

// The routes that have the nav's notes need a query, which the search wouldn't guess.
fn paths_to_notes(caller: Caller, check_id: Str) -> List<Text> {
  routes = [finding_pages_route(check_id, "nav"), barrier_pages_route(check_id, "nav")]
  routes.map(route => caller.path(route))
}

// Makes a conflict by failing a check that has passed everywhere, and then takes that back.
fn slip_on(tester: Caller, check_id: Str, page: Str) -> Reply {
  slip = tester.send_result(check_id, page, "nav", :failed, "Stuck on {page}")
  expect slip.body == `{"is_conflicted":true}`
  tester.send_result(check_id, page, "nav", :passed, "It was the wrong build")
}

test "nobody outside an audit can tell what its testers found" {
  set_time_limit(5m)
  two_worlds.run(with_server, worlds => {
    Shop { ann, tom, .. } = Shop(inventory_of(["/a nav", "/b nav"]))
    focus = ann.add_check("Focus")
    bo = set_up_customer("bo").people[0]
    _ = worlds.secretly(
      owner: ann.account,
      outsiders: [bo, anonymous()],
      () => tom.send_result(focus, "/a", "nav", :failed),
    )
  })
}

test "nobody outside an audit can tell how it's set up, or where its testers have been" {
  set_time_limit(5m)
  secret = each("inventory", "check", "visit", "conflict")
  two_worlds.run(with_server, worlds => {
    Shop { ann, tom, .. } = Shop(inventory_of(["/a nav", "/b nav"]))
    focus = ann.add_check("Focus")
    tom.record(focus, "/a", "nav", :passed)
    bo = set_up_customer("bo").people[0]
    _ = worlds.secretly(owner: ann.account, outsiders: [bo, anonymous()], () => match secret {
      "inventory" => ann.send_inventory(inventory_of(["/c map"]))
      "check" => ann.delete("checks/{focus}")
      "visit" => tom.send_visit("/b")
      else => tom.send_result(focus, "/b", "nav", :failed)
    })

    worlds.also_get([ann.path("page?page=/b")])
  })
}

test "nobody outside an audit can tell that it exists" {
  set_time_limit(5m)
  two_worlds.run(with_server, worlds => {
    (ann, bo) = (sign_up("ann"), set_up_customer("bo").people[0])
    _ = worlds.secretly(owner: ann, outsiders: [bo, anonymous()], () => create_audit(ann, "Shop"))
  })
}

test "a client can't tell who recorded a result, or what was noted about a pass" {
  set_time_limit(5m)
  two_worlds.run(with_server, worlds => {
    Shop { ann, tom, cleo, .. } = Shop(inventory_of(["/a nav", "/b nav"]))
    focus = ann.add_check("Focus")
    tom.record(focus, "/a", "nav", :failed)
    tess = ann.invite("tess", "tester")
    _ = worlds.secretly_either(
      owner: ann.account,
      outsiders: [cleo.account],
      () => tess.send_result(focus, "/a", "nav", :passed, "Tom is wrong"),
      () => ann.send_result(focus, "/a", "nav", :passed, "It works for me"),
    )
    worlds.also_get(paths_to_notes(cleo, focus))
  })
}

test "a client can't tell that a failure was withdrawn" {
  set_time_limit(5m)
  two_worlds.run(with_server, worlds => {
    Shop { ann, tom, cleo, .. } = Shop(inventory_of(["/a nav", "/b nav"]))
    focus = ann.add_check("Focus")
    _ = worlds.secretly_either(
      owner: ann.account,
      outsiders: [cleo.account],
      () => tom.send_result(focus, "/a", "nav", :passed),
      () => {
        tom.record(focus, "/a", "nav", :failed)
        tom.send_result(focus, "/a", "nav", :passed, "It was the wrong build")
      },
    )
    worlds.also_get(paths_to_notes(cleo, focus))
  })
}

test "a client can't tell which withdrawn failure caused a conflict" {
  set_time_limit(5m)
  two_worlds.run(with_server, worlds => {
    Shop { ann, tom, cleo, .. } = Shop(inventory_of(["/ nav", "/pay nav"]))
    (focus, escape) = (ann.add_check("Focus"), ann.add_check("Escape", ["nav"]))
    for check_id in [focus, escape] {
      for page in ["/", "/pay"] { tom.record(check_id, page, "nav", :passed) }
      worlds.also_get(paths_to_notes(cleo, check_id))
    }

    _ = worlds.secretly_either(
      owner: ann.account,
      outsiders: [cleo.account],
      () => slip_on(tom, focus, "/pay"),
      () => slip_on(tom, escape, "/"),
    )
  })
}
