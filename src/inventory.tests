import ./fixtures { inventory_of, variant }

test "two versions of a component may be live at once, and a journey may return to a page" {
  inventory_of(["/ nav", "/new nav@2", "/empty"], journey: ["/", "/new", "/"]).validate()
}

test "nothing may be listed twice" {
  expect inventory_of(["/ nav", "/ form"]).validate() fails Invalid {
    field: "pages[1].path",
    fault: :repeated,
  }

  expect inventory_of(["/ nav form nav"]).validate() fails Invalid {
    field: "pages[0].shows[2]",
    fault: :repeated,
  }

  var inventory = inventory_of(["/ nav"])
  inventory.components.push(inventory.components[0])
  expect inventory.validate() fails Invalid { field: "components[1].variants[0]", fault: :repeated }
}

test "a page shows only what's declared, at that version" {
  var inventory = inventory_of(["/ nav"])
  inventory.pages[0].shows.push(variant("nav@2"))
  expect inventory.validate() fails Invalid { field: "pages[0].shows[1]", fault: :unknown_variant }
}

test "a variant that no page shows is refused" {
  var inventory = inventory_of(["/ nav"])
  inventory.components[0].variants.push(VariantEntry { name: "small" })
  expect inventory.validate() fails Invalid {
    field: "components[0].variants[1]",
    fault: :unused_variant,
  }
}

test "a journey goes only through listed pages" {
  expect inventory_of(["/ nav"], journey: ["/", "/pay"]).validate() fails Invalid {
    field: "journeys[0].pages[1]",
    fault: :unknown_page,
  }
}

test "a site has at most 2,000 variants" {
  var lines = List.filled_by(2_000, i => "/{i} nav@{i}")
  inventory_of(lines.map(line => line[..])).validate()
  lines.push("/more form")
  expect inventory_of(lines.map(line => line[..])).validate() fails Invalid {
    fault: :too_many_variants,
    ..,
  }
}

test "a site's pages show at most 200,000 variants in all" {
  var inventory = inventory_of(["/0 {List.filled_by(100, i => "nav@{i}").join(" ")}"])
  for i in 1..2_000 {
    inventory.pages.push(Page { path: "/{i}", shows: inventory.pages[0].shows })
  }

  inventory.validate()
  inventory.pages.push(Page { path: "/more", shows: [variant("nav")] })
  expect inventory.validate() fails Invalid { fault: :too_many_shown, .. }
}

test "a page has changed if it's gone or shows something new" {
  earlier = inventory_of(["/same nav form", "/less nav form", "/more nav", "/newer nav", "/gone"])
  later = inventory_of(["/newer nav@2", "/more nav form", "/less nav", "/same form nav", "/added"])
  expect later.pages_changed_since(earlier) == ["/more", "/newer", "/gone"]
}

test "a page hasn't changed if it only gains or loses a mark" {
  earlier = inventory_of(["/a nav", "skip /b nav"])
  expect inventory_of(["skip /a nav", "/b nav"]).pages_changed_since(earlier).is_empty()
}
