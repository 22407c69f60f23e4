import bytes
import codec
import random { Rng }
import ./fixtures { inventory_of }

// Unlike `Site.new`, this takes a site whose pages all show nothing.
fn planned_for(inventory: Inventory) -> List<Text> {
  inventory.validate()
  choose(inventory).keys()
}

fn sample_of(lines: [Str], journey: [Str] = []) -> List<Text> {
  planned_for(inventory_of(lines, journey))
}

test "a new site needs a component, though some of its pages may show nothing" {
  expect Site(inventory_of(["/a", "/b"])) fails Invalid {
    field: "components",
    fault: :no_components,
  }

  expect Site(inventory_of(["/a", "/b nav"])).sample.keys() == ["/b"]

  undeclared = Inventory { ..inventory_of(["/a nav"]), components: [] }
  expect Site(undeclared) fails Invalid { field: "pages[0].shows[0]", fault: :unknown_variant }
}

test "one page stands in for those that show no more than it does" {
  expect sample_of(["/a nav", "/b nav form", "/c nav form", "/d"]) == ["/b"]
}

test "each variant and each version needs a page" {
  expect sample_of(["/a nav", "/b nav.small", "/c nav@2", "/d nav"]) == ["/a", "/b", "/c"]
}

test "a journey's pages come first, in its order, and count toward the coverage" {
  lines = ["/all nav form map", "/cart nav", "/pay form", "/done", "/find map video"]
  expect sample_of(lines, journey: ["/pay", "/cart", "/done"])
    == ["/pay", "/cart", "/done", "/find"]
}

test "the fullest page is dropped if the others that are needed cover it" {
  expect sample_of(["/full a b c d", "/left a b e", "/right c d f"]) == ["/left", "/right"]
}

test "a marked page is passed over, and others are chosen in its place" {
  expect sample_of(["skip /all nav form", "/a nav", "/b form", "/c nav"]) == ["/a", "/b"]
  expect sample_of(["skip /empty"]).is_empty()
}

test "a marked page stays on its journey, and counts toward the coverage" {
  lines = ["/ nav", "skip /orders card", "skip /pay nav card", "/done"]
  expect sample_of(lines, journey: ["/pay", "/done"]) == ["/pay", "/done"]
}

test "a marked page is planned, last, for a variant that no unmarked page shows" {
  expect sample_of(["skip /orders nav history", "/ nav", "/find map"]) == ["/find", "/orders"]
  expect sample_of(["skip /a nav", "skip /b nav form", "skip /c form"]) == ["/b"]
}

test "a marked page isn't favored for what unmarked pages show too" {
  lines = ["skip /x a b c x", "skip /y d e f y", "skip /both x y", "/ a b c d e f"]
  expect sample_of(lines) == ["/", "/both"]
}

test "filling a sample's gaps passes over the marked pages that it can" {
  pages = inventory_of(["skip /a nav", "/b nav", "skip /c nav form"]).pages
  var sample = Set<Text>()
  fill_gaps(edit sample, pages, variants_on_unmarked(pages))
  expect sample.keys() == ["/b", "/c"]
}

type Word = a | b | c | d | e | f
data Drawn { shows: Set<Word>, is_on_journey: Bool, is_marked: Bool }

test "a sample covers the site, and has no page to spare" (first: Drawn, rest: List<Drawn>) {
  drawn = [first] + rest
  lines = List.filled_by(drawn.size, i => {
    mark = if drawn[i].is_marked { "skip " } else { "" }
    "{mark}/{i} {drawn[i].shows.map(word => word.name).join(" ")}"
  })

  indexes = List.filled_by(drawn.size, i => i)
  journey_paths = indexes.filter(i => drawn[i].is_on_journey).map(i => "/{i}")
  sample =
    sample_of(lines.map(line => line[..]), journey_paths.first_items(100).map(path => path[..]))

  chosen = indexes.filter(i => sample.has("/{i}"))
  expect chosen.size == sample.size and journey_paths.first_items(100).all(path => sample.has(path))
  expect drawn.all(page => page.shows.all(word => chosen.any(i => drawn[i].shows.has(word))))
  for i in chosen {
    is_needed = drawn[i].shows.any(word => chosen.all(j => j == i or not drawn[j].shows.has(word)))
    expect is_needed or drawn[i].is_on_journey
  }
}

// Takes the first page that adds the most, until none adds any. Then drops each one that the rest
// make needless.
fn plain_picks(pages: [Page], covered: [Variant]) -> List<Page> {
  var picked = List<Page>()
  loop {
    seen = covered + shown_on(picked)
    most = pages.map(page => gain(page, seen)).max() else break
    if most == 0 { break }
    picked.push(pages.filter(page => gain(page, seen) == most)[0])
  }

  for page in copy picked {
    rest = picked.filter(other => other != page)
    if gain(page, covered + shown_on(rest)) == 0 { picked = rest }
  }

  picked
}

fn gain(page: Page, seen: [Variant]) -> Int { page.shows.count(variant => not seen.has(variant)) }
fn shown_on(pages: [Page]) -> List<Variant> { pages.flat_map(page => page.shows) }

fn plain_journey(inventory: Inventory) -> List<Page> {
  journey_paths = inventory.journeys.flat_map(journey => journey.pages)
  journey_paths.flat_map(path => inventory.pages.filter(page => page.path == path))
}

// Its pages have so few variants to choose from that ties and spare pages are common.
fn random_inventory(edit rng: Rng) -> Inventory {
  words = "a b c d e f g h i j".words().list()
  paths = List.filled_by(1 + rng.below(10), i => "/{i}")
  lines = paths.map(path => "{path} {rng.sample(words, rng.below(5)).join(" ")}")
  journey = paths.reversed().filter(_ => rng.chance(0.1))
  inventory_of(lines.map(line => line[..]), journey.map(path => path[..]))
}

test "a site with no marked page gets the sample that a plain search gives" {
  var rng = random.new(1)
  for _ in 0..2_000 {
    inventory = random_inventory(edit rng)
    journey = plain_journey(inventory)
    planned = journey + plain_picks(inventory.pages, shown_on(journey))
    expect planned_for(inventory) == planned.map<Text>(page => page.path)
  }
}

test "marked pages are chosen only for what's on no others, and the rest as if they weren't there" {
  var rng = random.new(2)
  for _ in 0..2_000 {
    var inventory = random_inventory(edit rng)
    for edit page in inventory.pages { page.skip = rng.chance(0.4) }
    (journey, unmarked) = (plain_journey(inventory), inventory.pages.filter(page => not page.skip))
    unavoidable = plain_picks(inventory.pages, shown_on(journey + unmarked))
    planned = journey + plain_picks(unmarked, shown_on(journey + unavoidable)) + unavoidable
    expect planned_for(inventory) == planned.map<Text>(page => page.path)
  }
}

// The last build without marks wrote this row, which is in base64.
const site_before_marks =
  "gkQUwjhhRy9vcmRlcnODnAovPj+cogPfMA3n5uhDbmF2oQLfMEncRHdpZGVhQ25hdkExRXRhYmxloQLf"
    + "MEncRXBsYWluYUV0YWJsZUExpAJ0ibHJogMdMN8w5uhDbmF2RHdpZGVBMUV0YWJsZUVwbGFpbkExRy9v"
    + "cmRlcnOhAx0w3zDm6ENuYXZEd2lkZUExQS+hAx0w3zDm6EV0YWJsZUVwbGFpbkExRy9wcmljZXOhAx0w"
    + "3zDm6ENuYXZEd2lkZUExRS9oZWxwYA=="

test "a site that was saved before there were marks has none, and keeps its sample" {
  row = codec.from_base64(site_before_marks) else panic("it isn't base64")
  site = bytes.read_row<Site>(row) else panic("the old row can't be read")
  lines = ["/orders nav.wide table.plain", "/ nav.wide", "/prices table.plain", "/help nav.wide"]
  expect site.inventory == inventory_of(lines) and site.sample.keys() == ["/orders"]
}
