// Short ways to write a site and its results in a test.
import ./checks { Check }
import ./evidence { Observation, Outcome }
import ./inventory { Component, Inventory, Journey, Page, Variant, VariantEntry }
import ./sample { Site }
import ./survey { Records, Survey }

// Reads "nav" as version 1 of nav, and "nav@2" as version 2. "nav.small" names a variant of it.
pub fn variant(word: Str) -> Variant {
  (whole_name, version) = word.cut('@')
  (component, name) = whole_name.cut('.')
  Variant { component, version: version else "1", name: name else "default" }
}

// Each line is a path and the variants that it shows, as in "/cart nav form@2". Each variant has
// one feature, which is its component's name. A line that begins with "skip " is a marked page.
pub fn inventory_of(lines: [Str], journey: [Str] = []) -> Inventory {
  var pages = List<Page>(), variants = Set<Variant>()
  for line in lines {
    words = line.trim_prefix("skip ").words().list()
    shows = words[1..].map(word => variant(word))
    variants.extend(shows)
    pages.push(Page { path: words[0], shows, skip: line.starts_with("skip ") })
  }

  components = variants.map(each_variant => Component {
    name: each_variant.component,
    version: each_variant.version,
    variants: [VariantEntry { name: each_variant.name, features: [each_variant.component] }],
  })

  var journeys = List<Journey>()
  if not journey.is_empty() {
    journeys.push(Journey {
      name: "Buy",
      pages: journey.map<inventory.PagePath>(path => copy path),
    })
  }

  Inventory { components, pages, journeys }
}

// "focus" is a check for every variant, and "labels" is for forms.
pub fn usual_checks() -> Map<Text, Check> {
  Map.of_pairs([
    ("focus", Check { title: "Focus", method: :keyboard }),
    ("labels", Check { title: "Labels", method: :screen_reader, applies_to: ["form"] }),
  ])
}

// Each result is a page, a variant, one of the usual checks and an outcome. The pages that have
// results count as visited, along with `visited`.
pub fn survey_of(
  inventory: Inventory,
  results: [(Str, Str, Str, Outcome)],
  visited: [Str] = [],
) -> Survey {
  var records = Records {}
  for page in visited { records.visited.add(page) }
  for (page, word, check_id, outcome) in results {
    records.observations.push(Observation { variant: variant(word), check_id, page, outcome })
    records.visited.add(page)
  }

  Survey(Frozen.of(Site(inventory)), usual_checks(), records)
}
