// A site as its developers describe it: components, the pages that show them, and journeys.
import error
import json { Json }

const max_variants = 2_000
const max_placements = 200_000

pub type Name = Text where 1 <= it.size <= 100 and not it.is_blank(), "must have 1 to 100 bytes"

pub type PagePath = Text
  where it.starts_with("/") and it.size <= 500, "must start with / and have at most 500 bytes"

// A feature has only one spelling, so that a check for "form" can't silently miss a "Form".
pub type Feature = Text
  where 1 <= it.size <= 40 and it.bytes.all(c => c is 'a'..='z' | '0'..='9' | '-'),
    "must be 1 to 40 lower-case letters, digits and hyphens"

pub type Features = List<Feature> where it.size <= 20, "must have at most 20 features"

// What a result is about. Two places show the same thing only if all three parts are equal.
pub data Variant { component: Name, version: Name, name: Name }
pub Variant is Ordered
pub Variant is Json { name as "variant" }

// A variant, whatever its version.
pub data Family { component: Name, name: Name }

pub fn Variant.family(self) -> Family { Family { component: @component, name: @name } }

pub data VariantEntry { name: Name, features: Features = [] }
pub type VariantEntries = List<VariantEntry> where not it.is_empty(), "needs a variant"

// One version of a component. A site may run several versions at once.
pub data Component { name: Name, version: Name, variants: VariantEntries }

pub type Shown = List<Variant> where it.size <= 100, "must have at most 100 variants"

// `skip` marks a page that's hard to reach, so that the sample is planned around it.
pub data Page { path: PagePath, shows: Shown, skip: Bool = false }
pub Page is Json { omits_defaults = true }

pub type Pages = List<Page> where 1 <= it.size <= 10_000, "must have 1 to 10,000 pages"

pub type JourneyPages = List<PagePath> where 1 <= it.size <= 100, "must have 1 to 100 pages"
pub data Journey { name: Name, pages: JourneyPages }
pub type Journeys = List<Journey> where it.size <= 200, "must have at most 200 journeys"

pub data Inventory { components: List<Component>, pages: Pages, journeys: Journeys = [] }
pub Inventory is Json

pub fn Component.variant(self, entry: VariantEntry) -> Variant {
  claim result.component == @name and result.version == @version and result.name == entry.name

  Variant { component: @name, version: @version, name: entry.name }
}

pub fn Inventory.page(self, path: Str) -> read Page? {
  @pages.first_where(page => page.path == path)
}

pub table Fault     | sentence: error.Sentence {
  repeated          | "is listed twice"
  unknown_variant   | "isn't among the components"
  unknown_page      | "isn't among the pages"
  unused_variant    | "isn't on any page, so it couldn't be tested"
  no_components     | "must have a component, or there would be nothing to test"
  too_many_variants | "must have at most 2,000 variants in all"
  too_many_shown    | "must show at most 200,000 variants in all"
}

// `field` is the place in the submitted JSON, such as "pages[3].shows[0]".
pub data Invalid { field: Text, fault: Fault }

// The parts agree with each other, so a sample of pages can cover them.
pub spec fn Inventory.is_consistent(self) -> Bool {
  @declares_variants_once()
    and @lists_pages_once()
    and @shows_only_declared()
    and @shows_every_variant()
    and @has_journey_pages()
}

pub spec fn Inventory.declares_variants_once(self) -> Bool {
  every i, component in @components { component.is_new_after(@components[..i]) }
}

spec fn Component.is_new_after(self, earlier: [Component]) -> Bool {
  @variants.all_distinct(entry => entry.name)
    and every entry in @variants { not declares(earlier, @variant(entry)) }
}

pub spec fn declares(components: [Component], variant: Variant) -> Bool {
  any component in components {
    any entry in component.variants { component.variant(entry) == variant }
  }
}

// No two pages have the same path, and no page shows a variant twice.
pub spec fn Inventory.lists_pages_once(self) -> Bool {
  @pages.all_distinct(page => page.path)
    and every page in @pages { page.shows.all_distinct(variant => variant) }
}

pub spec fn Inventory.shows_only_declared(self) -> Bool {
  every page in @pages {
    every variant in page.shows { declares(@components, variant) }
  }
}

pub spec fn Inventory.shows_every_variant(self) -> Bool {
  every component in @components {
    every entry in component.variants {
      any page in @pages { page.shows.has(component.variant(entry)) }
    }
  }
}

pub spec fn Inventory.has_journey_pages(self) -> Bool {
  every journey in @journeys {
    every path in journey.pages { @has_page(path) }
  }
}

pub spec fn Inventory.has_page(self, path: Str) -> Bool {
  any page in @pages { page.path == path }
}

pub spec fn Inventory.shows(self, path: Str, variant: Variant) -> Bool {
  any page in @pages { page.path == path and page.shows.has(variant) }
}

pub spec fn Inventory.is_within_limits(self) -> Bool {
  @components.sum(component => component.variants.size) <= 2_000
    and @pages.sum(page => page.shows.size) <= 200_000
}

pub fn Inventory.validate(self) {
  claim succeeds == (@is_within_limits() and @is_consistent())

  // This runs on each site that is read from the disk, where no sum may overflow.
  if @components.sum(component => i128(component.variants.size)) > max_variants {
    fail Invalid { field: "components", fault: :too_many_variants }
  }

  if @pages.sum(page => page.shows.size) > max_placements {
    fail Invalid { field: "pages", fault: :too_many_shown }
  }

  @refuse_repeated_variants()
  @refuse_repeated_pages()
  @refuse_unknown_variants()
  @refuse_unused_variants()
  @refuse_unknown_pages()
}

fn Inventory.refuse_repeated_variants(self) {
  claim succeeds == @declares_variants_once()

  var variants = Set<Variant>()
  for i, component in @components {
    invariant every variant: Variant {
      variants.has(variant) == declares(@components[..i], variant)
    }

    for j, entry in component.variants {
      invariant component.variants[..j].all_distinct(earlier => earlier.name)
      invariant every earlier in component.variants[..j] {
        not declares(@components[..i], component.variant(earlier))
      }

      invariant every variant: Variant {
        variants.has(variant)
          == (declares(@components[..i], variant)
            or any earlier in component.variants[..j] { component.variant(earlier) == variant })
      }

      if not variants.add(component.variant(entry)) {
        fail Invalid { field: "components[{i}].variants[{j}]", fault: :repeated }
      }
    }
  }
}

fn Inventory.refuse_repeated_pages(self) {
  claim succeeds == @lists_pages_once()

  var paths = Set<Text>()
  for i, page in @pages {
    invariant every path in paths {
      any earlier in @pages[..i] { earlier.path == path }
    }

    invariant every earlier in @pages[..i] { paths.has(earlier.path) }

    if not paths.add(page.path) { fail Invalid { field: "pages[{i}].path", fault: :repeated } }
    if first_repeat(page.shows) is some(j) {
      fail Invalid { field: "pages[{i}].shows[{j}]", fault: :repeated }
    }
  }
}

fn first_repeat(variants: [Variant]) -> Int? {
  claim (result is none) == variants.all_distinct(variant => variant)

  var earlier = Set<Variant>()
  for i, variant in variants {
    if not earlier.add(variant) { return i }
  }

  none
}

fn Inventory.refuse_unknown_variants(self) {
  claim succeeds == @shows_only_declared()

  declared = @features()
  for i, page in @pages {
    if page.shows.find_where(variant => not declared.has(variant)) is some(j) {
      fail Invalid { field: "pages[{i}].shows[{j}]", fault: :unknown_variant }
    }
  }
}

fn Inventory.refuse_unused_variants(self) {
  claim succeeds == @shows_every_variant()

  shown = @shown_variants()
  for i, component in @components {
    if component.variants.find_where(entry => not shown.has(component.variant(entry))) is some(j) {
      fail Invalid { field: "components[{i}].variants[{j}]", fault: :unused_variant }
    }
  }
}

pub fn Inventory.shown_variants(self) -> Set<Variant> {
  claim every page in @pages {
    every variant in page.shows { result.has(variant) }
  }

  claim every variant in result {
    any page in @pages { page.shows.has(variant) }
  }

  var shown = Set<Variant>()
  for page in @pages { shown.extend(page.shows) }
  shown
}

fn Inventory.refuse_unknown_pages(self) {
  claim succeeds == @has_journey_pages()

  paths = Set.of(@pages.map(page => page.path))
  for i, journey in @journeys {
    if journey.pages.find_where(path => not paths.has(path)) is some(j) {
      fail Invalid { field: "journeys[{i}].pages[{j}]", fault: :unknown_page }
    }
  }
}

// Returns each variant of each component, with its features.
pub fn Inventory.features(self) -> Map<Variant, Features> {
  claim every variant in result.keys() { declares(@components, variant) }
  claim every component in @components {
    every entry in component.variants { result.has(component.variant(entry)) }
  }

  claim if @declares_variants_once() {
    every component in @components {
      every entry in component.variants { result.get(component.variant(entry)) == entry.features }
    }
  }

  var features = Map<Variant, Features>()
  for component in @components {
    for entry in component.variants { features[component.variant(entry)] = entry.features }
  }

  features
}

// Returns the pages of all the journeys, in the order that those reach them.
pub fn Inventory.journey_pages(self) -> Set<Text> {
  claim every journey in @journeys {
    every path in journey.pages { result.has(path) }
  }

  claim every path in result {
    any journey in @journeys { journey.pages.any(page => page == path) }
  }

  var paths = Set<Text>()
  for journey in @journeys {
    for path in journey.pages { paths.add(path) }
  }

  paths
}

// The page is still there, and shows nothing that it didn't in the earlier inventory.
pub spec fn Inventory.keeps_page(self, earlier: Inventory, path: Str) -> Bool {
  any page in @pages {
    page.path == path and every variant in page.shows { earlier.shows(path, variant) }
  }
}

// Returns the pages of an earlier inventory that are gone, or that now show something new.
pub fn Inventory.pages_changed_since(self, earlier: Inventory) -> List<Text> {
  proved require @lists_pages_once() and earlier.lists_pages_once()
  claim every was in earlier.pages { result.has(was.path) == not @keeps_page(earlier, was.path) }

  var positions = Map<Text, Int>()
  for i, page in @pages {
    invariant every path, at in positions { 0 <= at < i and @pages[at].path == path }
    invariant every done in @pages[..i] { positions.has(done.path) }

    positions[page.path] = i
  }

  earlier.pages.filter_map<Text>(was => {
    shown = Set.of(was.shows)
    is_same =
      positions.get(was.path) is some(i) and @pages[i].shows.all(variant => shown.has(variant))
    prove is_same == @keeps_page(earlier, was.path)
    if is_same { none } else { was.path }
  })
}
