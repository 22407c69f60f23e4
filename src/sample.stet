// Choosing a small set of pages that covers a site.
import server/store
import ./inventory { Invalid, Inventory, Page, Variant }

// A valid inventory, and the pages that were chosen for it. Those of journeys come first.
pub type Site { pub readonly inventory: Inventory, pub readonly sample: Set<Text> }
  // As a claim, this would keep the prover from following a site into the store.
  where is_valid(inventory)
  claim is_covering(@sample, @inventory)

pub Site is store.Row
pub Site is Equal

pub fn Site.new(take submitted: Inventory) -> Site {
  claim succeeds
    == ((old submitted).is_within_limits()
      and (old submitted).is_consistent()
      and (old submitted).components.size > 0)
  claim if succeeds { result.inventory == old submitted }
  claim if succeeds { respects_marks(result.sample, result.inventory) }

  submitted.validate()

  // This isn't part of `validate`, since a site that was saved without any still has to open.
  if submitted.components.is_empty() { fail Invalid { field: "components", fault: :no_components } }

  sample = choose(submitted)
  Site { inventory: submitted, sample }
}

// A site that's read from the disk is tested with these two functions.
// Running `covers` itself would compare every page with every other.
fn is_valid(inventory: Inventory) -> Bool {
  claim result == (inventory.is_within_limits() and inventory.is_consistent())

  inventory.validate() catch _ { return false }
  true
}

fn is_covering(sample: Set<Text>, inventory: Inventory) -> Bool {
  claim result == covers(sample, inventory)

  covered = variants_on(sample, inventory.pages)
  inventory.journeys.all(journey => journey.pages.all(path => sample.has(path)))
    and inventory.pages.all(page => page.shows.all(variant => covered.has(variant)))
}

// The sample has every page of every journey, and whatever a page shows is on a page of the sample.
pub spec fn covers(sample: Set<Text>, inventory: Inventory) -> Bool {
  (every journey in inventory.journeys {
    every path in journey.pages { sample.has(path) }
  })
    and every page in inventory.pages {
      every variant in page.shows { is_on_sample(variant, sample, inventory.pages) }
    }
}

pub spec fn is_on_sample(variant: Variant, sample: Set<Text>, pages: [Page]) -> Bool {
  any page in pages { sample.has(page.path) and page.shows.has(variant) }
}

// Outside the journeys, a marked page is in the sample only if it shows a variant that testers
// couldn't meet without going to such a page.
spec fn respects_marks(sample: Set<Text>, inventory: Inventory) -> Bool {
  every page in inventory.pages {
    if sample.has(page.path) and is_to_avoid(page, inventory) {
      any variant in page.shows { not is_within_reach(variant, inventory) }
    }
  }
}

spec fn is_to_avoid(page: Page, inventory: Inventory) -> Bool {
  page.skip and not any journey in inventory.journeys { journey.pages.has(page.path) }
}

spec fn is_within_reach(variant: Variant, inventory: Inventory) -> Bool {
  any page in inventory.pages { page.shows.has(variant) and not is_to_avoid(page, inventory) }
}

fn choose(inventory: Inventory) -> Set<Text> {
  proved require inventory.lists_pages_once()
  claim covers(result, inventory)
  claim respects_marks(result, inventory)

  var sample = inventory.journey_pages()
  var covered = variants_on(sample, inventory.pages)
  within_reach = covered.union(variants_on_unmarked(inventory.pages))

  // This set is just what the claim about marks means by "within reach".
  prove every variant: Variant {
    within_reach.has(variant) == is_within_reach(variant, inventory)
  }

  // Every variant needs a page, even if only marked ones show it. Testers have to go to those pages
  // anyway, so they're chosen first, and stand in for all that they show.
  unavoidable = propose(inventory.pages, within_reach, from_marked: true)
  for page in unavoidable { covered.extend(page.shows) }
  unmarked = propose(inventory.pages, covered, from_marked: false)

  // They're tested last, so that a page that's hard to reach doesn't hold up the rest.
  for page in unmarked + unavoidable { sample.add(page.path) }
  fill_gaps(edit sample, inventory.pages, within_reach)

  // What a page that's passed over shows is covered by the others.
  prove every variant in within_reach { is_on_sample(variant, sample, inventory.pages) } by {
    // The journeys' pages are still in the sample.
    prove every page in inventory.pages {
      if page.skip and not is_to_avoid(page, inventory) { sample.has(page.path) }
    }
  }

  // No two pages share a path, so nothing but a journey has added one that's passed over.
  prove every page in inventory.pages {
    if sample.has(page.path) and is_to_avoid(page, inventory) {
      not is_passed_over(page, within_reach)
    }
  }

  sample
}

// Adds each page that shows something new, unless it's passed over. `propose` leaves nothing for
// this to add, but with it the coverage doesn't depend on that search, which is free to change.
fn fill_gaps(edit sample: Set<Text>, pages: [Page], within_reach: Set<Variant>) {
  claim every path in old sample { sample.has(path) }
  claim every path in sample {
    (old sample).has(path)
      or any page in pages { page.path == path and not is_passed_over(page, within_reach) }
  }

  claim every page in pages {
    is_passed_over(page, within_reach)
      or every variant in page.shows { is_on_sample(variant, sample, pages) }
  }

  var covered = variants_on(sample, pages)
  for done, page in pages {
    invariant every variant in covered { is_on_sample(variant, sample, pages) }
    invariant every earlier in pages[..done] {
      is_passed_over(earlier, within_reach)
        or every variant in earlier.shows { covered.has(variant) }
    }

    if is_passed_over(page, within_reach) { continue }
    if page.shows.all(variant => covered.has(variant)) { continue }
    sample.add(page.path)
    covered.extend(page.shows)
  }
}

// `within_reach` has what's on the unmarked pages and those of journeys.
fn is_passed_over(page: Page, within_reach: Set<Variant>) -> Bool {
  page.skip and page.shows.all(variant => within_reach.has(variant))
}

fn variants_on_unmarked(pages: [Page]) -> Set<Variant> {
  claim every variant: Variant {
    result.has(variant) == any page in pages { not page.skip and page.shows.has(variant) }
  }

  var variants = Set<Variant>()
  for page in pages {
    if not page.skip { variants.extend(page.shows) }
  }

  variants
}

fn variants_on(sample: Set<Text>, pages: [Page]) -> Set<Variant> {
  claim every variant in result { is_on_sample(variant, sample, pages) }
  claim every page in pages {
    if sample.has(page.path) {
      every variant in page.shows { result.has(variant) }
    }
  }

  var variants = Set<Variant>()
  for page in pages {
    if sample.has(page.path) { variants.extend(page.shows) }
  }

  variants
}

// Returns a few of the marked pages, or of the unmarked ones, that add as much as all of those
// would. Finding the very fewest is NP-hard, so this keeps taking the page that adds the most, and
// the first of those in a tie.
fn propose(pages: [Page], already_covered: Set<Variant>, from_marked: Bool) -> List<Page> {
  claim every page in result {
    pages.has(page)
      and page.skip == from_marked
      and any variant in page.shows { not already_covered.has(variant) }
  }

  var covered = copy already_covered, picked = List<Page>()

  // What a page would add only ever falls, so it needn't be counted again until it might be best.
  var gains = pages.map(page => if page.skip == from_marked { Int(page.shows.size) } else { 0 })
  for best_gain in reverse 1..=(gains.max() else 0) {
    invariant every j, other in pages { other.skip == from_marked or gains[j] == 0 }
    invariant every pick in picked { pages.has(pick) and pick.skip == from_marked }

    for i, page in pages {
      if gains[i] < best_gain { continue }
      gains[i] = page.shows.count(variant => not covered.has(variant))
      if gains[i] == best_gain {
        picked.push(page)
        covered.extend(page.shows)
      }
    }
  }

  without_spares(picked, already_covered)
}

// Later picks may, between them, show all that an earlier one did.
fn without_spares(picked: [Page], already_covered: Set<Variant>) -> List<Page> {
  claim every page in result {
    picked.has(page) and any variant in page.shows { not already_covered.has(variant) }
  }

  var showings = Map<Variant, Int>(), needed = List<Page>()
  for page in picked {
    for variant in page.shows { showings.increment(variant) }
  }

  for page in picked {
    if page.shows.any(variant => showings[variant] == 1 and not already_covered.has(variant)) {
      needed.push(page)
    } else {
      for variant in page.shows { showings[variant] -= 1 }
    }
  }

  needed
}
