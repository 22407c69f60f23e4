// Choosing a small set of pages that covers a site.
import server/store
import ./inventory { Inventory, Page, Variant }

// A valid inventory, and the pages that were chosen for it. Those of journeys come first.
pub type Site { pub readonly inventory: Inventory, pub readonly sample: Set<Text> }
  // As a claim, this would keep the prover from following a site into the store.
  where is_valid(inventory)
  claim is_covering(@sample, @inventory)

pub Site is store.Row
pub Site is Equal

pub fn Site.new(take submitted: Inventory) -> Site {
  claim succeeds == ((old submitted).is_within_limits() and (old submitted).is_consistent())
  claim if succeeds { result.inventory == old submitted }

  submitted.validate()
  sample = choose(submitted)
  Site { inventory: submitted, sample }
}

// A site that's read from the disk is tested with these two functions.
// Running `covers` itself would compare every page with every other.
fn is_valid(site: Inventory) -> Bool {
  claim result == (site.is_within_limits() and site.is_consistent())

  site.validate() catch _ { return false }
  true
}

fn is_covering(sample: Set<Text>, site: Inventory) -> Bool {
  claim result == covers(sample, site)

  covered = variants_on(sample, site.pages)
  site.journeys.all(journey => journey.pages.all(path => sample.has(path)))
    and site.pages.all(page => page.shows.all(variant => covered.has(variant)))
}

// The sample has every page of every journey, and whatever a page shows is on a page of the sample.
pub spec fn covers(sample: Set<Text>, site: Inventory) -> Bool {
  (every journey in site.journeys {
    every path in journey.pages { sample.has(path) }
  })
    and every page in site.pages {
      every variant in page.shows { is_on_sample(variant, sample, site.pages) }
    }
}

pub spec fn is_on_sample(variant: Variant, sample: Set<Text>, pages: [Page]) -> Bool {
  any page in pages { sample.has(page.path) and page.shows.has(variant) }
}

fn choose(site: Inventory) -> Set<Text> {
  claim covers(result, site)

  var sample = site.journey_pages()
  for page in propose(site.pages, sample) { sample.add(page.path) }
  complete(edit sample, site.pages)
  sample
}

// Adds pages until every variant is on one. `propose` leaves nothing for this to add, but with it
// the coverage doesn't depend on that search, which is free to change.
fn complete(edit sample: Set<Text>, pages: [Page]) {
  claim every path in old sample { sample.has(path) }
  claim every page in pages {
    every variant in page.shows { is_on_sample(variant, sample, pages) }
  }

  var covered = variants_on(sample, pages)
  for done, page in pages {
    invariant every variant in covered { is_on_sample(variant, sample, pages) }
    invariant every earlier in pages[..done] {
      every variant in earlier.shows { covered.has(variant) }
    }

    if page.shows.all(variant => covered.has(variant)) { continue }
    sample.add(page.path)
    covered.extend(page.shows)
  }
}

fn variants_on(sample: Set<Text>, pages: [Page]) -> Set<Variant> {
  claim every variant in result { is_on_sample(variant, sample, pages) }
  claim every page in pages {
    if sample.has(page.path) {
      every variant in page.shows { result.has(variant) }
    }
  }

  var variants = Set<Variant>()
  for page in pages {
    if sample.has(page.path) { variants.extend(page.shows) }
  }

  variants
}

// Returns a few pages that show whatever the required ones don't. Finding the very fewest is
// NP-hard, so this keeps taking the page that adds the most, and the first of those in a tie.
fn propose(pages: [Page], required: Set<Text>) -> List<Page> {
  already_covered = variants_on(required, pages)
  var covered = copy already_covered, picked = List<Page>()

  // What a page would add only ever falls, so it needn't be counted again until it might be best.
  var gains = pages.map(page => Int(page.shows.size))
  for best_gain in reverse 1..=(gains.max() else 0) {
    for i, page in pages {
      if gains[i] < best_gain { continue }
      gains[i] = page.shows.count(variant => not covered.has(variant))
      if gains[i] == best_gain {
        picked.push(page)
        covered.extend(page.shows)
      }
    }
  }

  without_spares(picked, already_covered)
}

// Later picks may, between them, show all that an earlier one did.
fn without_spares(picked: [Page], already_covered: Set<Variant>) -> List<Page> {
  var showings = Map<Variant, Int>(), needed = List<Page>()
  for page in picked {
    for variant in page.shows { showings.increment(variant) }
  }

  for page in picked {
    if page.shows.any(variant => showings[variant] == 1 and not already_covered.has(variant)) {
      needed.push(page)
    } else {
      for variant in page.shows { showings[variant] -= 1 }
    }
  }

  needed
}
