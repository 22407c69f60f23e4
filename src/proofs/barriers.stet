// Why a tally that goes version by version gives the status that's defined page by page.
part of barriers

// These are just the versions of the family that the pages show, each with just its own pages.
spec fn locates(
  family: Family,
  versions: [Variant],
  paths: Map<Variant, List<Text>>,
  pages: [Page],
) -> Bool {
  (every page in pages {
    every variant in page.shows {
      variant.family() != family
        or (versions.has(variant)
          and paths.get(variant) is some(its_paths)
          and its_paths.has(page.path))
    }
  })
    and every variant in versions {
      variant.family() == family
        and paths.get(variant) is some(its_paths)
        and every path in its_paths {
          any page in pages { page.path == path and page.shows.has(variant) }
        }
    }
}

spec fn Tally.sums_up(
  self,
  survey: Survey,
  barrier: Barrier,
  versions: [Variant],
  paths: Map<Variant, List<Text>>,
) -> Bool {
  (every path: Text {
    @affected.has(path) == any it in versions {
      paths.get(it) is some(its_paths)
        and its_paths.has(path)
        and is_failing(survey, barrier, it, path)
    }
  })
    and @is_open == (any it in versions {
      paths.get(it) is some(its_paths)
        and any path in its_paths { is_open(survey, barrier, it, path) }
    })
    and @has_fix == (any it in versions {
      paths.get(it) is some(its_paths)
        and any path in its_paths { is_fixed(survey, barrier, it, path) }
    })
}

proof fn a_full_tally_is_true(
  tally: Tally,
  survey: Survey,
  barrier: Barrier,
  versions: [Variant],
  paths: Map<Variant, List<Text>>,
) {
  spec pages = survey.site.inventory.pages

  require locates(barrier.family, versions, paths, pages)
  require tally.sums_up(survey, barrier, versions, paths)

  claim tally.status() == true_status(survey, barrier)
  claim tally.affected.size
    == pages.count(page => true_page_status(survey, barrier, page) is :failing)

  prove every page in pages {
    every it in page.shows {
      (tally.affected.has(page.path) or not is_failing(survey, barrier, it, page.path))
        and (tally.is_open or not is_open(survey, barrier, it, page.path))
        and (tally.has_fix or not is_fixed(survey, barrier, it, page.path))
    }
  }

  prove every path in tally.affected {
    any page in pages {
      page.path == path and any it in page.shows { is_failing(survey, barrier, it, page.path) }
    }
  }

  prove if tally.is_open {
    any page in pages {
      any it in page.shows { is_open(survey, barrier, it, page.path) }
    }
  }

  prove if tally.has_fix {
    any page in pages {
      any it in page.shows { is_fixed(survey, barrier, it, page.path) }
    }
  }

  the_pages_give_the_status(tally, survey, barrier)
}

proof fn the_pages_give_the_status(tally: Tally, survey: Survey, barrier: Barrier) {
  spec pages = survey.site.inventory.pages

  require every page in pages {
    every it in page.shows {
      tally.affected.has(page.path) or not is_failing(survey, barrier, it, page.path)
    }
  }

  require every path in tally.affected {
    any page in pages {
      page.path == path and any it in page.shows { is_failing(survey, barrier, it, page.path) }
    }
  }

  require tally.is_open == any page in pages {
    any it in page.shows { is_open(survey, barrier, it, page.path) }
  }

  require tally.has_fix == any page in pages {
    any it in page.shows { is_fixed(survey, barrier, it, page.path) }
  }

  claim tally.status() == true_status(survey, barrier)
  claim tally.affected.size
    == pages.count(page => true_page_status(survey, barrier, page) is :failing)

  prove every page in pages {
    tally.affected.has(page.path) == (true_page_status(survey, barrier, page) is :failing)
  }

  counts_its_pages(tally.affected, pages)
  prove tally.affected.is_empty()
    == every page in pages { true_page_status(survey, barrier, page) is not :failing }
  if tally.affected.is_empty() and not tally.is_open {
    prove every page in pages {
      every it in page.shows {
        is_fixed(survey, barrier, it, page.path)
          == (applies(survey, barrier, it)
            and BarrierPage { barrier, page: page.path }.is_in(survey.histories))
      }
    }
  }
}

proof fn counts_its_pages(paths: Set<Text>, pages: [Page]) {
  require pages.all_distinct(page => page.path)
  require every path in paths {
    any page in pages { page.path == path }
  }

  claim paths.size == pages.count(page => paths.has(page.path))

  spec listed = pages.filter(page => paths.has(page.path)).map<Text>(page => page.path)
  pigeonhole(listed, path => path, paths.keys())
  pigeonhole(paths.keys(), path => path, listed)
}

proof fn a_finding_has_a_page(survey: Survey, finding: Finding) {
  require finding.is_true_of(survey)

  spec found = survey.subjects[finding.variant].evidence
  claim any page in survey.site.inventory.pages {
    page.shows.has(finding.variant) and affects(found, finding.check_id, page.path)
  }
}
