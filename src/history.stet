// Where each variant has failed, at any of its versions.
import ./evidence { Observation }
import ./inventory { Family, Variant }

// A check of a variant, which is followed through its versions once it has failed.
pub data Barrier { family: Family, check_id: Text }

pub data BarrierPage { barrier: Barrier, page: Text }

pub fn BarrierPage.new(variant: Variant, check_id: Str, page: Str) -> BarrierPage {
  BarrierPage { barrier: Barrier { family: variant.family(), check_id }, page }
}

// The saved failures of one family. It has those of retired checks and of removed pages too.
pub type History {
  failed: Map<Text, Set<Text>> = Map(),  // the checks' ids, by page
}

pub fn empty() -> Frozen<History> { Frozen.of(History {}) }

pub fn History.has(self, check_id: Str, page: Str) -> Bool {
  @failed.get(page) is some(check_ids) and check_ids.has(check_id)
}

pub fn History.check_ids_on(self, page: Str) -> read Set<Text>? { @failed.get(page) }

pub fn History.check_ids(self) -> Set<Text> {
  claim every id: Text {
    result.has(id) == any page: Text { @has(id, page) }
  }

  var all_ids = Set<Text>()
  for _, check_ids in @failed {
    invariant every id in all_ids {
      any page, _ in @failed { @has(id, page) }
    }

    invariant every page, ids in @failed {
      _rest.has(page) or every id in ids { all_ids.has(id) }
    }

    all_ids.add_all(check_ids)
  }

  all_ids
}

// Returns the pages where the check has failed, in the order of their paths' bytes.
pub fn History.pages(self, check_id: Str) -> List<Text> {
  claim every page: Text { result.has(page) == @has(check_id, page) }
  claim result.all_distinct(page => page)

  @failed.keys().filter(page => @has(check_id, page)).sorted()
}

fn History.add(edit self, check_id: Str, page: Str) {
  claim every id: Text {
    every path: Text {
      @has(id, path) == ((old self).has(id, path) or (id == check_id and path == page))
    }
  }

  @failed.get_or_insert(page, Set()).add(check_id)
}

// A site may run thousands of versions of one variant, so they share its history.
pub fn gather(observations: [Observation]) -> Map<Family, Frozen<History>> {
  claim every place: BarrierPage { place.is_in(result) == place.failed_in(observations) }

  var histories = Map<Family, History>()
  for done, seen in observations {
    invariant every place: BarrierPage {
      (histories.get(place.barrier.family) is some(it)
          and it.has(place.barrier.check_id, place.page))
        == place.failed_in(observations[..done])
    }

    if seen.outcome is :failed {
      histories.get_or_insert(seen.variant.family(), History {}).add(seen.check_id, seen.page)
    }
  }

  // They're frozen last, since each edit of a frozen value copies it.
  var finished = Map<Family, Frozen<History>>()
  for family, history in histories {
    invariant every other: Family {
      finished.has(other) == (histories.has(other) and not _rest.has(other))
    }

    invariant every other, it in finished {
      histories.get(other) is some(was) and identical(it.failed, was.failed)
    }

    finished[family] = Frozen.of(history)
  }

  prove every place: BarrierPage {
    place.is_in(finished)
      == (histories.get(place.barrier.family) is some(it)
        and it.has(place.barrier.check_id, place.page))
  }

  finished
}

pub spec fn BarrierPage.is_in(self, histories: Map<Family, Frozen<History>>) -> Bool {
  histories.get(@barrier.family) is some(history) and history.has(@barrier.check_id, @page)
}

pub spec fn BarrierPage.failed_in(self, observations: [Observation]) -> Bool {
  any seen in observations {
    seen.outcome is :failed and @matches(seen.variant, seen.check_id, seen.page)
  }
}

pub spec fn BarrierPage.matches(self, variant: Variant, check_id: Str, page: Str) -> Bool {
  variant.component == @barrier.family.component
    and variant.name == @barrier.family.name
    and check_id == @barrier.check_id
    and page == @page
}

// It's this family's history, or an empty one if the family has none.
pub spec fn History.is_of(self, family: Family, histories: Map<Family, Frozen<History>>) -> Bool {
  match histories.get(family) {
    some(history) => identical(@failed, history.failed)
    none => @failed.is_empty()
  }
}
