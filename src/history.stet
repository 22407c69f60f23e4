// Where each variant has failed, at any of its versions.
import ./evidence { Observation }
import ./inventory { Family, Variant }

// A check of a variant, which is followed through its versions once it has failed.
pub data Barrier { family: Family, check_id: Text }

pub data BarrierPage { barrier: Barrier, page: Text }

pub fn BarrierPage.new(variant: Variant, check_id: Str, page: Str) -> BarrierPage {
  BarrierPage { barrier: Barrier { family: variant.family(), check_id }, page }
}

// The saved failures of one family. It has those of retired checks and of removed pages too.
pub type History {
  failed: Map<Text, Set<Text>> = Map(),  // the checks' ids, by page
}

pub fn empty() -> Frozen<History> { Frozen.of(History {}) }

pub fn History.has(self, check_id: Str, page: Str) -> Bool {
  @failed.get(page) is some(check_ids) and check_ids.has(check_id)
}

pub fn History.check_ids_on(self, page: Str) -> read Set<Text>? { @failed.get(page) }

pub fn History.check_ids(self) -> Set<Text> {
  var all_ids = Set<Text>()
  for _, check_ids in @failed { all_ids.add_all(check_ids) }
  all_ids
}

// Returns the pages where the check has failed, in the order of their paths' bytes.
pub fn History.pages(self, check_id: Str) -> List<Text> {
  @failed.keys().filter(page => @has(check_id, page)).sorted()
}

fn History.add(edit self, check_id: Str, page: Str) {
  @failed.get_or_insert(page, Set()).add(check_id)
}

// A site may run thousands of versions of one variant, so they share its history.
pub fn gather(observations: [Observation]) -> Map<Family, Frozen<History>> {
  var histories = Map<Family, History>()
  for seen in observations {
    if seen.outcome is :failed {
      histories.get_or_insert(seen.variant.family(), History {}).add(seen.check_id, seen.page)
    }
  }

  // They're frozen last, since each edit of a frozen value copies it.
  var finished = Map<Family, Frozen<History>>()
  for family, failures in histories { finished[family] = Frozen.of(failures) }
  finished
}
