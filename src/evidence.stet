// What testers have found, and when that may stand in for a page that they haven't tested.
import json { Json }
import ./history { History }
import ./inventory { Family, Variant }

pub type Outcome = passed | failed
pub Outcome is Json

// One tester's result for one check of a variant, on one page.
pub data Observation { variant: Variant, check_id: Text, page: Text, outcome: Outcome }

// Two results for one check of a variant that disagree. They may be from the same page.
pub data Conflict { check_id: Text, passed_on: Text, failed_on: Text }
pub Conflict is Json

pub type Answer = own(Outcome) | reused(outcome: Outcome, source: Text) | open

// All that's known about one variant, at one version.
pub type Evidence {
  pub readonly variant: Variant,
  pub readonly conflict: Conflict?,
  pub readonly history: Frozen<History>,  // where it has failed, at any version
  pub readonly observations: List<Observation> = [],
  outcomes: Map<Text, Map<Text, Outcome>> = Map(),  // by check and page
}
  claim every seen in @observations { seen.variant == @variant }
  claim @conflict is not none or all_agree(@observations)
  claim every seen in @observations {
    @outcomes.get(seen.check_id) is some(by_page)
      and by_page.get(seen.page) is some(outcome)
      and (outcome == seen.outcome or outcome is :failed)
  }
  claim every check_id, by_page in @outcomes {
    not by_page.is_empty() and every page, outcome in by_page {
      @observations.has(Observation { variant: @variant, check_id, page, outcome })
    }
  }

// No check of a variant both passed and failed.
pub spec fn all_agree(observations: [Observation]) -> Bool {
  every a in observations {
    every b in observations {
      if a.variant == b.variant and a.check_id == b.check_id { a.outcome == b.outcome }
    }
  }
}

// A conflict outlives the results that caused it, so an earlier one is passed in.
pub fn Evidence.new(
  variant: Variant,
  earlier_conflict: Conflict?,
  history: Frozen<History>,
) -> Evidence {
  Evidence { variant, conflict: earlier_conflict, history }
}

pub fn Evidence.add(edit self, seen: Observation) {
  proved require seen.variant == @variant
  claim @variant == old @variant and @observations == old @observations + [seen]
  claim (@conflict is none) == (old @conflict is none and all_agree(@observations))

  edit by_page = @outcomes.get_or_insert(seen.check_id, Map())

  // Until there's a conflict, all of a check's outcomes are the same as its first.
  if @conflict is none and not by_page.is_empty() and by_page.value_at(0) != seen.outcome {
    @conflict = conflict_with(seen, other_page: by_page.key_at(0))
  }

  // If testers disagree about one page, the barrier that one of them met is kept.
  if by_page.get(seen.page) is not some(:failed) { by_page[seen.page] = seen.outcome }
  @observations.push(seen)
}

fn conflict_with(seen: Observation, other_page: Str) -> Conflict {
  match seen.outcome {
    :passed => Conflict { check_id: seen.check_id, passed_on: seen.page, failed_on: other_page }
    :failed => Conflict { check_id: seen.check_id, passed_on: other_page, failed_on: seen.page }
  }
}

// Returns how a check stands for this variant on a page.
pub fn Evidence.answer(self, check_id: Str, page: Str) -> Answer {
  claim (result is :own(_)) == @was_tried_on(check_id, page)
  claim (result is :open) == @is_open(check_id, page)
  claim if result is :own(outcome) { @has_seen(check_id, page, outcome) }
  claim if @has_seen(check_id, page, :failed) { result is :own(:failed) }
  claim if result is :reused(outcome, source) {
    @has_seen(check_id, source, outcome) and @conflict is none and all_agree(@observations)
  }

  claim if result is :reused(:passed, _) { not @history.has(check_id, page) }

  by_page = @outcomes.get(check_id) else return :open
  if by_page.get(page) is some(outcome) { return :own(outcome) }
  if @conflict is not none { return :open }

  // A pass somewhere else doesn't show that this page's fault was fixed.
  if by_page.value_at(0) is :passed and @history.has(check_id, page) { return :open }
  :reused(by_page.value_at(0), by_page.key_at(0))
}

pub fn Evidence.needs_retest(self, check_id: Str, page: Str) -> Bool {
  claim result == (@history.has(check_id, page) and @is_open(check_id, page))

  @history.has(check_id, page) and @answer(check_id, page) is :open
}

// Returns the first page on which the check failed.
pub fn Evidence.first_failure(self, check_id: Str) -> Text? {
  claim (result is not none) == @has_failed(check_id)
  claim if result is some(page) { @has_seen(check_id, page, :failed) }

  for page, outcome in try @outcomes.get(check_id) {
    if outcome is :failed { return page }
  }

  none
}

pub spec fn Evidence.has_failed(self, check_id: Str) -> Bool {
  any seen in @observations { seen.check_id == check_id and seen.outcome is :failed }
}

pub spec fn Evidence.has_seen(self, check_id: Str, page: Str, outcome: Outcome) -> Bool {
  any seen in @observations {
    seen.variant == @variant
      and seen.check_id == check_id
      and seen.page == page
      and seen.outcome == outcome
  }
}

pub spec fn Evidence.was_tried_on(self, check_id: Str, page: Str) -> Bool {
  any seen in @observations { seen.check_id == check_id and seen.page == page }
}

// The page has no result of its own for the check, and there's none that may be reused.
pub spec fn Evidence.is_open(self, check_id: Str, page: Str) -> Bool {
  if @conflict is not none {
    not @was_tried_on(check_id, page)
  } else if @history.has(check_id, page) {
    not @was_tried_on(check_id, page) and not @has_failed(check_id)
  } else {
    every seen in @observations { seen.check_id != check_id }
  }
}

// Sorts an audit's observations by variant. Those about any other variant or version are left out.
pub fn gather(
  variants: Set<Variant>,
  observations: [Observation],
  conflicts: Map<Variant, Conflict>,
  histories: Map<Family, Frozen<History>>,
) -> Map<Variant, Evidence> {
  claim every variant in variants { result.has(variant) }
  claim every variant, found in result {
    found.variant == variant and found.is_drawn_from(observations, conflicts)
  }

  claim every variant, found in result { found.history.is_of(variant.family(), histories) }

  var gathered = Map<Variant, Evidence>()
  for variant in variants {
    its_history = histories.get(variant.family()) else history.empty()
    gathered[variant] = Evidence(variant, conflicts.get(variant), its_history)
  }

  for done, seen in observations {
    invariant every variant, found in gathered {
      found.variant == variant and found.is_drawn_from(observations[..done], conflicts)
    }

    if edit gathered.get(seen.variant) is some(found) { found.add(seen) }
  }

  gathered
}

// It has just the observations of its own variant, and a conflict just if they disagree or once
// did.
pub spec fn Evidence.is_drawn_from(
  self,
  observations: [Observation],
  conflicts: Map<Variant, Conflict>,
) -> Bool {
  @observations == observations.filter(seen => seen.variant == @variant)
    and (@conflict is none) == (not conflicts.has(@variant) and all_agree(@observations))
}
