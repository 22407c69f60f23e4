// The rules that every change to the stored data has to pass, table by table. How a rule is written
// says how it's kept:
//
// - Checked on each change: `tx.guard_rule`. A request may break it, and gets 409 and its message.
// - Proved for every route: `proved require`. It never runs, since it would read whole tables.
//   It's under `if not tx.skips_proof`, so that rules.tests can make changes that no route would.
// - Both: `tx.keeps_rule`, and then `proved require` of what that returns. Those have to be two
//   statements, since nothing inside a `proved require` runs. Nor can a helper stand for them,
//   since a function hands a `proved require` on to the routes only if it has one of its own.
part of state

pub State is saved_state.Stored {
  keeps_members = true

  // If a change breaks several rules, its reply has the message of the first.
  fn rules(before: State, after: State, edit tx: Tx) {
    // A new table won't compile until it's listed here.
    State { audits, seats: _, sites, checks, results, conflicts, visits } = after

    is_filed_right = tx.keeps_rule(
      "a row is private to the audit that it's under",
      audits.all_changes(before.audits, (audit, _, row) => belongs_to(row, audit))
        and sites.all_changes(before.sites, (audit, _, row) => belongs_to(row, audit))
        and checks.all_changes(before.checks, ((audit, _), _, row) => belongs_to(row, audit))
        and results.all_changes(before.results, ((audit, ..), _, row) => belongs_to(row, audit))
        and conflicts.all_changes(before.conflicts, ((audit, _), _, row) => belongs_to(row, audit))
        and visits.all_changes(before.visits, ((audit, _), _, row) => belongs_to(row, audit)),
    )
    proved require is_filed_right

    rules_for_audits(before, after, edit tx)
    rules_for_seats(before, after, edit tx)
    rules_for_sites(before, after, edit tx)
    rules_for_checks(before, after, edit tx)
    rules_for_results(before, after, edit tx)
    rules_for_conflicts(before, after, edit tx)
    rules_for_visits(before, after, edit tx)
  }
}

fn belongs_to<T>(row: Private<T>?, audit: Str) -> Bool {
  row is not some(stored) or stored.owner == audit
}

// The proofs that every change keeps these true start from here.
pub proof fn a_new_state_is_sound() {
  claim State {}.keeps_conflicts() and State {}.has_visited_pages()
}

// Audits

fn rules_for_audits(before: State, after: State, edit tx: Tx) {
  is_only_added = tx.keeps_rule(
    "an audit is never replaced or removed",
    after.audits.all_old_rows(before.audits, _ => false),
  )
  proved require is_only_added

  begins_with_lead = tx.keeps_rule(
    "whoever creates an audit leads it",
    after.audits.all_changes(before.audits, (audit, _, _) => {
      after.seats.get((audit, tx.user_id)) is some(:lead)
    }),
  )
  proved require begins_with_lead

  tx.guard_rule(
    "a member creates at most 1,000 audits",
    after.audits.count_by(it => it.creator, tx.user_id) <= max_audits_per_creator,
    message: "You have created too many audits.",
  )
}

// Seats

fn rules_for_seats(before: State, after: State, edit tx: Tx) {
  is_seated_by_lead = tx.keeps_rule(
    "only a lead changes who is in an audit, but anyone may leave",
    after.seats.all_changes(before.seats, ((audit, member), _, new_row) => {
      is_creator = not before.audits.has(audit) and after.audits.has(audit) and member == tx.user_id
      is_leaving = member == tx.user_id and new_row is none
      is_creator or is_leaving or before.allows(audit, tx.user_id, :set_people)
    }),
  )
  proved require is_seated_by_lead

  tx.guard_rule(
    "an audit always has a lead",
    after.seats.all_changes(before.seats, ((audit, _), _, _) => {
      after.seats.all().under(audit).values().has(:lead)
    }),
    message: "An audit needs a lead.",
  )

  tx.guard_rule(
    "an audit has at most 200 people",
    after.seats.all_changes(before.seats, ((audit, _), _, _) => {
      after.seats.count_under(audit) <= max_people
    }),
    message: "This audit has too many people.",
  )
}

// Sites

fn rules_for_sites(before: State, after: State, edit tx: Tx) {
  is_from_developer = tx.keeps_rule(
    "only a developer or a lead changes the inventory",
    after.sites.all_changes(before.sites, (audit, _, _) => {
      before.allows(audit, tx.user_id, :set_inventory)
    }),
  )
  proved require is_from_developer

  if not tx.skips_proof {
    proved require new_sites_hide_no_failure(before, after)
  }
}

spec fn new_sites_hide_no_failure(before: State, after: State) -> Bool {
  every audit, stored in after.sites.contents() {
    identical(before.sites.row(audit), some(stored))
      or (inside(stored) is some(site) and after.fits_failures(audit, site.inventory))
  }
}

// Each check that one of the inventory's variants has failed, at that version, applies to it.
pub spec fn State.fits_failures(self, audit: Str, inventory: Inventory) -> Bool {
  every component in inventory.components {
    every entry in component.variants {
      @failed_checks_apply(audit, component.variant(entry), entry.features)
    }
  }
}

// A withdrawn failure is saved as a pass, and a retired check has no row, so neither counts.
pub spec fn State.failed_checks_apply(
  self,
  audit: Str,
  variant: Variant,
  features: Features,
) -> Bool {
  every (its_audit, its_variant, check_id, ..), stored in @results.contents() {
    if its_audit == audit
        and its_variant == variant
        and is_failure(stored)
        and @checks.row((audit, check_id)) is some(row)
        and inside(row) is some(wording) {
      wording.applies(features)
    }
  }
}

// Checks

fn rules_for_checks(before: State, after: State, edit tx: Tx) {
  is_from_lead = tx.keeps_rule(
    "only a lead adds or retires a check, and nobody edits one",
    after.checks.all_changes(before.checks, ((audit, _), old_row, new_row) => {
      (old_row is none or new_row is none) and before.allows(audit, tx.user_id, :set_checks)
    }),
  )
  proved require is_from_lead

  tx.guard_rule(
    "an audit has at most 200 checks",
    after.checks.all_changes(before.checks, ((audit, _), _, _) => {
      after.checks.count_under(audit) <= max_checks
    }),
    message: "This audit has too many checks.",
  )
}

// Results

fn rules_for_results(before: State, after: State, edit tx: Tx) {
  is_own_result = tx.keeps_rule(
    "a result is written only by its own tester, and never removed",
    after.results.all_changes(before.results, ((audit, .., tester), _, new_row) => {
      new_row is not none and tester == tx.user_id and before.allows(audit, tester, :record)
    }),
  )
  proved require is_own_result

  // Refusing the result that starts a conflict would leave the one that it contradicts in use.
  tx.guard_rule(
    "past 100,000 results, an audit gains only those that start a conflict",
    after.results.all_changes(before.results, ((audit, variant, ..), old_row, _) => {
      starts_conflict =
        after.conflicts.has((audit, variant)) and not before.conflicts.has((audit, variant))
      after.results.count_under(audit) <= max_results or old_row is not none or starts_conflict
    }),
    message: "This audit has too many results.",
  )

  if not tx.skips_proof {
    proved require results_are_current(before, after)
    proved require failures_leave_a_trace(before, after)
  }
}

// A result is saved only for a version that its page shows at the time, and counts as a visit.
spec fn results_are_current(before: State, after: State) -> Bool {
  every key, stored in after.results.contents() {
    (audit, variant, _, path, _) = key
    identical(before.results.row(key), some(stored))
      or (after.site(audit) is some(site)
        and site.inventory.shows(path, variant)
        and after.visits.row((audit, path)) is not none)
  }
}

// A pass keeps the last failure that its tester saved in its place, and has a note to say why.
// No other result has a withdrawn failure.
spec fn failures_leave_a_trace(before: State, after: State) -> Bool {
  every key, stored in after.results.contents() {
    earlier = standing_or_withdrawn_failure(before.results.row(key))
    identical(before.results.row(key), some(stored))
      or (inside(stored) is some(saved)
        and if saved.outcome is :passed and earlier is some(failure) {
          saved.withdrawn == failure and not saved.note.is_blank()
        } else {
          saved.withdrawn is none
        })
  }
}

pub spec fn standing_or_withdrawn_failure(row: Private<Recorded>?) -> Withdrawn? {
  saved = try inside(try row)
  if saved.outcome is :failed {
    Withdrawn { note: saved.note, at: saved.at }
  } else {
    saved.withdrawn
  }
}

// Conflicts

fn rules_for_conflicts(before: State, after: State, edit tx: Tx) {
  is_first_conflict = tx.keeps_rule(
    "a conflict comes from testing, and never changes or ends",
    after.conflicts.all_changes(before.conflicts, ((audit, _), old_row, _) => {
      old_row is none and before.allows(audit, tx.user_id, :record)
    }),
  )
  proved require is_first_conflict

  if not tx.skips_proof {
    proved require if before.keeps_conflicts() { after.keeps_conflicts() }
  }
}

// Wherever two saved results for one check of a variant disagree, the variant has a saved conflict.
pub spec fn State.keeps_conflicts(self) -> Bool {
  every (audit, variant, check_id, ..), _ in @results.contents() {
    @conflicts.row((audit, variant)) is not none or @results_agree(audit, variant, check_id)
  }
}

pub spec fn State.results_agree(self, audit: Str, variant: Variant, check_id: Str) -> Bool {
  every a, first in @results.contents() {
    every b, second in @results.contents() {
      if is_for_check(a, audit, variant, check_id) and is_for_check(b, audit, variant, check_id) {
        inside(first)?.outcome == inside(second)?.outcome
      }
    }
  }
}

// Visits

fn rules_for_visits(before: State, after: State, edit tx: Tx) {
  is_earned = tx.keeps_rule(
    "a visit comes from testing, and ends with an inventory",
    after.visits.all_changes(before.visits, ((audit, _), _, new_row) => {
      before.allows(audit, tx.user_id, if new_row is none { :set_inventory } else { :record })
    }),
  )
  proved require is_earned

  if not tx.skips_proof {
    proved require if before.has_visited_pages() { after.has_visited_pages() }
    proved require if before.has_visited_pages() { visits_lapse(before, after) }
  }
}

// Each visit is to a page that its audit's site has now.
pub spec fn State.has_visited_pages(self) -> Bool {
  every (audit, path), _ in @visits.contents() {
    @site(audit) is some(site) and site.inventory.has_page(path)
  }
}

// A visit stays just while its page does, and shows nothing that it didn't before.
pub spec fn visits_lapse(before: State, after: State) -> Bool {
  every (audit, path), _ in before.visits.contents() {
    before.site(audit) is some(earlier)
      and after.site(audit) is some(site)
      and (after.visits.row((audit, path)) is not none)
        == site.inventory.keeps_page(earlier.inventory, path)
  }
}
