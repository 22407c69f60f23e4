// The stored data, and the rules that every change to it has to pass.
import json { Json }
import server/private_rows { Private }
import server/saved_state { Tx }
import server/store
import ./agency { Staff }
import ./checks { Check }
import ./evidence { Conflict, Outcome }
import ./inventory { Features, Inventory, Variant }
import ./roles { Action, Role }
import ./sample { Site }

const max_audits_per_creator = 1_000
const max_people = 200
const max_checks = 200
pub const max_results = 100_000

pub type AuditId = Text
pub type MemberId = Text
pub type CheckId = Text
pub type PageId = Text  // its path

// It has the tester, so each can correct only their own result. It's a tuple, since the store can't
// find rows by a record's first fields. Take it apart with a pattern, which names the parts.
pub type ResultKey = (AuditId, Variant, CheckId, PageId, MemberId)

pub type AuditName = Text where 1 <= it.size <= 200 and not it.is_blank()
pub type Audit { pub readonly name: AuditName, pub readonly creator: Text }
pub Audit is store.Row

// Every other row needs a role in an audit, so this is what keeps strangers from storing any.
pub fn Audit.new(_by: Staff, name: AuditName, creator: Str) -> Audit { Audit { name, creator } }

pub data AuditIndexes { creator: store.Index<Text> }

pub AuditIndexes is store.Indexes<Text, Private<Audit>> {
  fn add_keys(edit self, _id: Text, stored: Private<Audit>) {
    @creator.add(stored.read_for_index(@creator).creator)
  }
}

pub data SeatIndexes { member: store.Index<Text> }

pub SeatIndexes is store.Indexes<(AuditId, MemberId), Role> {
  fn add_keys(edit self, key: (AuditId, MemberId), _role: Role) {
    (_, member) = key
    @member.add(member)
  }
}

pub type Note = Text where it.size <= 2_000, "must have at most 2,000 bytes"
pub data Recorded { outcome: Outcome, note: Note, at: Moment, withdrawn: Withdrawn? = none }

// A failure that its own tester has since replaced with a pass.
pub data Withdrawn is Json { note: Note, at: Moment }

pub data Visit { tester: Text, at: Moment }

// Every key begins with an audit's id, and that id is the owner of each `Private` row.
pub type State {
  pub audits: store.Table<AuditId, Private<Audit>, store.InMemory, AuditIndexes> = store.Table(),

  // These aren't `Private`, since they decide who gets to read the rest.
  pub seats: store.Table<(AuditId, MemberId), Role, store.InMemory, SeatIndexes> = store.Table(),

  // A site may take megabytes, so readers share it.
  pub sites: store.Table<AuditId, Private<Frozen<Site>>> = store.Table(),

  pub checks: store.Table<(AuditId, CheckId), Private<Check>> = store.Table(),
  pub results: store.Table<ResultKey, Private<Recorded>> = store.Table(),

  // Each row is the first conflict that was found.
  pub conflicts: store.Table<(AuditId, Variant), Private<Conflict>> = store.Table(),

  // Each row is the latest visit since the page last changed.
  pub visits: store.Table<(AuditId, PageId), Private<Visit>> = store.Table(),
}

pub State is store.Tables

pub const database = saved_state.Database<State>.new()

pub fn State.allows(self, audit: Str, member: Str, action: Action) -> Bool {
  @seats.get((audit, member)) is some(role) and roles.may(role, action)
}

pub State is saved_state.Stored {
  keeps_members = true

  fn rules(before: State, after: State, edit tx: Tx) {
    // A new table won't compile until it's listed here.
    State { audits, seats, sites, checks, results, conflicts, visits } = after

    audits_are_kept = audits.all_old_rows(before.audits, _ => false)
    kept_audits_are_kept = tx.keeps_rule("an audit is never replaced or removed", audits_are_kept)
    proved require kept_audits_are_kept

    is_filed_right = audits.all_changes(before.audits, (audit, _, row) => belongs_to(row, audit))
      and sites.all_changes(before.sites, (audit, _, row) => belongs_to(row, audit))
      and checks.all_changes(before.checks, ((audit, _), _, row) => belongs_to(row, audit))
      and results.all_changes(before.results, ((audit, ..), _, row) => belongs_to(row, audit))
      and conflicts.all_changes(before.conflicts, ((audit, _), _, row) => belongs_to(row, audit))
      and visits.all_changes(before.visits, ((audit, _), _, row) => belongs_to(row, audit))

    kept_filed_right =
      tx.keeps_rule("a row is private to the audit that it's under", is_filed_right)
    proved require kept_filed_right

    tx.guard_rule(
      "a member creates at most 1,000 audits",
      audits.count_by(it => it.creator, tx.user_id) <= max_audits_per_creator,
      message: "You have created too many audits.",
    )

    seated_by_lead = seats.all_changes(before.seats, ((audit, member), _, new_row) => {
      is_creator = not before.audits.has(audit) and audits.has(audit) and member == tx.user_id
      is_leaving = member == tx.user_id and new_row is none
      is_creator or is_leaving or before.allows(audit, tx.user_id, :set_people)
    })

    kept_seated_by_lead =
      tx.keeps_rule("only a lead changes who is in an audit, but anyone may leave", seated_by_lead)
    proved require kept_seated_by_lead

    begins_with_lead = audits.all_changes(
      before.audits,
      (audit, _, _) => seats.get((audit, tx.user_id)) is some(:lead),
    )

    kept_begins_with_lead = tx.keeps_rule("whoever creates an audit leads it", begins_with_lead)
    proved require kept_begins_with_lead

    has_lead = seats.all_changes(before.seats, ((audit, _), _, _) => {
      seats.all().under(audit).values().has(:lead)
    })

    tx.guard_rule("an audit always has a lead", has_lead, message: "An audit needs a lead.")

    tx.guard_rule(
      "an audit has at most 200 people",
      seats.all_changes(before.seats, ((audit, _), _, _) => seats.count_under(audit) <= max_people),
      message: "This audit has too many people.",
    )

    site_from_developer = sites.all_changes(
      before.sites,
      (audit, _, _) => before.allows(audit, tx.user_id, :set_inventory),
    )

    kept_site_from_developer =
      tx.keeps_rule("only a developer or a lead changes the inventory", site_from_developer)
    proved require kept_site_from_developer

    checks_from_lead = checks.all_changes(before.checks, ((audit, _), old_row, new_row) => {
      (old_row is none or new_row is none) and before.allows(audit, tx.user_id, :set_checks)
    })

    kept_checks_from_lead =
      tx.keeps_rule("only a lead adds or retires a check, and nobody edits one", checks_from_lead)
    proved require kept_checks_from_lead

    tx.guard_rule(
      "an audit has at most 200 checks",
      checks.all_changes(
        before.checks,
        ((audit, _), _, _) => checks.count_under(audit) <= max_checks,
      ),
      message: "This audit has too many checks.",
    )

    own_results = results.all_changes(before.results, ((audit, _, _, _, tester), _, new_row) => {
      new_row is not none and tester == tx.user_id and before.allows(audit, tester, :record)
    })

    kept_own_results =
      tx.keeps_rule("a result is written only by its own tester, and never removed", own_results)
    proved require kept_own_results

    // Refusing the result that starts a conflict would leave the one that it contradicts in use.
    results_fit = results.all_changes(before.results, ((audit, variant, _, _, _), old_row, _) => {
      starts_conflict =
        conflicts.has((audit, variant)) and not before.conflicts.has((audit, variant))
      results.count_under(audit) <= max_results or old_row is not none or starts_conflict
    })

    tx.guard_rule(
      "past 100,000 results, an audit gains only those that start a conflict",
      results_fit,
      message: "This audit has too many results.",
    )

    conflicts_stay = conflicts.all_changes(before.conflicts, ((audit, _), old_row, _) => {
      old_row is none and before.allows(audit, tx.user_id, :record)
    })

    kept_conflicts_stay =
      tx.keeps_rule("a conflict comes from testing, and never changes or ends", conflicts_stay)
    proved require kept_conflicts_stay

    visits_are_earned = visits.all_changes(before.visits, ((audit, _), _, new_row) => {
      before.allows(audit, tx.user_id, if new_row is none { :set_inventory } else { :record })
    })

    kept_visits_are_earned =
      tx.keeps_rule("a visit comes from testing, and ends with an inventory", visits_are_earned)
    proved require kept_visits_are_earned

    // What follows is proved of every change. It never runs, since it would read whole tables.
    if not tx.skips_proof {
      proved require if before.keeps_conflicts() { after.keeps_conflicts() }
      proved require if before.has_visited_pages() { after.has_visited_pages() }
      proved require if before.has_visited_pages() { visits_lapse(before, after) }
      proved require results_are_current(before, after)
      proved require failures_leave_a_trace(before, after)
      proved require new_sites_hide_no_failure(before, after)
    }
  }
}

fn belongs_to<T>(row: Private<T>?, audit: Str) -> Bool {
  row is not some(stored) or stored.owner == audit
}

// Wherever two saved results for one check of a variant disagree, the variant has a saved conflict.
pub spec fn State.keeps_conflicts(self) -> Bool {
  every (audit, variant, check_id, ..), _ in @results.contents() {
    @conflicts.row((audit, variant)) is not none or @results_agree(audit, variant, check_id)
  }
}

pub spec fn State.results_agree(self, audit: Str, variant: Variant, check_id: Str) -> Bool {
  every a, first in @results.contents() {
    every b, second in @results.contents() {
      if is_for_check(a, audit, variant, check_id) and is_for_check(b, audit, variant, check_id) {
        inside(first)?.outcome == inside(second)?.outcome
      }
    }
  }
}

// The result is for this check of this variant, on any page and by any tester.
pub spec fn is_for_check(key: ResultKey, audit: Str, variant: Variant, check_id: Str) -> Bool {
  (its_audit, its_variant, its_check_id, ..) = key
  its_audit == audit and its_variant == variant and its_check_id == check_id
}

// Each visit is to a page that its audit's site has now.
pub spec fn State.has_visited_pages(self) -> Bool {
  every (audit, path), _ in @visits.contents() {
    @site(audit) is some(site) and site.inventory.has_page(path)
  }
}

pub proof fn a_new_state_is_sound() {
  claim State {}.keeps_conflicts() and State {}.has_visited_pages()
}

// A visit stays just while its page does, and shows nothing that it didn't before.
pub spec fn visits_lapse(before: State, after: State) -> Bool {
  every (audit, path), _ in before.visits.contents() {
    before.site(audit) is some(earlier)
      and after.site(audit) is some(site)
      and (after.visits.row((audit, path)) is not none)
        == site.inventory.keeps_page(earlier.inventory, path)
  }
}

// A result is saved only for a version that its page shows at the time, and counts as a visit.
spec fn results_are_current(before: State, after: State) -> Bool {
  every key, stored in after.results.contents() {
    (audit, variant, _, path, _) = key
    identical(before.results.row(key), some(stored))
      or (after.site(audit) is some(site)
        and site.inventory.shows(path, variant)
        and after.visits.row((audit, path)) is not none)
  }
}

// A pass keeps the last failure that its tester saved in its place, and has a note to say why.
// No other result has a withdrawn failure.
spec fn failures_leave_a_trace(before: State, after: State) -> Bool {
  every key, stored in after.results.contents() {
    identical(before.results.row(key), some(stored))
      or (inside(stored) is some(saved)
        and if saved.outcome is :passed and last_failure(before.results.row(key)) is some(failure) {
          saved.withdrawn == failure and not saved.note.is_blank()
        } else {
          saved.withdrawn is none
        })
  }
}

pub spec fn last_failure(row: Private<Recorded>?) -> Withdrawn? {
  saved = try inside(try row)
  if saved.outcome is :failed {
    Withdrawn { note: saved.note, at: saved.at }
  } else {
    saved.withdrawn
  }
}

spec fn new_sites_hide_no_failure(before: State, after: State) -> Bool {
  every audit, stored in after.sites.contents() {
    identical(before.sites.row(audit), some(stored))
      or (inside(stored) is some(site) and after.fits_failures(audit, site.inventory))
  }
}

// Each check that one of the inventory's variants has failed, at that version, applies to it.
pub spec fn State.fits_failures(self, audit: Str, site: Inventory) -> Bool {
  every component in site.components {
    every entry in component.variants {
      @failed_checks_apply(audit, component.variant(entry), entry.features)
    }
  }
}

// A withdrawn failure is saved as a pass, and a retired check has no row, so neither counts.
pub spec fn State.failed_checks_apply(
  self,
  audit: Str,
  variant: Variant,
  features: Features,
) -> Bool {
  every (its_audit, its_variant, check_id, ..), stored in @results.contents() {
    if its_audit == audit
        and its_variant == variant
        and is_failure(stored)
        and @checks.row((audit, check_id)) is some(row)
        and inside(row) is some(wording) {
      wording.applies(features)
    }
  }
}

pub spec fn State.site(self, audit: Str) -> Frozen<Site>? { inside(try @sites.row(audit)) }

pub spec fn is_failure(stored: Private<Recorded>) -> Bool {
  inside(stored)?.outcome is some(:failed)
}

// What a row holds. Only proofs can call this.
pub spec fn inside<T: Copy>(stored: Private<T>) -> T? {
  stored.read(private_rows.read_as(stored.owner))
}
