// The stored data. rules.stet has the rules that every change to it has to pass.
part rules

import json { Json }
import server/private_rows { Private }
import server/saved_state { Tx }
import server/store
import ./agency { Staff }
import ./checks { Check }
import ./evidence { Conflict, Outcome }
import ./inventory { Features, Inventory, Variant }
import ./roles { Action, Role }
import ./sample { Site }

const max_audits_per_creator = 1_000
const max_people = 200
const max_checks = 200
pub const max_results = 100_000

pub type AuditId = Text
pub type MemberId = Text
pub type CheckId = Text
pub type PageId = Text  // its path

// It has the tester, so each can correct only their own result. It's a tuple, since the store can't
// find rows by a record's first fields. Take it apart with a pattern, which names the parts.
pub type ResultKey = (AuditId, Variant, CheckId, PageId, MemberId)

pub type AuditName = Text where 1 <= it.size <= 200 and not it.is_blank()
pub type Audit { pub readonly name: AuditName, pub readonly creator: Text }
pub Audit is store.Row

// Every other row needs a role in an audit, so this is what keeps strangers from storing any.
pub fn Audit.new(_by: Staff, name: AuditName, creator: Str) -> Audit { Audit { name, creator } }

pub data AuditIndexes { creator: store.Index<Text> }

pub AuditIndexes is store.Indexes<Text, Private<Audit>> {
  fn add_keys(edit self, _id: Text, stored: Private<Audit>) {
    @creator.add(stored.read_for_index(@creator).creator)
  }
}

pub data SeatIndexes { member: store.Index<Text> }

pub SeatIndexes is store.Indexes<(AuditId, MemberId), Role> {
  fn add_keys(edit self, key: (AuditId, MemberId), _role: Role) {
    (_, member) = key
    @member.add(member)
  }
}

pub type Note = Text where it.size <= 2_000, "must have at most 2,000 bytes"
pub data Recorded { outcome: Outcome, note: Note, at: Moment, withdrawn: Withdrawn? = none }

// A failure that its own tester has since replaced with a pass.
pub data Withdrawn is Json { note: Note, at: Moment }

pub data Visit { tester: Text, at: Moment }

// Every key begins with an audit's id, and that id is the owner of each `Private` row.
pub type State {
  pub audits: store.Table<AuditId, Private<Audit>, store.InMemory, AuditIndexes> = store.Table(),

  // These aren't `Private`, since they decide who gets to read the rest.
  pub seats: store.Table<(AuditId, MemberId), Role, store.InMemory, SeatIndexes> = store.Table(),

  // A site may take megabytes, so readers share it.
  pub sites: store.Table<AuditId, Private<Frozen<Site>>> = store.Table(),

  pub checks: store.Table<(AuditId, CheckId), Private<Check>> = store.Table(),
  pub results: store.Table<ResultKey, Private<Recorded>> = store.Table(),

  // Each row is the first conflict that was found.
  pub conflicts: store.Table<(AuditId, Variant), Private<Conflict>> = store.Table(),

  // Each row is the latest visit since the page last changed.
  pub visits: store.Table<(AuditId, PageId), Private<Visit>> = store.Table(),
}

pub State is store.Tables

pub const database = saved_state.Database<State>.new()

pub fn State.allows(self, audit: Str, member: Str, action: Action) -> Bool {
  @seats.get((audit, member)) is some(role) and roles.may(role, action)
}

// The result is for this check of this variant, on any page and by any tester.
pub spec fn is_for_check(key: ResultKey, audit: Str, variant: Variant, check_id: Str) -> Bool {
  (its_audit, its_variant, its_check_id, ..) = key
  its_audit == audit and its_variant == variant and its_check_id == check_id
}

pub spec fn State.site(self, audit: Str) -> Frozen<Site>? { inside(try @sites.row(audit)) }

pub spec fn is_failure(stored: Private<Recorded>) -> Bool {
  inside(stored)?.outcome is some(:failed)
}

// What a row holds. Only proofs can call this.
pub spec fn inside<T: Copy>(stored: Private<T>) -> T? {
  stored.read(private_rows.read_as(stored.owner))
}
