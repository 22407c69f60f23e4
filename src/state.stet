// The stored data, and the rules that every change to it has to pass.
import server/private_rows { Private }
import server/saved_state { Tx }
import server/store

const max_audits_per_creator = 1_000

pub type AuditName = Text where 1 <= it.size <= 200 and not it.is_blank()
pub data Audit { name: AuditName, creator: Text }

pub data AuditIndexes { creator: store.Index<Text> }

pub AuditIndexes is store.Indexes<Text, Private<Audit>> {
  fn add_keys(edit self, _id: Text, stored: Private<Audit>) {
    @creator.add(stored.read_for_index(@creator).creator)
  }
}

// Every key begins with an audit's id, and that id is the owner of each `Private` row.
pub type State {
  pub audits: store.Table<Text, Private<Audit>, store.InMemory, AuditIndexes> = store.Table(),
}

pub State is store.Tables

pub const database = saved_state.Database<State>.new()

pub State is saved_state.Stored {
  keeps_members = true

  fn rules(before: State, after: State, edit tx: Tx) {
    // A new table won't compile until it's listed here.
    State { audits } = after

    audits_are_kept = audits.all_old_rows(before.audits, _ => false)
    tx.guard_rule("an audit is never replaced or removed", audits_are_kept)

    tx.guard_rule(
      "a member creates at most 1,000 audits",
      audits.count_by(it => it.creator, tx.user_id) <= max_audits_per_creator,
      message: "You have created too many audits.",
    )
  }
}
