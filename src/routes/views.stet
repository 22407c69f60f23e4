// How a check or a person is shown, in any route's reply.
import format
import json { Json }
import /src/checks { Check }
import /src/state { database }

pub data CheckView is Json { id: Text, wording: format.Flat<Check> }

pub fn CheckView.new(id: Str, wording: Check) -> CheckView {
  CheckView { id, wording: format.Flat(wording) }
}

pub fn name_of(member: Str) -> Text {
  (database.members().get(member) else panic("accounts are never removed")).name
}
