// What each person in an audit may do.
import json { Json }

pub type Role = lead | developer | tester | client
pub Role is Json

pub type Action = read_report | read_work | set_people | leave | set_checks | set_inventory | record

pub table may(role: Role, action: Action) -> Bool {
  :lead                 | _              => true
  _                     | :read_report   => true
  _                     | :leave         => true
  :developer or :tester | :read_work     => true
  :developer            | :set_inventory => true
  :tester               | :record        => true
  _                     | _              => false
}

claim every action: Action { may(:client, action) == (action is :read_report | :leave) }
claim every role: Role { may(role, :set_people) == (role is :lead) }
claim every role: Role { may(role, :leave) }
claim every role: Role { may(role, :set_checks) == (role is :lead) }
claim every role: Role { may(role, :set_inventory) == (role is :lead | :developer) }
claim every role: Role { may(role, :record) == (role is :lead | :tester) }
