// How the page says who did something.
import ../../share/register { Approval }

// People choose their own names, so a record's name only identifies them along with their present
// one. This is what follows it.
pub fn name_change(then: Str, now: Str) -> Text {
  if then == now { "" } else { " (now {now})" }
}

pub fn approver_of(approval: Approval, approvers: Map<Text, Text>) -> Text {
  now = approvers.get(approval.approver_id) else panic("the overview names every approver")
  "{approval.approver_name}{name_change(approval.approver_name, now)}"
}
