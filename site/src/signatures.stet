// How the page says who did something.
import locale
import ../../share/register { Approval, Reason, Signature }

// People choose their own names, so a record's name only identifies them along with their present
// one. This is what follows it.
pub fn name_change(then: Str, now: Str) -> Text {
  if then == now { "" } else { " (now {now})" }
}

pub fn approver_of(approval: Approval, names: Map<Text, Text>) -> Text {
  now = names.get(approval.approver_id) else panic("the overview names every approver")
  "{approval.approver_name}{name_change(approval.approver_name, now)}"
}

// One step, such as a withdrawal. `text` follows its author's name.
pub view SignedStep(
  signature: Signature,
  names: Map<Text, Text>,
  text: Text,
  reason: Reason? = none,
) {
  live now = names.get(signature.author_id) else panic("the overview names every author")

  <div class="step">
    <p>
      <span>"{signature.author_name}{name_change(signature.author_name, @now)} {text}."</span> " "
      <small>{locale.date_time(signature.at)}</small>
    </p>
    if reason is some(why) { <blockquote>{why}</blockquote> }
  </div>
}
