// How a move's verdict is put into words and colors.
import icons { Icon }
import ../../share/register { Kind, Name, Release }
import ../../share/safety { Outcome, Verdict }

pub table tone(verdict: Verdict) -> Literal {
  :safe       => "success"
  :unreadable => "danger"
  :blank      => "warning"
}

pub view VerdictIcon(verdict: Verdict) {
  match verdict {
    :safe => <Icon name={icons.check}/>
    :unreadable => <Icon name={icons.x}/>
    :blank => <Icon name={icons.circle_dashed}/>
  }
}

// Gives "Safe", or what's wrong, as in "Can't read Notes, Tags. Blank for Settings".
pub fn summary(kinds: [Kind], start: Release, destination: Release) -> Text {
  if safety.verdict(kinds, start, destination) is :safe { return "Safe" }

  unreadable = safety.kinds_with(:unreadable, kinds, start, destination)
  blank = safety.kinds_with(:blank, kinds, start, destination)
  var parts = List<Text>()
  if not unreadable.is_empty() { parts.push("Can't read {unreadable.join(", ")}") }
  if not blank.is_empty() { parts.push("Blank for {blank.join(", ")}") }
  parts.join(". ")
}

pub fn explanation(outcome: Outcome, start: Str, destination: Str) -> Text {
  match outcome {
    :readable(format) => "{start} writes {format}, which {destination} reads."
    :nothing_written => "{start} writes none."
    :unreadable(format) => "{start} writes {format}, which {destination} can't read."
    :blank_writes => "{start} doesn't say what it writes."
    :blank_reads => "{destination} doesn't say what it reads."
  }
}
