// Small labels for a release.
import icons { Icon }
import ../../share/register { Register, Release }
import ../../share/versions { Version }

pub fn status_of(register: Register, release: Release) -> Text {
  if register.is_withdrawn(release) { return "Withdrawn" }
  if release.is_approved() { "Approved" } else { "Draft" }
}

pub view StatusBadge(register: Register, release: Release) {
  if register.is_withdrawn(release) {
    <span class="badge danger"><Icon name={icons.circle_off}/>"Withdrawn"</span>
  } else if release.is_approved() {
    <span class="badge primary"><Icon name={icons.lock}/>"Approved"</span>
  } else {
    <span class="badge">"Draft"</span>
  }
  if register.is_corrected(release) {
    " " <span class="badge hue-4"><Icon name={icons.pencil_line}/>"Corrected"</span>
  }
}

pub view WayBackBadge(way_back: Version?) {
  if way_back is some(version) {
    <span class="badge success"><Icon name={icons.undo_2}/>"Back to {version}"</span>
  } else {
    <span class="badge danger"><Icon name={icons.ban}/>"No way back"</span>
  }
}
