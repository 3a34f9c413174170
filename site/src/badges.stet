// Small labels for a release.
import icons { Icon }
import ../../share/versions { Version }

pub view StatusBadge(is_approved: Bool) {
  if is_approved {
    <span class="badge primary"><Icon name={icons.lock}/>"Approved"</span>
  } else {
    <span class="badge">"Draft"</span>
  }
}

pub view WayBackBadge(way_back: Version?) {
  if way_back is some(version) {
    <span class="badge success"><Icon name={icons.undo_2}/>"Back to {version}"</span>
  } else {
    <span class="badge danger"><Icon name={icons.ban}/>"No way back"</span>
  }
}
