// Small labels for a release.
import icons { Icon }

pub view StatusBadge(is_approved: Bool) {
  if is_approved {
    <span class="badge primary"><Icon name={icons.lock}/>"Approved"</span>
  } else {
    <span class="badge">"Draft"</span>
  }
}
