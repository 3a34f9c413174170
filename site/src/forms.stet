// The pieces that the forms share.
import widgets/dialog
import widgets/toasts
import ../../share/register { Release }

// An input and its label. If what's typed is refused, Stet puts the reason after the label, inside
// the div.
pub view Field(label: Str, hint: Str = "", ...input) {
  <div class="field">
    <label>{label} <input .../></label>
    if not hint.is_empty() { <small>{hint}</small> }
  </div>
}

pub view FormDialog(title: Str, on.close, children: view()) {
  <dialog.AlertDialog class="form-dialog" aria-label={title} on.close={on.close()}>
    <div class="stack">
      <h2>{title}</h2>
      children()
    </div>
  </dialog.AlertDialog>
}

pub view FormButtons(submit: Str, on.close) {
  <footer>
    <button type="button" on.click={on.close()}>"Cancel"</button>
    <button class="primary">{submit}</button>
  </footer>
}

// Takes the place of a form's buttons once the register has changed so that it would be refused.
pub view FormRefusal(text: Str, on.close) {
  <p class="alert warning" role="alert">{text}</p>
  <footer><button type="button" on.click={on.close()}>"Close"</button></footer>
}

// For a form that its release's approval closes. A save's reply may still be on its way then, so
// `is_saved` has to come from comparing the form with what was frozen.
pub fn tell_of_approval(release: Release, subject: Str, is_saved: Bool) {
  if is_saved {
    toasts.show(
      "{release.version} was approved. You had no unsaved change to {subject}.",
      duration: 0s,
    )
  } else {
    toasts.show(
      "{release.version} was approved, so your change to {subject} wasn't saved.",
      kind: :warning,
      duration: 0s,
    )
  }
}
