// The dialog in which a draft is approved, and what it says if someone gets there first.
import calls
import widgets/toasts
import ../../share/behind { Lag, caught_up }
import ../../share/register { Register, Release, Remark }
import ../../share/review
import ../../src/overview { Overview }
import ./approval_refusals { refusals_for }
import ./cautions { Cautions }
import ./forms { FormButtons, FormDialog, FormRefusal, tell_of_approval }
import ./lag_warnings { LagWarning, UseBox }
import ./review_session { review_session }

pub view ApprovalDialog(
  loaded: Overview,
  release: Release,
  lags: List<Lag>,
  session: review_session,
  edit chosen: List<Lag>,
  on.close,
) {
  // The approver reviews the draft as it would be frozen, which is with the ticked corrections.
  live ticked = lags.filter(lag => @chosen.has(lag))
  live to_freeze = caught_up(release, @ticked)
  live way_back = review.way_back(loaded.register, @to_freeze)
  live refusals = refusals_for(loaded, release, @way_back, has_ticks: not @ticked.is_empty())

  // New kinds and corrections can make the warnings long, and focusing the note would scroll past
  // them.
  live starts_at_top = not loaded.register.new_kinds().is_empty() or not lags.is_empty()

  fn approve(note: Remark) {
    has_ticks = not @chosen.is_empty()
    await session.send(note, @ticked) catch e {
      if not has_ticks or e.kind is :uncertain { fail e }
      fail calls.CallError {
        ..e,
        message: "{e.message} This didn't save the corrections that you ticked.",
      }
    }

    await on.close()
    toasts.show("{release.version} is approved and frozen.", kind: :success)
  }

  task close_if_approved_elsewhere {
    run while is_approved_elsewhere(loaded, release, @chosen)
    restart on release.id

    tell_of_other_approval(loaded, release, @chosen)
    on.close()
  }

  if release.is_approved() { return }
  <FormDialog title="Approve {release.version}?" on.close={on.close()}>
    <p
      class="alert {if @way_back is none { "danger" } else { "success" }}"
      tabindex="-1"
      autofocus={@starts_at_top}
    >
      if @way_back is some(version) {
        "Devices can be rolled back to {version}."
      } else {
        "A device that runs {release.version} can't safely be rolled back."
      }
    </p>
    // allow(unchecked-edit): The boxes start unticked, and the approval takes a Seen of what they do.
    <form on.submit={await approve(form)}>
      // The boxes are in the form, so that they can't be changed while it's being sent.
      <Cautions register={loaded.register} release={@to_freeze}>
        for lag in lags {
          <LagWarning lag={lag}><UseBox lag={lag} chosen={edit @chosen}/></LagWarning>
        }
      </Cautions>
      <label>
        if @way_back is none { "Why should it ship anyway?" } else { "Note (optional)" }
        <textarea name="note" autofocus={not @starts_at_top}></textarea>
      </label>
      <p class="muted">
        "Approval freezes what it writes and reads, and can't be undone."
        if not lags.is_empty() { " Ticked corrections are saved with it, or not at all." }
      </p>
      if @refusals.is_empty() {
        <FormButtons submit="Approve and freeze" on.close={on.close()}/>
      } else {
        <FormRefusal text={@refusals.join(" ")} on.close={on.close()}/>
      }
    </form>
  </FormDialog>
}

// The approver may have approved it in another tab too, without these corrections.
fn is_approved_elsewhere(loaded: Overview, release: Release, chosen: [Lag]) -> Bool {
  release.is_approved()
    and not (loaded.own.approved_ids.has(release.id)
      and left_out(loaded.register, release, chosen).is_empty())
}

fn tell_of_other_approval(loaded: Overview, release: Release, chosen: [Lag]) {
  if not loaded.own.approved_ids.has(release.id) {
    toasts.show(
      "Someone else approved {release.version} first, so your approval wasn't saved.",
      kind: :warning,
      duration: 0s,
    )
  }

  if chosen.is_empty() { return }

  missing = left_out(loaded.register, release, chosen)
  subject = if missing.is_empty() { chosen.map(lag => Text(lag.kind_name)) } else { copy missing }
  tell_of_approval(release, subject.join(", "), missing.is_empty())
}

// The names of the kinds whose chosen corrections the release was frozen without.
fn left_out(register: Register, release: Release, chosen: [Lag]) -> List<Text> {
  chosen
    .filter(
      lag => not register.kinds.any(
        kind => kind.id == lag.kind_id and register.frozen_declaration(release, kind) == lag.counts
      )
    )
    .map(lag => Text(lag.kind_name))
}
