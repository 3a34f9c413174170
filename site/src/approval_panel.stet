// Whether a release has a way back, and its approval or the button that gives it.
import calls
import icons { Icon }
import locale
import widgets/toasts
import ../../share/behind { Lag, caught_up, lags_of }
import ../../share/register { Approval, Register, Release, Remark }
import ../../share/review { Review }
import ../../share/versions { Version }
import ../../src/approvals
import ../../src/overview { Overview }
import ./cautions { cautions_for, passed_over, previous_approved }
import ./forms { FormButtons, FormDialog, FormRefusal, tell_of_approval }
import ./lag_warnings { LagWarning, UseBox, UseButton }
import ./lost_ways_back { cause_of_loss }
import ./signatures { approver_of }
import ./verdicts

pub view ApprovalPanel(loaded: Overview, release: Release) {
  var is_approving = false
  var chosen: List<Lag> = []

  live register = loaded.register
  live way_back = review.way_back(@register, release)
  live refusals = refusals_for(loaded, release, @way_back)
  live lags = lags_of(@register, release)

  // The approver reviews the draft as it would be frozen, which is with the ticked corrections.
  live ticked = @lags.filter(lag => @chosen.has(lag))
  live to_freeze = caught_up(release, @ticked)
  live shown = Review.of(@register, @to_freeze)

  // The register as it was when they opened the dialog, or were last told to look again.
  // `deciding_on` misses a change that comes with a button, or with the answer to a save. So it's
  // only left the changes from before that, and this is what finds the later ones.
  var reviewed: Register? = none
  live has_changed =
    @reviewed is some(earlier) and review_in(earlier, release, []) != Review.of(@register, release)
  live decision = calls.deciding_on(review_in(@reviewed else @register, release, @chosen))

  fn open() {
    @is_approving = true
    if @reviewed is none { @reviewed = @register }
  }

  fn close() {
    @is_approving = false
    @chosen = []
    if not @has_changed { @reviewed = none }
  }

  fn send(note: Remark) {
    if @has_changed {
      @reviewed = @register
      fail calls.invalid(review.out_of_date)
    }

    await Server.approvals.approve(release.id, @decision.seen, note, @ticked) catch e {
      // This tells them of a change that the page may not have yet, which mustn't stop them again.
      if e.code == "changed_elsewhere" {
        latest = await Server.overview.get() catch _ { fail e }
        if @is_approving { @reviewed = latest.register }
      }

      fail e
    }
  }

  fn approve(note: Remark) {
    has_ticks = not @chosen.is_empty()
    await send(note) catch e {
      if not has_ticks or e.kind is :uncertain { fail e }
      fail calls.CallError {
        ..e,
        message: "{e.message} This didn't save the corrections that you ticked.",
      }
    }

    close()
    toasts.show("{release.version} is approved and frozen.", kind: :success)
  }

  // The approver may have approved it in another tab too, without these corrections.
  task tell_of_other_approval {
    run while @is_approving
      and release.is_approved()
      and not (loaded.own.approved_ids.has(release.id)
        and left_out(@register, release, @chosen).is_empty())
    restart on release.id

    if not loaded.own.approved_ids.has(release.id) {
      toasts.show(
        "Someone else approved {release.version} first, so your approval wasn't saved.",
        kind: :warning,
        duration: 0s,
      )
    }

    missing = left_out(@register, release, @chosen)
    if not @chosen.is_empty() {
      subject = if missing.is_empty() {
        @chosen.map(lag => Text(lag.kind_name))
      } else {
        copy missing
      }

      tell_of_approval(release, subject.join(", "), missing.is_empty())
    }

    close()
  }

  if review.has_lost_way_back(release, @way_back) {
    <p class="alert danger flag">
      "{release.version} has lost the way back that it was approved with. {cause_of_loss(@register, release)}"
    </p>
  }
  <div class="card standing" class.one-way={@way_back is none}>
    <div class="standing-head">
      <Standing register={@register} release={release} way_back={@way_back}/>
      if not release.is_approved() {
        if @refusals.is_empty() {
          <button class="primary" on.click={open()}>"Review and approve"</button>
        } else {
          <div class="refusals">
            for refusal in @refusals { <small>{refusal}</small> }
          </div>
        }
      }
    </div>
    if release.approval is some(approval) {
      <ApprovalRecord approval={approval} approver={approver_of(approval, loaded.names)}/>
    } else {
      <Cautions register={@register} release={release}>
        for lag in @lags {
          <LagWarning lag={lag}>
            if loaded.may.edit_register {
              <UseButton release_id={release.id} lag={lag}/>
            }
          </LagWarning>
        }
      </Cautions>
    }
  </div>
  if @is_approving and not release.is_approved() {
    <ApprovalDialog
      register={@register}
      release={@to_freeze}
      way_back={@shown.way_back}
      refusals={refusals_for(loaded, release, @shown.way_back, has_ticks: not @ticked.is_empty())}
      lags={@lags}
      chosen={edit @chosen}
      on.approve={await approve(value)}
      on.close={close()}
    />
  }
}

// The draft's review in that register, with those of the chosen corrections that it's behind on. If
// it has been deleted there, its page is about to go.
fn review_in(register: Register, shown: Release, chosen: [Lag]) -> Review {
  draft = register.releases.first_where(it => it.id == shown.id) else copy shown
  Review.of(register, caught_up(draft, lags_of(register, draft).filter(lag => chosen.has(lag))))
}

// The names of the kinds whose chosen corrections the release was frozen without.
fn left_out(register: Register, release: Release, chosen: [Lag]) -> List<Text> {
  chosen
    .filter(
      lag => not register.kinds.any(
        kind => kind.id == lag.kind_id and register.frozen_declaration(release, kind) == lag.counts
      )
    )
    .map(lag => Text(lag.kind_name))
}

// Each reason why the server would refuse this person's approval.
fn refusals_for(
  loaded: Overview,
  release: Release,
  way_back: Version?,
  has_ticks: Bool = false,
) -> List<Text> {
  may = loaded.may
  var found = List<Text>()
  if way_back is none and not may.approve_with_no_way_back {
    found.push("Only a manager can approve it.")
  }

  new_kinds = loaded.register.new_kinds()
  if not new_kinds.is_empty() and not may.approve_with_new_kinds {
    found.push(review.needs_a_manager(new_kinds))
  }

  if not may.approve_with_doubts and not review.doubts_about(loaded.register, way_back).is_empty() {
    found.push(review.way_back_in_doubt)
  }

  is_own_work = loaded.own.draft_ids.has(release.id)
  if is_own_work and may.approve_with_way_back and not may.approve_own_work {
    found.push(review.needs_someone_else(release))
  } else if has_ticks and not may.approve_own_work {
    found.push(
      "Using a correction changes {release.version}, so someone else would have to approve it. Nothing has been saved. Untick it to approve the draft as it is, or use it on the draft's page."
    )
  }

  if found.is_empty() and not may.approve_with_way_back {
    found.push("A manager or a deputy can approve it.")
  }

  found
}

view Standing(register: Register, release: Release, way_back: Version?) {
  live withdrawn = passed_over(register, release).map(it => Text(it.version))

  <span class="standing-icon">
    if way_back is none { <Icon name={icons.ban}/> } else { <Icon name={icons.undo_2}/> }
  </span>
  <hgroup>
    if way_back is some(version) {
      <h2>"There's a way back, to {version}"</h2>
      <p>"{version} reads every format that {release.version} writes."</p>
    } else {
      <h2>"There's no way back"</h2>
      if previous_approved(register, release) is some(previous) {
        <p>
          "Going back to {previous.version}: {verdicts.summary(register.kinds, release, previous)}."
        </p>
      } else if not @withdrawn.is_empty() {
        <p>"No older release is left to go back to."</p>
      } else if register.releases.any(
        it => it.is_approved() and versions.is_older(it.version, release.version)
      ) {
        <p>"No older final release has been approved."</p>
      } else {
        <p>"No older release has been approved."</p>
      }
    }
    if @withdrawn is [version] {
      <p>"{version} was withdrawn, so it's passed over."</p>
    } else if not @withdrawn.is_empty() {
      <p>"{@withdrawn.join(", ")} were withdrawn, so they're passed over."</p>
    }
  </hgroup>
}

view Cautions(register: Register, release: Release, children: view()) {
  <ul class="cautions">
    children()
    for i, caution in cautions_for(register, release) key i {
      <li><Icon name={icons.triangle_alert}/>{caution}</li>
    }
  </ul>
}

view ApprovalRecord(approval: Approval, approver: Text) {
  <div class="approval">
    <p>
      <span>"{approver} approved it with {approval.terms()}."</span> " "
      <small>{locale.date_time(approval.at)}</small>
    </p>
    if not approval.note.is_blank() { <blockquote>{approval.note}</blockquote> }
  </div>
}

view ApprovalDialog(
  register: Register,
  release: Release,
  way_back: Version?,
  refusals: List<Text>,
  lags: List<Lag>,
  edit chosen: List<Lag>,
  on.approve: Remark,
  on.close,
) {
  // New kinds and corrections can make the warnings long, and focusing the note would scroll past
  // them.
  live starts_at_top = not register.new_kinds().is_empty() or not lags.is_empty()

  fn submit(note: Remark) { await on.approve(note) }

  <FormDialog title="Approve {release.version}?" on.close={on.close()}>
    <p
      class="alert {if way_back is none { "danger" } else { "success" }}"
      tabindex="-1"
      autofocus={@starts_at_top}
    >
      if way_back is some(version) {
        "Devices can be rolled back to {version}."
      } else {
        "A device that runs {release.version} can't safely be rolled back."
      }
    </p>
    // allow(unchecked-edit): The boxes start unticked, and the approval takes a Seen of what they do.
    <form on.submit={await submit(form)}>
      // The boxes are in the form, so that they can't be changed while it's being sent.
      <Cautions register={register} release={release}>
        for lag in lags {
          <LagWarning lag={lag}><UseBox lag={lag} chosen={edit @chosen}/></LagWarning>
        }
      </Cautions>
      <label>
        if way_back is none { "Why should it ship anyway?" } else { "Note (optional)" }
        <textarea name="note" autofocus={not @starts_at_top}></textarea>
      </label>
      <p class="muted">
        "Approval freezes what it writes and reads, and can't be undone."
        if not lags.is_empty() { " Ticked corrections are saved with it, or not at all." }
      </p>
      if refusals.is_empty() {
        <FormButtons submit="Approve and freeze" on.close={on.close()}/>
      } else {
        <FormRefusal text={refusals.join(" ")} on.close={on.close()}/>
      }
    </form>
  </FormDialog>
}
