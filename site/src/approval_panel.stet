// Whether a release has a way back, and its approval or the button that gives it.
import icons { Icon }
import locale
import ../../share/behind { Lag, lags_of }
import ../../share/register { Approval, Register, Release }
import ../../share/review
import ../../share/versions { Version }
import ../../src/overview { Overview }
import ./approval_dialog { ApprovalDialog }
import ./approval_refusals { refusals_for }
import ./cautions { Cautions, passed_over, previous_approved }
import ./lag_warnings { LagWarning, UseButton }
import ./lost_ways_back { cause_of_loss }
import ./review_session { review_session }
import ./signatures { approver_of }
import ./verdicts

pub view ApprovalPanel(loaded: Overview, release: Release) {
  var chosen: List<Lag> = []

  live register = loaded.register
  live way_back = review.way_back(@register, release)
  live refusals = refusals_for(loaded, release, @way_back)
  live lags = lags_of(@register, release)

  // This is here and not in the dialog, since it has to see what changes while that's closed.
  live session = review_session(@register, release, @chosen)

  if review.has_lost_way_back(release, @way_back) {
    <p class="alert danger flag">
      "{release.version} has lost the way back that it was approved with. {cause_of_loss(@register, release)}"
    </p>
  }
  <div class="card standing" class.one-way={@way_back is none}>
    <div class="standing-head">
      <Standing register={@register} release={release} way_back={@way_back}/>
      if not release.is_approved() {
        if @refusals.is_empty() {
          <button class="primary" on.click={@session.open()}>"Review and approve"</button>
        } else {
          <div class="refusals">
            for refusal in @refusals { <small>{refusal}</small> }
          </div>
        }
      }
    </div>
    if release.approval is some(approval) {
      <ApprovalRecord approval={approval} approver={approver_of(approval, loaded.names)}/>
    } else {
      <Cautions register={@register} release={release}>
        for lag in @lags {
          <LagWarning lag={lag}>
            if loaded.may.edit_register {
              <UseButton release_id={release.id} lag={lag}/>
            }
          </LagWarning>
        }
      </Cautions>
    }
  </div>
  if @session.is_open {
    <ApprovalDialog
      loaded={loaded}
      release={release}
      lags={@lags}
      session={@session}
      chosen={edit @chosen}
      on.close={
        @chosen = []
        @session.close()
      }
    />
  }
}

view Standing(register: Register, release: Release, way_back: Version?) {
  live withdrawn = passed_over(register, release).map(it => Text(it.version))

  <span class="standing-icon">
    if way_back is none { <Icon name={icons.ban}/> } else { <Icon name={icons.undo_2}/> }
  </span>
  <hgroup>
    if way_back is some(version) {
      <h2>"There's a way back, to {version}"</h2>
      <p>"{version} reads every format that {release.version} writes."</p>
    } else {
      <h2>"There's no way back"</h2>
      if previous_approved(register, release) is some(previous) {
        <p>
          "Going back to {previous.version}: {verdicts.summary(register.kinds, release, previous)}."
        </p>
      } else if not @withdrawn.is_empty() {
        <p>"No older release is left to go back to."</p>
      } else if register.releases.any(
        it => it.is_approved() and versions.is_older(it.version, release.version)
      ) {
        <p>"No older final release has been approved."</p>
      } else {
        <p>"No older release has been approved."</p>
      }
    }
    if @withdrawn is [version] {
      <p>"{version} was withdrawn, so it's passed over."</p>
    } else if not @withdrawn.is_empty() {
      <p>"{@withdrawn.join(", ")} were withdrawn, so they're passed over."</p>
    }
  </hgroup>
}

view ApprovalRecord(approval: Approval, approver: Text) {
  <div class="approval">
    <p>
      <span>"{approver} approved it with {approval.terms()}."</span> " "
      <small>{locale.date_time(approval.at)}</small>
    </p>
    if not approval.note.is_blank() { <blockquote>{approval.note}</blockquote> }
  </div>
}
