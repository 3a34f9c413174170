// Corrections, each with who proposed it and why, and its outcome or the buttons that give it one.
import widgets/dialog
import ../../share/correction { Correction, Status }
import ../../share/register { Reason, Register, Release }
import ../../src/corrections
import ../../src/overview { Overview }
import ./acceptance_dialog { AcceptanceDialog }
import ./declaration_table { ReadsCell, WritesCell }
import ./forms { FormButtons, FormDialog, FormRefusal }
import ./signatures { SignedStep }

// On a release's page, pass that release, and each accepted one says whether it counts there.
pub view CorrectionList(loaded: Overview, shown: List<Correction>, release: Release? = none) {
  // A dialog is kept here, since a correction's card may go as soon as someone else closes it.
  var accepting_id: Text? = none
  var rejecting_id: Text? = none

  for proposed in shown {
    <article class="card stack correction">
      <div class="row">
        <h3>{proposed.subject(loaded.register.kinds)}</h3> " "
        <OutcomeBadge register={loaded.register} proposed={proposed} release={release}/>
      </div>
      <Proposal proposed={proposed} names={loaded.names}/>
      match proposed.status {
        :open => <div class="row">
          if loaded.may.decide {
            <button on.click={@accepting_id = proposed.id}>"Review and accept"</button>
            <button class="ghost" on.click={@rejecting_id = proposed.id}>"Reject"</button>
          }
          if loaded.may.edit_register and loaded.own.correction_ids.has(proposed.id) {
            <TakeBackButton id={proposed.id}/>
          }
          if not loaded.may.decide { <small>"A manager can accept or reject it."</small> }
        </div>
        :accepted(acceptance) => <SignedStep
          signature={acceptance.signature}
          names={loaded.names}
          text="accepted it"
        />
        :rejected(rejection) => <SignedStep
          signature={rejection.signature}
          names={loaded.names}
          text="rejected it"
          reason={rejection.reason}
        />
        :taken_back(signature) => <SignedStep
          signature={signature}
          names={loaded.names}
          text="took it back"
        />
      }
    </article>
  }
  if loaded.register.corrections.first_where(it => it.id == @accepting_id) is some(proposed) {
    <AcceptanceDialog loaded={loaded} proposed={proposed} on.close={@accepting_id = none}/>
  }
  if loaded.register.corrections.first_where(it => it.id == @rejecting_id) is some(proposed) {
    <RejectionDialog
      register={loaded.register}
      proposed={proposed}
      on.close={@rejecting_id = none}
    />
  }
}

view OutcomeBadge(register: Register, proposed: Correction, release: Release?) {
  match proposed.status {
    :open => <span class="badge warning">"Open"</span>
    :accepted(_)
      if release is some(covered)
        and is_superseded(register, proposed, covered) => <span class="badge">"Superseded"</span>
    :accepted(_) => <span class="badge primary">"Counts now"</span>
    :rejected(_) => <span class="badge">"Rejected"</span>
    :taken_back(_) => <span class="badge">"Taken back"</span>
  }
}

fn is_superseded(register: Register, accepted: Correction, release: Release) -> Bool {
  own = accepted.number_for(release) else return false
  register.corrections.any(
    it => it.kind_id == accepted.kind_id and it.number_for(release) is some(other) and other > own
  )
}

pub view Proposal(
  proposed: Correction,
  names: Map<Text, Text>,
  writes_label: Str = "Writes",
  reads_label: Str = "Reads",
) {
  <dl class="says">
    <div>
      <dt>{writes_label}</dt> " " <dd><WritesCell writes={proposed.declaration.writes}/></dd>
    </div> " "
    <div>
      <dt>{reads_label}</dt> " " <dd><ReadsCell declaration={proposed.declaration}/></dd>
    </div> " "
    <div>
      <dt>"Covers"</dt> " " <dd>{proposed.release_ids.size.with_noun("release", "releases")}</dd>
    </div>
  </dl>
  <SignedStep
    signature={proposed.signature}
    names={names}
    text="proposed it"
    reason={proposed.reason}
  />
}

view TakeBackButton(id: Text) {
  action take_back() {
    skip if running

    detail = "It stays on record, and can't be reopened."
    if await dialog.confirm("Take back your correction?", detail: detail, accept: "Take it back") {
      await Server.corrections.take_back(id)
    }
  }

  <button class="ghost" on.click={take_back()}>"Take back"</button>
}

view RejectionDialog(register: Register, proposed: Correction, on.close) {
  <FormDialog
    title="Reject the correction of {proposed.subject(register.kinds)}?"
    on.close={on.close()}
  >
    <form
      on.submit={
        await Server.corrections.reject(proposed.id, form)
        await on.close()
      }
    >
      <label>"Reason" <textarea name="reason" autofocus></textarea></label>
      if proposed.status is :open {
        <FormButtons submit="Reject it" on.close={on.close()}/>
      } else {
        <FormRefusal text={proposed.already_closed()} on.close={on.close()}/>
      }
    </form>
  </FormDialog>
}
