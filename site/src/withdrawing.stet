// Withdrawing and reinstating a release, and the record of that.
import calls
import widgets/toasts
import ../../share/effects { WithdrawalEffects }
import ../../share/register { Reason, Register, Release, WithdrawalAction }
import ../../src/overview { Overview }
import ../../src/withdrawals
import ./forms { FormButtons, FormDialog, FormRefusal }
import ./signatures { SignedStep }
import ./way_back_changes { WayBackChanges }

table label_of(action: WithdrawalAction) -> Str {
  :withdraw  => "Withdraw"
  :reinstate => "Reinstate"
}

pub view WithdrawalButton(register: Register, release: Release) {
  // This is kept, so that someone else's withdrawal can't turn an open dialog into a reinstatement.
  var chosen: WithdrawalAction? = none
  live possible: WithdrawalAction = if register.is_withdrawn(release) {
    :reinstate
  } else {
    :withdraw
  }

  <button class="ghost" on.click={@chosen = @possible}>{label_of(@possible)}</button>
  if @chosen is some(action) {
    <WithdrawalDialog
      register={register}
      release={release}
      action={action}
      is_possible={action == @possible}
      on.close={@chosen = none}
    />
  }
}

view WithdrawalDialog(
  register: Register,
  release: Release,
  action: WithdrawalAction,
  is_possible: Bool,
  on.close,
) {
  live shown = WithdrawalEffects.foreseen(register, release, action)
  live decision = calls.deciding_on(@shown)
  live done: Str = if action is :withdraw { "withdrawn" } else { "reinstated" }

  fn submit(reason: Reason) {
    await Server.withdrawals.decide(release.id, action, @decision.seen, reason)
    toasts.show("{release.version} is {@done}.", kind: :success)
    await on.close()
  }

  <FormDialog title="{label_of(action)} {release.version}?" on.close={on.close()}>
    <p class="muted">
      match action {
        :withdraw => "It will be no release's way back. Devices still run it, so it stays in the grid."
        :reinstate => "It will count as a way back again."
      }
    </p>
    <WayBackChanges changes={@shown.changes}/>
    <form on.submit={await submit(form)}>
      <label>"Reason" <textarea name="reason"></textarea></label>
      if is_possible {
        <FormButtons submit="{label_of(action)} {release.version}" on.close={on.close()}/>
      } else {
        <FormRefusal text="{release.version} has already been {@done}." on.close={on.close()}/>
      }
    </form>
  </FormDialog>
}

pub view WithdrawalRecord(loaded: Overview, release: Release) {
  if loaded.register.withdrawals.get(release.id) is some(steps) {
    <section class="withdrawals">
      <h2>"Withdrawals"</h2>
      <div class="card stack">
        for i, step in steps key i {
          <SignedStep
            signature={step.signature}
            names={loaded.names}
            text="{step.action.past} it"
            reason={step.reason}
          />
        }
      </div>
    </section>
  }
}
