// The form in which someone says what approved releases really write and read of one kind of data.
import editing { Draft }
import widgets/toasts
import ../../share/register { Declaration, Kind, Reason, Register, Release }
import ../../src/corrections
import ./declaration_form { DeclarationFields }
import ./forms { FormButtons, FormDialog }

pub view ProposalDialog(register: Register, release: Release, kind: Kind, on.close) {
  var draft = Draft<Declaration>.blank().preset((edit new) => new.set(release.declaration(kind)))

  fn submit(first_id: Text, last_id: Text, declaration: Declaration, reason: Reason) {
    _ = await Server.corrections.propose(first_id, last_id, kind.id, declaration, reason)
    toasts.show("Your correction is open. It counts once a manager accepts it.", kind: :success)
    await on.close()
  }

  <FormDialog title="Correct {kind.name}" on.close={on.close()}>
    <form edits={edit @draft} key="{release.id}/{kind.id}" on.submit={await submit(form)}>
      <div class="range">
        <EndField label="From release" register={register} name="first_id" value={release.id}/>
        <EndField label="To release" register={register} name="last_id" value={release.id}/>
        <small>"It covers these two, and each release between them that's approved by now."</small>
      </div>
      <DeclarationFields kind={kind} draft={edit @draft}/>
      <label>"Reason" <textarea name="reason" placeholder="How you know"></textarea></label>
      <FormButtons submit="Propose" on.close={on.close()}/>
    </form>
  </FormDialog>
}

view EndField(label: Str, register: Register, ...select) {
  <label>
    {label}
    <select ...>
      for release in register.releases if release.is_approved() {
        <option value={release.id}>{release.version}</option>
      }
    </select>
  </label>
}
