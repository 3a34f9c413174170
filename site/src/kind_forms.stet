// The forms for kinds of data.
import editing { Draft }
import router
import ../../share/details { KindDetails }
import ../../share/register { Kind }
import ../../src/kinds
import ./forms { Field, FormButtons, FormDialog }

pub view NewKindDialog(on.close) {
  <FormDialog title="New kind of data" on.close={on.close()}>
    <form
      on.submit={
        id = await Server.kinds.add(form)
        router.push("/data/{id}")
      }
    >
      <Field label="Name" name="name" placeholder="Notes" required autofocus autocomplete="off"/>
      <label>
        "Description"
        <textarea name="description" placeholder="What it is, and where it's kept"></textarea>
      </label>
      <Field
        label="First kept by version"
        hint="For a new feature's data. Older releases count as not keeping it. It can't be changed later. Leave this empty if approved releases already keep the data. They start with a blank, and a correction fills them in."
        name="since"
        placeholder="Optional, such as 3.0"
        autocomplete="off"
      />
      <FormButtons submit="Add" on.close={on.close()}/>
    </form>
  </FormDialog>
}

pub view KindDialog(kind: Kind, is_frozen: Bool, on.close) {
  var draft = Draft.of(KindDetails.of(kind))

  <FormDialog title="Details of {kind.name}" on.close={on.close()}>
    <form
      edits={edit @draft}
      key={kind.id}
      on.submit={
        await Server.kinds.update(kind.id, form)
        on.close()
      }
    >
      <Field
        label="Name"
        value={edit @draft.name}
        required
        readonly={is_frozen}
        hint={
          if is_frozen { "It's part of an approved release, so its name is fixed." } else { "" }
        }
      />
      <label>"Description" <textarea value={edit @draft.description}></textarea></label>
      <FormButtons submit="Save" on.close={on.close()}/>
    </form>
  </FormDialog>
}
