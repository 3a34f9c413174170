// The forms for kinds of data.
import ../../src/kinds
import ./forms { Field, FormButtons, FormDialog }

pub view NewKindDialog(on.close) {
  <FormDialog title="New kind of data" on.close={on.close()}>
    <form
      on.submit={
        _ = await Server.kinds.add(form)
        on.close()
      }
    >
      <Field label="Name" name="name" placeholder="Notes" required autofocus autocomplete="off"/>
      <label>
        "Description"
        <textarea name="description" placeholder="What it is, and where it's kept"></textarea>
      </label>
      <FormButtons submit="Add" on.close={on.close()}/>
    </form>
  </FormDialog>
}
