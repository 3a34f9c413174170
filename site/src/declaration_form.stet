// The form in which a developer says what a draft writes and reads, for one kind of data.
import editing { Draft }
import ../../share/register { Declaration, Kind, Release, Writes }
import ../../src/declarations
import ./forms { FormButtons, FormDialog, tell_of_approval }

pub view DeclarationDialog(release: Release, kind: Kind, on.close) {
  var draft = Draft.of(release.declaration(kind))

  task close_if_approved {
    run while release.is_approved()
    restart on release.id

    frozen = release.declaration(kind)
    is_saved = @draft.value() is some(entered)
      and entered.writes == frozen.writes
      and Set.of(entered.reads) == Set.of(frozen.reads)
    tell_of_approval(release, kind.name, is_saved)
    on.close()
  }

  <FormDialog title="{kind.name} in {release.version}" on.close={on.close()}>
    <form
      edits={edit @draft}
      key="{release.id}/{kind.id}"
      on.submit={
        await Server.declarations.set(release.id, kind.id, form)
        on.close()
      }
    >
      <DeclarationFields kind={kind} draft={edit @draft}/>
      <FormButtons submit="Save" on.close={on.close()}/>
    </form>
  </FormDialog>
}

pub view DeclarationFields(kind: Kind, edit draft: Draft<Declaration>) {
  // If someone removes a format that's ticked here, its box goes, so it couldn't be unticked.
  task forget_removed_formats {
    restart on kind.formats

    ticked = @draft.reads.value() else return
    still_listed = ticked.filter(name => kind.format_names().has(name))
    if still_listed != ticked { @draft.reads.set(still_listed) }
  }

  <WritesField kind={kind} writes={edit @draft.writes}/>
  <fieldset class="reads">
    <legend>"It can read"</legend>
    for format in kind.formats {
      <label>
        <input
          type="checkbox"
          aria-label="Reads {format.name}"
          value={format.name}
          checked={edit @draft.reads}
        />
        <span><code>{format.name}</code> " " <small>{format.description}</small></span>
      </label>
    }
    // Leaving would lose what has been chosen. The new format comes into this form by itself.
    <small>
      "Is one missing? "
      <a href="/data/{kind.id}" target="_blank">"Add a format"</a>
      " in a new tab."
    </small>
  </fieldset>
}

view WritesField(kind: Kind, edit writes: Draft<Writes>) {
  live choices =
    [Writes.blank, Writes.nothing] + kind.formats.map(format => Writes.format(format.name))
  live chosen: Int = @choices.find(@writes.value() else :blank) else -1

  <label>
    "It writes"
    <select
      form-part={edit @writes}
      value={@chosen}
      on.change={if @choices.get(value) is some(choice) { @writes.set(choice) }}
    >
      for i, choice in @choices key i {
        <option value="{i}">
          match choice {
            :blank => "(Blank: not known yet)"
            :nothing => "(Nothing)"
            :format(name) => "{name}"
          }
        </option>
      }
    </select>
  </label>
}
