// The forms that add a release, and change its version and summary.
import editing { Draft }
import router
import ../../share/details { ReleaseDetails }
import ../../share/register { Release }
import ../../src/releases
import ./forms { Field, FormButtons, FormDialog, tell_of_approval }

const version_hint = "Releases are put in order by this, so a late hotfix lands in the right place."

pub view NewReleaseDialog(others: List<Release>, on.close) {
  <FormDialog title="New release" on.close={on.close()}>
    <form
      on.submit={
        id = await Server.releases.add(form)
        router.push("/releases/{id}")
      }
    >
      <Field
        label="Version"
        hint={version_hint}
        name="version"
        placeholder="2.4"
        required
        autofocus
        autocomplete="off"
      />
      <label>"Summary" <textarea name="summary" placeholder="What's new in it"></textarea></label>
      <label>
        "Declarations"
        <select name="copy_of">
          <option value="">"Start blank"</option>
          for other in others {
            <option value={other.id}>"Copy from {other.version}"</option>
          }
        </select>
      </label>
      <FormButtons submit="Add" on.close={on.close()}/>
    </form>
  </FormDialog>
}

pub view ReleaseDialog(release: Release, on.close) {
  var draft = Draft.of(ReleaseDetails.of(release))

  task close_if_approved {
    run while release.is_approved()
    restart on release.id

    tell_of_approval(release, "its details", @draft.value() == ReleaseDetails.of(release))
    on.close()
  }

  <FormDialog title="Release details" on.close={on.close()}>
    <form
      edits={edit @draft}
      key={release.id}
      on.submit={
        await Server.releases.update(release.id, form)
        on.close()
      }
    >
      <Field label="Version" hint={version_hint} value={edit @draft.version} required/>
      <label>"Summary" <textarea value={edit @draft.summary}></textarea></label>
      <FormButtons submit="Save" on.close={on.close()}/>
    </form>
  </FormDialog>
}
