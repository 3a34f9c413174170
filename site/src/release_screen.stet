// One release: its way back, its approval and its declarations.
import calls
import router
import widgets/dialog
import ../../share/details { ReleaseContents }
import ../../share/register { Release }
import ../../src/overview
import ../../src/releases
import ./approval_panel { ApprovalPanel }
import ./badges { StatusBadge }
import ./correction_list { CorrectionList }
import ./declaration_table { DeclarationTable }
import ./history_screen { LatestChanges }
import ./layout { Shell }
import ./older_releases { OlderReleases }
import ./release_forms { ReleaseDialog }
import ./withdrawing { WithdrawalButton, WithdrawalRecord }

view ReleaseScreen(id: Text) at "/releases/{id}" in Shell {
  live loaded = await Server.overview.get()

  if @loaded.register.releases.first_where(it => it.id == id) is some(release) {
    may_edit = @loaded.may.edit_register
    <title>"Release {release.version}"</title>
    <header>
      <hgroup>
        <div class="row">
          <h1>"Release {release.version}"</h1>
          <StatusBadge register={@loaded.register} release={release}/>
        </div>
        <p>{release.summary}</p>
      </hgroup>
      if may_edit { <DraftButtons release={release}/> }
      if release.is_approved() and @loaded.may.decide {
        <div class="row"><WithdrawalButton register={@loaded.register} release={release}/></div>
      }
    </header>
    <ApprovalPanel loaded={@loaded} release={release}/>
    <WithdrawalRecord loaded={@loaded} release={release}/>
    <section>
      <h2>"What it writes and reads"</h2>
      <DeclarationTable register={@loaded.register} release={release} may_edit={may_edit}/>
    </section>
    corrections = @loaded.register.corrections.filter(it => it.covers(release))
    if not corrections.is_empty() {
      <section>
        <h2>"Corrections"</h2>
        <CorrectionList loaded={@loaded} shown={corrections.reversed()} release={release}/>
      </section>
    }
    if not @loaded.register.kinds.is_empty() {
      <section>
        <h2>"Older releases"</h2>
        <OlderReleases register={@loaded.register} release={release}/>
      </section>
    }
    <LatestChanges subject_id={id}/>
  } else {
    <div class="empty">
      <h1>"There's no such release"</h1>
      <p>"It may have been deleted."</p>
      <a href="/releases">"See all releases"</a>
    </div>
  }
}

view DraftButtons(release: Release) {
  var is_editing = false

  // An open form outlasts the buttons, so that it can say what became of the change.
  if not release.is_approved() {
    <div class="row">
      <button class="ghost" on.click={@is_editing = true}>"Edit details"</button>
      <DeleteButton release={release}/>
    </div>
  }
  if @is_editing {
    <ReleaseDialog release={release} on.close={@is_editing = false}/>
  }
}

view DeleteButton(release: Release) {
  live decision = calls.deciding_on(ReleaseContents.of(release))

  action delete() {
    skip if running

    detail = "Its declarations will be lost."
    if await dialog.confirm(
      "Delete {release.version}?",
      detail: detail,
      accept: "Delete",
      is_destructive: true,
    ) {
      await Server.releases.delete(release.id, @decision.seen)
      router.push("/releases")
    }
  }

  <button class="ghost" on.click={delete()}>"Delete draft"</button>
}
