// One kind of data, and its formats.
import calls
import router
import widgets/dialog
import ../../share/details { KindContents }
import ../../share/refusals
import ../../share/register { Kind }
import ../../src/kinds
import ../../src/overview { Overview }
import ./format_table { FormatTable, NewFormatForm }
import ./history_screen { LatestChanges }
import ./kind_forms { KindDialog }
import ./layout { Shell }

view KindScreen(id: Text) at "/data/{id}" in Shell {
  live loaded = await Server.overview.get()

  if @loaded.register.kinds.first_where(it => it.id == id) is some(kind) {
    <title>{kind.name}</title>
    <header>
      <hgroup>
        <div class="row"><h1>{kind.name}</h1><SinceBadge kind={kind}/></div>
        <p>{kind.description}</p>
      </hgroup>
      if @loaded.may.edit_register {
        <KindButtons
          kind={kind}
          is_frozen={@loaded.register.is_kind_frozen(id)}
          refusal={removal_refusal(@loaded, kind)}
        />
      }
    </header>
    <FormatTable kind={kind} register={@loaded.register} may_edit={@loaded.may.edit_register}/>
    if @loaded.may.edit_register { <NewFormatForm kind_id={kind.id}/> }
    <LatestChanges subject_id={id}/>
  } else {
    <div class="empty">
      <h1>"There's no such kind of data"</h1>
      <p>"It may have been removed."</p>
      <a href="/data">"See all kinds of data"</a>
    </div>
  }
}

pub view SinceBadge(kind: Kind) {
  if kind.since is some(since) { <span class="badge">"Since {since}"</span> }
}

// Why the server wouldn't let this person remove the kind. If several drafts declare it, this names
// the lowest version, and the server names the one that was added first.
fn removal_refusal(loaded: Overview, kind: Kind) -> Text? {
  if loaded.register.is_kind_frozen(kind.id) { return refusals.kind_is_frozen(kind) }

  if loaded.register.corrections.any(it => it.kind_id == kind.id and it.is_standing()) {
    return refusals.kind_is_corrected
  }

  if loaded.register.releases.last_where(it => not it.is_silence(kind, it.declaration(kind)))
      is some(release) {
    return refusals.kind_is_declared(release)
  }

  if loaded.may.remove_any_kind or loaded.own.kind_ids.has(kind.id) { return none }
  refusals.kind_is_someone_elses(kind)
}

view KindButtons(kind: Kind, is_frozen: Bool, refusal: Text?) {
  live decision = calls.deciding_on(KindContents.of(kind))
  var is_editing = false

  action remove() {
    skip if running

    detail = "Its formats go too, and moves will no longer be checked for it."
    if await dialog.confirm(
      "Remove {kind.name}?",
      detail: detail,
      accept: "Remove",
      is_destructive: true,
    ) {
      await Server.kinds.remove(kind.id, @decision.seen)
      router.push("/data")
    }
  }

  <div class="row">
    <button class="ghost" on.click={@is_editing = true}>"Edit details"</button>
    if refusal is some(reason) {
      <div class="refusals"><small>{reason}</small></div>
    } else {
      <button class="ghost" on.click={remove()}>"Remove this kind"</button>
    }
  </div>
  if @is_editing {
    <KindDialog kind={kind} is_frozen={is_frozen} on.close={@is_editing = false}/>
  }
}
