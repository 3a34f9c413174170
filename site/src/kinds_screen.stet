// The kinds of data that the app keeps on a device.
import icons { Icon }
import ../../share/register { Kind }
import ../../src/overview
import ./format_names { FormatNames }
import ./kind_forms { NewKindDialog }
import ./kind_screen { SinceBadge }
import ./layout { Shell }

view KindsScreen() at "/data" in Shell {
  live loaded = await Server.overview.get()
  live kinds = @loaded.register.kinds
  var is_adding = false

  <title>"Kinds of data"</title>
  <header>
    <hgroup>
      <h1>"Kinds of data"</h1>
      <p>"What the app keeps on a device, and the formats that each has been stored in."</p>
    </hgroup>
    if @loaded.may.edit_register {
      <button class="primary" on.click={@is_adding = true}>
        <Icon name={icons.plus}/>"Add a kind of data"
      </button>
    }
  </header>
  if @kinds.is_empty() {
    <div class="empty">
      <Icon name={icons.database}/>
      <h2>"No kinds of data yet"</h2>
      <p>"Most note-taking apps start with notes, tags and settings."</p>
    </div>
  }
  <div class="kinds">
    for kind in @kinds { <KindCard kind={kind}/> }
  </div>
  if @is_adding { <NewKindDialog on.close={@is_adding = false}/> }
}

view KindCard(kind: Kind) {
  <a class="card stack kind" href="/data/{kind.id}" aria-label={kind.name}>
    <hgroup>
      <div class="row"><h2>{kind.name}</h2><SinceBadge kind={kind}/></div>
      <p>{kind.description}</p>
    </hgroup>
    if kind.formats.is_empty() {
      <small>"No formats yet"</small>
    } else {
      <FormatNames names={kind.formats.map(format => format.name)}/>
    }
  </a>
}
