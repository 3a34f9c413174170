// The first screen, which has the grid. The chosen move is in the address, so it can be shared.
import icons { Icon }
import page { Window }
import ../../share/register { Register }
import ../../src/overview
import ./attention_screen { AttentionLinks }
import ./current_releases { CurrentReleases }
import ./layout { Shell }
import ./move_grid { Legend, Move, MoveGrid }
import ./move_panel { MovePanel }

// How many of the newest releases the grid can show. The panel beside it reaches the rest.
const grid_sizes = [8, 16, 32]

view HomeScreen(edit from: Text = "", edit to: Text = "", edit newest: Int = 8) at "/" in Shell {
  live loaded = await Server.overview.get()
  live register = @loaded.register
  live start = @register.with_version(@from) else @register.releases.get(0)
  live destination = @register.with_version(@to) else @register.releases.get(1)
  live size = if grid_sizes.has(@newest) { @newest } else { grid_sizes[0] }

  fn choose(move: Move) { (@from, @to) = (move.from, move.to) }

  // A link to a move, as from a release's page, has chosen it too.
  task reveal_linked_move {
    if not @from.is_empty() { reveal_explanation() }
  }

  <header>
    <hgroup>
      <h1>"Can we roll back?"</h1>
      <p>
        "A move is safe only if the destination reads every format that the starting release writes."
      </p>
    </hgroup>
    if @register.releases.size > grid_sizes[0] {
      <select aria-label="Releases in the grid" value={@size} on.change={@newest = value}>
        for choice in grid_sizes { <option value="{choice}">"Newest {choice} releases"</option> }
      </select>
    }
  </header>
  if [@from, @to].first_where(it => not it.is_empty() and @register.with_version(it) is none)
      is some(missing) {
    <p class="alert warning">"There's no release {missing}, so another move is shown."</p>
  }
  <AttentionLinks register={@register}/>
  if not @register.kinds.is_empty()
      and @start is some(start)
      and @destination is some(destination) {
    <CurrentReleases register={@register}/>
    <div class="moves">
      <div class="stack">
        <MoveGrid
          register={@register}
          releases={@register.releases[..@size.clamp(0, @register.releases.size)]}
          chosen={Move { from: start.version, to: destination.version }}
          on.choose={
            choose(value)
            reveal_explanation()
          }
        />
        <Legend/>
      </div>
      <MovePanel
        register={@register}
        start={start}
        destination={destination}
        on.choose={choose(value)}
      />
    </div>
  } else {
    <FirstSteps register={@register}/>
  }
}

// This is the width at which style.css puts the panel below the grid.
fn reveal_explanation() {
  if Window.matches_media("(width < 60rem)") { Window.scroll_to("move-panel") }
}

view FirstSteps(register: Register) {
  <div class="empty">
    <Icon name={icons.layout_grid}/>
    <h2>"There's no grid to draw yet"</h2>
    if register.kinds.is_empty() {
      <p>"First, a developer lists the kinds of data that the app keeps, and their formats."</p>
      <a class="button primary" href="/data">"Go to the kinds of data"</a>
    } else {
      <p>"It takes two releases, each with the formats that it writes and reads."</p>
      <a class="button primary" href="/releases">"Go to the releases"</a>
    }
  </div>
}
