// The frames that go around the screens.
import avatar { Avatar }
import icons { Icon }
import router
import widgets/dialog
import widgets/toasts
import widgets/tooltips
import ../../src/account
import ./sign_in { SignInAgain }

// Goes around every screen.
pub view Layout(children: view()) {
  <title>"Can We Roll Back"</title>
  if Server.session_ended { <SignInAgain/> }

  // An invisible screen keeps its typing and its scroll position.
  <div class.signed-out={Server.session_ended}>children()</div>

  // The last title wins, and the screen's may be private.
  if Server.session_ended { <title>"Sign in again"</title> }
}

// Goes around the screens for people who aren't signed in.
pub view Doorway(children: view()) in Layout { <main class="flow narrow">children()</main> }

// Goes around the screens that need an account.
pub view Shell(children: view()) in Layout {
  live me = await Server.account.me()
  live section = Text(router.segments().first() else "")

  task live { await Server.follow_changes() }

  <div class="shell">
    <header>
      <a class="brand" href="/"><Icon name={icons.undo_2}/>"Can We Roll Back"</a>
      <nav>
        <a href="/" aria-current={if @section == "" { "page" }}>
          <Icon name={icons.layout_grid}/>"Grid"
        </a>
        <a href="/releases" aria-current={if @section == "releases" { "page" }}>
          <Icon name={icons.tag}/>"Releases"
        </a>
        <a href="/data" aria-current={if @section == "data" { "page" }}>
          <Icon name={icons.database}/>"Data"
        </a>
        <a href="/history" aria-current={if @section == "history" { "page" }}>
          <Icon name={icons.history}/>"History"
        </a>
        if @me.may.manage_people {
          <a href="/people" aria-current={if @section == "people" { "page" }}>
            <Icon name={icons.users}/>"People"
          </a>
        }
      </nav>
      <div class="row">
        <a class="account-link" href="/account" aria-label="Your account">
          <Avatar name={@me.name}/>
          <span class="account-name">{@me.name} <small>{@me.role.name}</small></span>
        </a>
        <button class="ghost small" on.click={Server.sign_out("/")}>"Sign out"</button>
      </div>
    </header>
    <main class="flow">children()</main>
  </div>
  <dialog.ConfirmDialog/>
  <toasts.ToastList/>
  <tooltips.Tooltips/>
}
