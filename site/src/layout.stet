// What goes around the screens.
import avatar { Avatar }
import drafts
import icons { Icon }
import router
import widgets/dialog
import widgets/toasts
import ../../src/account
import ./sign_in { SignInAgain }
import ./slips { NewSlips }

// Goes around every screen, including the sign-in form.
pub view Layout(children: view()) {
  <title>"Guess What the Crews Say"</title>
  if Server.session_ended { <SignInAgain/> }

  // An invisible screen keeps its typing and its scroll position.
  <div class.signed-out={Server.session_ended}>children()</div>
  <dialog.ConfirmDialog/>
  <toasts.ToastList/>

  // The last title wins, and the screen's may be private.
  if Server.session_ended { <title>"Sign in again"</title> }
}

// Goes around the screens that need an account.
pub view Shell(children: view()) in Layout {
  live me = await Server.account.me()
  live section = Text(router.segments().first() else "surveys")

  task live { await Server.follow_changes() }

  <div class="shell">
    <header class="dark">
      <a class="brand" href="/"><Icon name={icons.hard_hat}/>"Crews Say"</a>
      <nav>
        <a href="/" aria-current={if @section == "surveys" { "page" }}>
          <Icon name={icons.clipboard_list}/>"Surveys"
        </a>
        <a href="/fixes" aria-current={if @section == "fixes" { "page" }}>
          <Icon name={icons.wrench}/>"Fixes"
        </a>
        if @me.allowed.has(:keep_roster) {
          <a href="/areas" aria-current={if @section == "areas" { "page" }}>
            <Icon name={icons.map_pin}/>"Work areas"
          </a>
          <a href="/people" aria-current={if @section == "people" { "page" }}>
            <Icon name={icons.users}/>"People"
          </a>
        }
        <a href="/account" aria-current={if @section == "account" { "page" }}>
          <Icon name={icons.circle_user}/>"Account"
        </a>
      </nav>
      <div class="row">
        <Avatar name={@me.name}/>
        <span class="wide-only">{@me.name}</span>
        <button class="ghost small" on.click={Server.sign_out("/")}>"Sign out"</button>
      </div>
    </header>
    <main class="flow"><drafts.UnsavedDrafts/>children()</main>
  </div>
  <NewSlips/>
}

// An input and its label. If what's typed is refused, Stet puts the reason after the label, inside
// the div.
pub view Field(label: Str, ...input) {<div><label>{label} <input .../></label></div>}
