// What the screens share.
import avatar { Avatar }
import drafts
import icons { Icon }
import router
import time { Date }
import widgets/dialog
import widgets/toasts
import widgets/tooltips
import ../../src/account
import ./red_light
import ./sign_in { SignInAgain }

// Goes around every screen.
pub view Layout(children: view()) {
  <title>"Night Beach Patrols"</title>
  <div class.red-light={red_light.is_on}>
    if Server.session_ended { <SignInAgain/> }

    // An invisible screen keeps its typing and its scroll position.
    <div class.signed-out={Server.session_ended}>children()</div>
    <dialog.ConfirmDialog/>
    <toasts.ToastList/>
    <tooltips.Tooltips/>
  </div>

  // The last title wins, and the screen's may be private.
  if Server.session_ended { <title>"Sign in again"</title> }
}

// Goes around the screens that a visitor may use.
pub view Doorstep(children: view()) in Layout {
  <main class="flow narrow">children()</main>
}

// Goes around the screens that need an account.
pub view Shell(children: view()) in Layout {
  live me = await Server.account.me()
  live section = router.segments().first() else "nights"

  // Shows what the others have done meanwhile.
  task live { await Server.follow_changes() }

  <div class="shell">
    <header>
      <a class="brand" href="/"><Icon name={icons.turtle}/>"Night Beach Patrols"</a>
      if @me.may_coordinate {
        <nav>
          <a href="/" aria-current={if @section == "nights" { "page" }}>
            <Icon name={icons.moon_star}/>"Nights"
          </a>
          <a href="/beach" aria-current={if @section == "beach" { "page" }}>
            <Icon name={icons.signpost}/>"Beach"
          </a>
          <a href="/people" aria-current={if @section == "people" { "page" }}>
            <Icon name={icons.users}/>"People"
          </a>
        </nav>
      }
      <div class="row end account-links">
        <a class="button ghost" href="/account" aria-label="Your account">
          <Avatar name={@me.name}/>
          <span class="wide-only">{@me.name}</span>
        </a>
        <button
          class="ghost icon"
          aria-label="Sign out"
          data-tip="Sign out"
          on.click={Server.sign_out("/")}
        >
          <Icon name={icons.log_out}/>
        </button>
      </div>
    </header>
    <main class="flow">children() <drafts.UnsavedDrafts/></main>
  </div>
}

// Says why one of a night's screens can't be used.
pub view DeadEnd(date: Date, reason: Str) {
  <h1>{reason}</h1>
  <a href="/nights/{date}">"Back to the night"</a>
}

// An input and its label. If what's typed is refused, Stet puts the reason after the label, inside
// the div.
pub view Field(label: Str, ...input) {<div><label>{label} <input .../></label></div>}
