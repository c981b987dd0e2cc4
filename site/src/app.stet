// The page. Each screen is a view with an address. To add one, write it in a file of its own and
// import that file here.
import calls { CallError }
import icons { Icon }
import site
import ../../src/walks
import ./layout { Layout }
import ./account_screen
import ./beach_screen
import ./edit_walk_screen
import ./new_walk_screen
import ./night_screen
import ./people_screen
import ./preview
import ./reset_screens
import ./sign_in { SignInForm }
import ./timetable_screen
import ./week_screen

// A preview changes nothing by itself. Only its Save button and the editor can change a walk.
claim never uses walks.change except [preview.SaveStart, edit_walk_screen.SavedWalkEditor]

// A draft is part of a plan, so it mustn't stay behind on a station's shared computer.
const config = site.Config { erase_unsent_at_sign_out: true }

// This takes a screen's place if there's no such address, or if a query that the screen awaits is
// refused.
view ErrorPage(error: CallError) at else in Layout {
  // If a session has just ended, the layout is already offering a sign-in.
  if error.kind is :signed_out and not Server.session_ended {
    <main class="shore"><SignInForm/></main>
  } else if error.code == "waiting" {
    <main class="shore"><WaitingRoom message={error.message}/></main>
  } else {
    <main class="flow narrow">
      <h1>{error.message}</h1>
      <a href="/">"Go to the nights"</a>
    </main>
  }
}

view WaitingRoom(message: Str) {
  // This brings the screen that they asked for as soon as they're let in.
  task live { await Server.follow_changes() }

  <div class="card stack sign-in">
    <hgroup>
      <Icon name={icons.turtle} class="emblem"/>
      <h1>"Nearly there"</h1>
      <p>{message}</p>
    </hgroup>
    <p>
      "Tell your coordinator that you've joined. The plans will appear here once they've let you in."
    </p>
    <a class="button" href="/account">"Change your name or password"</a>
    <button on.click={Server.sign_out("/")}>"Sign out"</button>
  </div>
}
