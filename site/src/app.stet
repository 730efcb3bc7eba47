// The page. Each screen is a view with an address. To add one, write it in a file of its own and
// import that file here.
import calls { CallError }
import drafts
import router
import site
import ../../src/account
import ./layout { Layout, Shell }
import ./account_screen
import ./business_screen
import ./businesses_screen
import ./chase_screen
import ./form_screen
import ./lookalikes_screen
import ./map_screens
import ./people_screen
import ./places_screen
import ./reset_screens
import ./risks_screen
import ./welcome { Welcome }

// A mill's office may share a computer, so an unsent answer doesn't stay on it after a sign-out.
const config = site.Config { erase_unsent_at_sign_out: true }

// The brand and its suppliers start at different screens.
view Start() at "/" in Shell {
  live me = await Server.account.me()

  task open_first_screen {
    if @me.is_staff { router.replace("/map") } else { router.replace("/form") }
  }
}

// This takes a screen's place if there's no such address, or if a query that the screen awaits is
// refused.
view ErrorPage(error: CallError) at else in Layout {
  // If a session has just ended, the layout is already offering a sign-in.
  if error.kind is :signed_out and not Server.session_ended {
    <Welcome/>
  } else {
    <main class="flow narrow">
      <h1>{error.message}</h1>
      <a href="/">"Go to the start"</a>
      <drafts.UnsavedDrafts/>
    </main>
  }
}
