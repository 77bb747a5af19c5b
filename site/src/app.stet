// The page. Each screen is a view with an address, in one of the files that's imported here.
import calls { CallError }
import router
import site
import ../../src/account
import ./layout { Brand, Layout, Shell }
import ./account_screen
import ./desk_screen
import ./overview_screen
import ./people_screen
import ./problem_screen
import ./raised_screens
import ./reset_screens
import ./roll_up_screen
import ./sign_in { Welcome }

const config = site.Config {}

// Each person starts at the screen where most of their work is.
view Home() at "/" in Shell {
  live me = await Server.account.me()

  task go_on {
    screen = if @me.is_director { "overview" } else if @me.has_desk { "desk" } else { "raised" }
    router.replace("/{screen}")
  }

  <title>"Where Bad News Stops"</title>
}

// This takes a screen's place if there's no such address, or if a query that the screen awaits is
// refused.
view ErrorPage(error: CallError) at else in Layout {
  // If a session has just ended, the layout is already offering a sign-in.
  if error.kind is :signed_out and not Server.session_ended {
    <Welcome/>
  } else {
    <main class="flow narrow">
      <Brand/>
      <h1>{error.message}</h1>
      <a href="/">"Back to the start"</a>
    </main>
  }
}
