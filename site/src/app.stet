// The page. Each screen is a view with an address, in one of the files that's imported here.
import calls { CallError }
import site
import ./layout { Brand, Layout }
import ./account_screen
import ./freezer_screen
import ./household_screen
import ./matches_screen
import ./neighbors_screen
import ./offers_screens
import ./people_screen
import ./propose_screen
import ./reset_screens
import ./set_up { SetUp }
import ./welcome { Welcome }

const config = site.Config {}

// This takes a screen's place if there's no such address, or if a query that the screen awaits is
// refused.
view ErrorPage(error: CallError) at else in Layout {
  // If a session has just ended, the layout is already offering a sign-in.
  if error.kind is :signed_out and not Server.session_ended {
    <Welcome/>
  } else if error.code == "no_household" {
    <SetUp/>
  } else {
    <main class="flow narrow">
      <Brand/>
      <h1>{error.message}</h1>
      <a href="/">"Back to your freezer"</a>
    </main>
  }
}
