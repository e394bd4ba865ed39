// The page. Each screen is a view with an address. To add one, write it in a file of its own and
// import that file here.
import calls { CallError }
import site
import widgets/dialog
import ../../src/claims
import ./account_screen
import ./campgrounds_screen
import ./claim_screen
import ./find_forms
import ./find_screen
import ./finds_screen
import ./home_screen
import ./layout { Layout }
import ./missing_screen
import ./people_screen
import ./report_forms
import ./report_screen
import ./reset_screens
import ./welcome { Welcome }

// A family has one try at each find, so no screen sends a claim without asking first.
claim before Server.claims.send(_, _, _) { dialog.confirm returned true }

const config = site.Config {}

// This takes a screen's place if there's no such address, or if a query that the screen awaits is
// refused.
view ErrorPage(error: CallError) at else in Layout {
  // If a session has just ended, the layout is already offering a sign-in.
  if error.kind is :signed_out and not Server.session_ended {
    <Welcome/>
  } else {
    <main class="flow narrow">
      <h1>{error.message}</h1>
      <a href="/">"Back to the lost and found"</a>
    </main>
  }
}
