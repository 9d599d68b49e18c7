// The page. Each screen is a view with an address, in one of the files that's imported here.
must only panic explicitly  // A guard that fails would blank its screen.

import calls { CallError }
import router
import site
import ./account_screen
import ./deals_screen
import ./layout { Layout, Welcome }
import ./nearby_screen
import ./people_screen
import ./prospects_screen
import ./reset_screens
import ./sell_screen
import ./shipper_screen
import ./shippers_screen
import ./sign_in { SignInForm }
import ./trip_screen
import ./trips_screen

// The draft of a call's note is private.
const config = site.Config { erase_unsent_at_sign_out: true }

// This takes a screen's place if there's no such address, or if a query that the screen awaits is
// refused.
view ErrorPage(error: CallError) at else in Layout {
  // If a session has just ended, the layout is already offering a sign-in.
  if error.kind is :signed_out and not Server.session_ended {
    <Welcome><SignInForm/></Welcome>
  } else {
    <div class="stack refusal">
      <h1>{error.message}</h1>
      if not router.segments().is_empty() { <a href="/">"Go to the prospects"</a> }
    </div>
  }
}
