// The page. Each screen is a view with an address. To add one, write it in a file of its own and
// import that file here.
import calls { CallError }
import site
import ../../src/acknowledgments
import ./account_screen
import ./briefing_screens
import ./layout { Doorway, Layout }
import ./people_screen
import ./reset_screens
import ./roll_call_screen
import ./roster_screen
import ./sign_in { SignInForm }
import ./sign_off
import ./station_screen
import ./stations_screen
import ./vehicle_screen

// No other view may acknowledge a briefing, as one might when it's opened or scrolled.
claim never uses acknowledgments.acknowledge except [sign_off.SignOff]

// The page's settings, which an ordinary app leaves as they are.
const config = site.Config {}

// This takes a screen's place if there's no such address, or if a query that the screen awaits is
// refused.
view ErrorPage(error: CallError) at else in Layout {
  <Doorway>
    // If a session has just ended, the layout is already offering a sign-in.
    if error.kind is :signed_out and not Server.session_ended {
      <SignInForm/>
    } else {
      <div class="card stack">
        <h1>{error.message}</h1>
        <a href="/">"Go to your briefing"</a>
      </div>
    }
  </Doorway>
}
