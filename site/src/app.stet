// The page. Each screen is a view with an address. To add one, write it in a file of its own and
// import that file here.
import calls { CallError }
import locale
import site
import ./layout { Shell }
import ./account_screen
import ./agenda_screen
import ./booking_screen
import ./call_screen
import ./hours_screen
import ./move_screen
import ./people_screen
import ./reset_screens
import ./settings_screen
import ./shares_screen
import ./sign_in { SignInCard }
import ./team_calls_screen
import ./time_off_screen
import ./wording

// A time on the reader's clock can come twice, and only wording.stet says which one is meant. Don't
// use locale.date_time either. It can't be listed here, since the data table calls it too.
claim never uses locale.moment_time except [wording.clock_time]

// The page's settings, which an ordinary app leaves as they are.
const config = site.Config {}

// This takes a screen's place if there's no such address, or if a query that the screen awaits is
// refused.
view ErrorPage(error: CallError) at else in Shell {
  <main class="flow narrow">
    // If a session has just ended, the layout is already offering a sign-in.
    if error.kind is :signed_out and not Server.session_ended {
      <SignInCard/>
    } else {
      <h1>{error.message}</h1>
      <a href="/">"Back to the start"</a>
    }
  </main>
}
