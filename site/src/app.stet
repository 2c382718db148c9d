// The page. Each screen is a view with an address. Each is in one of the files that are
// imported here.
import calls { CallError }
import site
import ./layout { Doorway, Layout }
import ./account_screen
import ./activity_screen
import ./deal_screen
import ./dealers_screen
import ./home_screen
import ./new_season_screen
import ./nights_screen
import ./people_screen
import ./reset_screens
import ./settings_screen
import ./sign_in { SignInForm }

// A half-made score sheet is kept on the device. It's secret, so it goes when its dealer signs out.
const config = site.Config { erase_unsent_at_sign_out: true }

// This takes a screen's place if there's no such address, or if a query that the screen awaits is
// refused.
view ErrorPage(error: CallError) at else in Layout {
  <Doorway>
    // If a session has just ended, the layout is already offering a sign-in.
    if error.kind is :signed_out and not Server.session_ended {
      <SignInForm/>
    } else {
      <h1>{error.message}</h1>
      <a href="/">"Go to your seasons"</a>
    }
  </Doorway>
}
