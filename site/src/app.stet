// The page. Each screen is a view with an address, in one of the files that's imported here.
import calls { CallError }
import site
import ./layout { Layout, Welcome }
import ./account_screen
import ./colony_screen
import ./mailing_screen
import ./mailings_screen
import ./nest_screen
import ./new_mailing_screens
import ./people_screen
import ./renewals_screen
import ./reset_screens
import ./sign_in { SignInForm }
import ./sponsor_screen
import ./sponsors_screen
import ./to_tell_screen

const config = site.Config {}

// This takes a screen's place if there's no such address, or if a query that the screen awaits is
// refused.
view ErrorPage(error: CallError) at else in Layout {
  <Welcome>
    // If a session has just ended, the layout is already offering a sign-in.
    if error.kind is :signed_out and not Server.session_ended {
      <SignInForm/>
    } else {
      <div class="card stack">
        <h2>{error.message}</h2>
        <a href="/">"Back to the book"</a>
      </div>
    }
  </Welcome>
}
