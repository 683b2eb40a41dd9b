// The page. Each screen is a view with an address. To add one, write it in a file of its own and
// import that file here.
import calls { CallError }
import site
import ./layout { Layout }
import ./account_screen
import ./bay_screen
import ./count_screen
import ./overview_screen
import ./people_screen
import ./releases_screen
import ./reset_screens
import ./settings_screen
import ./sign_in { SignInForm }

// The page's settings, which an ordinary app leaves as they are.
const config = site.Config {}

// This takes a screen's place if there's no such address, or if a query that the screen awaits is
// refused. It may be drawn inside the Shell or with no frame at all, so it brings its own margins.
view ErrorPage(error: CallError) at else in Layout {
  <div class="error-page">
    // If a session has just ended, the layout is already offering a sign-in.
    if error.kind is :signed_out and not Server.session_ended {
      <SignInForm/>
    } else {
      <h1>
        if error.kind is :forbidden {
          "Only the grower can open this page."
        } else {
          {error.message}
        }
      </h1>
      <p><a href="/">"Go to the overview"</a></p>
    }
  </div>
}
