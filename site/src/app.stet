// The page. Each screen is a view with an address, in one of the files that's imported here.
import calls { CallError }
import site
import ./account_screen
import ./desk_screen
import ./greeting_screen
import ./home_screen
import ./join_screen
import ./layout { Layout }
import ./my_greetings_screen
import ./on_air_screen
import ./order_screen
import ./payments_screen
import ./people_screen
import ./reset_screens
import ./studio_screens
import ./welcome { Welcome }

// The page's settings, which an ordinary app leaves as they are.
const config = site.Config {}

// This takes a screen's place if there's no such address, or if a query that the screen awaits is
// refused.
view ErrorPage(error: CallError) at else in Layout {
  // If a session has just ended, the layout is already offering a sign-in.
  if error.kind is :signed_out and not Server.session_ended {
    <Welcome/>
  } else {
    <div class="stack problem">
      <div class="sunrise banner"><h1>"Nothing on this frequency"</h1></div>
      <p class="alert">{error.message}</p>
      <a class="button" href="/">"Go to the front page"</a>
    </div>
  }
}
