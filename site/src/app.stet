// The page. Each screen is a view with an address. To add one, write it in a file of its own and
// import that file here.
import calls { CallError }
import site
import ./layout { Doorstep, Layout }
import ./account_screen
import ./call/screen
import ./calls_screen
import ./group_screen
import ./groups_screen
import ./kitchen_screen
import ./menu_screen
import ./people_screen
import ./reset_screens
import ./seniors_screen
import ./sign_in { SignInForm }

// The page's settings, which an ordinary app leaves as they are.
const config = site.Config {}

// This takes a screen's place if there's no such address, or if a query that the screen awaits is
// refused.
view ErrorPage(error: CallError) at else in Layout {
  // If a session has just ended, the layout is already offering a sign-in.
  if error.kind is :signed_out and not Server.session_ended {
    <Doorstep><SignInForm/></Doorstep>
  } else {
    <div class="empty">
      <h2>{error.message}</h2>
      <a class="button" href="/">"Go to the calls"</a>
    </div>
  }
}
