// The page. Each screen is a view with an address, in one of the files that are imported here.
import calls { CallError }
import site
import ./layout { Lobby }
import ./account_screen
import ./catch_up_screen
import ./draft_screen
import ./home_screen
import ./messages_screen
import ./people_screen
import ./project_screen
import ./projects_screen
import ./reset_screens
import ./sign_in { SignInForm }
import ./summaries_screen

const config = site.Config {}

// This takes a screen's place if there's no such address, or if a query that the screen awaits is
// refused.
view ErrorPage(error: CallError) at else in Lobby {
  // If a session has just ended, the layout is already offering a sign-in.
  if error.kind is :signed_out and not Server.session_ended {
    <div class="dawn welcome">
      <h1>"Catch Up"</h1>
      <p>"Everything you missed in your projects overnight, in the fewest words."</p>
    </div>
    <SignInForm/>
  } else {
    <div class="empty">
      <h1>{error.message}</h1>
      <a class="button" href="/">"Go to your inbox"</a>
    </div>
  }
}
