// The page. Each screen is a view with an address, in one of the files that's imported here.
import calls { CallError }
import site
import ./layout { Shell }
import ./account_screen
import ./addenda_screen
import ./bill_screen
import ./draft_screen
import ./item_screen
import ./people_screen
import ./publish_screen
import ./queries_screen
import ./report_screen
import ./reset_screens
import ./review_screen
import ./sign_in { SignInForm }

const config = site.Config {}

// This takes a screen's place if there's no such address, or if a query that the screen awaits is
// refused.
view ErrorPage(error: CallError) at else in Shell {
  <main class="flow narrow">
    // If a session has just ended, the layout is already offering a sign-in.
    if error.kind is :signed_out and not Server.session_ended {
      <SignInForm/>
    } else {
      <h1>{error.message}</h1>
      <a href="/">"Go to the bill"</a>
    }
  </main>
}
