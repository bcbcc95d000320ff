// The page. Each screen is a view with an address. To add one, write it in a file of its own and
// import that file here.
import calls { CallError }
import site
import ./layout { Landscape, Layout }
import ./account_screen
import ./field_screen
import ./guest_book_screen
import ./home_screen
import ./people_screen
import ./reset_screens
import ./sign_in { SignInForm }
import ./stay_screen
import ./weekend_screen
import ./weekends_screen

// Answers are private, so a draft of them doesn't stay on the device after a sign-out.
const config = site.Config { erase_unsent_at_sign_out: true }

// This takes a screen's place if there's no such address, or if a query that the screen awaits is
// refused.
view ErrorPage(error: CallError) at else in Layout {
  // If a session has just ended, the layout is already offering a sign-in.
  <Landscape>
    if error.kind is :signed_out and not Server.session_ended {
      <hgroup>
        <h1>"Five Pitches, Good Neighbors"</h1>
        <p>
          "Tell us what you bring and what you mind, and we'll find you the right spot in the field."
        </p>
      </hgroup>
      <SignInForm/>
    } else {
      <h1>{error.message}</h1>
      <a href="/">"Back to the start"</a>
    }
  </Landscape>
}
