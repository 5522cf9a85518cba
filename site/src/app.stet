// The page. Each screen is a view with an address. To add one, write it in a file of its own and
// import that file here.
import calls { CallError }
import site
import ./archive_screen
import ./layout { Layout, Lobby }
import ./account_screen
import ./board_screen
import ./notice_screen
import ./people_screen
import ./record_screen
import ./reset_screens
import ./sign_in { SignInForm }
import ./writing_screens

// A manager's draft has a right choice, and staff may be next to use the device.
const config = site.Config { erase_unsent_at_sign_out: true }

// This takes a screen's place if there's no such address, or if a query that the screen awaits is
// refused.
view ErrorPage(error: CallError) at else in Layout {
  // If a session has just ended, the layout is already offering a sign-in.
  if error.kind is :signed_out and not Server.session_ended {
    <Lobby><SignInForm/></Lobby>
  } else {
    <div class="paper refusal">
      <h1>{error.message}</h1>
      <a href="/">"Go to the board"</a>
    </div>
  }
}
