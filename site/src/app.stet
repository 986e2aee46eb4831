// The page. Each screen is a view with an address. To add one, write it in a file of its own and
// import that file here.
import calls { CallError }
import site
import widgets/dialog
import ./front_door { FrontDoor }
import ./layout { Layout }
import ./account_screen
import ./areas_screen
import ./fixes_screen
import ./home_screen
import ./parts
import ./people_screen
import ./setup_forms
import ./survey_screen
import ./welcome_screen
import ./sign_in { SetupHint, SignInForm }

// Stet's own closes at Escape or a click beside it, whatever has been typed.
claim never uses dialog.Dialog except [parts.FormDialog]

// Devices are shared, so an engineer's unsaved figures mustn't stay on one after they sign out.
const config = site.Config { erase_unsent_at_sign_out: true }

// This takes a screen's place if there's no such address, or if a query that the screen awaits is
// refused.
view ErrorPage(error: CallError) at else in Layout {
  <FrontDoor>
    // If a session has just ended, the layout is already offering a sign-in.
    if error.kind is :signed_out and not Server.session_ended {
      <SignInForm/>
      <SetupHint/>
    } else {
      <div class="card stack sign-in">
        <h2>{error.message}</h2>
        <a href="/">"Go to the surveys"</a>
      </div>
    }
  </FrontDoor>
}
