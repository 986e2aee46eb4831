// Signing in, which loads the page afresh at the same address.
import ../../src/account
import ./layout { Field }

pub view SignInForm() {
  <form class="card sign-in" on.submit={await Server.account.sign_in(form)}>
    <h2>"Sign in"</h2>
    <Field
      label="Mine number or username"
      name="username"
      required
      autocomplete="username"
      autocapitalize="none"
    />
    <Field
      label="Password"
      name="password"
      type="password"
      required
      autocomplete="current-password"
    />
    <button class="primary">"Sign in"</button>
    // This loads a new page, so that SignInAgain doesn't stay over it.
    <a href="/welcome" rel="external">"I have a sign-in slip"</a>
    <small class="muted">
      "New here, or forgotten your password? Ask your safety officer for a slip."
    </small>
  </form>
}

pub view SetupHint() {
  live is_new = Server.account.is_new_site()

  if @is_new == true {
    <p class="alert warning sign-in">
      "Nobody has an account yet. To add the first, start the server with ADMIN_USERNAME and ADMIN_PASSWORD set."
    </p>
  }
}

// For a session that ends while a screen is open. The same member signs in with no reload.
pub view SignInAgain() {
  // Escape does nothing, since there's no screen to go back to.
  <dialog aria-label="Sign in again" class="sign-in-again" on.cancel={}>
    <SignInForm/>

    // This follows the form so that it doesn't get the focus, where a typed space would press it.
    <div class="row">
      <p>"Your session has ended."</p>
      <button class="end" on.click={Nav.reload()}>"Start again"</button>
    </div>
  </dialog>
}
