// Where someone uses the code on their slip to choose a password.
import ../../src/account
import ./front_door { FrontDoor }
import ./layout { Field, Layout }

view WelcomeScreen() at "/welcome" in Layout {
  var is_set = false

  <title>"Choose a password"</title>
  <FrontDoor>
    if @is_set {
      <div class="card stack sign-in">
        <h2>"Your password is set"</h2>
        // Someone else may be signed in on this phone.
        <button class="primary" autofocus on.click={Server.sign_out("/")}>"Sign in with it"</button>
      </div>
    } else {
      <form
        class="card sign-in"
        data-never-store=""
        on.submit={
          await Server.account.use_slip(form)
          @is_set = true
        }
      >
        <h2>"Choose a password"</h2>
        <Field
          label="Code on your slip"
          name="code"
          required
          autocomplete="off"
          autocapitalize="none"
        />
        <Field
          label="New password"
          name="password"
          type="password"
          required
          autocomplete="new-password"
        />
        <small class="muted">
          "Use at least 8 characters, and don't tell anyone, even your supervisor."
        </small>
        <button class="primary">"Set password"</button>
        <a href="/">"Back to signing in"</a>
      </form>
    }
  </FrontDoor>
}
