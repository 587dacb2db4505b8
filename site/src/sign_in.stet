// Signing in and joining. Either one loads the page afresh, at the same address, so a friend's link
// still leads to their bus.
import calls
import widgets/tabs
import ../../src/account
import ./layout { Field }

pub table WayIn | label: Str {
  joining       | "I'm new here"
  signing_in    | "I have a pass"
}

pub view SignInForm(first: WayIn) {
  var way_in = first

  <div class="card stack">
    <tabs.Tabs
      id="way-in"
      aria-label="Account"
      items={WayIn.all}
      selected={@way_in}
      on.select={@way_in = value}
    >
      view label(tab) { {tab.label} }
    </tabs.Tabs>
    <tabs.Panel id="way-in">
      match @way_in {
        :joining => <JoinForm/>
        :signing_in => <PasswordForm/>
      }
    </tabs.Panel>
  </div>
}

view PasswordForm() {
  <form on.submit={await Server.account.sign_in(form)}>
    <Field label="Name" name="name" required autocomplete="username"/>
    <Field
      label="Password"
      name="password"
      type="password"
      required
      autocomplete="current-password"
    />
    <button class="primary">"Sign in"</button>
  </form>
}

view JoinForm() {
  live needs_invitation = Server.account.needs_invitation()
  var was_word_missed = false
  live asks_for_word = @needs_invitation == true or @was_word_missed

  action join(name: account.UserName, password: Text, word: Text = "") {
    skip if running

    await Server.account.join(name, password, word) catch error {
      if error.kind is :uncertain {
        fail calls.invalid("Your account may have been created. Try signing in.")
      }

      // The word may have been set since this form was opened.
      if error.field == "word" and not @asks_for_word {
        @was_word_missed = true
        fail calls.invalid(error.message)
      }

      if error.code == "taken" { fail calls.invalid("That name is taken.", field: "name") }
      if error.code == "bad-name" {
        fail calls.invalid("Try a name with just letters, digits and spaces.", field: "name")
      }

      fail error
    }
  }

  <form on.submit={join(form)}>
    <Field label="Name" name="name" required autocomplete="username"/>
    <Field label="Password" name="password" type="password" required autocomplete="new-password"/>
    <small class="muted">
      "We don't ask for an email address, so a lost password can't be reset."
    </small>
    if @asks_for_word {
      <Field
        label="Invitation word"
        name="word"
        autocomplete="off"
        autocapitalize="none"
        spellcheck="false"
        data-never-store=""
      />
    }
    <button class="primary">"Get a bus pass"</button>
  </form>
}

// For a session that ends while a screen is open. The same member signs in with no reload.
pub view SignInAgain() {
  // Escape does nothing, since there's no screen to go back to.
  <dialog aria-label="Sign in again" class="sign-in-again" on.cancel={}>
    <SignInForm first={:signing_in}/>

    // This follows the form so that it doesn't get the focus, where a typed space would press it.
    <div class="row">
      <p>"Your session has ended."</p>
      <button class="end" on.click={Nav.reload()}>"Continue as a visitor"</button>
    </div>
  </dialog>
}
