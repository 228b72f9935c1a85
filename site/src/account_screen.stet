// A user's own account.
import editing { Draft }
import widgets/toasts
import ../../src/account { UserName }
import ./layout { Field, Workshop }

view AccountScreen() at "/account" in Workshop {
  live me = await Server.account.me()

  <title>"Your account"</title>
  <header>
    <hgroup>
      <h1>"Your account"</h1>
      <p>
        if @me.is_foreman { "You're a foreman." } else { "You're a joiner." }
      </p>
    </hgroup>
    <button class="narrow-only" on.click={Server.sign_out("/")}>"Sign out"</button>
  </header>
  <NameForm name={@me.name}/>
  <PasswordForm/>
}

view NameForm(name: UserName) {
  var draft = Draft.of(name)

  <form
    class="card short-form"
    edits={edit @draft}
    key={1}
    on.submit={
      await Server.account.rename(form)
      toasts.show("Your name has been changed.", kind: :success)
    }
  >
    <Field label="Your name" autocomplete="name" value={edit @draft}/>
    <button>"Change name"</button>
  </form>
}

view PasswordForm() {
  var is_changed = false

  <form
    class="card short-form"
    on.submit={
      @is_changed = false
      await Server.account.change_password(form)
      form.reset()
      @is_changed = true
    }
  >
    <Field
      label="Current password"
      name="old_password"
      type="password"
      required
      autocomplete="current-password"
    />
    <Field
      label="New password"
      name="new_password"
      type="password"
      required
      autocomplete="new-password"
    />
    <button>"Change password"</button>
    <p role="status">
      if @is_changed { "Your password has been changed." }
    </p>
  </form>
}
