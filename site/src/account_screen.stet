// A user's own account.
import ../../src/account
import ./forms { Field }
import ./layout { Shell }

view AccountScreen() at "/account" in Shell {
  live name = await Server.account.my_name()
  live is_officer = await Server.account.is_officer()
  live is_admin = await Server.account.is_admin()

  <title>"Your account"</title>
  <h1>"Your account"</h1>
  <div class="account">
    <NameCard name={@name} is_officer={@is_officer} is_admin={@is_admin}/><PasswordForm/>
  </div>
}

view NameCard(name: Str, is_officer: Bool, is_admin: Bool) {
  <div id="your-name" class="card stack">
    <hgroup>
      <h2>{name}</h2>
      <p>
        if is_admin {
          "You or another admin can change your name on the "
          <a href="/people">"People screen"</a> "."
        } else if is_officer {
          "Only an admin can change your name."
        } else {
          "Only an officer or an admin can change your name."
        }
      </p>
    </hgroup>
  </div>
}

view PasswordForm() {
  var is_changed = false

  <form
    class="card"
    on.submit={
      @is_changed = false
      await Server.account.change_password(form)
      form.reset()
      @is_changed = true
    }
  >
    <Field
      label="Current password"
      name="old_password"
      type="password"
      required
      autocomplete="current-password"
    />
    <Field
      label="New password"
      name="new_password"
      type="password"
      required
      autocomplete="new-password"
    />
    <button>"Change password"</button>
    <p role="status">
      if @is_changed { "Your password has been changed." }
    </p>
  </form>
}
