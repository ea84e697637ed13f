// A user's own account.
import ../../src/account
import ../../src/profiles
import ./layout { Field, Shell }
import ./profile_forms { ProfileEditor }

view AccountScreen() at "/account" in Shell {
  live profile = await Server.profiles.mine()

  <title>"Your account"</title>
  <h1>"Your account"</h1>
  <div class="columns">
    if @profile is some(profile) {
      <section><h2>"Profile"</h2><ProfileEditor profile={profile}/></section>
    }
    <section><h2>"Password"</h2><PasswordForm/></section>
  </div>
}

view PasswordForm() {
  var is_changed = false

  <form
    on.submit={
      @is_changed = false
      await Server.account.change_password(form)
      form.reset()
      @is_changed = true
    }
  >
    <Field
      label="Current password"
      name="old_password"
      type="password"
      required
      autocomplete="current-password"
    />
    <Field
      label="New password"
      name="new_password"
      type="password"
      required
      autocomplete="new-password"
    />
    <button>"Change password"</button>
    <p role="status">
      if @is_changed { "Your password has been changed." }
    </p>
  </form>
}
