// A user's own account.
import editing { Draft }
import widgets/toasts
import ../../src/account
import ../../src/residents
import ./alert_switch { AlertSwitch }
import ./layout { Field, Shell }

view AccountScreen() at "/account" in Shell {
  live name = await Server.account.my_name()
  live home = await Server.residents.my_home()
  var is_changed = false

  <title>"Your account"</title>
  <main class="flow narrow">
    <h1>"Your account"</h1>
    <div class="card stack">
      if @home.address is some(address) {
        <p>"You're listed at " <strong>{address}</strong> ". If you move, tell a steward."</p>
      } else {
        <p>"You aren't listed at a home yet."</p>
      }
      <AlertSwitch/>
    </div>
    <NameForm name={@name}/>
    <form
      class="card"
      on.submit={
        @is_changed = false
        await Server.account.change_password(form)
        form.reset()
        @is_changed = true
      }
    >
      <Field
        label="Current password"
        name="old_password"
        type="password"
        required
        autocomplete="current-password"
      />
      <Field
        label="New password"
        name="new_password"
        type="password"
        required
        autocomplete="new-password"
      />
      <button class="primary">"Change password"</button>
      <p role="status">
        if @is_changed { "Your password has been changed." }
      </p>
    </form>
  </main>
}

view NameForm(name: Text) {
  var draft = Draft.of(name)

  <form
    class="card"
    edits={edit @draft}
    key={1}
    on.submit={
      await Server.account.rename(form)
      toasts.show("Your name has been saved.", kind: :success)
    }
  >
    <Field
      label="Your name"
      hint="It's on your replies and private answers, and on the posts that you sign."
      value={edit @draft}
      required
    />
    <button>"Save name"</button>
  </form>
}
