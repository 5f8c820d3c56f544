// A user's own account.
import editing { Draft }
import widgets/toasts
import ../../src/account
import ../../src/allowed_names { UserName }
import ../../src/reminders
import ./layout { Field, Shell }

view AccountScreen() at "/account" in Shell {
  live me = await Server.account.me()
  live are_reminders_on = await Server.reminders.are_on()

  <title>"Your account"</title>
  <h1>"Your account"</h1>
  <NameForm name={@me.name}/>
  <ReminderSwitch is_on={@are_reminders_on}/>
  <PasswordForm/>
}

view NameForm(name: UserName) {
  var draft = Draft.of(name)

  <form
    class="card short-form"
    edits={edit @draft}
    key={1}
    on.submit={
      await Server.account.rename(form)
      toasts.show("Your name is saved.", kind: :success)
    }
  >
    <Field label="Your name, as it goes on the belt" value={edit @draft} required/>
    <button>"Save name"</button>
  </form>
}

view ReminderSwitch(is_on: Bool) {
  live is_checked = Server.reminders.switch.pending.last()?.args.is_on else is_on

  <div class="card stack short-form">
    <label>
      <input type="checkbox" checked={@is_checked} on.change={Server.reminders.switch(checked)}/>
      "Mail me reminders"
    </label>
    <p class="muted">
      "They go at 09:00, when a title match is nearly due or has just become overdue. You get your other mail either way."
    </p>
  </div>
}

view PasswordForm() {
  var is_changed = false

  <form
    class="card short-form"
    on.submit={
      @is_changed = false
      await Server.account.change_password(form)
      form.reset()
      @is_changed = true
    }
  >
    <Field
      label="Current password"
      name="old_password"
      type="password"
      required
      autocomplete="current-password"
    />
    <Field
      label="New password"
      name="new_password"
      type="password"
      required
      autocomplete="new-password"
    />
    <button class="primary">"Change password"</button>
    <p role="status">
      if @is_changed { "Your password has been changed." }
    </p>
  </form>
}
