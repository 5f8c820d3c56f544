// The forms on the holidays screen.
import ../../src/holidays
import ../../src/requests
import ./layout { Field }
import ./player_views { PlayerSelect }

pub view AskForm() {
  <form
    class="card"
    on.submit={
      await Server.requests.ask(form)
      form.reset()
    }
  >
    <h2>"Going away?"</h2>
    <div class="pair">
      <Field label="Away from" name="first" type="date" required/>
      <Field label="Away through" name="last" type="date" required/>
    </div>
    <Field label="Note for the referees" name="reason" placeholder="Optional" data-never-store=""/>
    <p class="muted">
      "Days that pass before a referee approves it aren't excused. Once it's approved, everyone sees the dates, but never your note."
    </p>
    <button class="primary">"Ask the referees"</button>
  </form>
}

pub view ExcuseForm() {
  <form
    class="card"
    on.submit={
      await Server.holidays.excuse(form)
      form.reset()
    }
  >
    <h2>"Excuse a holiday"</h2>
    <PlayerSelect label="Player"/>
    <div class="pair">
      <Field label="First day" name="first" type="date" required/>
      <Field label="Last day" name="last" type="date" required/>
    </div>
    <button>"Excuse it"</button>
  </form>
}
