// The days on which the whole office is closed.
import calls
import widgets/dialog
import ../../share/names { Name }
import ../../share/spans { Span }
import ../../src/closures { ListedClosure }
import ./holiday_forms { span_text }
import ./layout { Field }

pub view ClosureSection(upcoming: List<ListedClosure>) {
  <section class="card stack">
    <h2>"Office closures"</h2>
    if upcoming.is_empty() {
      <p class="empty">"No closure is coming up."</p>
    } else {
      <ul class="list closures">
        for listed in upcoming key "{listed.shutdown.first}" { <ClosureRow listed={listed}/> }
      </ul>
    }
  </section>
}

view ClosureRow(listed: ListedClosure) {
  live decision = calls.deciding_on(listed.shutdown)
  live name = Name(listed.shutdown.name)
  live verb = if listed.has_begun { "Cut short" } else { "Cancel" }
  live label = "{@verb} “{@name}”"

  action end() {
    skip if running

    detail = "Its days after today will count again, so a match may be due sooner."
    if await dialog.confirm("{@label}?", detail: detail, accept: "Yes", decline: "Keep it") {
      await Server.closures.end(@decision.seen)
    }
  }

  <li>
    <div>
      <p>
        <span class="name">{@name}</span>
        if listed.has_begun { " " <span class="badge warning">"Closed now"</span> }
      </p>
      <small>{span_text(Span { first: listed.shutdown.first, last: listed.shutdown.last })}</small>
    </div>
    if listed.may_end {
      <button class="small" aria-label={@label} on.click={end()}>{@verb}</button>
    }
  </li>
}

pub view CloseForm() {
  <form
    class="card"
    on.submit={
      await Server.closures.close(form)
      form.reset()
    }
  >
    <h2>"Close the office"</h2>
    <Field label="Name of the closure" name="name" required/>
    <div class="pair">
      <Field label="Closed from" name="first" type="date" required/>
      <Field label="Closed through" name="last" type="date" required/>
    </div>
    <button>"Close it"</button>
  </form>
}
