// The days on which the whole office is closed.
import calls
import ../../share/names { Name }
import ../../share/spans { Span }
import ../../src/closures { ListedClosure }
import ./layout { Field }
import ./span_views { CancelButton, span_text }

pub view ClosureSection(upcoming: List<ListedClosure>) {
  <section class="card stack">
    <h2>"Office closures"</h2>
    if upcoming.is_empty() {
      <p class="empty">"No closure is coming up."</p>
    } else {
      <ul class="list closures">
        for listed in upcoming key "{listed.shutdown.first}" { <ClosureRow listed={listed}/> }
      </ul>
    }
  </section>
}

view ClosureRow(listed: ListedClosure) {
  live decision = calls.deciding_on(listed.shutdown)
  live name = Name(listed.shutdown.name)

  <li>
    <div>
      <p>
        <span class="name">{@name}</span>
        if listed.has_begun { " " <span class="badge warning">"Closed now"</span> }
      </p>
      <small>{span_text(Span { first: listed.shutdown.first, last: listed.shutdown.last })}</small>
    </div>
    if listed.may_end {
      <CancelButton
        title="“{@name}”"
        has_begun={listed.has_begun}
        on.end={await Server.closures.end(@decision.seen)}
      />
    }
  </li>
}

pub view CloseForm() {
  <form
    class="card"
    on.submit={
      await Server.closures.close(form)
      form.reset()
    }
  >
    <h2>"Close the office"</h2>
    <Field label="Name of the closure" name="name" required/>
    <div class="pair">
      <Field label="Closed from" name="first" type="date" required/>
      <Field label="Closed through" name="last" type="date" required/>
    </div>
    <button>"Close it"</button>
  </form>
}
