// Requests for holidays, which only referees and whoever asked can see.
import avatar { Avatar }
import calls
import ../../src/requests { ListedRequest }
import ./player_views { PlayerName }
import ./span_views { span_text }

pub view RequestSection(asked: List<ListedRequest>) {
  <section class="card stack">
    <h2>"Requests"</h2>
    <ul class="list requests">
      for listed in asked key listed.player.id { <RequestRow listed={listed}/> }
    </ul>
  </section>
}

view RequestRow(listed: ListedRequest) {
  live decision = calls.deciding_on(listed.absence)

  <li>
    <Avatar name={Str(listed.player.name)}/>
    <div>
      <p><PlayerName player={listed.player}/></p>
      <small>{span_text(listed.absence.days)}</small>
      if not listed.reason.is_blank() { <small>"“{listed.reason}”"</small> }
    </div>
    if listed.is_declined {
      <span class="badge danger">"Declined"</span>
    } else if listed.is_expired {
      <span class="badge">"Expired"</span>
    } else if listed.may_answer {
      <span class="row">
        <button
          class="small"
          aria-label="Approve {listed.player.name}'s request"
          on.click={await Server.requests.approve(@decision.seen)}
        >
          "Approve"
        </button>
        <button
          class="ghost small"
          aria-label="Decline {listed.player.name}'s request"
          on.click={await Server.requests.decline(@decision.seen)}
        >
          "Decline"
        </button>
      </span>
    } else {
      <span class="badge warning">"Not excused yet"</span>
    }
    if listed.player.is_me {
      <button class="ghost small" on.click={await Server.requests.take_back(@decision.seen)}>
        if listed.is_declined or listed.is_expired { "Dismiss" } else { "Take back" }
      </button>
    }
  </li>
}
