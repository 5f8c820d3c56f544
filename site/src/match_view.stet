// The next title match.
import avatar { Avatar }
import locale
import ../../src/bouts { Stoppage, TitleMatch }
import ../../src/players { Player }
import ./player_views { PlayerName }
import ./result_views { ForfeitPanel, ForfeitWarning, ReportForm, ReportPanel }

pub view MatchSection(bout: TitleMatch?) {
  <section class="card stack">
    <div class="row">
      <h2>"Next title match"</h2>
      if bout is some(next) { <Countdown days_left={next.days_left}/> }
    </div>
    if bout is some(next) {
      <MatchDetails bout={next} key={next.id.number}/>
    } else {
      <p class="empty">
        "There's no match to play. The clock starts when a champion is challenged."
      </p>
    }
  </section>
}

view MatchDetails(bout: TitleMatch) {
  <div class="pitch">
    <Corner title="Champion" player={bout.champion}/>
    <span class="versus">"vs"</span>
    <Corner title="Challenger" player={bout.challenger}/>
  </div>
  <p class="deadline muted">"Due by the end of {locale.date(bout.due, :full)}"</p>
  if not bout.stoppages.is_empty() {
    <p class="alert stopped" role="status">
      "The clock is stopped today, because {locale.list(bout.stoppages.map(reason))}."
    </p>
  }
  if bout.is_claimable and bout.champion.is_me { <ForfeitWarning bout={bout}/> }
  if bout.report is some(report) { <ReportPanel bout={bout} report={report}/> }
  if bout.offered.has(:claim_forfeit) { <ForfeitPanel bout={bout}/> }
  if bout.offered.has(:report) { <ReportForm bout={bout}/> }
}

fn reason(stoppage: Stoppage) -> Text {
  match stoppage {
    :closure(name) => "the office is closed for “{name}”"
    :weekday(weekday) => "the office is closed on {weekday.title}s"
    :away(name, until) => "{name} is away until the end of {locale.date(until)}"
  }
}

view Corner(title: Str, player: Player) {
  <div class="corner">
    <Avatar class="portrait" name={Str(player.name)}/>
    <p><PlayerName player={player}/></p>
    <small>{title}</small>
  </div>
}

view Countdown(days_left: Int) {
  <span
    class="badge end countdown"
    class.danger={days_left < 0}
    class.warning={0 <= days_left <= 1}
  >
    if days_left < 0 {
      "{days_left.abs().with_noun("day", "days")} overdue"
    } else if days_left == 0 {
      "Due today"
    } else {
      "{days_left.with_noun("playing day", "playing days")} left"
    }
  </span>
}
