// Who is away, when the office is closed, and what that does to the next match.
import avatar { Avatar }
import calls
import locale
import time { Date }
import ../../src/bouts { TitleMatch }
import ../../src/closures
import ../../src/holidays { ListedHoliday }
import ../../src/requests
import ./closure_views { CloseForm, ClosureSection }
import ./holiday_forms { AskForm, ExcuseForm }
import ./layout { Shell }
import ./player_views { PlayerName }
import ./request_views { RequestSection }
import ./span_views { CancelButton, span_text }

view HolidaysScreen() at "/holidays" in Shell {
  live shown = await Server.holidays.upcoming()
  live closed = await Server.closures.upcoming()
  live asked = await Server.requests.list()
  live bout = await Server.bouts.current()

  <title>"Holidays"</title>
  <hgroup>
    <h1>"Holidays"</h1>
    <p>
      "The clock stops while the office is closed, or either player of the title match is on an excused holiday."
    </p>
  </hgroup>
  if @bout is some(bout) { <p class="alert deadline">{deadline(bout)}</p> }
  <div class="ringside">
    <div class="stack">
      if not @asked.is_empty() { <RequestSection asked={@asked}/> }
      <ExcusedSection excused={@shown.excused} today={@shown.today}/>
      <ClosureSection upcoming={@closed.listed}/>
    </div>
    <div class="stack">
      if not @asked.any(it => it.player.is_me) { <AskForm/> }
      if @shown.may_excuse { <ExcuseForm/> }
      if @closed.may_close { <CloseForm/> }
    </div>
  </div>
}

fn deadline(bout: TitleMatch) -> Text {
  (players, due) = ("{bout.champion.name} vs {bout.challenger.name}", locale.date(bout.due))
  if bout.days_left >= 0 { return "{players} is due by {due}." }
  "{players} was due by {due}. It's too late for a holiday to change that."
}

view ExcusedSection(excused: List<ListedHoliday>, today: Date) {
  <section class="card stack">
    <h2>"Excused"</h2>
    if excused.is_empty() {
      <p class="empty">"Nobody has a holiday coming up."</p>
    } else {
      <ul class="list excused">
        for listed in excused key "{listed.player.id} {listed.absence.days.first}" {
          <HolidayRow listed={listed} today={today}/>
        }
      </ul>
    }
  </section>
}

view HolidayRow(listed: ListedHoliday, today: Date) {
  live decision = calls.deciding_on(listed.absence)
  live has_begun = listed.absence.days.has_begun(today)  // as the server does for a closure

  <li>
    <Avatar name={Str(listed.player.name)}/>
    <div>
      <p>
        <PlayerName player={listed.player}/>
        if @has_begun { " " <span class="badge warning">"Away now"</span> }
      </p>
      <small>"{span_text(listed.absence.days)} · excused by {listed.referee}"</small>
    </div>
    if listed.may_end {
      <CancelButton
        title="{listed.player.name}'s holiday"
        has_begun={@has_begun}
        on.end={await Server.holidays.end(@decision.seen)}
      />
    }
  </li>
}
