// The first screen: who holds the belt, and who is coming for it.
import locale
import time { Date }
import widgets/dialog
import ../../src/belt
import ../../src/bouts
import ../../src/history { ReignStory }
import ../../src/line
import ../../src/news
import ./belt_picture { BeltPicture }
import ./layout { Shell }
import ./line_view { LineSection }
import ./match_view { MatchSection }
import ./news_screen { LatestNews }
import ./player_views { PlayerSelect }

view BeltScreen() at "/" in Shell {
  live shown = await Server.belt.show()
  live bout = await Server.bouts.current()
  live waiting = await Server.line.show()
  live latest = await Server.news.list(none)

  <div class="arena wide-arena">
    <BeltPicture engraving={Str(@shown.reign?.champion.name else "Unclaimed")}/>
    <div class="stack">
      if @shown.reign is some(reign) {
        <Reigning reign={reign} due={@bout?.due}/>
      } else {
        <h1>"No champion yet"</h1>
        <p>"A referee names the first one. After that, the belt has to be won."</p>
      }
    </div>
  </div>
  <div class="ringside">
    if @shown.may_name_champion { <FirstChampionForm/> } else { <MatchSection bout={@bout}/> }
    <div class="sideline"><LineSection shown={@waiting}/></div>
    <LatestNews headlines={@latest.headlines}/>
  </div>
}

view Reigning(reign: ReignStory, due: Date?) {
  <hgroup>
    <h1>{reign.champion.name}</h1>
    <p>"Champion since {locale.date(reign.began)} · Reign {reign.number}"</p>
  </hgroup>
  <dl class="figures">
    <div><dt>"Days held"</dt><dd>{reign.days_held}</dd></div>
    <div><dt>"Defenses"</dt><dd>{reign.defenses.size}</dd></div>
    <div>
      <dt>"Next defense"</dt>
      <dd>
        if due is some(day) { {locale.date(day, :month_and_day)} } else { "None due" }
      </dd>
    </div>
  </dl>
}

view FirstChampionForm() {
  action name_champion(player_id: Text) {
    skip if running

    detail = "This can't be undone. From now on, the belt only changes hands in a title match."
    if await dialog.confirm("Name the first champion?", detail: detail, accept: "Name them") {
      await Server.belt.name_first_champion(player_id)
    }
  }

  <form class="card" on.submit={name_champion(form)}>
    <h2>"Get the championship started"</h2>
    <PlayerSelect label="First champion"/>
    <footer><button class="primary">"Hand over the belt"</button></footer>
  </form>
}
