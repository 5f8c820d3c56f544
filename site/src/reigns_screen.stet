// The chain of reigns, from today's champion back to the first.
import icons { Icon }
import locale
import ../../src/history { Lineage, PastMatch, Record, ReignStory }
import ./layout { Shell }
import ./player_views { PlayerName }

view ReignsScreen(before: Int? = none) at "/reigns" in Shell {
  live lineage = await Server.history.lineage(before)

  <title>"Reigns"</title>
  <hgroup>
    <h1>"The chain of reigns"</h1>
    <p>"Everyone who has held the belt, and who took it from them."</p>
  </hgroup>
  if @lineage.reign_count == 0 {
    <p class="empty">"The history begins when a referee names the first champion."</p>
  } else {
    <Records lineage={@lineage}/>
  }
  <ol class="chain">
    for reign in @lineage.reigns {
      <Link reign={reign} longest={@lineage.longest_reign?.amount else 1}/>
    }
  </ol>
  <nav class="row" aria-label="More reigns">
    if before is not none { <a href="/reigns">"Newest reigns"</a> }
    if @lineage.older is some(older) {
      <a class="end" href="/reigns?before={older}">"Older reigns"</a>
    }
  </nav>
}

view Records(lineage: Lineage) {
  <dl class="stats">
    <div><dt>"Reigns"</dt><dd>{lineage.reign_count}</dd></div>
    <div><dt>"Title matches"</dt><dd>{lineage.match_count}</dd></div>
    <RecordFigure label="Longest reign, in days" record={lineage.longest_reign}/>
    <RecordFigure label="Most defenses in a reign" record={lineage.most_defenses}/>
  </dl>
}

view RecordFigure(label: Str, record: Record?) {
  <div>
    <dt>{label}</dt>
    <dd>{record?.amount else 0}</dd>
    <dd>{record?.holder else "Up for grabs"}</dd>
  </div>
}

view Link(reign: ReignStory, longest: Int) {
  <li class="reign" class.current={reign.defeat is none}>
    <span class="medal">{reign.number}</span>
    <article class="card">
      <div class="row">
        <h2><PlayerName player={reign.champion}/></h2>
        <p class="end tally">
          "{reign.days_held.with_noun("day", "days")} · {reign.defenses.size.with_noun("defense", "defenses")}"
        </p>
      </div>
      <p class="muted dates">{dates(reign)}</p>
      <div class="track">
        <div class="bar" style.width="{reign.days_held * 100 / longest}%"></div>
      </div>
      <ul class="matches">
        if reign.defeat is some(defeat) { <MatchLine past={defeat} is_defense={false}/> }
        for defense in reign.defenses.reversed() { <MatchLine past={defense} is_defense={true}/> }
      </ul>
    </article>
  </li>
}

view MatchLine(past: PastMatch, is_defense: Bool) {
  <li>
    if is_defense {
      <Icon class="success" name={icons.shield_check}/>
    } else {
      <Icon class="danger" name={icons.swords}/>
    }
    <span class="outcome">{outcome_text(past, is_defense)}</span>
    <span class="muted when">{locale.date(past.decided_on, :month_and_day)}</span>
  </li>
}

fn dates(reign: ReignStory) -> Text {
  defeat = reign.defeat else return "Champion since {locale.date(reign.began)}"
  "{locale.date(reign.began)} to {locale.date(defeat.decided_on)}"
}

fn outcome_text(past: PastMatch, is_defense: Bool) -> Text {
  name = past.challenger.name
  match past.outcome {
    :played(score) if is_defense => "Beat {name}, {score.champion}–{score.challenger}"
    :played(score) => "Lost the belt to {name}, {score.champion}–{score.challenger}"
    :forfeit => "Forfeited the belt to {name}"
  }
}
